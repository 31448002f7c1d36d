// A work's open reports of overruns, for a conservator to record or withdraw.
import calls { Edit }
import locale
import ../../share/wording
import ../../src/amending { Remark }
import ../../src/overruns { ShownReport }
import ../../src/spell_amending
import ../../src/spells { OpenSpell }
import ./layout { Field }
import ./spell_list { dates }

pub view OpenReports(work_id: Text) {
  live reports = Server.overruns.of_work(work_id)
  live reported_spells = Server.spells.reported(work_id)

  if @reports is some(all) {
    for shown in all { <ViewingReport shown={shown}/> }
  }
  if @reported_spells is some(all) {
    for opened in all { <SpellReport opened={opened}/> }
  }
}

view ViewingReport(shown: ShownReport) {
  live decision = calls.deciding_on(some(shown.report))

  fn record() {
    change = Edit.of(shown.counted, shown.report.figures)
    _ = await Server.amending.correct(shown.id, @decision.seen, change, shown.report.reason)
  }

  day = locale.date(shown.slot.day)

  <ReportCard
    name="Overrun on {day}"
    kind="Viewing"
    counted={wording.exposure(shown.counted)}
    reported={wording.exposure(shown.report.figures)}
    why={shown.report.reason}
    fits={shown.missing == 0}
    advice="{wording.lux_hours(shown.missing)} missing. To record it, first cancel a later viewing or raise the allowance for {shown.slot.day.year}."
    on.record={await record()}
    on.withdraw={await Server.overruns.withdraw(shown.id, @decision.seen, value)}
  >
    view link() {
      <a href="/viewings/{shown.id}">"{day}, {wording.times(shown.slot)}"</a>
    }
  </ReportCard>
}

view SpellReport(opened: OpenSpell) {
  live decision = calls.deciding_on(opened.revision)

  report = opened.report else return

  <ReportCard
    name="Overrun of {dates(opened.spell.days)}"
    kind={opened.spell.kind.label}
    counted={wording.daily(opened.daily)}
    reported={wording.daily(report.figures)}
    why={report.reason}
    fits={report.figures.fits(opened.years)}
    advice="To record it, first cancel a later viewing or spell, or raise the allowance, in each year that's missing light."
    on.record={
      await Server.spell_amending.correct(opened.id, @decision.seen, report.figures, report.reason)
    }
    on.withdraw={await Server.spell_amending.withdraw(opened.id, @decision.seen, value)}
  >
    view link() {
      <a href="/spells/{opened.id}">{dates(opened.spell.days)}</a>
    }
    view more_facts() {
      for year in opened.years {
        <div>
          <dt>"Missing in {year.year}"</dt>
          <dd>{wording.lux_hours(year.missing(report.figures))}</dd>
        </div>
      }
    }
  </ReportCard>
}

// `advice` says how to make room, and is shown until the report fits.
view ReportCard(
  name: Str,
  kind: Str,
  link: view(),
  counted: Str,
  reported: Str,
  why: Str,
  more_facts: view(),
  fits: Bool,
  advice: Str,
  on.record,
  on.withdraw: Remark,
) {
  fn withdraw(reason: Remark) { await on.withdraw(reason) }

  <section class="card stack report" aria-label={name}>
    <h2>"Overrun reported"</h2>
    <dl class="facts">
      <div><dt>{kind}</dt><dd>link()</dd></div>
      <div><dt>"Counted as"</dt><dd>{counted}</dd></div>
      <div><dt>"Reported as"</dt><dd>{reported}</dd></div>
      <div><dt>"Why"</dt><dd class="typed">{why}</dd></div>
      more_facts()
    </dl>
    if fits {
      <p class="alert" role="status">"Nothing is missing now."</p>
      <div>
        <button class="primary" on.click={await on.record()}>"Record as a correction"</button>
      </div>
    } else {
      <p class="alert warning" role="status">{advice}</p>
    }
    <form on.submit={await withdraw(form)}>
      <Field label="Reason for withdrawing" name="reason" required/>
      <div><button>"Withdraw the report"</button></div>
    </form>
  </section>
}
