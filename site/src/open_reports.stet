// A work's open reports of overruns, for a conservator to record or withdraw.
import calls { Edit }
import locale
import ../../share/wording
import ../../src/amending
import ../../src/overruns { ShownReport }
import ../../src/spell_amending
import ../../src/spells { OpenSpell }
import ./layout { Field }
import ./spell_list { dates }

pub view OpenReports(work_id: Text) {
  live reports = Server.overruns.of_work(work_id)
  live reported_spells = Server.spells.reported(work_id)

  if @reports is some(all) {
    for shown in all { <ReportCard shown={shown}/> }
  }
  if @reported_spells is some(all) {
    for opened in all { <SpellReportCard opened={opened}/> }
  }
}

view ReportCard(shown: ShownReport) {
  live decision = calls.deciding_on(some(shown.report))

  fn record() {
    change = Edit.of(shown.counted, shown.report.figures)
    _ = await Server.amending.correct(shown.id, @decision.seen, change, shown.report.reason)
  }

  <section class="card stack report" aria-label="Overrun on {locale.date(shown.slot.day)}">
    <h2>"Overrun reported"</h2>
    <dl class="facts">
      <div>
        <dt>"Viewing"</dt>
        <dd>
          <a href="/viewings/{shown.id}">
            "{locale.date(shown.slot.day)}, {wording.times(shown.slot)}"
          </a>
        </dd>
      </div>
      <div><dt>"Counted as"</dt><dd>{wording.exposure(shown.counted)}</dd></div>
      <div><dt>"Reported as"</dt><dd>{wording.exposure(shown.report.figures)}</dd></div>
      <div><dt>"Why"</dt><dd class="typed">{shown.report.reason}</dd></div>
    </dl>
    if shown.missing > 0 {
      <p class="alert warning" role="status">
        "{wording.lux_hours(shown.missing)} missing. To record it, first cancel a later viewing or raise the allowance for {shown.slot.day.year}."
      </p>
    } else {
      <p class="alert" role="status">"Nothing is missing now."</p>
      <div>
        <button class="primary" on.click={await record()}>"Record as a correction"</button>
      </div>
    }
    <form on.submit={await Server.overruns.withdraw(shown.id, @decision.seen, form)}>
      <Field label="Reason for withdrawing" name="reason" required/>
      <div><button>"Withdraw the report"</button></div>
    </form>
  </section>
}

view SpellReportCard(opened: OpenSpell) {
  live decision = calls.deciding_on(opened.revision)

  report = opened.report else return

  <section class="card stack report" aria-label="Overrun of {dates(opened.spell.days)}">
    <h2>"Overrun reported"</h2>
    <dl class="facts">
      <div>
        <dt>{opened.spell.kind.label}</dt>
        <dd><a href="/spells/{opened.id}">{dates(opened.spell.days)}</a></dd>
      </div>
      <div><dt>"Counted as"</dt><dd>{wording.daily(opened.daily)}</dd></div>
      <div><dt>"Reported as"</dt><dd>{wording.daily(report.figures)}</dd></div>
      <div><dt>"Why"</dt><dd class="typed">{report.reason}</dd></div>
      for year in opened.years {
        <div>
          <dt>"Missing in {year.year}"</dt>
          <dd>{wording.lux_hours(year.missing(report.figures))}</dd>
        </div>
      }
    </dl>
    if report.figures.fits(opened.years) {
      <p class="alert" role="status">"Nothing is missing now."</p>
      <div>
        <button
          class="primary"
          on.click={
            await Server.spell_amending.correct(
              opened.id, @decision.seen, report.figures, report.reason,
            )
          }
        >
          "Record as a correction"
        </button>
      </div>
    } else {
      <p class="alert warning" role="status">
        "To record it, first cancel a later viewing or spell, or raise the allowance, in each year that's missing light."
      </p>
    }
    <form on.submit={await Server.spell_amending.withdraw(opened.id, @decision.seen, form)}>
      <Field label="Reason for withdrawing" name="reason" required/>
      <div><button>"Withdraw the report"</button></div>
    </form>
  </section>
}
