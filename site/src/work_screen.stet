// One work, and its light in each year.
import widgets/tabs
import ../../share/light { Ledger }
import ../../share/wording
import ../../src/spells
import ../../src/viewings
import ../../src/works { ShownWork }
import ./layout { Shell }
import ./light_bar { LightBar, Portions }
import ./open_reports { OpenReports }
import ./picture { PhotoButtons, Picture }
import ./spell_list { SpellsOfWork }
import ./viewing_list { ComingAndPast }
import ./work_forms { AllowanceDialog }
import ./work_menu { WorkMenu }

view WorkScreen(id: Text) at "/works/{id}" in Shell {
  live work = await Server.works.one(id)
  live listed = await Server.viewings.of_work(id)
  live its_spells = await Server.spells.of_work(id)
  live details = @work.details

  <title>{@details.name()}</title>
  <header>
    <hgroup>
      <h1>{@details.title}</h1>
      <p>"{@details.material.label} · {@details.number}"</p>
    </hgroup>
    if @work.may_conserve {
      <div class="row">
        <WorkMenu work={@work}/>
        <a class="button primary" href="/works/{id}/spell">"Book a spell"</a>
      </div>
    }
    if @work.my_kind is not none and not @work.is_resting {
      <a class="button primary" href="/works/{id}/reserve">"Reserve a viewing"</a>
    }
  </header>
  if @work.is_resting {
    <p class="alert warning">"This work is resting, so it can't be reserved for now."</p>
  }
  for shown in @work.years if shown.is_closed {
    <p class="alert warning">{wording.closed(shown.year)}</p>
  }
  <div class="with-aside">
    <div class="stack">
      if @work.may_conserve { <OpenReports work_id={id}/> }
      <YearsOfLight work={@work}/>
      <SpellsOfWork all={@its_spells}/>
      <ComingAndPast all={@listed} names_work={false}/>
    </div>
    <aside class="stack">
      <Picture work_id={id} details={@details} photo_id={@work.photo_id}/>
      if @work.may_conserve { <PhotoButtons work={@work}/> }
      if not @details.about.is_blank() { <p class="typed">{@details.about}</p> }
      <dl class="facts">
        if not @details.made.is_blank() { <div><dt>"Made"</dt><dd>{@details.made}</dd></div> }
        if not @details.returned_from.is_blank() {
          <div><dt>"Returned from"</dt><dd>{@details.returned_from}</dd></div>
        }
      </dl>
    </aside>
  </div>
}

view YearsOfLight(work: ShownWork) {
  var chosen = work.this_year
  var is_editing = false

  // A year that has nothing on record leaves the list when it ends.
  live year = if work.years.any(it => it.year == @chosen) { @chosen } else { work.this_year }

  ledger = light.ledger_in(work.years, @year) else panic("this year is always listed")

  <section class="card stack" aria-label="Light">
    <div class="row">
      <h2>"Light"</h2>
      <tabs.Tabs
        id="years"
        class="end"
        aria-label="Year"
        items={work.years.map(it => it.year)}
        selected={@year}
        on.select={@chosen = value}
      >
        view label(shown) { "{shown}" }
      </tabs.Tabs>
    </div>
    <tabs.Panel id="years" class="stack">
      <LightBar ledger={ledger}/>
      <Portions ledger={ledger}/>
      <Totals ledger={ledger}/>
      if ledger.allowance != work.later.usual {
        <p class="muted">
          "This differs from the work's usual allowance: {wording.allowance(work.later.usual)}."
        </p>
      }
      if work.may_conserve {
        <div><button on.click={@is_editing = true}>"Change allowance"</button></div>
      }
    </tabs.Panel>
    if @is_editing {
      <AllowanceDialog
        work={work}
        year={@year}
        allowance={ledger.allowance}
        on.close={@is_editing = false}
      />
    }
  </section>
}

view Totals(ledger: Ledger) {
  <dl class="facts totals">
    <div><dt>"Allowance for the year"</dt><dd>{wording.allowance(ledger.allowance)}</dd></div>
    <div>
      <dt>"Used or reserved by custodians"</dt><dd>{wording.lux_hours(ledger.custodians)}</dd>
    </div>
    <div><dt>"Used or reserved for research"</dt><dd>{wording.lux_hours(ledger.research)}</dd></div>
    <div><dt>"Used or booked for spells"</dt><dd>{wording.lux_hours(ledger.spells)}</dd></div>
  </dl>
}
