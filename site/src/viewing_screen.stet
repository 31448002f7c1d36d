// One viewing, and what has happened to it.
import locale
import ../../share/hours { Slot }
import ../../share/wording
import ../../src/state { Event }
import ../../src/viewings { OpenViewing }
import ./history_list { History }
import ./layout { Shell }
import ./reschedule_form { RescheduleButton }
import ./viewing_forms { CancelViewingForm, CorrectionForm }
import ./viewing_list { StageBadge }

view ViewingScreen(id: Text) at "/viewings/{id}" in Shell {
  live opened = await Server.viewings.one(id)
  live viewing = @opened.viewing

  <title>"Viewing of {@viewing.work_name}"</title>
  <header>
    <hgroup>
      <h1>{locale.date(@viewing.slot.day, :full)}</h1>
      <p>
        "A viewing of "
        <a href="/works/{@viewing.work_id}">{@viewing.work_name}</a>" "
        <StageBadge stage={@viewing.stage}/>
      </p>
    </hgroup>
    if @opened.may_reschedule {
      <RescheduleButton key={id} viewing={@viewing} revision={@opened.revision}/>
    } else if @opened.is_out_of_reschedulings {
      <p class="muted">{wording.no_reschedulings_left}</p>
    }
  </header>
  <div class="with-aside">
    <div class="stack">
      <Facts opened={@opened}/>
      if not @opened.history.is_empty() { <History entries={@opened.history} headline={headline}/> }
    </div>
    if @opened.may_cancel {
      <CancelViewingForm viewing={@viewing} revision={@opened.revision}/>
    } else if @opened.may_correct {
      <CorrectionForm viewing={@viewing} ledger={@opened.ledger} report={@opened.report}/>
    } else if @viewing.stage is :finished | :corrected {
      <p class="alert">
        "If these figures aren't what happened, ask a conservator to correct them."
      </p>
    }
  </div>
}

view Facts(opened: OpenViewing) {
  viewing = opened.viewing
  holder = viewing.holder else return

  <dl class="facts">
    <div><dt>"Time in Benin City"</dt><dd>{wording.times(viewing.slot)}</dd></div>
    <div><dt>"Held by"</dt><dd>"{holder.name} ({holder.kind.name})"</dd></div>
    if not opened.purpose.is_blank() {
      <div><dt>"Purpose"</dt><dd class="typed">{opened.purpose}</dd></div>
    }
    <div><dt>"Reserved as"</dt><dd>{wording.exposure(opened.reserved)}</dd></div>
    <div>
      <dt>"Light counted"</dt>
      <dd>
        <strong>
          if viewing.stage is :cancelled {
            "None"
          } else {
            {wording.lux_hours(viewing.exposure.light())}
          }
        </strong>
      </dd>
    </div>
  </dl>
}

fn headline(event: Event) -> Text {
  match event {
    :corrected(actual) => "Corrected to {wording.exposure(actual)}"
    :cancelled => "Cancelled"
    :as_reserved => "Reserved"
    :reported(figures) => "Overrun reported: {wording.exposure(figures)}"
    :withdrawn(figures) => "Report withdrawn: {wording.exposure(figures)}"
    :rescheduled(from, to) => "Rescheduled from {beginning(from)} to {beginning(to)}"
  }
}

fn beginning(slot: Slot) -> Text { "{locale.date(slot.day)} at {wording.clock(slot.start)}" }
