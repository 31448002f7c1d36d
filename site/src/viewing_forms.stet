// The forms that cancel a viewing and correct one.
import calls
import editing { Draft }
import ../../share/light { Ledger }
import ../../share/wording { lux_hours }
import ../../src/amending
import ../../src/overruns
import ../../src/state { Report }
import ../../src/viewings { ShownViewing }
import ./cancel_form { CancelForm }
import ./layout { Field }

pub view CancelViewingForm(viewing: ShownViewing, revision: Int) {
  live decision = calls.deciding_on(revision)

  <CancelForm
    noun="viewing"
    light={viewing.exposure.light()}
    also="frees the time for someone else."
    needs_reason={false}
    on.cancel={await Server.amending.cancel(viewing.id, @decision.seen, value)}
  />
}

pub view CorrectionForm(viewing: ShownViewing, ledger: Ledger, report: Report?) {
  var draft = Draft.of(viewing.exposure)
  live decision = calls.deciding_on(report)
  live more = if @draft.value() is some(actual) and actual != viewing.exposure {
    some(actual.light() - viewing.exposure.light())
  } else {
    none
  }

  <form
    class="card"
    edits={edit @draft}
    key={viewing.id}
    on.submit={
      await Server.amending.correct(viewing.id, @decision.seen, form)
      form.reset()
    }
  >
    <h2>"Correct the record"</h2>
    <p class="muted">"Enter what really happened. If nobody came, that's 0 minutes."</p>
    <div class="fields">
      <Field label="Minutes" inputmode="numeric" value={edit @draft.minutes} required/>
      <Field label="Lux" inputmode="numeric" value={edit @draft.lux} required/>
    </div>
    if @more is some(amount) {
      <Effect viewing={viewing} ledger={ledger} more={amount}/>
    }
    <Field label="Reason" name="reason" required/>
    <button class="primary">"Save correction"</button>
    if report is some(open) {
      <p class="muted">
        "This viewing is reported as {wording.exposure(open.figures)}. Saving a correction ends that report."
      </p>
    } else if (@more, viewing.holder) is (some(amount), some(holder))
        and not ledger.fits(holder.kind, amount) {
      <button
        type="button"
        on.click={
          await Server.overruns.report(viewing.id, form)
          form.reset()
        }
      >
        "Report an overrun"
      </button>
      <p class="muted">
        "A report keeps these figures and your reason, and stops new reservations for {viewing.slot.day.year} until it's recorded or withdrawn."
      </p>
    }
  </form>
}

view Effect(viewing: ShownViewing, ledger: Ledger, more: Int) {
  kind = viewing.holder?.kind else return

  <p class="alert effect" class.warning={not ledger.fits(kind, more)} role="status">
    if ledger.left_for(kind) is some(left) and more > left {
      <span>
        "That's {lux_hours(more - left)} over. To record it, first "
        <a href="/works/{viewing.work_id}">
          "cancel a later viewing or raise the allowance for {viewing.slot.day.year}"
        </a>
        "."
      </span>
    } else if more < 0 {
      "That gives back {lux_hours(-more)}."
    } else {
      "That takes {lux_hours(more)} more."
    }
  </p>
}
