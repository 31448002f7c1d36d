// The form that cancels a viewing or a spell, once they've confirmed it.
import widgets/dialog
import ../../share/wording { lux_hours }
import ../../src/amending { Remark }
import ./layout { Field }

// `light` is what cancelling gives back, and `also` ends the sentence that says so.
pub view CancelForm(noun: Str, light: Int, also: Str, needs_reason: Bool, on.cancel: Remark) {
  action cancel(reason: Remark) {
    skip if running

    if await dialog.confirm(
      "Cancel this {noun}?",
      accept: "Yes, cancel it",
      decline: "Keep it",
      is_destructive: true,
    ) {
      await on.cancel(reason)
    }
  }

  <form class="card" on.submit={cancel(form)}>
    <h2>"Change of plan?"</h2>
    <p>"Cancelling gives back {lux_hours(light)}, and {also}"</p>
    <Field
      label={if needs_reason { "Reason" } else { "Reason, if you wish" }}
      name="reason"
      required={needs_reason}
    />
    <button>"Cancel this {noun}"</button>
  </form>
}
