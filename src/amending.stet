// What can happen to a viewing once it's reserved.
import calls { Edit }
import server/backend { Tx, User }
import ../share/hours
import ../share/light { Exposure }
import ./notices
import ./state { permit, State }

pub type Remark = state.Remark

// A reservation never changes before it begins, so an id says all that the person saw.
export mutation cancel(user: User, edit db: State, edit tx: Tx, id: Text, reason: Remark) {
  viewer = permit(user, :browse)
  (viewing, _) = db.open_viewing(viewer, id)
  if db.refusal_to_cancel(viewer, id, viewing, hours.local(tx.now)) is some(refusal) {
    fail calls.forbidden(refusal)
  }

  db.amend_viewing(viewer, tx.now, id, :cancelled, reason)
  if db.request(viewer, id) is some((holder_id, _)) and not viewer.is_person(holder_id) {
    notices.tell_of_cancelling(edit tx, holder_id, id, db.title_of(viewer, viewing), viewing.slot)
  }
}

// Records what a finished viewing really used. It has to fit, as a booking does (NOTES.md).
export mutation correct(
  user: User,
  edit db: State,
  edit tx: Tx,
  id: Text,
  change: Edit<Exposure>,
  reason: Remark,
) -> Exposure {
  viewer = permit(user, :conserve)
  (viewing, _) = db.open_viewing(viewer, id)
  if viewer.refusal_to_correct(viewing, hours.local(tx.now)) is some(refusal) {
    fail calls.forbidden(refusal)
  }

  if reason.is_blank() {
    fail calls.invalid("Say why, for the record.", field: "reason")
  }

  actual = change.over(viewing.exposure())
  if actual == viewing.exposure() { fail calls.invalid("Those figures are already on record.") }
  db.amend_viewing(viewer, tx.now, id, :corrected(actual), reason)
  actual
}
