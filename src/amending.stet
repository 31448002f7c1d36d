// What can happen to a viewing once it's reserved.
import calls
import server/backend { Tx, User }
import ../share/hours
import ./state { permit, State }

pub type Remark = state.Remark

// A reservation never changes before it begins, so an id says all that the person saw.
export mutation cancel(user: User, edit db: State, edit tx: Tx, id: Text, reason: Remark) {
  viewer = permit(user, :browse)
  (viewing, _) = db.open_viewing(viewer, id)
  if db.refusal_to_cancel(viewer, id, viewing, hours.local(tx.now)) is some(refusal) {
    fail calls.forbidden(refusal)
  }

  db.amend_viewing(viewer, tx.now, id, :cancelled, reason)
}
