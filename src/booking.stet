// Reserving a viewing.
import calls
import server/backend { Tx, User }
import ../share/hours { Slot }
import ../share/light { Lamp }
import ./state { permit, Request, State, Viewing }

pub type Remark = state.Remark

export mutation reserve(
  user: User,
  edit db: State,
  edit tx: Tx,
  work_id: Text,
  slot: Slot,
  lamp: Lamp,
  purpose: Remark,
) -> Text {
  viewer = permit(user, :reserve)
  kind = viewer.kind() else panic("everyone who may reserve has a kind")
  if db.work(viewer, work_id).is_resting {
    fail calls.invalid("This work is resting, so it can't be reserved for now.")
  }

  if slot.obstacle(hours.local(tx.now), db.taken_slots(viewer, work_id)) is some(obstacle) {
    fail calls.invalid(obstacle.message)
  }

  id = tx.new_id()
  db.add_viewing(viewer, id, Viewing { work_id, slot, lux: lamp.lux, kind }, Request { purpose })
  id
}
