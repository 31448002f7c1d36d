// What can happen to a viewing once it's reserved.
import calls { Edit, Seen }
import time { Date }
import server/backend { Tx, User }
import ../share/hours { Slot, Start }
import ../share/light { Exposure }
import ./booking
import ./state { permit, Report, State, Viewer, Viewing }

pub type Remark = state.Remark

// This and `cancel` take the `revision` that the person saw. Unlike the viewing's time, that can't
// be changed and changed back.
export mutation reschedule(
  user: User,
  edit db: State,
  edit tx: Tx,
  id: Text,
  revision: Seen<Int>,
  day: Date,
  start: Start,
) {
  (viewer, local) = (permit(user, :browse), hours.local(tx.now))
  (viewing, request) = db.open_viewing(viewer, id)
  if db.refusal_to_reschedule(viewer, id, viewing, request, local) is some(refusal) {
    fail calls.forbidden(refusal.message)
  }

  revision.check_unchanged(request.revision())
  if db.work(viewer, viewing.work_id).is_resting {
    fail calls.forbidden("This work is resting, so its viewings can't be rescheduled for now.")
  }

  slot = Slot { ..viewing.slot, day, start }
  if slot == viewing.slot { fail calls.invalid("The viewing is already at that time.") }
  taken = db.slots_besides(viewer, viewing.work_id, id)
  booking.check_time(db, viewer, local, viewing.work_id, slot, taken)
  db.amend_viewing(viewer, tx.now, id, :rescheduled(viewing.slot, slot), "")
}

export mutation cancel(
  user: User,
  edit db: State,
  edit tx: Tx,
  id: Text,
  revision: Seen<Int>,
  reason: Remark,
) {
  viewer = permit(user, :browse)
  (viewing, request) = db.open_viewing(viewer, id)
  if db.refusal_to_cancel(viewer, id, viewing, hours.local(tx.now)) is some(refusal) {
    fail calls.forbidden(refusal)
  }

  revision.check_unchanged(request.revision())
  db.cancel_viewing(edit tx, viewer, id, :chosen(reason))
}

// Records what a finished viewing really used. It has to fit, as a booking does (NOTES.md). That
// ends any report on the viewing, so the report has to be the one that they saw.
export mutation correct(
  user: User,
  edit db: State,
  edit tx: Tx,
  id: Text,
  report: Seen<Report?>,
  change: Edit<Exposure>,
  reason: Remark,
) -> Exposure {
  viewer = permit(user, :conserve)
  (_, actual) = check_correction(db, viewer, tx.now, id, change, reason)
  report.check_unchanged(db.report(viewer, id))
  db.amend_viewing(viewer, tx.now, id, :corrected(actual), reason)
  actual
}

// Refuses a correction for anything but its light. Returns the viewing, and its real figures.
pub fn check_correction(
  db: State,
  viewer: Viewer,
  now: Moment,
  id: Str,
  change: Edit<Exposure>,
  reason: Str,
) -> (Viewing, Exposure) {
  (viewing, _) = db.open_viewing(viewer, id)
  if viewer.refusal_to_correct(viewing, hours.local(now)) is some(refusal) {
    fail calls.forbidden(refusal)
  }

  check_reason(reason)
  actual = change.over(viewing.exposure())
  if actual == viewing.exposure() { fail calls.invalid("Those figures are already on record.") }
  (viewing, actual)
}

pub fn check_reason(reason: Str) {
  if reason.is_blank() {
    fail calls.invalid("Say why, for the record.", field: "reason")
  }
}
