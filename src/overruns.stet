// Reports of viewings that really used more light than was left.
import calls { Edit, Seen }
import server/backend { Tx, User }
import ../share/hours { Slot }
import ../share/light { Exposure }
import ./amending { Remark }
import ./state { permit, Report, State }

// Keeps the figures of a correction that's refused only for its light. Returns those that are still
// counted.
export mutation report(
  user: User,
  edit db: State,
  edit tx: Tx,
  id: Text,
  change: Edit<Exposure>,
  reason: Remark,
) -> Exposure {
  viewer = permit(user, :conserve)
  (viewing, figures) = amending.check_correction(db, viewer, tx.now, id, change, reason)
  if db.report(viewer, id) is not none {
    fail calls.invalid("This viewing already has an open report.")
  }

  if db.light_missing(viewer, viewing, figures) == 0 {
    fail calls.invalid("Those figures fit, so save them as a correction.")
  }

  db.amend_viewing(viewer, tx.now, id, :reported(figures), reason)
  viewing.exposure()
}

export mutation withdraw(
  user: User,
  edit db: State,
  edit tx: Tx,
  id: Text,
  seen: Seen<Report?>,
  reason: Remark,
) {
  viewer = permit(user, :conserve)
  open = db.report(viewer, id) else fail calls.invalid("This viewing has no open report.")
  seen.check_unchanged(open)
  amending.check_reason(reason)
  db.amend_viewing(viewer, tx.now, id, :withdrawn(open.figures), reason)
}

// `id` is the viewing's. `missing` is how much more light its year needs for the report to fit.
pub data ShownReport { key id: Text, slot: Slot, counted: Exposure, report: Report, missing: Int }

export query of_work(user: User, db: State, work_id: Text) -> List<ShownReport> {
  viewer = permit(user, :conserve)
  db.viewings_of(viewer, work_id).filter_map(((id, viewing)) => {
    open = try db.report(viewer, id)
    ShownReport {
      id,
      slot: viewing.slot,
      counted: viewing.exposure(),
      missing: db.light_missing(viewer, viewing, open.figures),
      report: open,
    }
  })
}
