// Viewings, as each person may see them.
import json { Json }
import time { Date }
import server/backend { Now, User }
import ../share/hours { LocalTime, Slot }
import ../share/light { Exposure, Kind, Ledger }
import ./account
import ./history { shown_entry, ShownEntry }
import ./state { Event, permit, Report, State, Viewer, Viewing }

pub table Stage | label: Str {
  reserved      | "Reserved"
  under_way     | "Under way"
  finished      | "Finished"
  corrected     | "Corrected"
  cancelled     | "Cancelled"
}

// Who asked for a viewing.
pub data Holder { name: Text, is_me: Bool, kind: Kind }

// `holder` is none if the user may not know.
pub data ShownViewing {
  key id: Text,
  work_id: Text,
  work_name: Text,
  slot: Slot,
  exposure: Exposure,
  stage: Stage,
  holder: Holder?,
}

fn stage_of(viewing: Viewing, now: LocalTime) -> Stage {
  if viewing.outcome is :cancelled { return :cancelled }
  if viewing.outcome is :corrected(_) { return :corrected }
  if viewing.slot.has_ended(now) { return :finished }
  if viewing.slot.has_begun(now) { :under_way } else { :reserved }
}

fn holder_of(db: State, viewer: Viewer, id: Str, viewing: Viewing) -> Holder? {
  (holder_id, _) = try db.request(viewer, id)
  Holder {
    name: account.name_of(db, holder_id),
    is_me: viewer.is_person(holder_id),
    kind: viewing.kind,
  }
}

fn shown(db: State, viewer: Viewer, now: LocalTime, id: Str, viewing: Viewing) -> ShownViewing {
  ShownViewing {
    id,
    work_id: viewing.work_id,
    work_name: db.work_name(viewing),
    slot: viewing.slot,
    exposure: viewing.exposure(),
    stage: stage_of(viewing, now),
    holder: holder_of(db, viewer, id, viewing),
  }
}

pub fn in_order(
  db: State,
  viewer: Viewer,
  now: Moment,
  rows: [(Text, Viewing)],
) -> List<ShownViewing> {
  local = hours.local(now)
  rows
    .sorted_by(row => (row.1.slot.day.day_number(), row.1.slot.start))
    .map(row => shown(db, viewer, local, row.0, row.1))
}

pub type Span = month | year

// `day` is the one that was asked for, or else today.
pub data Period { today: Date, day: Date, viewings: List<ShownViewing> }

// The first and last days of the month or the year that `day` is in.
fn Span.around(self, day: Date) -> (Date, Date) {
  match self {
    :month => (day.year_month().first_day(), day.year_month().last_day())
    :year =>
      (Date { year: day.year, month: 1, day: 1 }, Date { year: day.year, month: 12, day: 31 })
  }
}

export query around(user: User, now: Now, db: State, asked_day: Date?, span: Span) -> Period {
  (viewer, today) = (permit(user, :browse), hours.local(now).day)
  day = asked_day else today
  (first, last) = span.around(day)
  Period {
    today,
    day,
    viewings: in_order(db, viewer, now, db.viewings_between(viewer, first, last)),
  }
}

export query of_work(user: User, now: Now, db: State, work_id: Text) -> List<ShownViewing> {
  viewer = permit(user, :browse)
  in_order(db, viewer, now, db.viewings_of(viewer, work_id))
}

export query mine(user: User, now: Now, db: State) -> List<ShownViewing> {
  viewer = permit(user, :browse)
  in_order(db, viewer, now, db.own_viewings(viewer))
}

// `ledger` is that of the viewing's work and year. `is_out_of_reschedulings` says that only the
// limit keeps the user from rescheduling it.
pub data OpenViewing {
  viewing: ShownViewing,
  purpose: Text,
  reserved: Exposure,
  history: List<ShownEntry<Event>>,
  revision: Int,
  report: Report?,
  ledger: Ledger,
  may_reschedule: Bool,
  is_out_of_reschedulings: Bool,
  may_cancel: Bool,
  may_correct: Bool,
}

// The reply keeps its old name for this, which pages that are already open go by.
pub OpenViewing is Json { is_out_of_reschedulings as "is_out_of_moves" }

export query one(user: User, now: Now, db: State, id: Text) -> OpenViewing {
  (viewer, local) = (permit(user, :browse), hours.local(now))
  (viewing, request) = db.open_viewing(viewer, id)
  refusal = db.refusal_to_reschedule(viewer, id, viewing, request, local)
  OpenViewing {
    viewing: shown(db, viewer, local, id, viewing),
    purpose: request.purpose,
    reserved: viewing.reserved(),
    history: request.history.map(it => shown_entry(db, it.at, it.by_id, it.event, it.reason)),
    revision: request.revision(),
    report: db.report(viewer, id),
    ledger: db.ledger(viewer, viewing.work_id, viewing.slot.day.year),
    may_correct: viewer.refusal_to_correct(viewing, local) is none,
    may_reschedule: refusal is none,
    is_out_of_reschedulings: refusal == :at_limit,
    may_cancel: db.refusal_to_cancel(viewer, id, viewing, local) is none,
  }
}
