// Booking a spell of display, photography or treatment.
import calls
import server/backend { Tx, User }
import ../share/hours { LocalTime }
import ../share/light { Kind }
import ../share/spell_terms { Days, Terms }
import ../share/wording
import ./state { permit, Spell, State, Viewer }

pub type Remark = state.Remark

export mutation book(
  user: User,
  edit db: State,
  edit tx: Tx,
  work_id: Text,
  terms: Terms,
  note: Remark,
) -> Text {
  (viewer, local) = (permit(user, :conserve), hours.local(tx.now))
  if refusal_of_days(terms.days, local) is some(refusal) { fail calls.invalid(refusal) }
  if obstacle(db, viewer, local, work_id, terms) is some(refusal) { fail calls.invalid(refusal) }

  id = tx.new_id()
  db.add_spell(viewer, tx.now, id, Spell { work_id, terms }, note)
  id
}

fn refusal_of_days(days: Days, now: LocalTime) -> Text? {
  if days.first < now.day { return "That first day has already passed in Benin City." }
  if days.last.year > now.last_open_year() {
    return "Spells can be booked up to the end of next year."
  }

  none
}

// Why the work can't have this spell, however much light is left, or none if it can.
fn obstacle(db: State, viewer: Viewer, now: LocalTime, work_id: Str, terms: Terms) -> Text? {
  (work, days) = (db.work(viewer, work_id), terms.days)
  if not terms.daily.is_dark() {
    if work.is_resting { return "This work is resting, so it takes only dark spells." }
    for year in [days.first.year, days.last.year] {
      if db.year(viewer, work_id, year).is_closed {
        return "{wording.closed(year)}, so that year takes only dark spells."
      }
    }
  }

  if db.spell_days(viewer, work_id).first_where(it => it.days.overlap(days)) is some(other) {
    return "This work is already {other.kind.state} from {wording.day(other.days.first)} to {wording.day(other.days.last)}."
  }

  for (_, viewing) in db.viewings_of(viewer, work_id) {
    slot = viewing.slot
    if not days.has(slot.day) { continue }
    if viewing.kind is :custodian {
      return "A custodian has a viewing on {wording.day(slot.day)}, which a spell can't displace."
    }

    if slot.has_begun(now) {
      return "A viewing on {wording.day(slot.day)} has already begun."
    }

    return "A researcher has a viewing on {wording.day(slot.day)}."
  }

  none
}
