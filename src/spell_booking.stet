// Booking a spell of display, photography or treatment.
import calls { Seen }
import server/backend { Now, Tx, User }
import ../share/hours { LocalTime }
import ../share/spell_terms { Days, SpellYear, Terms }
import ../share/wording
import ./notices
import ./state { permit, Spell, State, Viewer }
import ./viewings { ShownViewing }

pub type Remark = state.Remark

// What booking a spell would do. `displaced` has the research viewings that it would cancel, whose
// light is in what each year has available. `refusal` leaves light aside.
pub data Preview { years: List<SpellYear>, displaced: List<ShownViewing>, refusal: Text? }

export query preview(user: User, now: Now, db: State, work_id: Text, terms: Terms) -> Preview {
  (viewer, local) = (permit(user, :conserve), hours.local(now))
  if refusal_of_days(terms.days, local) is some(refusal) {
    return Preview { years: [], displaced: [], refusal }
  }

  refusal = obstacle(db, viewer, local, work_id, terms)
  rows = db.viewings_during(viewer, work_id, terms.days)
  displaced = if refusal is none { viewings.in_order(db, viewer, now, rows) } else { [] }
  years = terms.days.years().map(year => {
    freed = displaced.sum(it => if it.slot.day.year == year { it.exposure.light() } else { 0 })
    db.spell_year(viewer, work_id, terms.days, year, freed)
  })

  Preview { years, displaced, refusal }
}

// `agreed` has the sorted ids of the viewings that the conservator was told that this cancels.
export mutation book(
  user: User,
  edit db: State,
  edit tx: Tx,
  work_id: Text,
  terms: Terms,
  agreed: Seen<List<Text>>,
  note: Remark,
) -> Text {
  (viewer, local) = (permit(user, :conserve), hours.local(tx.now))
  if refusal_of_days(terms.days, local) is some(refusal) { fail calls.invalid(refusal) }
  if obstacle(db, viewer, local, work_id, terms) is some(refusal) { fail calls.invalid(refusal) }

  displaced = db.viewings_during(viewer, work_id, terms.days).map(row => row.0)
  agreed.check_unchanged(displaced, "The viewings on those days have just changed. Look again.")
  db.cancel_all(viewer, tx.now, displaced, "Needed by a conservator")
  id = tx.new_id()
  db.add_spell(viewer, tx.now, id, Spell { work_id, terms }, note)
  for viewing_id in displaced {
    (viewing, _) = db.open_viewing(viewer, viewing_id)
    (holder_id, _) = db.request(viewer, viewing_id) else panic("it has just been opened")
    title = db.title_of(viewer, viewing)
    notices.tell_of_cancelling(edit tx, holder_id, viewing_id, title, viewing.slot)
  }

  id
}

fn refusal_of_days(days: Days, now: LocalTime) -> Text? {
  if days.first < now.day { return "That first day has already passed in Benin City." }
  if days.last.year > now.last_open_year() {
    return "Spells can be booked up to the end of next year."
  }

  none
}

// Why the work can't have this spell, however much light is left, or none if it can.
fn obstacle(db: State, viewer: Viewer, now: LocalTime, work_id: Str, terms: Terms) -> Text? {
  (work, days) = (db.work(viewer, work_id), terms.days)
  if not terms.daily.is_dark() {
    if work.is_resting { return "This work is resting, so it takes only dark spells." }
    for year in [days.first.year, days.last.year] {
      if db.year(viewer, work_id, year).is_closed {
        return "{wording.closed(year)}, so that year takes only dark spells."
      }
    }
  }

  if db.spell_days(viewer, work_id).first_where(it => it.days.overlap(days)) is some(other) {
    return "This work is already {other.kind.state} from {wording.day(other.days.first)} to {wording.day(other.days.last)}."
  }

  for (_, viewing) in db.viewings_during(viewer, work_id, days) {
    slot = viewing.slot
    if viewing.kind is :custodian {
      return "A custodian has a viewing on {wording.day(slot.day)}, which a spell can't displace."
    }

    if slot.has_begun(now) {
      return "A viewing on {wording.day(slot.day)} has already begun."
    }
  }

  none
}
