// Booking a spell of display, photography or treatment.
import calls { Seen }
import server/backend { Now, Tx, User }
import ../share/hours { LocalTime }
import ../share/spell_terms { Days, SpellYear, Terms }
import ../share/wording
import ./state { permit, Spell, State, Viewer }
import ./viewings { ShownViewing }

pub type Remark = state.Remark

// What booking a spell would do. `displaced` has the research viewings that it would cancel, whose
// light is in what each year has available, and `revision` is theirs. `refusal` leaves light aside.
pub data Preview {
  years: List<SpellYear>,
  displaced: List<ShownViewing>,
  revision: Int,
  refusal: Text?,
}

export query preview(user: User, now: Now, db: State, work_id: Text, terms: Terms) -> Preview {
  (viewer, local) = (permit(user, :conserve), hours.local(now))
  if refusal_of_days(terms.days, local) is some(refusal) {
    return Preview { years: [], displaced: [], revision: 0, refusal }
  }

  refusal = db.refusal_to_book(viewer, work_id, terms, local)
  rows = db.viewings_during(viewer, work_id, terms.days)
  displaced = if refusal is none { viewings.in_order(db, viewer, now, rows) } else { [] }
  ids = displaced.map(it => it.id)
  years = db.years_of_new_spell(viewer, work_id, terms.days, ids)
  Preview { years, displaced, revision: revision_of(db, viewer, ids), refusal }
}

// A viewing's revision only grows, so this changes if any of them is rescheduled. Their times would
// be too much to send back, when a spell displaces thousands.
fn revision_of(db: State, viewer: Viewer, ids: [Text]) -> Int {
  ids.sum(id => db.request(viewer, id)?.1.revision() else panic("a conservator sees every request"))
}

// `agreed` has the sorted ids of the viewings that the conservator was told that this cancels, and
// `revision` is from the same preview.
export mutation book(
  user: User,
  edit db: State,
  edit tx: Tx,
  work_id: Text,
  terms: Terms,
  agreed: Seen<List<Text>>,
  revision: Seen<Int>,
  note: Remark,
) -> Text {
  (viewer, local) = (permit(user, :conserve), hours.local(tx.now))
  if refusal_of_days(terms.days, local) is some(refusal) { fail calls.invalid(refusal) }
  if db.refusal_to_book(viewer, work_id, terms, local) is some(refusal) {
    fail calls.invalid(refusal)
  }

  displaced = db.ids_during(viewer, work_id, terms.days)
  look_again = "The viewings on those days have just changed. Look again."
  agreed.check_unchanged(displaced, look_again)
  revision.check_unchanged(revision_of(db, viewer, displaced), look_again)
  if not displaced.is_empty() { check_light(db, viewer, work_id, terms, displaced) }
  db.cancel_all(edit tx, viewer, displaced, :spell)
  id = tx.new_id()
  db.add_spell(viewer, tx.now, id, Spell { work_id, terms }, note)
  id
}

// `add_spell` refuses the same, but only after every viewing is cancelled and its mail queued.
fn check_light(db: State, viewer: Viewer, work_id: Str, terms: Terms, displaced: [Text]) {
  for year in db.years_of_new_spell(viewer, work_id, terms.days, displaced) {
    missing = year.missing(terms.daily)
    if missing > 0 { fail calls.invalid(wording.spell_over(missing, year.year)) }
  }
}

fn refusal_of_days(days: Days, now: LocalTime) -> Text? {
  if days.first < now.day { return "That first day has already passed in Benin City." }
  if days.last.year > now.last_open_year() {
    return "Spells can be booked up to the end of next year."
  }

  none
}
