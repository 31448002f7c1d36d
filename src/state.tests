// What rules.tests, viewing_rules.tests and spell_rules.tests share. Those break each rule on
// purpose. The mutations never do, so nothing else would notice if a rule were weakened or removed.

// These are in UTC, an hour behind Benin City.
const beforehand = "2027-03-02T07:59:59Z"
const afterwards = "2027-03-02T09:00:00Z"

table role_of(user_id: Str) -> Role {
  "conservator" => :conservator
  "custodian"   => :custodian
  "newcomer"    => :newcomer
  else          => :researcher
}

fn tx_of(user_id: Str, now: Str = beforehand) -> saved_state.Tx {
  saved_state.fake_tx(user_id, time.parse(now) else never, role_of(user_id).rank())
}

// Returns the name of the first rule that someone breaks by making this edit to `before`, if any.
fn broken_rule(
  user_id: Str,
  now: Str = beforehand,
  before: State = sample_state(),
  make_edit: fn(edit State),
) -> Text? {
  var tx = tx_of(user_id, now)
  broken_rule_in(edit tx, before, (db, _) => make_edit(edit db))
}

// The same, for a test that needs the change's Tx too.
fn broken_rule_in(
  edit tx: saved_state.Tx,
  before: State,
  make_edit: fn(edit State, edit saved_state.Tx),
) -> Text? {
  var after = copy before
  make_edit(edit after, edit tx)
  saved_state.run_rules(before, after, edit tx)
  tx.broken_rule.map(rule => "{rule.text()}")
}

// ## States to start from

const allowance = Allowance { total: 500, set_aside: 200 }
const cloth = Work { details: Details { title: "Cloth", number: "1" }, allowance }
const fan = Work { details: Details { title: "Fan", number: "2" }, allowance, is_resting: true }
const cap = Work { details: Details { title: "Cap", number: "3" }, allowance }

// Ann, a researcher, has the cloth from 09:00 to 10:00 at 50 lux. The fan is resting.
fn sample_state(outcome: Outcome = :as_reserved) -> State {
  var sample = State {}
  sample.works.insert("cloth", cloth)
  sample.works.insert("fan", fan)
  sample.works.insert("cap", cap)
  force(edit sample, "ann", Viewing { ..hour_from(9), outcome })
  write_request(edit sample, "ann", "Dyes", history_to(outcome))
  sample
}

// How Ann's viewing came to stand as it does.
fn history_to(outcome: Outcome) -> List<Amendment> {
  match outcome {
    :as_reserved => []
    :cancelled => [entry("ann", beforehand, :cancelled)]
    :corrected(actual) => [entry("conservator", afterwards, :corrected(actual))]
  }
}

fn sample_with(set_up: fn(edit State)) -> State {
  var sample = sample_state()
  set_up(edit sample)
  sample
}

fn with_viewing(holder: Str, viewing: Viewing) -> State {
  sample_with(db => force(edit db, holder, viewing))
}

// Ann's viewing has finished, and has an open report.
fn with_report() -> State {
  reported = entry("conservator", afterwards, :reported(too_bright))
  sample_with(db => set_report(edit db, too_bright, [reported]))
}

// The spell's id is "shown".
fn with_spell(booked: Spell = shown) -> State {
  sample_with(db => force_booking(edit db, "shown", booked))
}

// A spell over New Year has had an open report since 2 January 2028.
fn with_spell_report() -> State {
  var sample = with_spell(over_new_year())
  report_spell(edit sample, new_year)
  sample
}

// ## Viewings

const day = Date { year: 2027, month: 3, day: 2 }

fn hour_from(hour: Int, lux: Lux = 50, kind: Kind = :research) -> Viewing {
  Viewing { work_id: "cloth", slot: Slot { day, start: hour * 60, minutes: 60 }, lux, kind }
}

fn viewing_on(date: Date) -> Viewing {
  Viewing { ..hour_from(9), slot: Slot { day: date, start: 600, minutes: 60 } }
}

const nobody_came: Outcome = :corrected(Exposure { minutes: 0, lux: 50 })
const overran: Outcome = :corrected(Exposure { minutes: 90, lux: 50 })
const too_bright = Exposure { minutes: 60, lux: 400 }

// Saves a viewing, under its holder's id, with none of the usual checks.
fn force(edit db: State, holder: Str, viewing: Viewing) {
  year = viewing.slot.day.year
  var ledger = db.ledger_of(viewing.work_id, year)
  ledger.add(viewing.kind, viewing.light() - (db.viewings.get(holder)?.light() else 0))
  db.ledgers.put((viewing.work_id, year), ledger)
  db.viewings.put(holder, viewing)
  if not db.requests.has(holder) { write_request(edit db, holder, "Dyes", []) }
}

fn set_outcome(edit db: State, outcome: Outcome) {
  force(edit db, "ann", Viewing { ..hour_from(9), outcome })
}

fn write_request(edit db: State, holder: Str, purpose: Remark, history: List<Amendment>) {
  db.requests.put(holder, Private(holder, Request { purpose, history }))
}

fn entry(by_id: Str, at: Str, event: Event, reason: Remark = "From the meter") -> Amendment {
  Amendment { at: time.parse(at) else never, by_id, event, reason }
}

fn event_of(outcome: Outcome) -> Event {
  match outcome {
    :as_reserved => :as_reserved
    :cancelled => :cancelled
    :corrected(actual) => :corrected(actual)
  }
}

fn untold_since(at: Str) -> Untold { Untold { cancelled_at: time.parse(at) else never } }

// Opens or ends a report on Ann's viewing, and adds these entries to its history.
fn set_report(edit db: State, figures: Exposure?, entries: List<Amendment>) {
  if figures is some(it) {
    db.reports.put("ann", Overrun { figures: it })
  } else {
    db.reports.remove("ann")
  }

  earlier = db.requests.get("ann")?.read(private_rows.read_as("ann"))?.history else never
  write_request(edit db, "ann", "Dyes", earlier + entries)
}

// Returns the rule that someone breaks by giving Ann's viewing this outcome, and recording that.
fn amending(user_id: Str, now: Str, outcome: Outcome, was: Outcome = :as_reserved) -> Text? {
  broken_rule(user_id, now, sample_state(was), db => {
    set_outcome(edit db, outcome)
    if outcome is :cancelled and user_id != "ann" { db.untold.put("ann", untold_since(now)) }
    write_request(
      edit db,
      "ann",
      "Dyes",
      history_to(was) + [entry(user_id, now, event_of(outcome))],
    )
  })
}

// Adds a member who is given this role in `tx`, and returns their id.
fn give_role(edit tx: saved_state.Tx, role: Role) -> Text {
  id = members.add_account(edit tx, "bo@example.com", members.no_password(), database).id
  members.set_role(edit tx, id, role.rank(), members.allowed_by_app(), database)
  id
}

// ## Spells

fn march(number: Int) -> Date { Date { year: 2027, month: 3, day: number } }

// An hour a day on the cloth.
fn spell_of(first: Date, last: Date, lux: Lux = 10, minutes: Int = 60) -> Spell {
  terms = Terms { kind: :display, days: Days { first, last }, daily: Daily { minutes, lux } }
  Spell { work_id: "cloth", terms }
}

// The cloth's spell from 10 to 19 March, which takes 100 lux-hours.
const shown = spell_of(march(10), march(19))

fn over_new_year(lux: Lux = 10, minutes: Int = 60) -> Spell {
  (first, last) = (Date { year: 2027, month: 12, day: 31 }, Date { year: 2028, month: 1, day: 1 })
  spell_of(first, last, lux, minutes)
}

const new_year = "2028-01-02T12:00:00Z"
const too_bright_daily = Daily { minutes: 60, lux: 400 }

// Saves a spell and counts its light, with none of the usual checks.
fn force_spell(edit db: State, id: Str, spell: Spell) {
  for year in [2027, 2028, 2029] {
    added = spell.light_in(year) - (db.spells.get(id)?.light_in(year) else 0)
    ledger = db.ledger_of(spell.work_id, year)
    db.ledgers.put((spell.work_id, year), Ledger { ..ledger, spells: ledger.spells + added })
  }

  db.spells.put(id, spell)
}

fn spell_entry(
  at: Str,
  event: SpellEvent,
  by_id: Str = "conservator",
  reason: Remark = "Why",
) -> SpellEntry {
  SpellEntry { at: time.parse(at) else never, by_id, event, reason }
}

fn force_booking(edit db: State, id: Str, spell: Spell, now: Str = beforehand) {
  force_spell(edit db, id, spell)
  db.spell_records.put(id, SpellRecord {
    note: "",
    history: [spell_entry(now, :booked(spell.terms))],
  })
}

fn record_entries(edit db: State, entries: List<SpellEntry>) {
  record = db.spell_records.get("shown") else never
  db.spell_records.put("shown", SpellRecord { ..record, history: record.history + entries })
}

fn report_spell(edit db: State, now: Str) {
  db.spell_reports.put("shown", SpellOverrun { figures: too_bright_daily })
  record_entries(edit db, [spell_entry(now, :reported(too_bright_daily))])
}

fn booking_spell(spell: Spell, now: Str = beforehand) -> Text? {
  broken_rule("conservator", now, db => force_booking(edit db, "new", spell, now))
}
