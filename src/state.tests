// These tests break each rule on purpose. The mutations never do, so nothing else would notice if a
// rule were weakened or removed.
import server/password_reset

const allowance = Allowance { total: 500, set_aside: 200 }
const cloth = Work { details: Details { title: "Cloth", number: "1" }, allowance }
const fan = Work { details: Details { title: "Fan", number: "2" }, allowance, is_resting: true }
const cap = Work { details: Details { title: "Cap", number: "3" }, allowance }

const day = Date { year: 2027, month: 3, day: 2 }

// These are in UTC, an hour behind Benin City.
const beforehand = "2027-03-02T07:59:59Z"
const afterwards = "2027-03-02T09:00:00Z"

fn hour_from(hour: Int, lux: Lux = 50, kind: Kind = :research) -> Viewing {
  Viewing { work_id: "cloth", slot: Slot { day, start: hour * 60, minutes: 60 }, lux, kind }
}

// Ann, a researcher, has the cloth from 09:00 to 10:00 at 50 lux. The fan is resting.
fn sample_state(outcome: Outcome = :as_reserved) -> State {
  var sample = State {}
  sample.works.insert("cloth", cloth)
  sample.works.insert("fan", fan)
  sample.works.insert("cap", cap)
  force(edit sample, "ann", Viewing { ..hour_from(9), outcome })
  write_request(edit sample, "ann", "Dyes", history_to(outcome))
  sample
}

// Saves a viewing, under its holder's id, with none of the usual checks.
fn force(edit db: State, holder: Str, viewing: Viewing) {
  year = viewing.slot.day.year
  var ledger = db.ledger_of(viewing.work_id, year)
  ledger.add(viewing.kind, viewing.light() - (db.viewings.get(holder)?.light() else 0))
  db.ledgers.put((viewing.work_id, year), ledger)
  db.viewings.put(holder, viewing)
  if not db.requests.has(holder) { write_request(edit db, holder, "Dyes", []) }
}

fn write_request(edit db: State, holder: Str, purpose: Remark, history: List<Amendment>) {
  db.requests.put(holder, Private(holder, Request { purpose, history }))
}

fn entry(by_id: Str, at: Str, event: Event, reason: Remark = "From the meter") -> Amendment {
  Amendment { at: time.parse(at) else never, by_id, event, reason }
}

fn event_of(outcome: Outcome) -> Event {
  match outcome {
    :as_reserved => :as_reserved
    :cancelled => :cancelled
    :corrected(actual) => :corrected(actual)
  }
}

// How Ann's viewing came to stand as it does.
fn history_to(outcome: Outcome) -> List<Amendment> {
  match outcome {
    :as_reserved => []
    :cancelled => [entry("ann", beforehand, :cancelled)]
    :corrected(actual) => [entry("conservator", afterwards, :corrected(actual))]
  }
}

table role_of(user_id: Str) -> Role {
  "conservator" => :conservator
  "custodian"   => :custodian
  "newcomer"    => :newcomer
  else          => :researcher
}

test "only a conservator sets someone else's name" {
  expect broken_rule(each("ann", "conservator"), db => db.names.put("ann", "Ann")) is none
  expect broken_rule("bo", db => db.names.put("ann", "Ann"))
    == "only a conservator sets someone else's name"
}

test "only a conservator changes a work" {
  (other, rule) = (each("ann", "custodian"), "only a conservator changes a work")
  resting = Work { ..cloth, is_resting: true }
  expect broken_rule("conservator", db => db.works.put("cloth", resting)) is none
  expect broken_rule(other, db => db.works.put("cloth", resting)) == rule
  expect broken_rule(other, db => db.works.remove("cloth")) == rule
}

test "a work that has viewings or spells isn't removed" {
  expect broken_rule("conservator", db => db.works.remove("cloth"))
    == "a work that has viewings or spells isn't removed"
}

test "only a conservator sets an allowance" {
  no_limit = Ledger { allowance: none }
  expect broken_rule("conservator", db => db.ledgers.put(("cloth", 2028), no_limit)) is none
  expect broken_rule("ann", db => db.ledgers.put(("cloth", 2028), Ledger { allowance })) is none
  expect broken_rule("ann", db => db.ledgers.put(("cloth", each(2027, 2028)), no_limit))
    == "only a conservator sets an allowance"
}

test "people reserve as themselves, for a time still to come" {
  rule = "people reserve as themselves, for a time still to come"
  expect broken_rule("bo", db => force(edit db, "bo", hour_from(10))) is none
  expect broken_rule("bo", db => force(edit db, "cy", hour_from(10))) == rule
  expect broken_rule("bo", db => force(edit db, "bo", hour_from(10, kind: :custodian))) == rule
  expect broken_rule("newcomer", db => force(edit db, "newcomer", hour_from(10))) == rule
  expect broken_rule("bo", "2027-03-02T08:59:59.999Z", db => force(edit db, "bo", hour_from(10)))
    is none
  expect broken_rule("bo", "2027-03-02T09:00:00Z", db => force(edit db, "bo", hour_from(10)))
    == rule
}

test "a new viewing's work is listed, and isn't resting" {
  unavailable = Viewing { ..hour_from(10), work_id: each("fan", "drum") }
  expect broken_rule("bo", db => force(edit db, "bo", unavailable))
    == "a new or rescheduled viewing's work is listed, and isn't resting"
}

test "a new viewing is at one of the lamp's levels" {
  for lux in 1..=250 {
    rule = broken_rule("bo", db => force(edit db, "bo", hour_from(10, lux)))
    if [30, 50, 100, 200].has(lux) {
      expect rule is none
    } else {
      expect rule == "a new viewing is at one of the lamp's levels"
    }
  }
}

// Returns the rule that Bo breaks by reserving from 16:00.
fn late_reservation(date: Str, minutes: hours.Length, now: Str = beforehand) -> Text? {
  slot = Slot { day: Date.parse(date) else never, start: 16 * 60, minutes }
  broken_rule("bo", now, db => force(edit db, "bo", Viewing { ..hour_from(16), slot }))
}

test "a new viewing is within the room's hours, by the end of next year" {
  rule = "a new or rescheduled viewing is within the room's hours, by the end of next year"
  expect late_reservation("2028-12-31", 60) is none
  expect late_reservation("2028-12-31", 75) == rule
  expect late_reservation("2029-01-01", 60, "2027-12-31T22:59:59Z") == rule
  expect late_reservation("2029-01-01", 60, "2027-12-31T23:00:00Z") is none
  expect late_reservation("9999-12-31", 60) == rule
}

test "nobody has more than 10,000 viewings on record" {
  (total, rule) = (each(10_000, 10_001), "nobody has more than 10,000 viewings on record")
  before = sample_with(db => {
    for i in 1..total {
      db.requests.insert("{i}", Private("bo", Request { purpose: "" }))
    }
  })

  expect broken_rule("bo", beforehand, before, db => force(edit db, "bo", hour_from(10)))
    == if total > 10_000 { some(rule) } else { none }
}

test "a viewing is never erased or given away, and keeps its work, length, lamp and kind" {
  rule = "a viewing is never erased or given away, and keeps its work, length, lamp and kind"
  user = each("ann", "conservator")
  expect broken_rule(user, db => db.viewings.remove("ann")) == rule
  for other in [
    Viewing { ..hour_from(9), work_id: "cap" },
    Viewing { ..hour_from(9), slot: Slot { day, start: 540, minutes: 45 } },
    hour_from(9, lux: 30),
    hour_from(9, kind: :custodian),
  ] {
    expect broken_rule(user, db => force(edit db, "ann", other)) == rule
  }

  expect broken_rule(user, db => db.requests.put("ann", Private("bo", Request { purpose: "" })))
    == rule
}

// Ann's hour turns out to have been at this many lux.
fn metered(lux: Lux) -> Outcome { :corrected(Exposure { minutes: 60, lux }) }

test "no work goes past its yearly allowance" {
  // This takes 450 of the 500 lux-hours.
  long = Viewing { ..hour_from(11, 200, :custodian), slot: Slot { day, start: 660, minutes: 135 } }
  expect broken_rule("custodian", db => force(edit db, "custodian", long)) is none
  expect broken_rule(
    "custodian",
    afterwards,
    sample_state(metered(51)),
    db => force(edit db, "custodian", long),
  ) == "no work goes past its yearly allowance"
}

test "research and spells never draw on the custodians' portion" {
  rule = "research and spells never draw on the custodians' portion"

  // This takes 250 of the 300 lux-hours that are open.
  long = Viewing { ..hour_from(11, 200), slot: Slot { day, start: 660, minutes: 75 } }
  expect broken_rule("bo", db => force(edit db, "bo", long)) is none
  expect broken_rule("bo", afterwards, sample_state(metered(51)), db => force(edit db, "bo", long))
    == rule
  expect amending("conservator", afterwards, metered(300)) is none
  expect amending("conservator", afterwards, metered(301)) == rule
}

test "a year's light is the sum of its viewings'" {
  wrong = each(
    Ledger { allowance },
    Ledger { allowance, custodians: 3_000 },
    Ledger { allowance, research: 3_000, custodians: 1 },
  )
  expect broken_rule("conservator", db => db.ledgers.put(("cloth", 2027), wrong))
    == "a year's light is the sum of its viewings'"
}

test "a work is never reserved twice at once" {
  expect broken_rule("bo", db => force(edit db, "bo", hour_from(9)))
    == "a work is never reserved twice at once"
}

fn set_outcome(edit db: State, outcome: Outcome) {
  force(edit db, "ann", Viewing { ..hour_from(9), outcome })
}

fn untold_since(at: Str) -> Untold { Untold { cancelled_at: time.parse(at) else never } }

// Returns the rule that someone breaks by giving Ann's viewing this outcome, and recording that.
fn amending(user_id: Str, now: Str, outcome: Outcome, was: Outcome = :as_reserved) -> Text? {
  broken_rule(user_id, now, sample_state(was), db => {
    set_outcome(edit db, outcome)
    if outcome is :cancelled and user_id != "ann" { db.untold.put("ann", untold_since(now)) }
    write_request(
      edit db,
      "ann",
      "Dyes",
      history_to(was) + [entry(user_id, now, event_of(outcome))],
    )
  })
}

const nobody_came: Outcome = :corrected(Exposure { minutes: 0, lux: 50 })
const overran: Outcome = :corrected(Exposure { minutes: 90, lux: 50 })

test "only a conservator changes someone else's viewing" {
  expect amending(each("ann", "conservator"), beforehand, :cancelled) is none
  expect amending(each("bo", "custodian"), beforehand, :cancelled)
    == "only a conservator changes someone else's viewing"
}

test "only a conservator changes a viewing that has begun" {
  later = each("2027-03-02T08:00:00Z", "2031-01-01T00:00:00Z")
  finished = each(afterwards, "2031-01-01T00:00:00Z")
  expect amending("conservator", finished, overran) is none
  expect amending("ann", later, :cancelled) == "only a conservator changes a viewing that has begun"
}

test "a viewing starts as reserved, never goes back to that, and stays cancelled" {
  rule = "a viewing starts as reserved, never goes back to that, and stays cancelled"
  outcome: Outcome = each(:cancelled, nobody_came)
  expect broken_rule("bo", db => force(edit db, "bo", Viewing { ..hour_from(10), outcome })) == rule
  expect amending(each("ann", "conservator"), beforehand, :as_reserved, was: outcome) == rule
  expect amending("conservator", afterwards, overran, was: :cancelled) == rule
}

test "a viewing is cancelled only before it begins" {
  later = each("2027-03-02T08:00:00Z", "2031-01-01T00:00:00Z")
  expect amending("conservator", later, :cancelled)
    == "a viewing is cancelled only before it begins"
}

test "a cancelling of someone else's viewing starts as untold" {
  rule = broken_rule("conservator", db => {
    set_outcome(edit db, :cancelled)
    write_request(edit db, "ann", "Dyes", [entry("conservator", beforehand, :cancelled)])
    if each(false, true) { db.untold.put("ann", untold_since(afterwards)) }
  })

  expect rule == "a cancelling of someone else's viewing starts as untold"
}

test "only a conservator or the mail's queue changes what's untold" {
  var before = sample_state(:cancelled)
  before.untold.put("ann", untold_since(beforehand))
  expect broken_rule(each("conservator", ""), beforehand, before, db => db.untold.remove("ann"))
    is none
  expect broken_rule(each("ann", "custodian"), beforehand, before, db => db.untold.remove("ann"))
    == "only a conservator or the mail's queue changes what's untold"
}

test "a viewing is corrected only by a conservator, once it has finished" {
  rule = "a viewing is corrected only by a conservator, once it has finished"
  was: Outcome = each(:as_reserved, overran)
  expect amending("conservator", afterwards, nobody_came, was) is none

  too_soon = each(beforehand, "2027-03-02T08:59:59.999Z")
  expect amending("conservator", too_soon, nobody_came, was) == rule

  // She would keep her viewing, and have its light to reserve again.
  expect amending("ann", beforehand, nobody_came) == rule
}

test "a viewing's purpose and its earlier history are never rewritten" {
  rule = "a viewing's purpose and its earlier history are never rewritten"
  (user, kept) = (each("ann", "bo", "custodian", "conservator"), history_to(overran))
  expect broken_rule(
    user,
    afterwards,
    sample_state(overran),
    db => write_request(edit db, "ann", "Weave", kept),
  ) == rule

  for history in [
    history_to(:as_reserved),
    history_to(nobody_came),
    history_to(nobody_came) + kept,
  ] {
    expect broken_rule(
      user,
      afterwards,
      sample_state(overran),
      db => write_request(edit db, "ann", "Dyes", history),
    ) == rule
  }
}

const history_rule = "a viewing's history records each change to it, and nothing else"

test "a correction is recorded once, with who made it, when, and why" {
  event = event_of(overran)
  right = entry("conservator", afterwards, event)
  history: List<Amendment> = each(
    [],
    [right, right],
    [entry("ann", afterwards, event)],
    [entry("conservator", beforehand, event)],
    [entry("conservator", afterwards, event_of(nobody_came))],
    [entry("conservator", afterwards, event, reason: " ")],
  )

  rule = broken_rule("conservator", afterwards, db => {
    set_outcome(edit db, overran)
    write_request(edit db, "ann", "Dyes", history)
  })

  expect rule == history_rule
}

test "nothing is recorded that didn't happen" {
  made_up: List<Amendment> = [entry("bo", beforehand, :as_reserved)]
  expect broken_rule("bo", db => write_request(edit db, "ann", "Dyes", made_up)) == history_rule
  expect broken_rule("bo", db => write_request(edit db, "bo", "No viewing", [])) == history_rule

  rule = broken_rule("bo", db => {
    force(edit db, "bo", hour_from(10))
    write_request(edit db, "bo", "Dyes", made_up)
  })

  expect rule == history_rule
}

// ## Overruns

const too_bright = Exposure { minutes: 60, lux: 400 }

// Opens or ends a report on Ann's viewing, and adds these entries to its history.
fn set_report(edit db: State, figures: Exposure?, entries: List<Amendment>) {
  if figures is some(it) {
    db.reports.put("ann", Overrun { figures: it })
  } else {
    db.reports.remove("ann")
  }

  earlier = db.requests.get("ann")?.read(private_rows.read_as("ann"))?.history else never
  write_request(edit db, "ann", "Dyes", earlier + entries)
}

fn reporting(user_id: Str, now: Str, was: Outcome = :as_reserved) -> Text? {
  entries: List<Amendment> = [entry(user_id, now, :reported(too_bright))]
  broken_rule(user_id, now, sample_state(was), db => set_report(edit db, too_bright, entries))
}

fn withdrawing(user_id: Str, reason: Remark = "The meter was wrong") -> Text? {
  entries: List<Amendment> = [entry(user_id, afterwards, :withdrawn(too_bright), reason)]
  broken_rule(user_id, afterwards, with_report(), db => set_report(edit db, none, entries))
}

test "only a conservator opens or ends a report, and opens one only on a finished viewing" {
  rule = "only a conservator opens or ends a report, and opens one only on a finished viewing"
  expect reporting("conservator", afterwards, was: each(:as_reserved, overran)) is none
  expect withdrawing("conservator") is none

  other = each("ann", "custodian")
  expect reporting(other, afterwards) == rule and withdrawing(other) == rule
  expect reporting("conservator", "2027-03-02T08:59:59.999Z") == rule
  expect reporting("conservator", afterwards, was: :cancelled) == rule
}

test "a report is recorded with its figures and a reason, and changes no counted light" {
  entries: List<Amendment> = each(
    [],
    [entry("conservator", afterwards, :reported(Exposure { ..too_bright, lux: 401 }))],
    [entry("conservator", afterwards, :reported(too_bright), reason: " ")],
    [entry("conservator", afterwards, :withdrawn(too_bright))],
  )
  expect broken_rule("conservator", afterwards, db => set_report(edit db, too_bright, entries))
    == history_rule

  expect broken_rule("conservator", afterwards, db => {
    set_outcome(edit db, overran)
    set_report(edit db, too_bright, [entry("conservator", afterwards, :reported(too_bright))])
  }) == history_rule
}

test "a report stays as it is until a correction, or a withdrawal that has a reason" {
  correction: List<Amendment> = [entry("conservator", afterwards, event_of(overran))]
  for report in [none, some(too_bright)] {
    rule = broken_rule("conservator", afterwards, with_report(), db => {
      set_outcome(edit db, overran)
      set_report(edit db, report, correction)
    })

    expect rule == if report is none { none } else { some(history_rule) }
  }

  expect withdrawing("conservator", reason: " ") == history_rule
  expect broken_rule("conservator", afterwards, with_report(), db => db.reports.remove("ann"))
    == history_rule

  other = Exposure { ..too_bright, lux: 401 }
  second: List<Amendment> = [entry("conservator", afterwards, :reported(other))]
  expect broken_rule(
    "conservator",
    afterwards,
    with_report(),
    db => set_report(edit db, other, second),
  ) == history_rule
}

// Returns the rule that someone breaks by reserving, while Ann's viewing has an open report.
fn reserving_once_reported(user_id: Str, work_id: Str, year: Int) -> Text? {
  kind: Kind = if user_id == "custodian" { :custodian } else { :research }
  slot = Slot { day: Date { year, month: 12, day: 31 }, start: 600, minutes: 15 }
  broken_rule(user_id, afterwards, with_report(), db => force(edit db, user_id, Viewing {
    work_id,
    slot,
    lux: 30,
    kind,
  }))
}

test "a new viewing isn't in a work's year that has an open report" {
  user = each("bo", "custodian")
  expect reserving_once_reported(user, "cloth", 2027)
    == "a new or rescheduled viewing isn't in a work's year that has an open report"
  expect reserving_once_reported(user, "cloth", 2028) is none
  expect reserving_once_reported(user, "cap", 2027) is none
}

// ## Roles

// Adds a member who is given this role in `tx`, and returns their id.
fn give_role(edit tx: saved_state.Tx, role: Role) -> Text {
  id = members.add_account(edit tx, "bo@example.com", members.no_password(), database).id
  members.set_role(edit tx, id, role.rank(), members.allowed_by_app(), database)
  id
}

test "nobody who's given another role keeps a custodian's viewing that hasn't begun" {
  (role, theirs) = (each(Role.newcomer, :researcher, :conservator), hour_from(10, kind: :custodian))
  expect keeping(theirs, role, "2027-03-02T08:59:59.999Z")
    == "nobody who's given another role keeps a custodian's viewing that hasn't begun"
  expect keeping(theirs, role, "2027-03-02T09:00:00Z") is none
  expect keeping(Viewing { ..theirs, outcome: :cancelled }, role) is none
  expect keeping(hour_from(10), role) is none and keeping(theirs, :custodian) is none
}

test "nobody reserves as a custodian once they've been given another role" {
  role = each(Role.custodian, :conservator)
  var tx = tx_of("custodian")
  id = give_role(edit tx, role)
  saved_state.act_as(edit tx, id)
  rule = "nobody reserves as a custodian once they've been given another role"
  theirs = hour_from(10, kind: :custodian)
  expect broken_rule_in(edit tx, sample_state(), (db, _) => force(edit db, id, theirs))
    == if role is :custodian { none } else { some(rule) }
}

// ## Invitations

test "an invitation's sender is whoever sent it, and stays on record while it waits" {
  rule = "an invitation's sender is whoever sent it, and stays on record while it waits"
  expect inviting_then((db, _, bo, _) => db.senders.put("kay", Sender { id: bo })) is none
  expect inviting_then((db, _, _, eve) => db.senders.put(eve, Sender { id: "ada" })) == rule
  expect inviting_then((db, _, _, eve) => db.senders.remove(eve)) == rule
}

test "no invitation outlasts its sender's time as a conservator" {
  (role, is_withdrawn) = (each(none, some(Role.custodian), some(Role.newcomer)), each(false, true))
  rule = inviting_then((db, tx, bo, eve) => {
    match role {
      some(given) => members.set_role(edit tx, bo, given.rank(), members.allowed_by_app(), database)
      none => members.disable(edit tx, bo, members.allowed_by_app(), database)
    }

    if is_withdrawn {
      members.withdraw_invitation(edit tx, eve, members.allowed_by_app(), database)
      db.senders.remove(eve)
    }
  })

  expect rule
    == if is_withdrawn { none } else { "no invitation outlasts its sender's time as a conservator" }
}

// ## Spells

fn march(number: Int) -> Date { Date { year: 2027, month: 3, day: number } }

// An hour a day on the cloth.
fn spell_of(first: Date, last: Date, lux: Lux = 10, minutes: Int = 60) -> Spell {
  terms = Terms { kind: :display, days: Days { first, last }, daily: Daily { minutes, lux } }
  Spell { work_id: "cloth", terms }
}

// Saves a spell and counts its light, with none of the usual checks.
fn force_spell(edit db: State, id: Str, spell: Spell) {
  for year in [2027, 2028, 2029] {
    added = spell.light_in(year) - (db.spells.get(id)?.light_in(year) else 0)
    ledger = db.ledger_of(spell.work_id, year)
    db.ledgers.put((spell.work_id, year), Ledger { ..ledger, spells: ledger.spells + added })
  }

  db.spells.put(id, spell)
}

fn spell_entry(
  at: Str,
  event: SpellEvent,
  by_id: Str = "conservator",
  reason: Remark = "Why",
) -> SpellEntry {
  SpellEntry { at: time.parse(at) else never, by_id, event, reason }
}

fn force_booking(edit db: State, id: Str, spell: Spell, now: Str = beforehand) {
  force_spell(edit db, id, spell)
  db.spell_records.put(id, SpellRecord {
    note: "",
    history: [spell_entry(now, :booked(spell.terms))],
  })
}

fn booking_spell(spell: Spell, now: Str = beforehand) -> Text? {
  broken_rule("conservator", now, db => force_booking(edit db, "new", spell, now))
}

// The cloth's spell from 10 to 19 March, which takes 100 lux-hours.
const shown = spell_of(march(10), march(19))

test "only a conservator books or changes a spell" {
  (other, rule) = (each("ann", "custodian"), "only a conservator books or changes a spell")
  expect booking_spell(shown) is none
  expect broken_rule(other, db => force_booking(edit db, "new", shown)) == rule
  expect broken_rule(other, beforehand, with_spell(), db => db.spell_records.remove("shown"))
    == rule
}

test "a new spell is of a listed work, between today and the end of next year" {
  rule = "a new spell is of a listed work, between today and the end of next year"
  expect booking_spell(shown, "2027-03-10T22:59:59.999Z") is none
  expect booking_spell(shown, "2027-03-10T23:00:00Z") == rule
  expect booking_spell(
    each(Spell { ..shown, work_id: "drum" }, Spell { ..shown, is_cancelled: true })
  ) == rule

  late = spell_of(Date { year: 2028, month: 12, day: 31 }, Date { year: 2029, month: 1, day: 1 })
  expect booking_spell(late, "2027-12-31T22:59:59Z") == rule
  expect booking_spell(late, "2027-12-31T23:00:00Z") is none
}

test "a resting work or a closed year takes only dark spells" {
  minutes = each(0, 1)
  rule = if minutes > 0 {
    some("a resting work or a closed year takes only dark spells")
  } else {
    none
  }

  spell = over_new_year(1, minutes)
  expect booking_spell(Spell { ..spell, work_id: "fan" }) == rule
  expect broken_rule(
    "conservator",
    afterwards,
    with_report(),
    db => force_booking(edit db, "new", spell, afterwards),
  ) == rule
}

fn viewing_on(date: Date) -> Viewing {
  Viewing { ..hour_from(9), slot: Slot { day: date, start: 600, minutes: 60 } }
}

test "a spell displaces nothing but its work's research viewings on its days" {
  during = viewing_on(march(each(10, 19)))
  expect displacing(during) is none
  other = each(
    Viewing { ..during, kind: :custodian },
    Viewing { ..during, work_id: "cap" },
    viewing_on(march(20)),
  )
  expect displacing(other)
    == "a spell displaces nothing but its work's research viewings on its days"
}

test "a spell never shares a day with its work's viewings or other spells" {
  rule = "a spell never shares a day with its work's viewings or other spells"
  expect booking_spell(spell_of(march(2), march(3))) == rule
  for number in 9..=20 {
    (date, expected) = (march(number), if 10 <= number <= 19 { some(rule) } else { none })
    expect broken_rule("bo", beforehand, with_spell(), db => force(edit db, "bo", viewing_on(date)))
      == expected
    expect broken_rule(
      "conservator",
      beforehand,
      with_spell(),
      db => force_booking(edit db, "new", spell_of(date, date)),
    ) == expected
  }
}

test "the limits on light count spells" {
  // Ann has 50 of the 300 lux-hours that are open.
  expect booking_spell(spell_of(march(10), march(19), 25)) is none
  expect booking_spell(spell_of(march(10), march(19), 26))
    == "research and spells never draw on the custodians' portion"

  // This takes 400 of the 500 lux-hours, which fits only without the spell.
  long = Viewing { ..hour_from(11, 200, :custodian), slot: Slot { day, start: 660, minutes: 120 } }
  expect broken_rule("custodian", beforehand, with_spell(), db => force(edit db, "custodian", long))
    == "no work goes past its yearly allowance"
}

test "a year's light for spells is the sum of their days' in it" {
  rule = "a year's light for spells is the sum of their days' in it"
  expect broken_rule("conservator", db => db.ledgers.put(("cap", 2027), Ledger {
    allowance,
    spells: 1,
  })) == rule

  (spell, year) = (over_new_year(), each(2027, 2028))
  expect broken_rule("conservator", db => {
    force_booking(edit db, "new", Spell { ..spell, work_id: "cap" })
    db.ledgers.remove(("cap", year))
  }) == rule
}

test "a work that has only a spell isn't removed" {
  expect broken_rule("conservator", db => {
    force_booking(edit db, "new", Spell { ..shown, work_id: "cap" })
    db.works.remove("cap")
  }) == "a work that has viewings or spells isn't removed"
}

fn record_entries(edit db: State, entries: List<SpellEntry>) {
  record = db.spell_records.get("shown") else never
  db.spell_records.put("shown", SpellRecord { ..record, history: record.history + entries })
}

// Returns the rule that a conservator breaks by making the spell this one, and recording that.
fn changing_spell(now: Str, made: Spell, event: SpellEvent) -> Text? {
  broken_rule("conservator", now, with_spell(), db => {
    force_spell(edit db, "shown", made)
    record_entries(edit db, [spell_entry(now, event)])
  })
}

const spell_change_rule =
  "a spell is only cancelled beforehand, cut short while it runs, or corrected afterwards"

const dimmed = spell_of(march(10), march(19), 5)
const after_spell = "2027-03-19T23:00:00Z"

test "a spell is cancelled only before its first day, and then stays so" {
  cancelled = Spell { ..shown, is_cancelled: true }
  expect changing_spell("2027-03-09T22:59:59.999Z", cancelled, :cancelled) is none
  expect changing_spell(each("2027-03-09T23:00:00Z", after_spell), cancelled, :cancelled)
    == spell_change_rule

  before = with_spell(cancelled)
  expect broken_rule("conservator", beforehand, before, db => force_spell(edit db, "shown", shown))
    == spell_change_rule
}

test "a spell's last day is only brought forward, while it runs, to today at the earliest" {
  for (now, last, is_fair) in [
    ("2027-03-09T22:59:59.999Z", 13, false),
    ("2027-03-09T23:00:00Z", 10, true),
    ("2027-03-13T22:59:59.999Z", 13, true),
    ("2027-03-13T23:00:00Z", 13, false),
    ("2027-03-13T23:00:00Z", 20, false),
    (after_spell, 20, false),
  ] {
    expect changing_spell(now, spell_of(march(10), march(last)), :shortened(march(last)))
      == if is_fair { none } else { some(spell_change_rule) }
  }
}

test "a spell is corrected only after its last day, and is never erased or moved" {
  event: SpellEvent = :corrected(dimmed.terms.daily)
  expect changing_spell(after_spell, dimmed, event) is none
  expect changing_spell(each(beforehand, "2027-03-19T22:59:59.999Z"), dimmed, event)
    == spell_change_rule
  for moved in [
    Spell { ..spell_of(march(10), march(19), 11), work_id: "cap" },
    spell_of(march(11), march(19), 5),
  ] {
    expect changing_spell(after_spell, moved, event) == spell_change_rule
  }

  expect broken_rule("conservator", beforehand, with_spell(), db => db.spells.remove("shown"))
    == spell_change_rule
}

const spell_history_rule = "a spell's history records each change to it, and is never rewritten"

test "a change to a spell is recorded once, with who made it, when, and why" {
  event: SpellEvent = :corrected(dimmed.terms.daily)
  right = spell_entry(after_spell, event)
  entries: List<SpellEntry> = each(
    [],
    [right, right],
    [spell_entry(after_spell, event, by_id: "ann")],
    [spell_entry(beforehand, event)],
    [spell_entry(after_spell, :corrected(Daily { minutes: 60, lux: 6 }))],
    [spell_entry(after_spell, :cancelled)],
    [spell_entry(after_spell, event, reason: " ")],
  )

  expect broken_rule("conservator", after_spell, with_spell(), db => {
    force_spell(edit db, "shown", dimmed)
    record_entries(edit db, entries)
  }) == spell_history_rule
}

test "a spell's booking is recorded, and its note and earlier history are never rewritten" {
  expect broken_rule("conservator", db => force_spell(edit db, "new", shown)) == spell_history_rule

  correction = spell_entry(after_spell, :corrected(dimmed.terms.daily))
  (note, booked) = each(("New note", shown.terms), ("", dimmed.terms))
  expect broken_rule("conservator", after_spell, with_spell(), db => {
    force_spell(edit db, "shown", dimmed)
    history = [spell_entry(beforehand, :booked(booked)), correction]
    db.spell_records.put("shown", SpellRecord { note, history })
  }) == spell_history_rule
}

const too_bright_daily = Daily { minutes: 60, lux: 400 }

fn report_spell(edit db: State, now: Str) {
  db.spell_reports.put("shown", SpellOverrun { figures: too_bright_daily })
  record_entries(edit db, [spell_entry(now, :reported(too_bright_daily))])
}

test "only a spell that has finished is reported" {
  expect broken_rule(
    "conservator",
    after_spell,
    with_spell(),
    db => report_spell(edit db, after_spell),
  ) is none
  too_soon = "2027-03-19T22:59:59.999Z"
  expect broken_rule("conservator", too_soon, with_spell(), db => report_spell(edit db, too_soon))
    == "only a spell that has finished is reported"
}

const new_year = "2028-01-02T12:00:00Z"

test "a spell's report closes its second year too, and no later one" {
  (in_2028, in_2029) =
    (Date { year: 2028, month: 6, day: 1 }, Date { year: 2029, month: 6, day: 1 })
  expect broken_rule(
    "bo",
    new_year,
    with_spell_report(),
    db => force(edit db, "bo", viewing_on(in_2028)),
  ) == "a new or rescheduled viewing isn't in a work's year that has an open report"
  expect broken_rule(
    "conservator",
    new_year,
    with_spell_report(),
    db => force_booking(edit db, "new", spell_of(in_2028, in_2028), new_year),
  ) == "a resting work or a closed year takes only dark spells"
  expect broken_rule(
    "bo",
    new_year,
    with_spell_report(),
    db => force(edit db, "bo", viewing_on(in_2029)),
  ) is none
}

test "a spell's report stays as it is until a conservator ends it, on the record" {
  withdrawn = spell_entry(new_year, :withdrawn(too_bright_daily))
  expect broken_rule("conservator", new_year, with_spell_report(), db => {
    db.spell_reports.remove("shown")
    record_entries(edit db, [withdrawn])
  }) is none

  expect broken_rule(
    "conservator",
    new_year,
    with_spell_report(),
    db => db.spell_reports.remove("shown"),
  ) == spell_history_rule
  expect broken_rule("conservator", new_year, with_spell_report(), db => record_entries(edit db, [
    withdrawn,
  ])) == spell_history_rule
  expect broken_rule(
    "conservator",
    new_year,
    with_spell_report(),
    db => report_spell(edit db, new_year),
  ) == spell_history_rule
  expect broken_rule("ann", new_year, with_spell_report(), db => db.spell_reports.remove("shown"))
    == "only a conservator books or changes a spell"
}

// ## Rescheduling

fn hour_on(date: Str, start: hours.Start = 9 * 60) -> Slot {
  Slot { day: Date.parse(date) else never, start, minutes: 60 }
}

const noon = hour_from(12).slot

// Reschedules a viewing with its light, and records that, with none of the usual checks.
fn force_rescheduling(edit db: State, holder: Str, to: Slot, by_id: Str, now: Str = beforehand) {
  was = db.viewings.get(holder) else never
  force(edit db, holder, Viewing { ..was, outcome: :cancelled })
  force(edit db, holder, Viewing { ..was, slot: to })
  earlier = db.requests.get(holder)?.read(private_rows.read_as(holder))?.history else never
  recorded = entry(by_id, now, :rescheduled(was.slot, to), reason: "")
  write_request(edit db, holder, "Dyes", earlier + [recorded])
}

test "only its holder reschedules a viewing, before it begins, to a time still to come" {
  rule = "only its holder reschedules a viewing, before it begins, to a time still to come"
  expect broken_rule("ann", db => force_rescheduling(edit db, "ann", noon, "ann")) is none
  for other in ["bo", "custodian", "conservator"] {
    expect broken_rule(other, db => force_rescheduling(edit db, "ann", noon, other)) == rule
  }

  // A conservator may otherwise change a viewing that has begun.
  holder = each("bo", "conservator")
  for (from, to) in [(10, 12), (12, 10)] {
    (viewing, slot) = (hour_from(from), hour_from(to).slot)
    expect rescheduling_own(holder, viewing, slot, "2027-03-02T08:59:59.999Z") is none
    expect rescheduling_own(holder, viewing, slot, "2027-03-02T09:00:00Z") == rule
  }

  expect rescheduling_own(holder, Viewing { ..hour_from(10), outcome: :cancelled }, noon) == rule
  expect rescheduling_own(holder, hour_from(10, kind: :custodian), noon) == rule
  expect rescheduling_own("custodian", hour_from(10, kind: :custodian), noon) is none
}

test "no viewing gets an eleventh rescheduling" {
  times = each(9, 10, 11)
  before = often_rescheduled(times)
  expect broken_rule(
    "ann",
    beforehand,
    before,
    db => force_rescheduling(edit db, "ann", noon, "ann"),
  ) == if times < 10 { none } else { "no viewing gets an eleventh rescheduling" }
}

test "one that was already past that can be cancelled, and keeps its history" {
  viewer = Viewer { id: "conservator", role: :conservator }
  var tx = tx_of("conservator")
  rule = broken_rule_in(edit tx, often_rescheduled(25), (db, its_tx) => {
    db.cancel_viewing(edit its_tx, viewer, "ann", :chosen(""))
    expect db.open_viewing(viewer, "ann").1.history.size == 26
  })

  expect rule is none
}

test "a viewing's new time is held to the rules for a new viewing's" {
  for to in [hour_on("2027-03-02", 16 * 60 + 15), hour_on("2029-01-01")] {
    expect rescheduling_own("bo", hour_from(10), to)
      == "a new or rescheduled viewing is within the room's hours, by the end of next year"
  }

  expect rescheduling_own("bo", Viewing { ..hour_from(10), work_id: "fan" }, noon)
    == "a new or rescheduled viewing's work is listed, and isn't resting"
  expect rescheduling_own("bo", hour_from(10), hour_on("2027-03-02", 10 * 60 + 15)) is none
  expect rescheduling_own("bo", hour_from(10), hour_on("2027-03-02", 9 * 60 + 45))
    == "a work is never reserved twice at once"
  expect broken_rule(
    "ann",
    beforehand,
    with_spell(),
    db => force_rescheduling(edit db, "ann", hour_on("2027-03-19"), "ann"),
  ) == "a spell never shares a day with its work's viewings or other spells"
}

test "a viewing may leave a closed year, but not move within it" {
  var before = with_report()
  force(edit before, "bo", hour_from(14))
  to = each(noon, hour_on("2028-03-02"))
  rule = "a new or rescheduled viewing isn't in a work's year that has an open report"
  expect broken_rule(
    "bo",
    afterwards,
    before,
    db => force_rescheduling(edit db, "bo", to, "bo", afterwards),
  ) == if to == noon { some(rule) } else { none }
}

test "a viewing's light goes with it to another year" {
  rule = broken_rule("ann", db => {
    ledgers = copy db.ledgers
    force_rescheduling(edit db, "ann", hour_on("2028-03-02"), "ann")
    db.ledgers = ledgers
  })

  expect rule == "a year's light is the sum of its viewings'"
}

test "a rescheduling is recorded once, with both times, and no other entry hides one" {
  (from, other) = (hour_from(9).slot, hour_from(13).slot)
  right = entry("ann", beforehand, :rescheduled(from, noon))
  (slot, outcome, history): (Slot, Outcome, List<Amendment>) = each(
    (noon, :as_reserved, []),
    (noon, :as_reserved, [right, right]),
    (noon, :as_reserved, [entry("ann", beforehand, :rescheduled(other, noon))]),
    (noon, :as_reserved, [entry("ann", beforehand, :rescheduled(from, other))]),
    (from, :as_reserved, [entry("ann", beforehand, :rescheduled(from, from))]),
    (noon, :cancelled, [right]),
    (noon, :cancelled, [entry("ann", beforehand, :cancelled)]),
  )

  rule = broken_rule("ann", db => {
    force(edit db, "ann", Viewing { ..hour_from(9), slot, outcome })
    write_request(edit db, "ann", "Dyes", history)
  })

  expect rule == history_rule
}

fn tx_of(user_id: Str, now: Str = beforehand) -> saved_state.Tx {
  saved_state.fake_tx(user_id, time.parse(now) else never, role_of(user_id).rank())
}

// Returns the name of the first rule that someone breaks by making this edit to `before`, if any.
fn broken_rule(
  user_id: Str,
  now: Str = beforehand,
  before: State = sample_state(),
  make_edit: fn(edit State),
) -> Text? {
  var tx = tx_of(user_id, now)
  broken_rule_in(edit tx, before, (db, _) => make_edit(edit db))
}

// The same, for a test that needs the change's Tx too.
fn broken_rule_in(
  edit tx: saved_state.Tx,
  before: State,
  make_edit: fn(edit State, edit saved_state.Tx),
) -> Text? {
  var after = copy before
  make_edit(edit after, edit tx)
  saved_state.run_rules(before, after, edit tx)
  tx.broken_rule.map(rule => "{rule.text()}")
}

fn sample_with(set_up: fn(edit State)) -> State {
  var sample = sample_state()
  set_up(edit sample)
  sample
}

fn with_viewing(holder: Str, viewing: Viewing) -> State {
  sample_with(db => force(edit db, holder, viewing))
}

// Ann's viewing has finished, and has an open report.
fn with_report() -> State {
  reported = entry("conservator", afterwards, :reported(too_bright))
  sample_with(db => set_report(edit db, too_bright, [reported]))
}

// The spell's id is "shown".
fn with_spell(booked: Spell = shown) -> State {
  sample_with(db => force_booking(edit db, "shown", booked))
}

// A spell over New Year has had an open report since 2 January 2028.
fn with_spell_report() -> State {
  var sample = with_spell(over_new_year())
  report_spell(edit sample, new_year)
  sample
}

fn over_new_year(lux: Lux = 10, minutes: Int = 60) -> Spell {
  (first, last) = (Date { year: 2027, month: 12, day: 31 }, Date { year: 2028, month: 1, day: 1 })
  spell_of(first, last, lux, minutes)
}

// Ann has already rescheduled her viewing back and forth this many times.
fn often_rescheduled(times: Int) -> State {
  sample_with(db => {
    for i in 0..times {
      force_rescheduling(edit db, "ann", hour_from(10 + i % 2).slot, "ann")
    }
  })
}

// Returns the rule that's broken if someone is given this role, and keeps this viewing.
fn keeping(viewing: Viewing, role: Role, now: Str = beforehand) -> Text? {
  var tx = tx_of("conservator", now)
  holder_id = give_role(edit tx, role)
  broken_rule_in(edit tx, with_viewing(holder_id, viewing), (_, _) => {})
}

// Bo, a conservator, has invited Eve. Returns the rule that he breaks by this edit, which is given
// his id and hers.
fn inviting_then(make_edit: fn(edit State, edit saved_state.Tx, Text, Text)) -> Text? {
  var tx = tx_of("conservator")
  bo = give_role(edit tx, :conservator)
  saved_state.act_as(edit tx, bo)
  eve = password_reset.invite(edit tx, "eve@example.com", members.allowed_by_app(), database).id
  before = sample_with(db => db.senders.put(eve, Sender { id: bo }))
  broken_rule_in(edit tx, before, (db, its_tx) => make_edit(edit db, edit its_tx, bo, eve))
}

// Returns the rule that's broken by cancelling Bo's viewing as a spell is booked.
fn displacing(viewing: Viewing) -> Text? {
  broken_rule("conservator", beforehand, with_viewing("bo", viewing), db => {
    force(edit db, "bo", Viewing { ..viewing, outcome: :cancelled })
    write_request(edit db, "bo", "Dyes", [entry("conservator", beforehand, :cancelled)])
    db.untold.put("bo", untold_since(beforehand))
    force_booking(edit db, "new", shown)
  })
}

// Returns the rule that's broken if someone who holds this viewing reschedules it.
fn rescheduling_own(user_id: Str, viewing: Viewing, to: Slot, now: Str = beforehand) -> Text? {
  before = with_viewing(user_id, viewing)
  broken_rule(user_id, now, before, db => force_rescheduling(edit db, user_id, to, user_id, now))
}
