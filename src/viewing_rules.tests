// Breaks each rule in viewing_rules.stet on purpose, with the helpers in state.tests.

// ## Reserving

test "people reserve as themselves, for a time still to come" {
  rule = "people reserve as themselves, for a time still to come"
  expect broken_rule("bo", db => force(edit db, "bo", hour_from(10))) is none
  expect broken_rule("bo", db => force(edit db, "cy", hour_from(10))) == rule
  expect broken_rule("bo", db => force(edit db, "bo", hour_from(10, kind: :custodian))) == rule
  expect broken_rule("newcomer", db => force(edit db, "newcomer", hour_from(10))) == rule
  expect broken_rule("bo", "2027-03-02T08:59:59.999Z", db => force(edit db, "bo", hour_from(10)))
    is none
  expect broken_rule("bo", "2027-03-02T09:00:00Z", db => force(edit db, "bo", hour_from(10)))
    == rule
}

test "a new viewing is at one of the lamp's levels" {
  for lux in 1..=250 {
    rule = broken_rule("bo", db => force(edit db, "bo", hour_from(10, lux)))
    if [30, 50, 100, 200].has(lux) {
      expect rule is none
    } else {
      expect rule == "a new viewing is at one of the lamp's levels"
    }
  }
}

test "nobody has more than 10,000 viewings on record" {
  (total, rule) = (each(10_000, 10_001), "nobody has more than 10,000 viewings on record")
  before = sample_with(db => {
    for i in 1..total {
      db.requests.insert("{i}", Private("bo", Request { purpose: "" }))
    }
  })

  expect broken_rule("bo", beforehand, before, db => force(edit db, "bo", hour_from(10)))
    == if total > 10_000 { some(rule) } else { none }
}

test "a viewing is never erased or given away, and keeps its work, length, lamp and kind" {
  rule = "a viewing is never erased or given away, and keeps its work, length, lamp and kind"
  user = each("ann", "conservator")
  expect broken_rule(user, db => db.viewings.remove("ann")) == rule
  for other in [
    Viewing { ..hour_from(9), work_id: "cap" },
    Viewing { ..hour_from(9), slot: Slot { day, start: 540, minutes: 45 } },
    hour_from(9, lux: 30),
    hour_from(9, kind: :custodian),
  ] {
    expect broken_rule(user, db => force(edit db, "ann", other)) == rule
  }

  expect broken_rule(user, db => db.requests.put("ann", Private("bo", Request { purpose: "" })))
    == rule
}

// ## Former custodians

test "nobody reserves as a custodian once they've been given another role" {
  role = each(Role.custodian, :conservator)
  var tx = tx_of("custodian")
  id = give_role(edit tx, role)
  saved_state.act_as(edit tx, id)
  rule = "nobody reserves as a custodian once they've been given another role"
  theirs = hour_from(10, kind: :custodian)
  expect broken_rule_in(edit tx, sample_state(), (db, _) => force(edit db, id, theirs))
    == if role is :custodian { none } else { some(rule) }
}

// Returns the rule that's broken if someone is given this role, and keeps this viewing.
fn keeping(viewing: Viewing, role: Role, now: Str = beforehand) -> Text? {
  var tx = tx_of("conservator", now)
  holder_id = give_role(edit tx, role)
  broken_rule_in(edit tx, with_viewing(holder_id, viewing), (_, _) => {})
}

test "nobody who's given another role keeps a custodian's viewing that hasn't begun" {
  (role, theirs) = (each(Role.newcomer, :researcher, :conservator), hour_from(10, kind: :custodian))
  expect keeping(theirs, role, "2027-03-02T08:59:59.999Z")
    == "nobody who's given another role keeps a custodian's viewing that hasn't begun"
  expect keeping(theirs, role, "2027-03-02T09:00:00Z") is none
  expect keeping(Viewing { ..theirs, outcome: :cancelled }, role) is none
  expect keeping(hour_from(10), role) is none and keeping(theirs, :custodian) is none
}

// ## New times, whether reserved or rescheduled

test "a new viewing's work is listed, and isn't resting" {
  unavailable = Viewing { ..hour_from(10), work_id: each("fan", "drum") }
  expect broken_rule("bo", db => force(edit db, "bo", unavailable))
    == "a new or rescheduled viewing's work is listed, and isn't resting"
}

// Returns the rule that someone breaks by reserving, while Ann's viewing has an open report.
fn reserving_once_reported(user_id: Str, work_id: Str, year: Int) -> Text? {
  kind: Kind = if user_id == "custodian" { :custodian } else { :research }
  slot = Slot { day: Date { year, month: 12, day: 31 }, start: 600, minutes: 15 }
  broken_rule(user_id, afterwards, with_report(), db => force(edit db, user_id, Viewing {
    work_id,
    slot,
    lux: 30,
    kind,
  }))
}

test "a new viewing isn't in a work's year that has an open report" {
  user = each("bo", "custodian")
  expect reserving_once_reported(user, "cloth", 2027)
    == "a new or rescheduled viewing isn't in a work's year that has an open report"
  expect reserving_once_reported(user, "cloth", 2028) is none
  expect reserving_once_reported(user, "cap", 2027) is none
}

// Returns the rule that Bo breaks by reserving from 16:00.
fn late_reservation(date: Str, minutes: hours.Length, now: Str = beforehand) -> Text? {
  slot = Slot { day: Date.parse(date) else never, start: 16 * 60, minutes }
  broken_rule("bo", now, db => force(edit db, "bo", Viewing { ..hour_from(16), slot }))
}

test "a new viewing is within the room's hours, by the end of next year" {
  rule = "a new or rescheduled viewing is within the room's hours, by the end of next year"
  expect late_reservation("2028-12-31", 60) is none
  expect late_reservation("2028-12-31", 75) == rule
  expect late_reservation("2029-01-01", 60, "2027-12-31T22:59:59Z") == rule
  expect late_reservation("2029-01-01", 60, "2027-12-31T23:00:00Z") is none
  expect late_reservation("9999-12-31", 60) == rule
}

// ## Rescheduling

fn hour_on(date: Str, start: hours.Start = 9 * 60) -> Slot {
  Slot { day: Date.parse(date) else never, start, minutes: 60 }
}

const noon = hour_from(12).slot

// Reschedules a viewing with its light, and records that, with none of the usual checks.
fn force_rescheduling(edit db: State, holder: Str, to: Slot, by_id: Str, now: Str = beforehand) {
  was = db.viewings.get(holder) else never
  force(edit db, holder, Viewing { ..was, outcome: :cancelled })
  force(edit db, holder, Viewing { ..was, slot: to })
  earlier = db.requests.get(holder)?.read(private_rows.read_as(holder))?.history else never
  recorded = entry(by_id, now, :rescheduled(was.slot, to), reason: "")
  write_request(edit db, holder, "Dyes", earlier + [recorded])
}

// Returns the rule that's broken if someone who holds this viewing reschedules it.
fn rescheduling_own(user_id: Str, viewing: Viewing, to: Slot, now: Str = beforehand) -> Text? {
  before = with_viewing(user_id, viewing)
  broken_rule(user_id, now, before, db => force_rescheduling(edit db, user_id, to, user_id, now))
}

test "only its holder reschedules a viewing, before it begins, to a time still to come" {
  rule = "only its holder reschedules a viewing, before it begins, to a time still to come"
  expect broken_rule("ann", db => force_rescheduling(edit db, "ann", noon, "ann")) is none
  for other in ["bo", "custodian", "conservator"] {
    expect broken_rule(other, db => force_rescheduling(edit db, "ann", noon, other)) == rule
  }

  // A conservator may otherwise change a viewing that has begun.
  holder = each("bo", "conservator")
  for (from, to) in [(10, 12), (12, 10)] {
    (viewing, slot) = (hour_from(from), hour_from(to).slot)
    expect rescheduling_own(holder, viewing, slot, "2027-03-02T08:59:59.999Z") is none
    expect rescheduling_own(holder, viewing, slot, "2027-03-02T09:00:00Z") == rule
  }

  expect rescheduling_own(holder, Viewing { ..hour_from(10), outcome: :cancelled }, noon) == rule
  expect rescheduling_own(holder, hour_from(10, kind: :custodian), noon) == rule
  expect rescheduling_own("custodian", hour_from(10, kind: :custodian), noon) is none
}

// Ann has already rescheduled her viewing back and forth this many times.
fn often_rescheduled(times: Int) -> State {
  sample_with(db => {
    for i in 0..times {
      force_rescheduling(edit db, "ann", hour_from(10 + i % 2).slot, "ann")
    }
  })
}

test "no viewing gets an eleventh rescheduling" {
  times = each(9, 10, 11)
  before = often_rescheduled(times)
  expect broken_rule(
    "ann",
    beforehand,
    before,
    db => force_rescheduling(edit db, "ann", noon, "ann"),
  ) == if times < 10 { none } else { "no viewing gets an eleventh rescheduling" }
}

test "one that was already past that can be cancelled, and keeps its history" {
  viewer = Viewer { id: "conservator", role: :conservator }
  var tx = tx_of("conservator")
  rule = broken_rule_in(edit tx, often_rescheduled(25), (db, its_tx) => {
    db.cancel_viewing(edit its_tx, viewer, "ann", :chosen(""))
    expect db.open_viewing(viewer, "ann").1.history.size == 26
  })

  expect rule is none
}

test "a viewing's new time is held to the rules for a new viewing's" {
  for to in [hour_on("2027-03-02", 16 * 60 + 15), hour_on("2029-01-01")] {
    expect rescheduling_own("bo", hour_from(10), to)
      == "a new or rescheduled viewing is within the room's hours, by the end of next year"
  }

  expect rescheduling_own("bo", Viewing { ..hour_from(10), work_id: "fan" }, noon)
    == "a new or rescheduled viewing's work is listed, and isn't resting"
  expect rescheduling_own("bo", hour_from(10), hour_on("2027-03-02", 10 * 60 + 15)) is none
  expect rescheduling_own("bo", hour_from(10), hour_on("2027-03-02", 9 * 60 + 45))
    == "a work is never reserved twice at once"
  expect broken_rule(
    "ann",
    beforehand,
    with_spell(),
    db => force_rescheduling(edit db, "ann", hour_on("2027-03-19"), "ann"),
  ) == "a spell never shares a day with its work's viewings or other spells"
}

test "a viewing may leave a closed year, but not move within it" {
  var before = with_report()
  force(edit before, "bo", hour_from(14))
  to = each(noon, hour_on("2028-03-02"))
  rule = "a new or rescheduled viewing isn't in a work's year that has an open report"
  expect broken_rule(
    "bo",
    afterwards,
    before,
    db => force_rescheduling(edit db, "bo", to, "bo", afterwards),
  ) == if to == noon { some(rule) } else { none }
}

test "a viewing's light goes with it to another year" {
  rule = broken_rule("ann", db => {
    ledgers = copy db.ledgers
    force_rescheduling(edit db, "ann", hour_on("2028-03-02"), "ann")
    db.ledgers = ledgers
  })

  expect rule == "a year's light is the sum of its viewings'"
}

// ## Any change to a viewing

test "only a conservator changes someone else's viewing" {
  expect amending(each("ann", "conservator"), beforehand, :cancelled) is none
  expect amending(each("bo", "custodian"), beforehand, :cancelled)
    == "only a conservator changes someone else's viewing"
}

test "only a conservator changes a viewing that has begun" {
  later = each("2027-03-02T08:00:00Z", "2031-01-01T00:00:00Z")
  finished = each(afterwards, "2031-01-01T00:00:00Z")
  expect amending("conservator", finished, overran) is none
  expect amending("ann", later, :cancelled) == "only a conservator changes a viewing that has begun"
}

test "a viewing starts as reserved, never goes back to that, and stays cancelled" {
  rule = "a viewing starts as reserved, never goes back to that, and stays cancelled"
  outcome: Outcome = each(:cancelled, nobody_came)
  expect broken_rule("bo", db => force(edit db, "bo", Viewing { ..hour_from(10), outcome })) == rule
  expect amending(each("ann", "conservator"), beforehand, :as_reserved, was: outcome) == rule
  expect amending("conservator", afterwards, overran, was: :cancelled) == rule
}

// ## Cancelling

test "a viewing is cancelled only before it begins" {
  later = each("2027-03-02T08:00:00Z", "2031-01-01T00:00:00Z")
  expect amending("conservator", later, :cancelled)
    == "a viewing is cancelled only before it begins"
}

test "a cancelling of someone else's viewing starts as untold" {
  rule = broken_rule("conservator", db => {
    set_outcome(edit db, :cancelled)
    write_request(edit db, "ann", "Dyes", [entry("conservator", beforehand, :cancelled)])
    if each(false, true) { db.untold.put("ann", untold_since(afterwards)) }
  })

  expect rule == "a cancelling of someone else's viewing starts as untold"
}

test "only a conservator or the mail's queue changes what's untold" {
  var before = sample_state(:cancelled)
  before.untold.put("ann", untold_since(beforehand))
  expect broken_rule(each("conservator", ""), beforehand, before, db => db.untold.remove("ann"))
    is none
  expect broken_rule(each("ann", "custodian"), beforehand, before, db => db.untold.remove("ann"))
    == "only a conservator or the mail's queue changes what's untold"
}

// ## Corrections and reports

test "a viewing is corrected only by a conservator, once it has finished" {
  rule = "a viewing is corrected only by a conservator, once it has finished"
  was: Outcome = each(:as_reserved, overran)
  expect amending("conservator", afterwards, nobody_came, was) is none

  too_soon = each(beforehand, "2027-03-02T08:59:59.999Z")
  expect amending("conservator", too_soon, nobody_came, was) == rule

  // She would keep her viewing, and have its light to reserve again.
  expect amending("ann", beforehand, nobody_came) == rule
}

fn reporting(user_id: Str, now: Str, was: Outcome = :as_reserved) -> Text? {
  entries: List<Amendment> = [entry(user_id, now, :reported(too_bright))]
  broken_rule(user_id, now, sample_state(was), db => set_report(edit db, too_bright, entries))
}

fn withdrawing(user_id: Str, reason: Remark = "The meter was wrong") -> Text? {
  entries: List<Amendment> = [entry(user_id, afterwards, :withdrawn(too_bright), reason)]
  broken_rule(user_id, afterwards, with_report(), db => set_report(edit db, none, entries))
}

test "only a conservator opens or ends a report, and opens one only on a finished viewing" {
  rule = "only a conservator opens or ends a report, and opens one only on a finished viewing"
  expect reporting("conservator", afterwards, was: each(:as_reserved, overran)) is none
  expect withdrawing("conservator") is none

  other = each("ann", "custodian")
  expect reporting(other, afterwards) == rule and withdrawing(other) == rule
  expect reporting("conservator", "2027-03-02T08:59:59.999Z") == rule
  expect reporting("conservator", afterwards, was: :cancelled) == rule
}

// ## History

test "a viewing's purpose and its earlier history are never rewritten" {
  rule = "a viewing's purpose and its earlier history are never rewritten"
  (user, kept) = (each("ann", "bo", "custodian", "conservator"), history_to(overran))
  expect broken_rule(
    user,
    afterwards,
    sample_state(overran),
    db => write_request(edit db, "ann", "Weave", kept),
  ) == rule

  for history in [
    history_to(:as_reserved),
    history_to(nobody_came),
    history_to(nobody_came) + kept,
  ] {
    expect broken_rule(
      user,
      afterwards,
      sample_state(overran),
      db => write_request(edit db, "ann", "Dyes", history),
    ) == rule
  }
}

const history_rule = "a viewing's history records each change to it, and nothing else"

test "a correction is recorded once, with who made it, when, and why" {
  event = event_of(overran)
  right = entry("conservator", afterwards, event)
  history: List<Amendment> = each(
    [],
    [right, right],
    [entry("ann", afterwards, event)],
    [entry("conservator", beforehand, event)],
    [entry("conservator", afterwards, event_of(nobody_came))],
    [entry("conservator", afterwards, event, reason: " ")],
  )

  rule = broken_rule("conservator", afterwards, db => {
    set_outcome(edit db, overran)
    write_request(edit db, "ann", "Dyes", history)
  })

  expect rule == history_rule
}

test "a rescheduling is recorded once, with both times, and no other entry hides one" {
  (from, other) = (hour_from(9).slot, hour_from(13).slot)
  right = entry("ann", beforehand, :rescheduled(from, noon))
  (slot, outcome, history): (Slot, Outcome, List<Amendment>) = each(
    (noon, :as_reserved, []),
    (noon, :as_reserved, [right, right]),
    (noon, :as_reserved, [entry("ann", beforehand, :rescheduled(other, noon))]),
    (noon, :as_reserved, [entry("ann", beforehand, :rescheduled(from, other))]),
    (from, :as_reserved, [entry("ann", beforehand, :rescheduled(from, from))]),
    (noon, :cancelled, [right]),
    (noon, :cancelled, [entry("ann", beforehand, :cancelled)]),
  )

  rule = broken_rule("ann", db => {
    force(edit db, "ann", Viewing { ..hour_from(9), slot, outcome })
    write_request(edit db, "ann", "Dyes", history)
  })

  expect rule == history_rule
}

test "a report is recorded with its figures and a reason, and changes no counted light" {
  entries: List<Amendment> = each(
    [],
    [entry("conservator", afterwards, :reported(Exposure { ..too_bright, lux: 401 }))],
    [entry("conservator", afterwards, :reported(too_bright), reason: " ")],
    [entry("conservator", afterwards, :withdrawn(too_bright))],
  )
  expect broken_rule("conservator", afterwards, db => set_report(edit db, too_bright, entries))
    == history_rule

  expect broken_rule("conservator", afterwards, db => {
    set_outcome(edit db, overran)
    set_report(edit db, too_bright, [entry("conservator", afterwards, :reported(too_bright))])
  }) == history_rule
}

test "a report stays as it is until a correction, or a withdrawal that has a reason" {
  correction: List<Amendment> = [entry("conservator", afterwards, event_of(overran))]
  for report in [none, some(too_bright)] {
    rule = broken_rule("conservator", afterwards, with_report(), db => {
      set_outcome(edit db, overran)
      set_report(edit db, report, correction)
    })

    expect rule == if report is none { none } else { some(history_rule) }
  }

  expect withdrawing("conservator", reason: " ") == history_rule
  expect broken_rule("conservator", afterwards, with_report(), db => db.reports.remove("ann"))
    == history_rule

  other = Exposure { ..too_bright, lux: 401 }
  second: List<Amendment> = [entry("conservator", afterwards, :reported(other))]
  expect broken_rule(
    "conservator",
    afterwards,
    with_report(),
    db => set_report(edit db, other, second),
  ) == history_rule
}

test "nothing is recorded that didn't happen" {
  made_up: List<Amendment> = [entry("bo", beforehand, :as_reserved)]
  expect broken_rule("bo", db => write_request(edit db, "ann", "Dyes", made_up)) == history_rule
  expect broken_rule("bo", db => write_request(edit db, "bo", "No viewing", [])) == history_rule

  rule = broken_rule("bo", db => {
    force(edit db, "bo", hour_from(10))
    write_request(edit db, "bo", "Dyes", made_up)
  })

  expect rule == history_rule
}
