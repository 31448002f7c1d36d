// Breaks each rule in spell_rules.stet on purpose, with the helpers in state.tests.

// ## Booking

test "only a conservator books or changes a spell" {
  (other, rule) = (each("ann", "custodian"), "only a conservator books or changes a spell")
  expect booking_spell(shown) is none
  expect broken_rule(other, db => force_booking(edit db, "new", shown)) == rule
  expect broken_rule(other, beforehand, with_spell(), db => db.spell_records.remove("shown"))
    == rule
}

test "a new spell is of a listed work, between today and the end of next year" {
  rule = "a new spell is of a listed work, between today and the end of next year"
  expect booking_spell(shown, "2027-03-10T22:59:59.999Z") is none
  expect booking_spell(shown, "2027-03-10T23:00:00Z") == rule
  expect booking_spell(
    each(Spell { ..shown, work_id: "drum" }, Spell { ..shown, is_cancelled: true })
  ) == rule

  late = spell_of(Date { year: 2028, month: 12, day: 31 }, Date { year: 2029, month: 1, day: 1 })
  expect booking_spell(late, "2027-12-31T22:59:59Z") == rule
  expect booking_spell(late, "2027-12-31T23:00:00Z") is none
}

test "a resting work or a closed year takes only dark spells" {
  minutes = each(0, 1)
  rule = if minutes > 0 {
    some("a resting work or a closed year takes only dark spells")
  } else {
    none
  }

  spell = over_new_year(1, minutes)
  expect booking_spell(Spell { ..spell, work_id: "fan" }) == rule
  expect broken_rule(
    "conservator",
    afterwards,
    with_report(),
    db => force_booking(edit db, "new", spell, afterwards),
  ) == rule
}

// Returns the rule that's broken by cancelling Bo's viewing as a spell is booked.
fn displacing(viewing: Viewing) -> Text? {
  broken_rule("conservator", beforehand, with_viewing("bo", viewing), db => {
    force(edit db, "bo", Viewing { ..viewing, outcome: :cancelled })
    write_request(edit db, "bo", "Dyes", [entry("conservator", beforehand, :cancelled)])
    db.untold.put("bo", untold_since(beforehand))
    force_booking(edit db, "new", shown)
  })
}

test "a spell displaces nothing but its work's research viewings on its days" {
  during = viewing_on(march(each(10, 19)))
  expect displacing(during) is none
  other = each(
    Viewing { ..during, kind: :custodian },
    Viewing { ..during, work_id: "cap" },
    viewing_on(march(20)),
  )
  expect displacing(other)
    == "a spell displaces nothing but its work's research viewings on its days"
}

// ## Changes

// Returns the rule that a conservator breaks by making the spell this one, and recording that.
fn changing_spell(now: Str, made: Spell, event: SpellEvent) -> Text? {
  broken_rule("conservator", now, with_spell(), db => {
    force_spell(edit db, "shown", made)
    record_entries(edit db, [spell_entry(now, event)])
  })
}

const spell_change_rule =
  "a spell is only cancelled beforehand, cut short while it runs, or corrected afterwards"

const dimmed = spell_of(march(10), march(19), 5)
const after_spell = "2027-03-19T23:00:00Z"

test "a spell is cancelled only before its first day, and then stays so" {
  cancelled = Spell { ..shown, is_cancelled: true }
  expect changing_spell("2027-03-09T22:59:59.999Z", cancelled, :cancelled) is none
  expect changing_spell(each("2027-03-09T23:00:00Z", after_spell), cancelled, :cancelled)
    == spell_change_rule

  before = with_spell(cancelled)
  expect broken_rule("conservator", beforehand, before, db => force_spell(edit db, "shown", shown))
    == spell_change_rule
}

test "a spell's last day is only brought forward, while it runs, to today at the earliest" {
  for (now, last, is_fair) in [
    ("2027-03-09T22:59:59.999Z", 13, false),
    ("2027-03-09T23:00:00Z", 10, true),
    ("2027-03-13T22:59:59.999Z", 13, true),
    ("2027-03-13T23:00:00Z", 13, false),
    ("2027-03-13T23:00:00Z", 20, false),
    (after_spell, 20, false),
  ] {
    expect changing_spell(now, spell_of(march(10), march(last)), :shortened(march(last)))
      == if is_fair { none } else { some(spell_change_rule) }
  }
}

test "a spell is corrected only after its last day, and is never erased or moved" {
  event: SpellEvent = :corrected(dimmed.terms.daily)
  expect changing_spell(after_spell, dimmed, event) is none
  expect changing_spell(each(beforehand, "2027-03-19T22:59:59.999Z"), dimmed, event)
    == spell_change_rule
  for moved in [
    Spell { ..spell_of(march(10), march(19), 11), work_id: "cap" },
    spell_of(march(11), march(19), 5),
  ] {
    expect changing_spell(after_spell, moved, event) == spell_change_rule
  }

  expect broken_rule("conservator", beforehand, with_spell(), db => db.spells.remove("shown"))
    == spell_change_rule
}

// ## Reports

test "only a spell that has finished is reported" {
  expect broken_rule(
    "conservator",
    after_spell,
    with_spell(),
    db => report_spell(edit db, after_spell),
  ) is none
  too_soon = "2027-03-19T22:59:59.999Z"
  expect broken_rule("conservator", too_soon, with_spell(), db => report_spell(edit db, too_soon))
    == "only a spell that has finished is reported"
}

test "a spell's report closes its second year too, and no later one" {
  (in_2028, in_2029) =
    (Date { year: 2028, month: 6, day: 1 }, Date { year: 2029, month: 6, day: 1 })
  before = with_spell_report()
  expect broken_rule("bo", new_year, before, db => force(edit db, "bo", viewing_on(in_2028)))
    == "a new or rescheduled viewing isn't in a work's year that has an open report"
  expect broken_rule(
    "conservator",
    new_year,
    before,
    db => force_booking(edit db, "new", spell_of(in_2028, in_2028), new_year),
  ) == "a resting work or a closed year takes only dark spells"
  expect broken_rule("bo", new_year, before, db => force(edit db, "bo", viewing_on(in_2029)))
    is none
}

// ## History

const spell_history_rule = "a spell's history records each change to it, and is never rewritten"

test "a change to a spell is recorded once, with who made it, when, and why" {
  event: SpellEvent = :corrected(dimmed.terms.daily)
  right = spell_entry(after_spell, event)
  entries: List<SpellEntry> = each(
    [],
    [right, right],
    [spell_entry(after_spell, event, by_id: "ann")],
    [spell_entry(beforehand, event)],
    [spell_entry(after_spell, :corrected(Daily { minutes: 60, lux: 6 }))],
    [spell_entry(after_spell, :cancelled)],
    [spell_entry(after_spell, event, reason: " ")],
  )

  expect broken_rule("conservator", after_spell, with_spell(), db => {
    force_spell(edit db, "shown", dimmed)
    record_entries(edit db, entries)
  }) == spell_history_rule
}

test "a spell's booking is recorded, and its note and earlier history are never rewritten" {
  expect broken_rule("conservator", db => force_spell(edit db, "new", shown)) == spell_history_rule

  correction = spell_entry(after_spell, :corrected(dimmed.terms.daily))
  (note, booked) = each(("New note", shown.terms), ("", dimmed.terms))
  expect broken_rule("conservator", after_spell, with_spell(), db => {
    force_spell(edit db, "shown", dimmed)
    history = [spell_entry(beforehand, :booked(booked)), correction]
    db.spell_records.put("shown", SpellRecord { note, history })
  }) == spell_history_rule
}

test "a spell's report stays as it is until a conservator ends it, on the record" {
  (before, withdrawn) = (with_spell_report(), spell_entry(new_year, :withdrawn(too_bright_daily)))
  expect broken_rule("conservator", new_year, before, db => {
    db.spell_reports.remove("shown")
    record_entries(edit db, [withdrawn])
  }) is none

  expect broken_rule("conservator", new_year, before, db => db.spell_reports.remove("shown"))
    == spell_history_rule
  expect broken_rule("conservator", new_year, before, db => record_entries(edit db, [withdrawn]))
    == spell_history_rule
  expect broken_rule("conservator", new_year, before, db => report_spell(edit db, new_year))
    == spell_history_rule
  expect broken_rule("ann", new_year, before, db => db.spell_reports.remove("shown"))
    == "only a conservator books or changes a spell"
}
