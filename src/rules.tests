// Breaks each rule in rules.stet on purpose, with the helpers in state.tests.
import server/password_reset

// ## Names and invitations

test "only a conservator sets someone else's name" {
  expect broken_rule(each("ann", "conservator"), db => db.names.put("ann", "Ann")) is none
  expect broken_rule("bo", db => db.names.put("ann", "Ann"))
    == "only a conservator sets someone else's name"
}

// Bo, a conservator, has invited Eve. Returns the rule that he breaks by this edit, which is given
// his id and hers.
fn inviting_then(make_edit: fn(edit State, edit saved_state.Tx, Text, Text)) -> Text? {
  var tx = tx_of("conservator")
  bo = give_role(edit tx, :conservator)
  saved_state.act_as(edit tx, bo)
  eve = password_reset.invite(edit tx, "eve@example.com", members.allowed_by_app(), database).id
  before = sample_with(db => db.senders.put(eve, Sender { id: bo }))
  broken_rule_in(edit tx, before, (db, its_tx) => make_edit(edit db, edit its_tx, bo, eve))
}

test "an invitation's sender is whoever sent it, and stays on record while it waits" {
  rule = "an invitation's sender is whoever sent it, and stays on record while it waits"
  expect inviting_then((db, _, bo, _) => db.senders.put("kay", Sender { id: bo })) is none
  expect inviting_then((db, _, _, eve) => db.senders.put(eve, Sender { id: "ada" })) == rule
  expect inviting_then((db, _, _, eve) => db.senders.remove(eve)) == rule
}

test "no invitation outlasts its sender's time as a conservator" {
  (role, is_withdrawn) = (each(none, some(Role.custodian), some(Role.newcomer)), each(false, true))
  rule = inviting_then((db, tx, bo, eve) => {
    match role {
      some(given) => members.set_role(edit tx, bo, given.rank(), members.allowed_by_app(), database)
      none => members.disable(edit tx, bo, members.allowed_by_app(), database)
    }

    if is_withdrawn {
      members.withdraw_invitation(edit tx, eve, members.allowed_by_app(), database)
      db.senders.remove(eve)
    }
  })

  expect rule
    == if is_withdrawn { none } else { "no invitation outlasts its sender's time as a conservator" }
}

// ## Works and allowances

test "only a conservator changes a work" {
  (other, rule) = (each("ann", "custodian"), "only a conservator changes a work")
  resting = Work { ..cloth, is_resting: true }
  expect broken_rule("conservator", db => db.works.put("cloth", resting)) is none
  expect broken_rule(other, db => db.works.put("cloth", resting)) == rule
  expect broken_rule(other, db => db.works.remove("cloth")) == rule
}

test "a work that has viewings or spells isn't removed" {
  expect broken_rule("conservator", db => db.works.remove("cloth"))
    == "a work that has viewings or spells isn't removed"
}

test "a work that has only a spell isn't removed" {
  expect broken_rule("conservator", db => {
    force_booking(edit db, "new", Spell { ..shown, work_id: "cap" })
    db.works.remove("cap")
  }) == "a work that has viewings or spells isn't removed"
}

test "only a conservator sets an allowance" {
  no_limit = Ledger { allowance: none }
  expect broken_rule("conservator", db => db.ledgers.put(("cloth", 2028), no_limit)) is none
  expect broken_rule("ann", db => db.ledgers.put(("cloth", 2028), Ledger { allowance })) is none
  expect broken_rule("ann", db => db.ledgers.put(("cloth", each(2027, 2028)), no_limit))
    == "only a conservator sets an allowance"
}

// ## The invariants

// Ann's hour turns out to have been at this many lux.
fn metered(lux: Lux) -> Outcome { :corrected(Exposure { minutes: 60, lux }) }

test "no work goes past its yearly allowance" {
  // This takes 450 of the 500 lux-hours.
  long = Viewing { ..hour_from(11, 200, :custodian), slot: Slot { day, start: 660, minutes: 135 } }
  expect broken_rule("custodian", db => force(edit db, "custodian", long)) is none
  expect broken_rule(
    "custodian",
    afterwards,
    sample_state(metered(51)),
    db => force(edit db, "custodian", long),
  ) == "no work goes past its yearly allowance"
}

test "research and spells never draw on the custodians' portion" {
  rule = "research and spells never draw on the custodians' portion"

  // This takes 250 of the 300 lux-hours that are open.
  long = Viewing { ..hour_from(11, 200), slot: Slot { day, start: 660, minutes: 75 } }
  expect broken_rule("bo", db => force(edit db, "bo", long)) is none
  expect broken_rule("bo", afterwards, sample_state(metered(51)), db => force(edit db, "bo", long))
    == rule
  expect amending("conservator", afterwards, metered(300)) is none
  expect amending("conservator", afterwards, metered(301)) == rule
}

test "the limits on light count spells" {
  // Ann has 50 of the 300 lux-hours that are open.
  expect booking_spell(spell_of(march(10), march(19), 25)) is none
  expect booking_spell(spell_of(march(10), march(19), 26))
    == "research and spells never draw on the custodians' portion"

  // This takes 400 of the 500 lux-hours, which fits only without the spell.
  long = Viewing { ..hour_from(11, 200, :custodian), slot: Slot { day, start: 660, minutes: 120 } }
  expect broken_rule("custodian", beforehand, with_spell(), db => force(edit db, "custodian", long))
    == "no work goes past its yearly allowance"
}

test "a year's light is the sum of its viewings'" {
  wrong = each(
    Ledger { allowance },
    Ledger { allowance, custodians: 3_000 },
    Ledger { allowance, research: 3_000, custodians: 1 },
  )
  expect broken_rule("conservator", db => db.ledgers.put(("cloth", 2027), wrong))
    == "a year's light is the sum of its viewings'"
}

test "a year's light for spells is the sum of their days' in it" {
  rule = "a year's light for spells is the sum of their days' in it"
  expect broken_rule("conservator", db => db.ledgers.put(("cap", 2027), Ledger {
    allowance,
    spells: 1,
  })) == rule

  (spell, year) = (over_new_year(), each(2027, 2028))
  expect broken_rule("conservator", db => {
    force_booking(edit db, "new", Spell { ..spell, work_id: "cap" })
    db.ledgers.remove(("cap", year))
  }) == rule
}

test "a work is never reserved twice at once" {
  expect broken_rule("bo", db => force(edit db, "bo", hour_from(9)))
    == "a work is never reserved twice at once"
}

test "a spell never shares a day with its work's viewings or other spells" {
  rule = "a spell never shares a day with its work's viewings or other spells"
  expect booking_spell(spell_of(march(2), march(3))) == rule
  for number in 9..=20 {
    (date, expected) = (march(number), if 10 <= number <= 19 { some(rule) } else { none })
    expect broken_rule("bo", beforehand, with_spell(), db => force(edit db, "bo", viewing_on(date)))
      == expected
    expect broken_rule(
      "conservator",
      beforehand,
      with_spell(),
      db => force_booking(edit db, "new", spell_of(date, date)),
    ) == expected
  }
}
