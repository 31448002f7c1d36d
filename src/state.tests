// These tests break each rule on purpose. The mutations never do, so nothing else would notice if a
// rule were weakened or removed.

const allowance = Allowance { total: 500, set_aside: 200 }
const cloth = Work { details: Details { title: "Cloth", number: "1" }, allowance }

const day = Date { year: 2027, month: 3, day: 2 }

// These are in UTC, an hour behind Benin City.
const beforehand = "2027-03-02T07:59:59Z"
const afterwards = "2027-03-02T09:00:00Z"

fn hour_from(hour: Int, lux: Lux = 50, kind: Kind = :research) -> Viewing {
  Viewing { work_id: "cloth", slot: Slot { day, start: hour * 60, minutes: 60 }, lux, kind }
}

// Ann, a researcher, has the cloth from 09:00 to 10:00 at 50 lux.
fn sample_state(outcome: Outcome) -> State {
  var sample = State {}
  sample.works.insert("cloth", cloth)
  force(edit sample, "ann", Viewing { ..hour_from(9), outcome })
  sample
}

// Saves a viewing, under its holder's id, with none of the usual checks.
fn force(edit db: State, holder: Str, viewing: Viewing) {
  var ledger = db.ledger_of("cloth", 2027)
  ledger.add(viewing.kind, viewing.light() - (db.viewings.get(holder)?.light() else 0))
  db.ledgers.put(("cloth", 2027), ledger)
  db.viewings.put(holder, viewing)
  db.requests.put(holder, Private(holder, Request { purpose: "" }))
}

table role_of(user_id: Str) -> Role {
  "conservator" => :conservator
  "custodian"   => :custodian
  "newcomer"    => :newcomer
  else          => :researcher
}

// Returns the name of the rule that this edit breaks, if any. `was` is how Ann's viewing stands.
fn broken_rule(
  user_id: Str,
  now: Str = beforehand,
  was: Outcome = :as_reserved,
  make_edit: fn(edit State),
) -> Text? {
  before = sample_state(was)
  var after = copy before
  var tx = saved_state.fake_tx(user_id, time.parse(now) else never, role_of(user_id).rank())
  make_edit(edit after)
  saved_state.run_rules(before, after, edit tx)
  tx.broken_rule.map(rule => "{rule.text()}")
}

test "only a conservator sets someone else's name" {
  expect broken_rule(each("ann", "conservator"), db => db.names.put("ann", "Ann")) is none
  expect broken_rule("bo", db => db.names.put("ann", "Ann"))
    == "only a conservator sets someone else's name"
}

test "only a conservator changes a work" {
  (other, rule) = (each("ann", "custodian"), "only a conservator changes a work")
  resting = Work { ..cloth, is_resting: true }
  expect broken_rule("conservator", db => db.works.put("cloth", resting)) is none
  expect broken_rule(other, db => db.works.put("cloth", resting)) == rule
  expect broken_rule(other, db => db.works.remove("cloth")) == rule
}

test "a work that has viewings isn't removed" {
  expect broken_rule("conservator", db => db.works.remove("cloth"))
    == "a work that has viewings isn't removed"
}

test "only a conservator sets an allowance" {
  no_limit = Ledger { allowance: none }
  expect broken_rule("conservator", db => db.ledgers.put(("cloth", 2028), no_limit)) is none
  expect broken_rule("ann", db => db.ledgers.put(("cloth", 2028), Ledger { allowance })) is none
  expect broken_rule("ann", db => db.ledgers.put(("cloth", each(2027, 2028)), no_limit))
    == "only a conservator sets an allowance"
}

test "people reserve as themselves, for a time still to come" {
  rule = "people reserve as themselves, for a time still to come"
  expect broken_rule("bo", db => force(edit db, "bo", hour_from(10))) is none
  expect broken_rule("bo", db => force(edit db, "cy", hour_from(10))) == rule
  expect broken_rule("bo", db => force(edit db, "bo", hour_from(10, kind: :custodian))) == rule
  expect broken_rule("newcomer", db => force(edit db, "newcomer", hour_from(10))) == rule
  expect broken_rule("bo", "2027-03-02T08:59:59.999Z", db => force(edit db, "bo", hour_from(10)))
    is none
  expect broken_rule("bo", "2027-03-02T09:00:00Z", db => force(edit db, "bo", hour_from(10)))
    == rule
}

test "a viewing is never erased, moved or given away" {
  (user, rule) = (each("ann", "conservator"), "a viewing is never erased, moved or given away")
  expect broken_rule(user, db => db.viewings.remove("ann")) == rule
  expect broken_rule(user, db => force(edit db, "ann", hour_from(12))) == rule
  expect broken_rule(user, db => db.requests.put("ann", Private("bo", Request { purpose: "" })))
    == rule
}

test "no work goes past its yearly allowance" {
  expect broken_rule("custodian", db => force(edit db, "custodian", hour_from(10, 450, :custodian)))
    is none
  expect broken_rule("custodian", db => force(edit db, "custodian", hour_from(10, 451, :custodian)))
    == "no work goes past its yearly allowance"
}

test "research never draws on the custodians' portion" {
  expect broken_rule("bo", db => force(edit db, "bo", hour_from(10, 250))) is none
  expect broken_rule("bo", db => force(edit db, "bo", hour_from(10, 251)))
    == "research never draws on the custodians' portion"
}

test "a year's light is the sum of its viewings'" {
  wrong = each(
    Ledger { allowance },
    Ledger { allowance, custodians: 3_000 },
    Ledger { allowance, research: 3_000, custodians: 1 },
  )
  expect broken_rule("conservator", db => db.ledgers.put(("cloth", 2027), wrong))
    == "a year's light is the sum of its viewings'"
}

test "a work is never reserved twice at once" {
  expect broken_rule("bo", db => force(edit db, "bo", hour_from(9)))
    == "a work is never reserved twice at once"
}

fn amend(edit db: State, outcome: Outcome) {
  force(edit db, "ann", Viewing { ..hour_from(9), outcome })
}

fn cancel(edit db: State) { amend(edit db, :cancelled) }

const nobody_came: Outcome = :corrected(Exposure { minutes: 0, lux: 50 })
const overran: Outcome = :corrected(Exposure { minutes: 90, lux: 50 })

test "only a conservator changes someone else's viewing" {
  expect broken_rule(each("ann", "conservator"), db => cancel(edit db)) is none
  expect broken_rule(each("bo", "custodian"), db => cancel(edit db))
    == "only a conservator changes someone else's viewing"
}

test "only a conservator changes a viewing that has begun" {
  later = each("2027-03-02T08:00:00Z", "2031-01-01T00:00:00Z")
  finished = each(afterwards, "2031-01-01T00:00:00Z")
  expect broken_rule("conservator", finished, db => amend(edit db, overran)) is none
  expect broken_rule("ann", later, db => cancel(edit db))
    == "only a conservator changes a viewing that has begun"
}

test "a viewing starts as reserved, never goes back to that, and stays cancelled" {
  rule = "a viewing starts as reserved, never goes back to that, and stays cancelled"
  outcome: Outcome = each(:cancelled, nobody_came)
  expect broken_rule("bo", db => force(edit db, "bo", Viewing { ..hour_from(10), outcome })) == rule
  expect broken_rule(each("ann", "conservator"), was: outcome, db => amend(edit db, :as_reserved))
    == rule
  expect broken_rule("conservator", afterwards, was: :cancelled, db => amend(edit db, overran))
    == rule
}

test "a viewing is cancelled only before it begins" {
  later = each("2027-03-02T08:00:00Z", "2031-01-01T00:00:00Z")
  expect broken_rule("conservator", later, db => cancel(edit db))
    == "a viewing is cancelled only before it begins"
}

test "a viewing is corrected only by a conservator, once it has finished" {
  rule = "a viewing is corrected only by a conservator, once it has finished"
  was: Outcome = each(:as_reserved, overran)
  expect broken_rule("conservator", afterwards, was, db => amend(edit db, nobody_came)) is none

  too_soon = each(beforehand, "2027-03-02T08:59:59.999Z")
  expect broken_rule("conservator", too_soon, was, db => amend(edit db, nobody_came)) == rule

  // She would keep her viewing, and have its light to reserve again.
  expect broken_rule("ann", db => amend(edit db, nobody_came)) == rule
}
