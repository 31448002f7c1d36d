// These tests break each rule on purpose. The mutations never do, so nothing else would notice if a
// rule were weakened or removed.

const allowance = Allowance { total: 500, set_aside: 200 }
const cloth = Work { details: Details { title: "Cloth", number: "1" }, allowance }

fn sample_state() -> State {
  var sample = State {}
  sample.works.insert("cloth", cloth)
  sample
}

table role_of(user_id: Str) -> Role {
  "conservator" => :conservator
  "custodian"   => :custodian
  "newcomer"    => :newcomer
  else          => :researcher
}

// Returns the name of the rule that this edit breaks, if any.
fn broken_rule(user_id: Str, make_edit: fn(edit State)) -> Text? {
  before = sample_state()
  var after = copy before
  var tx = saved_state.fake_tx(user_id, Moment.epoch(), role_of(user_id).rank())
  make_edit(edit after)
  saved_state.run_rules(before, after, edit tx)
  tx.broken_rule.map(rule => "{rule.text()}")
}

test "only a conservator sets someone else's name" {
  expect broken_rule(each("ann", "conservator"), db => db.names.put("ann", "Ann")) is none
  expect broken_rule("bo", db => db.names.put("ann", "Ann"))
    == "only a conservator sets someone else's name"
}

test "only a conservator changes a work" {
  (other, rule) = (each("ann", "custodian"), "only a conservator changes a work")
  expect broken_rule("conservator", db => db.works.remove("cloth")) is none
  expect broken_rule(other, db => db.works.remove("cloth")) == rule
}

test "only a conservator sets an allowance" {
  no_limit = Ledger { allowance: none }
  expect broken_rule("conservator", db => db.ledgers.put(("cloth", 2028), no_limit)) is none
  expect broken_rule("ann", db => db.ledgers.put(("cloth", 2028), Ledger { allowance })) is none
  expect broken_rule("ann", db => db.ledgers.put(("cloth", each(2027, 2028)), no_limit))
    == "only a conservator sets an allowance"
}
