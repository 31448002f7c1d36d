// The rules that every change to the saved data has to keep, whichever mutation makes it. Each
// `proved require` has `stet prove` show that no mutation can break the rule above it.
part of state

pub State is saved_state.Stored {
  keeps_members = true
  keeps_jobs = true
  staff_role = Role.conservator.rank()  // The lowest rank for an export that takes `Staff`.

  fn rules(before: State, after: State, edit tx: saved_state.Tx) {
    // A new table won't compile until it's listed here.
    State { names, works, ledgers, viewings: _, requests: _ } = after
    is_conservator = tx.role >= Role.conservator.rank()

    only_own_name = names.all_changes(before.names, (id, _, _) => id == tx.user_id)
    tx.guard_rule("only a conservator sets someone else's name", only_own_name or is_conservator)

    same_works = works.all_changes(before.works, (_, _, _) => false)
    kept_works = tx.keeps_rule("only a conservator changes a work", same_works or is_conservator)
    proved require kept_works

    same_allowances = ledgers.all_changes(before.ledgers, (key, was, now) => {
      expected = if was is some(ledger) { ledger.allowance } else { works.get(key.0)?.allowance }
      now is some(changed) and changed.allowance == expected
    })

    kept_allowances =
      tx.keeps_rule("only a conservator sets an allowance", same_allowances or is_conservator)
    proved require kept_allowances
  }

  // These are true of all the rows, so a new release also tests them on those that it starts with.
  fn invariants(before: State, after: State, edit checks: saved_state.Checks) {
    State { ledgers, .. } = after

    within_allowance = ledgers.all_new_values(
      before.ledgers,
      ledger => ledger,
      ledger => {
        allowance = ledger.allowance else return true
        ledger.research + ledger.custodians <= allowance.total * 60
      },
    )
    kept_allowance = checks.keeps_rule("no work goes past its yearly allowance", within_allowance)
    proved require kept_allowance

    within_open_portion = ledgers.all_new_values(
      before.ledgers,
      ledger => (ledger.research, ledger.allowance),
      ((research, limit)) => {
        allowance = limit else return true
        research <= (allowance.total - allowance.set_aside) * 60
      },
    )
    kept_portion =
      checks.keeps_rule("research never draws on the custodians' portion", within_open_portion)
    proved require kept_portion
  }
}
