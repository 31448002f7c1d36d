// The rules that every change to the saved data has to keep, whichever mutation makes it. Each
// `proved require` has `stet prove` show that no mutation can break the rule above it.
part of state

pub State is saved_state.Stored {
  keeps_members = true
  keeps_jobs = true
  staff_role = Role.conservator.rank()  // The lowest rank for an export that takes `Staff`.

  fn rules(before: State, after: State, edit tx: saved_state.Tx) {
    // A new table won't compile until it's listed here.
    State { names, works } = after
    is_conservator = tx.role >= Role.conservator.rank()

    only_own_name = names.all_changes(before.names, (id, _, _) => id == tx.user_id)
    tx.guard_rule("only a conservator sets someone else's name", only_own_name or is_conservator)

    same_works = works.all_changes(before.works, (_, _, _) => false)
    kept_works = tx.keeps_rule("only a conservator changes a work", same_works or is_conservator)
    proved require kept_works
  }
}
