// The rules that every change to the saved data has to keep, whichever mutation makes it. Each
// `proved require` has `stet prove` show that no mutation can break the rule above it.
//
// A change is refused if it breaks any rule, so their order doesn't affect what's accepted. It only
// decides which is named when several are broken, since the log and the tests get the first.
part of state

pub State is saved_state.Stored {
  keeps_members = true
  keeps_jobs = true
  keeps_files = true
  staff_role = Role.conservator.rank()  // The lowest rank for an export that takes `Staff`.

  fn rules(before: State, after: State, edit tx: saved_state.Tx) {
    // A new table won't compile until it's listed here.
    State {
      names: _,
      senders: _,
      works: _,
      ledgers: _,
      viewings: _,
      requests: _,
      reports: _,
      untold: _,
      spells: _,
      spell_records: _,
      spell_reports: _,
    } = after

    check_people(before, after, edit tx)
    check_works(before, after, edit tx)

    // These are in viewing_rules.stet. Requests are opened here and not in a helper, which a query
    // could call.
    check_reserving(before, after, edit tx)
    check_former_custodians(before, after, edit tx)
    check_new_times(before, after, edit tx)
    check_rescheduling(before, after, edit tx, row => row.read(private_rows.read_as(row.owner)))
    check_viewing_changes(before, after, edit tx)
    check_cancelling(before, after, edit tx)
    check_corrections(before, after, edit tx)
    check_history(before, after, edit tx, row => row.read(private_rows.read_as(row.owner)))

    // These are in spell_rules.stet.
    check_spell_booking(before, after, edit tx)
    check_spell_changes(before, after, edit tx)

    // The other rules find a work's viewings and spells by the same indexes as the code does, and
    // would miss one that an index left out. These go by the rows themselves.
    if not tx.skips_proof {
      proved require if before.has_no_clash() { after.has_no_clash() }
      proved require if before.has_viewed_works() { after.has_viewed_works() }
      proved require if before.has_spells_apart() { after.has_spells_apart() }
      proved require if before.has_spells_works() { after.has_spells_works() }
    }
  }

  // These are true of all the rows, so a new release also tests them on those that it starts with.
  fn invariants(before: State, after: State, edit checks: saved_state.Checks) {
    kept_allowance =
      checks.keeps_rule("no work goes past its yearly allowance", within_allowance(before, after))
    proved require kept_allowance

    kept_portion = checks.keeps_rule(
      "research and spells never draw on the custodians' portion",
      within_open_portion(before, after),
    )
    proved require kept_portion

    // The two limits above are on the ledgers, so these tie those to the viewings and spells.
    kept_totals = checks.keeps_rule(
      "a year's light is the sum of its viewings'",
      light_adds_up(before, after, :research) and light_adds_up(before, after, :custodian),
    )
    proved require kept_totals

    kept_spell_totals = checks.keeps_rule(
      "a year's light for spells is the sum of their days' in it",
      spell_light_adds_up(before, after),
    )
    proved require kept_spell_totals

    kept_apart =
      checks.keeps_rule("a work is never reserved twice at once", are_apart(before, after))
    proved require kept_apart

    kept_spells_apart = checks.keeps_rule(
      "a spell never shares a day with its work's viewings or other spells",
      spells_are_apart(before, after),
    )
    proved require kept_spells_apart
  }
}

fn by_conservator(tx: saved_state.Tx) -> Bool { tx.role >= Role.conservator.rank() }

// ## Names and invitations

fn check_people(before: State, after: State, edit tx: saved_state.Tx) {
  only_own_name = after.names.all_changes(before.names, (id, _, _) => id == tx.user_id)
  kept_names = tx.keeps_rule(
    "only a conservator sets someone else's name",
    by_conservator(tx) or only_own_name,
  )
  proved require kept_names

  // These two are only checked, since a proof can't see what a change does to the accounts.
  tx.guard_rule(
    "an invitation's sender is whoever sent it, and stays on record while it waits",
    after.senders.all_changes(before.senders, (id, _, made) => {
      sender = made else return tx.members.get(id)?.invited != true
      sender.id == tx.user_id
    }),
  )

  tx.guard_rule(
    "no invitation outlasts its sender's time as a conservator",
    senders_are_conservators(after, tx),
  )
}

// Nothing lists whom a change has disabled, so this looks at every sender, once each.
fn senders_are_conservators(state: State, tx: saved_state.Tx) -> Bool {
  var last_id: Text = ""
  loop {
    next = state.senders.all_by(it => it.sender).after(last_id).limit(1).values()
    sender = next.first() else return true
    member = tx.members.get(sender.id) else return false
    if member.disabled or member.role != Role.conservator.rank() { return false }
    last_id = copy sender.id
  }
}

// ## Works and allowances

fn check_works(before: State, after: State, edit tx: saved_state.Tx) {
  kept_works = tx.keeps_rule(
    "only a conservator changes a work",
    by_conservator(tx) or after.works.all_changes(before.works, (_, _, _) => false),
  )
  proved require kept_works

  kept_viewed_works = tx.keeps_rule(
    "a work that has viewings or spells isn't removed",
    keeps_viewed_works(before, after),
  )
  proved require kept_viewed_works

  kept_allowances = tx.keeps_rule(
    "only a conservator sets an allowance",
    by_conservator(tx) or same_allowances(before, after),
  )
  proved require kept_allowances
}

fn keeps_viewed_works(before: State, after: State) -> Bool {
  after.works.all_changes(before.works, (id, _, made) => {
    made is not none
      or (after.viewings.count_by(it => it.ever, id) == 0
        and after.spells.count_by(it => it.ever, id) == 0)
  })
}

// A year's first row has the work's usual allowance.
fn same_allowances(before: State, after: State) -> Bool {
  after.ledgers.all_changes(before.ledgers, (key, was, made) => {
    expected = if was is some(it) { it.allowance } else { after.works.get(key.0)?.allowance }
    made is some(ledger) and ledger.allowance == expected
  })
}

// ## The invariants
// Those on spells are in spell_rules.stet.

// This and the next do their own sums, so that they can't share a mistake with share/light.stet.
fn within_allowance(before: State, after: State) -> Bool {
  after.ledgers.all_changes(before.ledgers, (_, _, made) => {
    ledger = made else return true
    allowance = ledger.allowance else return true
    ledger.research + ledger.spells + ledger.custodians <= allowance.total * 60
  })
}

fn within_open_portion(before: State, after: State) -> Bool {
  after.ledgers.all_new_values(
    before.ledgers,
    ledger => (ledger.research, ledger.spells, ledger.allowance),
    ((research, spells, limit)) => {
      allowance = limit else return true
      research + spells <= (allowance.total - allowance.set_aside) * 60
    },
  )
}

fn light_adds_up(before: State, after: State, kind: Kind) -> Bool {
  after.viewings.totals_match(
    before.viewings,
    key: viewing => (viewing.work_id, viewing.slot.day.year),
    amount: viewing => if viewing.kind == kind { viewing.light() } else { 0 },
    totals: after.ledgers,
    totals_before: before.ledgers,
    total: ledger => if kind is :research { ledger.research } else { ledger.custodians },
  )
}

// Only a viewing that's new, rescheduled or no longer cancelled can meet another.
fn are_apart(before: State, after: State) -> Bool {
  after.viewings.all_changes(before.viewings, (id, was, made) => {
    viewing = made else return true
    if stood_at(was, viewing.slot) or viewing.outcome is :cancelled { return true }

    same_work = after.viewings.all_with_key(it => it.work, viewing.work_id).to_list()
    same_work.all(((other_id, other)) => other_id == id or not viewing.slot.overlaps(other.slot))
  })
}

fn stood_at(was: Viewing?, slot: Slot) -> Bool {
  was is some(it) and it.outcome is not :cancelled and it.slot == slot
}

// ## All the rows

spec fn State.has_no_clash(self) -> Bool {
  every id: Text {
    every other_id: Text {
      if id != other_id
          and @viewings.row(id) is some(one)
          and @viewings.row(other_id) is some(other) {
        not clash(one, other)
      }
    }
  }
}

spec fn clash(one: Viewing, other: Viewing) -> Bool {
  one.outcome is not :cancelled
    and other.outcome is not :cancelled
    and one.work_id == other.work_id
    and one.slot.day == other.slot.day
    and max(one.slot.start, other.slot.start)
      < min(one.slot.start + one.slot.minutes, other.slot.start + other.slot.minutes)
}

spec fn State.has_viewed_works(self) -> Bool {
  every id: Text {
    if @viewings.row(id) is some(viewing) { @works.row(viewing.work_id) is not none }
  }
}

pub proof fn new_state_is_valid() {
  claim State {}.has_no_clash() and State {}.has_viewed_works()
  claim State {}.has_spells_apart() and State {}.has_spells_works()
}

// ## Time
// share/hours.stet turns the moment into Benin City's date and time. These go the other way, from
// the slot to a moment in UTC, so that the rules can't share a mistake with the code.

fn has_begun(slot: Slot, now: Moment) -> Bool { has_come(slot.day, slot.start, now) }

fn has_ended(slot: Slot, now: Moment) -> Bool { has_come(slot.day, slot.start + slot.minutes, now) }

// Benin City's clocks are 60 minutes ahead of UTC.
fn has_come(date: Date, minute: Int, now: Moment) -> Bool {
  now.ms() >= date.start_of_day().ms() + (minute - 60) * 60_000
}

fn is_open_for(slot: Slot, now: Moment) -> Bool {
  9 * 60 <= slot.start
    and slot.start + slot.minutes <= 17 * 60
    and slot.day.year <= time.date(now + 60m).year + 1
}

// The rules would let the code refuse too early, so this says that the two agree both ways.
pub proof fn clocks_agree(slot: Slot, now: Now) {
  claim slot.has_begun(hours.local(now)) == has_begun(slot, now)

  // A slot on the calendar's last day could end after it.
  claim if slot.day.year < 9999 { slot.has_ended(hours.local(now)) == has_ended(slot, now) }
}
