// The rules that every change to the saved data has to keep, whichever mutation makes it. Each
// `proved require` has `stet prove` show that no mutation can break the rule above it.
part of state

pub State is saved_state.Stored {
  keeps_members = true
  keeps_jobs = true
  keeps_files = true
  staff_role = Role.conservator.rank()  // The lowest rank for an export that takes `Staff`.

  fn rules(before: State, after: State, edit tx: saved_state.Tx) {
    // A new table won't compile until it's listed here.
    State {
      names,
      senders,
      works,
      ledgers: _,
      viewings,
      requests,
      reports: _,
      untold,
      spells: _,
      spell_records: _,
      spell_reports: _,
    } = after

    is_conservator = tx.role >= Role.conservator.rank()

    only_own_name = names.all_changes(before.names, (id, _, _) => id == tx.user_id)
    kept_names =
      tx.keeps_rule("only a conservator sets someone else's name", is_conservator or only_own_name)
    proved require kept_names

    // These two are only checked, since a proof can't see what a change does to the accounts.
    tx.guard_rule(
      "an invitation's sender is whoever sent it, and stays on record while it waits",
      senders.all_changes(before.senders, (id, _, made) => {
        sender = made else return tx.members.get(id)?.invited != true
        sender.id == tx.user_id
      }),
    )

    tx.guard_rule(
      "no invitation outlasts its sender's time as a conservator",
      senders_are_conservators(after, tx),
    )

    kept_works = tx.keeps_rule(
      "only a conservator changes a work",
      is_conservator or works.all_changes(before.works, (_, _, _) => false),
    )
    proved require kept_works

    kept_viewed_works = tx.keeps_rule(
      "a work that has viewings or spells isn't removed",
      keeps_viewed_works(before, after),
    )
    proved require kept_viewed_works

    kept_allowances = tx.keeps_rule(
      "only a conservator sets an allowance",
      is_conservator or same_allowances(before, after),
    )
    proved require kept_allowances

    kept_reserving = tx.keeps_rule(
      "people reserve as themselves, for a time still to come",
      fairly_reserved(before, after, tx),
    )
    proved require kept_reserving

    // `tx.role` was read before the change got its turn, so it can miss a role that was just given.
    is_role_stale = tx.members.get(tx.user_id) is some(member) and member.role != tx.role
    kept_custodian = tx.keeps_rule(
      "nobody reserves as a custodian once they've been given another role",
      not is_role_stale or all_new_viewings(before, after, it => it.kind is :research),
    )
    proved require kept_custodian

    // This one is only checked, since a proof can't tell that a change begins with no new roles.
    // entitlements.stet proves it of `people.set_role`.
    tx.guard_rule(
      "nobody who's given another role keeps a custodian's viewing that hasn't begun",
      tx.members.new_roles().all(given => {
        given.role == Role.custodian.rank() or has_none_as_custodian(after, given.id, tx.now)
      }),
    )

    kept_available = tx.keeps_rule(
      "a new or rescheduled viewing's work is listed, and isn't resting",
      all_new_times(before, after, it => works.get(it.work_id)?.is_resting == false),
    )
    proved require kept_available

    kept_closed = tx.keeps_rule(
      "a new or rescheduled viewing isn't in a work's year that has an open report",
      all_new_times(before, after, it => not has_report(before, it.work_id, it.slot.day.year)),
    )
    proved require kept_closed

    kept_lamps = tx.keeps_rule(
      "a new viewing is at one of the lamp's levels",
      all_new_viewings(before, after, it => it.lux is 30 | 50 | 100 | 200),
    )
    proved require kept_lamps

    kept_hours = tx.keeps_rule(
      "a new or rescheduled viewing is within the room's hours, by the end of next year",
      all_new_times(before, after, it => is_open_for(it.slot, tx.now)),
    )
    proved require kept_hours

    kept_count = tx.keeps_rule(
      "nobody has more than 10,000 viewings on record",
      requests.all_new_values(
        before.requests,
        request => request.owner,
        holder_id => requests.count_by(it => it.holder, holder_id) <= 10_000,
      ),
    )
    proved require kept_count

    kept_record = tx.keeps_rule(
      "a viewing is never erased or given away, and keeps its work, length, lamp and kind",
      same_reservations(before, after) and same_holders(before, after),
    )
    proved require kept_record

    kept_rescheduling = tx.keeps_rule(
      "only its holder reschedules a viewing, before it begins, to a time still to come",
      fairly_rescheduled(before, after, tx),
    )
    proved require kept_rescheduling

    kept_own = tx.keeps_rule(
      "only a conservator changes someone else's viewing",
      is_conservator
        or viewings.all_changes(
          before.viewings,
          (id, _, _) => requests.get(id)?.owner == tx.user_id,
        ),
    )
    proved require kept_own

    kept_past = tx.keeps_rule(
      "only a conservator changes a viewing that has begun",
      is_conservator
        or viewings.all_old_rows(before.viewings, was => not has_begun(was.slot, tx.now)),
    )
    proved require kept_past

    kept_order = tx.keeps_rule(
      "a viewing starts as reserved, never goes back to that, and stays cancelled",
      outcomes_in_order(before, after),
    )
    proved require kept_order

    kept_cancelling = tx.keeps_rule(
      "a viewing is cancelled only before it begins",
      cancelled_in_time(before, after, tx.now),
    )
    proved require kept_cancelling

    kept_untold = tx.keeps_rule(
      "a cancelling of someone else's viewing starts as untold",
      cancelled_as_untold(before, after, tx),
    )
    proved require kept_untold

    // The mail's queue has no user.
    kept_telling = tx.keeps_rule(
      "only a conservator or the mail's queue changes what's untold",
      is_conservator or tx.user_id == "" or untold.all_changes(before.untold, (_, _, _) => false),
    )
    proved require kept_telling

    kept_correcting = tx.keeps_rule(
      "a viewing is corrected only by a conservator, once it has finished",
      fairly_corrected(before, after, is_conservator, tx.now),
    )
    proved require kept_correcting

    kept_reporting = tx.keeps_rule(
      "only a conservator opens or ends a report, and opens one only on a finished viewing",
      fairly_reported(before, after, is_conservator, tx.now),
    )
    proved require kept_reporting

    // Requests are opened here and not in a helper, which a query could call.
    kept_words = tx.keeps_rule(
      "a viewing's purpose and its earlier history are never rewritten",
      same_words(before, after, row => row.read(private_rows.read_as(row.owner))),
    )
    proved require kept_words

    kept_rescheduling_limit = tx.keeps_rule(
      "no viewing gets an eleventh rescheduling",
      within_rescheduling_limit(before, after, row => row.read(private_rows.read_as(row.owner))),
    )
    proved require kept_rescheduling_limit

    // With this, whoever may not change a viewing can't add to its history either.
    kept_history = tx.keeps_rule(
      "a viewing's history records each change to it, and nothing else",
      changes_recorded(before, after, tx, row => row.read(private_rows.read_as(row.owner))),
    )
    proved require kept_history

    kept_spells = tx.keeps_rule(
      "only a conservator books or changes a spell",
      is_conservator or same_spells(before, after),
    )
    proved require kept_spells

    kept_spell_days = tx.keeps_rule(
      "a new spell is of a listed work, between today and the end of next year",
      all_new_spells(before, after, it => is_bookable(after, it, tx.now)),
    )
    proved require kept_spell_days

    kept_dark = tx.keeps_rule(
      "a resting work or a closed year takes only dark spells",
      all_new_spells(before, after, it => it.terms.daily.minutes == 0 or may_be_lit(before, it)),
    )
    proved require kept_dark

    kept_undisplaced = tx.keeps_rule(
      "a spell displaces nothing but its work's research viewings on its days",
      all_new_spells(before, after, it => displaces_only_research(before, after, it)),
    )
    proved require kept_undisplaced

    kept_spell_changes = tx.keeps_rule(
      "a spell is only cancelled beforehand, cut short while it runs, or corrected afterwards",
      spells_fairly_changed(before, after, tx.now),
    )
    proved require kept_spell_changes

    kept_spell_reports = tx.keeps_rule(
      "only a spell that has finished is reported",
      spells_fairly_reported(before, after, tx.now),
    )
    proved require kept_spell_reports

    kept_spell_history = tx.keeps_rule(
      "a spell's history records each change to it, and is never rewritten",
      spell_changes_recorded(before, after, tx),
    )
    proved require kept_spell_history

    // The other rules find a work's viewings and spells by the same indexes as the code does, and
    // would miss one that an index left out. These go by the rows themselves.
    if not tx.skips_proof {
      proved require if before.has_no_clash() { after.has_no_clash() }
      proved require if before.has_viewed_works() { after.has_viewed_works() }
      proved require if before.has_spells_apart() { after.has_spells_apart() }
      proved require if before.has_spells_works() { after.has_spells_works() }
    }
  }

  // These are true of all the rows, so a new release also tests them on those that it starts with.
  fn invariants(before: State, after: State, edit checks: saved_state.Checks) {
    kept_allowance =
      checks.keeps_rule("no work goes past its yearly allowance", within_allowance(before, after))
    proved require kept_allowance

    kept_portion = checks.keeps_rule(
      "research and spells never draw on the custodians' portion",
      within_open_portion(before, after),
    )
    proved require kept_portion

    // The two limits above are on the ledgers, so these tie those to the viewings and spells.
    kept_totals = checks.keeps_rule(
      "a year's light is the sum of its viewings'",
      light_adds_up(before, after, :research) and light_adds_up(before, after, :custodian),
    )
    proved require kept_totals

    kept_spell_totals = checks.keeps_rule(
      "a year's light for spells is the sum of their days' in it",
      spell_light_adds_up(before, after),
    )
    proved require kept_spell_totals

    kept_apart =
      checks.keeps_rule("a work is never reserved twice at once", are_apart(before, after))
    proved require kept_apart

    kept_spells_apart = checks.keeps_rule(
      "a spell never shares a day with its work's viewings or other spells",
      spells_are_apart(before, after),
    )
    proved require kept_spells_apart
  }
}

// Nothing lists whom a change has disabled, so this looks at every sender, once each.
fn senders_are_conservators(state: State, tx: saved_state.Tx) -> Bool {
  var last_id: Text = ""
  loop {
    next = state.senders.all_by(it => it.sender).after(last_id).limit(1).values()
    sender = next.first() else return true
    member = tx.members.get(sender.id) else return false
    if member.disabled or member.role != Role.conservator.rank() { return false }
    last_id = copy sender.id
  }
}

fn keeps_viewed_works(before: State, after: State) -> Bool {
  after.works.all_changes(before.works, (id, _, made) => {
    made is not none
      or (after.viewings.count_by(it => it.ever, id) == 0
        and after.spells.count_by(it => it.ever, id) == 0)
  })
}

// A year's first row has the work's usual allowance.
fn same_allowances(before: State, after: State) -> Bool {
  after.ledgers.all_changes(before.ledgers, (key, was, made) => {
    expected = if was is some(it) { it.allowance } else { after.works.get(key.0)?.allowance }
    made is some(ledger) and ledger.allowance == expected
  })
}

fn all_new_viewings(before: State, after: State, holds: fn(Viewing) -> Bool) -> Bool {
  after.viewings.all_changes(before.viewings, (_, was, made) => {
    (none, some(viewing)) = (was, made) else return true
    holds(viewing)
  })
}

// Tests each viewing that's new, or has been rescheduled.
fn all_new_times(before: State, after: State, holds: fn(Viewing) -> Bool) -> Bool {
  after.viewings.all_changes(before.viewings, (_, was, made) => {
    viewing = made else return true
    was?.slot == viewing.slot or holds(viewing)
  })
}

fn fairly_reserved(before: State, after: State, tx: saved_state.Tx) -> Bool {
  after.viewings.all_changes(before.viewings, (id, was, made) => {
    (none, some(viewing)) = (was, made) else return true
    role: Role = if viewing.kind is :custodian { :custodian } else { :researcher }
    after.requests.get(id)?.owner == tx.user_id
      and tx.role == role.rank()
      and not has_begun(viewing.slot, tx.now)
  })
}

fn fairly_rescheduled(before: State, after: State, tx: saved_state.Tx) -> Bool {
  after.viewings.all_changes(before.viewings, (id, was, made) => {
    (some(earlier), some(later)) = (was, made) else return true
    if later.slot == earlier.slot { return true }

    before.requests.get(id)?.owner == tx.user_id
      and (earlier.kind is :research or tx.role == Role.custodian.rank())
      and earlier.outcome is :as_reserved
      and not has_begun(earlier.slot, tx.now)
      and not has_begun(later.slot, tx.now)
  })
}

fn has_none_as_custodian(state: State, holder_id: Text, now: Moment) -> Bool {
  state.requests.all_with_key(it => it.holder, holder_id).keys().all(id => {
    Viewing { kind: :custodian, slot, outcome, .. } = state.viewings.get(id) else return true
    outcome is :cancelled or has_begun(slot, now)
  })
}

fn has_report(state: State, work_id: Str, year: Int) -> Bool {
  state.reports.all().keys().any(id => {
    state.viewings.get(id) is some(it) and it.work_id == work_id and it.slot.day.year == year
  })
    or state.spell_reports.all().keys().any(id => {
      state.spells.get(id) is some(it)
        and it.work_id == work_id
        and it.terms.days.first.year <= year <= it.terms.days.last.year
    })
}

fn same_reservations(before: State, after: State) -> Bool {
  after.viewings.all_changes(before.viewings, (_, was, made) => {
    Viewing { work_id, slot, lux, kind, .. } = was else return true
    made is some(it)
      and (it.work_id, it.slot.minutes, it.lux, it.kind) == (work_id, slot.minutes, lux, kind)
  })
}

fn same_holders(before: State, after: State) -> Bool {
  after.requests.all_changes(before.requests, (_, was, made) => {
    was is none or made?.owner == was?.owner
  })
}

fn outcomes_in_order(before: State, after: State) -> Bool {
  after.viewings.all_changes(before.viewings, (_, was, made) => {
    match was?.outcome {
      none => made?.outcome == :as_reserved
      some(:as_reserved) => true
      some(:cancelled) => false
      some(:corrected(_)) => made?.outcome != :as_reserved
    }
  })
}

fn cancelled_in_time(before: State, after: State, now: Moment) -> Bool {
  after.viewings.all_changes(before.viewings, (_, _, made) => {
    Viewing { slot, outcome: :cancelled, .. } = made else return true
    not has_begun(slot, now)
  })
}

fn cancelled_as_untold(before: State, after: State, tx: saved_state.Tx) -> Bool {
  after.viewings.all_changes(before.viewings, (id, _, made) => {
    made?.outcome != :cancelled
      or after.requests.get(id)?.owner == tx.user_id
      or after.untold.get(id) == Untold { cancelled_at: tx.now }
  })
}

fn fairly_corrected(before: State, after: State, is_conservator: Bool, now: Moment) -> Bool {
  after.viewings.all_changes(before.viewings, (_, _, made) => {
    Viewing { slot, outcome: :corrected(_), .. } = made else return true
    is_conservator and has_ended(slot, now)
  })
}

fn fairly_reported(before: State, after: State, is_conservator: Bool, now: Moment) -> Bool {
  after.reports.all_changes(before.reports, (id, _, made) => {
    if made is none { return is_conservator }
    Viewing { slot, outcome, .. } = after.viewings.get(id) else return false
    is_conservator and outcome is not :cancelled and has_ended(slot, now)
  })
}

fn same_words(before: State, after: State, open: fn(Private<Request>) -> Request?) -> Bool {
  after.requests.all_changes(before.requests, (_, was, made) => {
    earlier = open(was else return true) else return false
    later = open(made else return false) else return false
    later.purpose == earlier.purpose and later.history.starts_with(earlier.history)
  })
}

// One that was already past the limit keeps its history, and can still change in other ways.
fn within_rescheduling_limit(
  before: State,
  after: State,
  open: fn(Private<Request>) -> Request?,
) -> Bool {
  after.viewings.all_changes(before.viewings, (id, was, made) => {
    if was is none or made?.slot == was?.slot { return true }
    earlier = open(before.requests.get(id) else return false) else return false
    earlier.history.count(it => it.event is :rescheduled(_, _)) < 10
  })
}

// Any of these tables could be edited without the others.
fn changes_recorded(
  before: State,
  after: State,
  tx: saved_state.Tx,
  open: fn(Private<Request>) -> Request?,
) -> Bool {
  after.viewings.all_changes(
    before.viewings,
    (id, _, _) => is_recorded(before, after, tx, id, open),
  )
    and after.requests.all_changes(
      before.requests,
      (id, _, _) => is_recorded(before, after, tx, id, open),
    )
    and after.reports.all_changes(
      before.reports,
      (id, _, _) => is_recorded(before, after, tx, id, open),
    )
}

fn is_recorded(
  before: State,
  after: State,
  tx: saved_state.Tx,
  id: Str,
  open: fn(Private<Request>) -> Request?,
) -> Bool {
  (some(viewing), some(row)) = (after.viewings.get(id), after.requests.get(id)) else return false
  history = open(row)?.history else return false
  (old_report, report) = (before.reports.get(id)?.figures, after.reports.get(id)?.figures)
  was = before.viewings.get(id) else return history.is_empty() and report == old_report

  earlier = open(before.requests.get(id) else return false)?.history else return false
  entry = history.last() else return false
  is_amended = viewing.outcome != was.outcome
  is_what_happened = match entry.event {
    :as_reserved => false
    :cancelled => is_amended and viewing.outcome is :cancelled and report == old_report
    :corrected(actual) => is_amended and viewing.outcome == :corrected(actual) and report is none
    :reported(figures) => not is_amended and old_report is none and report == figures
    :withdrawn(figures) => not is_amended and old_report == figures and report is none
    :rescheduled(from, to) =>
      not is_amended and from == was.slot and to == viewing.slot and report == old_report
  }

  is_what_happened
    and (entry.event is :rescheduled(_, _)) == (viewing.slot != was.slot)
    and history.size == earlier.size + 1
    and entry.at == tx.now
    and entry.by_id == tx.user_id
    and (entry.event is :cancelled | :rescheduled(_, _) or not entry.reason.is_blank())
}

// This and the next do their own sums, so that they can't share a mistake with share/light.stet.
fn within_allowance(before: State, after: State) -> Bool {
  after.ledgers.all_changes(before.ledgers, (_, _, made) => {
    ledger = made else return true
    allowance = ledger.allowance else return true
    ledger.research + ledger.spells + ledger.custodians <= allowance.total * 60
  })
}

fn within_open_portion(before: State, after: State) -> Bool {
  after.ledgers.all_new_values(
    before.ledgers,
    ledger => (ledger.research, ledger.spells, ledger.allowance),
    ((research, spells, limit)) => {
      allowance = limit else return true
      research + spells <= (allowance.total - allowance.set_aside) * 60
    },
  )
}

fn light_adds_up(before: State, after: State, kind: Kind) -> Bool {
  after.viewings.totals_match(
    before.viewings,
    key: viewing => (viewing.work_id, viewing.slot.day.year),
    amount: viewing => if viewing.kind == kind { viewing.light() } else { 0 },
    totals: after.ledgers,
    totals_before: before.ledgers,
    total: ledger => if kind is :research { ledger.research } else { ledger.custodians },
  )
}

// Only a viewing that's new, rescheduled or no longer cancelled can meet another.
fn are_apart(before: State, after: State) -> Bool {
  after.viewings.all_changes(before.viewings, (id, was, made) => {
    viewing = made else return true
    if stood_at(was, viewing.slot) or viewing.outcome is :cancelled { return true }

    same_work = after.viewings.all_with_key(it => it.work, viewing.work_id).to_list()
    same_work.all(((other_id, other)) => other_id == id or not viewing.slot.overlaps(other.slot))
  })
}

fn stood_at(was: Viewing?, slot: Slot) -> Bool {
  was is some(it) and it.outcome is not :cancelled and it.slot == slot
}

// ## All the rows

spec fn State.has_no_clash(self) -> Bool {
  every id: Text {
    every other_id: Text {
      if id != other_id
          and @viewings.row(id) is some(one)
          and @viewings.row(other_id) is some(other) {
        not clash(one, other)
      }
    }
  }
}

spec fn clash(one: Viewing, other: Viewing) -> Bool {
  one.outcome is not :cancelled
    and other.outcome is not :cancelled
    and one.work_id == other.work_id
    and one.slot.day == other.slot.day
    and max(one.slot.start, other.slot.start)
      < min(one.slot.start + one.slot.minutes, other.slot.start + other.slot.minutes)
}

spec fn State.has_viewed_works(self) -> Bool {
  every id: Text {
    if @viewings.row(id) is some(viewing) { @works.row(viewing.work_id) is not none }
  }
}

pub proof fn new_state_is_valid() {
  claim State {}.has_no_clash() and State {}.has_viewed_works()
  claim State {}.has_spells_apart() and State {}.has_spells_works()
}

// ## Time
// share/hours.stet turns the moment into Benin City's date and time. These go the other way, from
// the slot to a moment in UTC, so that the rules can't share a mistake with the code.

fn has_begun(slot: Slot, now: Moment) -> Bool { has_come(slot.day, slot.start, now) }

fn has_ended(slot: Slot, now: Moment) -> Bool { has_come(slot.day, slot.start + slot.minutes, now) }

// Benin City's clocks are 60 minutes ahead of UTC.
fn has_come(date: Date, minute: Int, now: Moment) -> Bool {
  now.ms() >= date.start_of_day().ms() + (minute - 60) * 60_000
}

fn is_open_for(slot: Slot, now: Moment) -> Bool {
  9 * 60 <= slot.start
    and slot.start + slot.minutes <= 17 * 60
    and slot.day.year <= time.date(now + 60m).year + 1
}

// The rules would let the code refuse too early, so this says that the two agree both ways.
pub proof fn clocks_agree(slot: Slot, now: Now) {
  claim slot.has_begun(hours.local(now)) == has_begun(slot, now)

  // A slot on the calendar's last day could end after it.
  claim if slot.day.year < 9999 { slot.has_ended(hours.local(now)) == has_ended(slot, now) }
}
