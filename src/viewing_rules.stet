// What the rules in rules.stet ask of viewings, a subject at a time.
part of state

// ## Reserving

fn check_reserving(before: State, after: State, edit tx: saved_state.Tx) {
  kept_reserving = tx.keeps_rule(
    "people reserve as themselves, for a time still to come",
    fairly_reserved(before, after, tx),
  )
  proved require kept_reserving

  kept_lamps = tx.keeps_rule(
    "a new viewing is at one of the lamp's levels",
    all_new_viewings(before, after, it => it.lux is 30 | 50 | 100 | 200),
  )
  proved require kept_lamps

  kept_count = tx.keeps_rule(
    "nobody has more than 10,000 viewings on record",
    after.requests.all_new_values(
      before.requests,
      request => request.owner,
      holder_id => after.requests.count_by(it => it.holder, holder_id) <= 10_000,
    ),
  )
  proved require kept_count

  kept_record = tx.keeps_rule(
    "a viewing is never erased or given away, and keeps its work, length, lamp and kind",
    same_reservations(before, after) and same_holders(before, after),
  )
  proved require kept_record
}

fn all_new_viewings(before: State, after: State, holds: fn(Viewing) -> Bool) -> Bool {
  after.viewings.all_changes(before.viewings, (_, was, made) => {
    (none, some(viewing)) = (was, made) else return true
    holds(viewing)
  })
}

fn fairly_reserved(before: State, after: State, tx: saved_state.Tx) -> Bool {
  after.viewings.all_changes(before.viewings, (id, was, made) => {
    (none, some(viewing)) = (was, made) else return true
    role: Role = if viewing.kind is :custodian { :custodian } else { :researcher }
    after.requests.get(id)?.owner == tx.user_id
      and tx.role == role.rank()
      and not has_begun(viewing.slot, tx.now)
  })
}

fn same_reservations(before: State, after: State) -> Bool {
  after.viewings.all_changes(before.viewings, (_, was, made) => {
    Viewing { work_id, slot, lux, kind, .. } = was else return true
    made is some(it)
      and (it.work_id, it.slot.minutes, it.lux, it.kind) == (work_id, slot.minutes, lux, kind)
  })
}

fn same_holders(before: State, after: State) -> Bool {
  after.requests.all_changes(before.requests, (_, was, made) => {
    was is none or made?.owner == was?.owner
  })
}

// ## Former custodians

fn check_former_custodians(before: State, after: State, edit tx: saved_state.Tx) {
  // `tx.role` was read before the change got its turn, so it can miss a role that was just given.
  is_role_stale = tx.members.get(tx.user_id) is some(member) and member.role != tx.role
  kept_custodian = tx.keeps_rule(
    "nobody reserves as a custodian once they've been given another role",
    not is_role_stale or all_new_viewings(before, after, it => it.kind is :research),
  )
  proved require kept_custodian

  // This one is only checked, since a proof can't tell that a change begins with no new roles.
  // entitlements.stet proves it of `people.set_role`.
  tx.guard_rule(
    "nobody who's given another role keeps a custodian's viewing that hasn't begun",
    tx.members.new_roles().all(given => {
      given.role == Role.custodian.rank() or has_none_as_custodian(after, given.id, tx.now)
    }),
  )
}

fn has_none_as_custodian(state: State, holder_id: Text, now: Moment) -> Bool {
  state.requests.all_with_key(it => it.holder, holder_id).keys().all(id => {
    Viewing { kind: :custodian, slot, outcome, .. } = state.viewings.get(id) else return true
    outcome is :cancelled or has_begun(slot, now)
  })
}

// ## New times, whether reserved or rescheduled

fn check_new_times(before: State, after: State, edit tx: saved_state.Tx) {
  kept_available = tx.keeps_rule(
    "a new or rescheduled viewing's work is listed, and isn't resting",
    all_new_times(before, after, it => after.works.get(it.work_id)?.is_resting == false),
  )
  proved require kept_available

  kept_closed = tx.keeps_rule(
    "a new or rescheduled viewing isn't in a work's year that has an open report",
    all_new_times(before, after, it => not has_report(before, it.work_id, it.slot.day.year)),
  )
  proved require kept_closed

  kept_hours = tx.keeps_rule(
    "a new or rescheduled viewing is within the room's hours, by the end of next year",
    all_new_times(before, after, it => is_open_for(it.slot, tx.now)),
  )
  proved require kept_hours
}

// Tests each viewing that's new, or has been rescheduled.
fn all_new_times(before: State, after: State, holds: fn(Viewing) -> Bool) -> Bool {
  after.viewings.all_changes(before.viewings, (_, was, made) => {
    viewing = made else return true
    was?.slot == viewing.slot or holds(viewing)
  })
}

fn has_report(state: State, work_id: Str, year: Int) -> Bool {
  state.reports.all().keys().any(id => {
    state.viewings.get(id) is some(it) and it.work_id == work_id and it.slot.day.year == year
  })
    or state.spell_reports.all().keys().any(id => {
      state.spells.get(id) is some(it)
        and it.work_id == work_id
        and it.terms.days.first.year <= year <= it.terms.days.last.year
    })
}

// ## Rescheduling

fn check_rescheduling(
  before: State,
  after: State,
  edit tx: saved_state.Tx,
  open: fn(Private<Request>) -> Request?,
) {
  kept_rescheduling = tx.keeps_rule(
    "only its holder reschedules a viewing, before it begins, to a time still to come",
    fairly_rescheduled(before, after, tx),
  )
  proved require kept_rescheduling

  kept_rescheduling_limit = tx.keeps_rule(
    "no viewing gets an eleventh rescheduling",
    within_rescheduling_limit(before, after, open),
  )
  proved require kept_rescheduling_limit
}

fn fairly_rescheduled(before: State, after: State, tx: saved_state.Tx) -> Bool {
  after.viewings.all_changes(before.viewings, (id, was, made) => {
    (some(earlier), some(later)) = (was, made) else return true
    if later.slot == earlier.slot { return true }

    before.requests.get(id)?.owner == tx.user_id
      and (earlier.kind is :research or tx.role == Role.custodian.rank())
      and earlier.outcome is :as_reserved
      and not has_begun(earlier.slot, tx.now)
      and not has_begun(later.slot, tx.now)
  })
}

// One that was already past the limit keeps its history, and can still change in other ways.
fn within_rescheduling_limit(
  before: State,
  after: State,
  open: fn(Private<Request>) -> Request?,
) -> Bool {
  after.viewings.all_changes(before.viewings, (id, was, made) => {
    if was is none or made?.slot == was?.slot { return true }
    earlier = open(before.requests.get(id) else return false) else return false
    earlier.history.count(it => it.event is :rescheduled(_, _)) < 10
  })
}

// ## Any change to a viewing

fn check_viewing_changes(before: State, after: State, edit tx: saved_state.Tx) {
  kept_own = tx.keeps_rule(
    "only a conservator changes someone else's viewing",
    by_conservator(tx)
      or after.viewings.all_changes(
        before.viewings,
        (id, _, _) => after.requests.get(id)?.owner == tx.user_id,
      ),
  )
  proved require kept_own

  kept_past = tx.keeps_rule(
    "only a conservator changes a viewing that has begun",
    by_conservator(tx)
      or after.viewings.all_old_rows(before.viewings, was => not has_begun(was.slot, tx.now)),
  )
  proved require kept_past

  kept_order = tx.keeps_rule(
    "a viewing starts as reserved, never goes back to that, and stays cancelled",
    outcomes_in_order(before, after),
  )
  proved require kept_order
}

fn outcomes_in_order(before: State, after: State) -> Bool {
  after.viewings.all_changes(before.viewings, (_, was, made) => {
    match was?.outcome {
      none => made?.outcome == :as_reserved
      some(:as_reserved) => true
      some(:cancelled) => false
      some(:corrected(_)) => made?.outcome != :as_reserved
    }
  })
}

// ## Cancelling

fn check_cancelling(before: State, after: State, edit tx: saved_state.Tx) {
  kept_cancelling = tx.keeps_rule(
    "a viewing is cancelled only before it begins",
    cancelled_in_time(before, after, tx.now),
  )
  proved require kept_cancelling

  kept_untold = tx.keeps_rule(
    "a cancelling of someone else's viewing starts as untold",
    cancelled_as_untold(before, after, tx),
  )
  proved require kept_untold

  // The mail's queue has no user.
  kept_telling = tx.keeps_rule(
    "only a conservator or the mail's queue changes what's untold",
    by_conservator(tx)
      or tx.user_id == ""
      or after.untold.all_changes(before.untold, (_, _, _) => false),
  )
  proved require kept_telling
}

fn cancelled_in_time(before: State, after: State, now: Moment) -> Bool {
  after.viewings.all_changes(before.viewings, (_, _, made) => {
    Viewing { slot, outcome: :cancelled, .. } = made else return true
    not has_begun(slot, now)
  })
}

fn cancelled_as_untold(before: State, after: State, tx: saved_state.Tx) -> Bool {
  after.viewings.all_changes(before.viewings, (id, _, made) => {
    made?.outcome != :cancelled
      or after.requests.get(id)?.owner == tx.user_id
      or after.untold.get(id) == Untold { cancelled_at: tx.now }
  })
}

// ## Corrections and reports

fn check_corrections(before: State, after: State, edit tx: saved_state.Tx) {
  kept_correcting = tx.keeps_rule(
    "a viewing is corrected only by a conservator, once it has finished",
    fairly_corrected(before, after, by_conservator(tx), tx.now),
  )
  proved require kept_correcting

  kept_reporting = tx.keeps_rule(
    "only a conservator opens or ends a report, and opens one only on a finished viewing",
    fairly_reported(before, after, by_conservator(tx), tx.now),
  )
  proved require kept_reporting
}

fn fairly_corrected(before: State, after: State, is_conservator: Bool, now: Moment) -> Bool {
  after.viewings.all_changes(before.viewings, (_, _, made) => {
    Viewing { slot, outcome: :corrected(_), .. } = made else return true
    is_conservator and has_ended(slot, now)
  })
}

fn fairly_reported(before: State, after: State, is_conservator: Bool, now: Moment) -> Bool {
  after.reports.all_changes(before.reports, (id, _, made) => {
    if made is none { return is_conservator }
    Viewing { slot, outcome, .. } = after.viewings.get(id) else return false
    is_conservator and outcome is not :cancelled and has_ended(slot, now)
  })
}

// ## History

fn check_history(
  before: State,
  after: State,
  edit tx: saved_state.Tx,
  open: fn(Private<Request>) -> Request?,
) {
  kept_words = tx.keeps_rule(
    "a viewing's purpose and its earlier history are never rewritten",
    same_words(before, after, open),
  )
  proved require kept_words

  // With this, whoever may not change a viewing can't add to its history either.
  kept_history = tx.keeps_rule(
    "a viewing's history records each change to it, and nothing else",
    changes_recorded(before, after, tx, open),
  )
  proved require kept_history
}

fn same_words(before: State, after: State, open: fn(Private<Request>) -> Request?) -> Bool {
  after.requests.all_changes(before.requests, (_, was, made) => {
    earlier = open(was else return true) else return false
    later = open(made else return false) else return false
    later.purpose == earlier.purpose and later.history.starts_with(earlier.history)
  })
}

// Any of these tables could be edited without the others.
fn changes_recorded(
  before: State,
  after: State,
  tx: saved_state.Tx,
  open: fn(Private<Request>) -> Request?,
) -> Bool {
  after.viewings.all_changes(
    before.viewings,
    (id, _, _) => is_recorded(before, after, tx, id, open),
  )
    and after.requests.all_changes(
      before.requests,
      (id, _, _) => is_recorded(before, after, tx, id, open),
    )
    and after.reports.all_changes(
      before.reports,
      (id, _, _) => is_recorded(before, after, tx, id, open),
    )
}

fn is_recorded(
  before: State,
  after: State,
  tx: saved_state.Tx,
  id: Str,
  open: fn(Private<Request>) -> Request?,
) -> Bool {
  (some(viewing), some(row)) = (after.viewings.get(id), after.requests.get(id)) else return false
  history = open(row)?.history else return false
  (old_report, report) = (before.reports.get(id)?.figures, after.reports.get(id)?.figures)
  was = before.viewings.get(id) else return history.is_empty() and report == old_report

  earlier = open(before.requests.get(id) else return false)?.history else return false
  entry = history.last() else return false
  is_amended = viewing.outcome != was.outcome
  is_what_happened = match entry.event {
    :as_reserved => false
    :cancelled => is_amended and viewing.outcome is :cancelled and report == old_report
    :corrected(actual) => is_amended and viewing.outcome == :corrected(actual) and report is none
    :reported(figures) => not is_amended and old_report is none and report == figures
    :withdrawn(figures) => not is_amended and old_report == figures and report is none
    :rescheduled(from, to) =>
      not is_amended and from == was.slot and to == viewing.slot and report == old_report
  }

  is_what_happened
    and (entry.event is :rescheduled(_, _)) == (viewing.slot != was.slot)
    and history.size == earlier.size + 1
    and entry.at == tx.now
    and entry.by_id == tx.user_id
    and (entry.event is :cancelled | :rescheduled(_, _) or not entry.reason.is_blank())
}
