// Proofs that researchers can't see who else has asked for a work, or why, what has closed a year,
// or a spell's note or history. Each makes one call twice, with other people's secrets swapped in
// between, and compares the replies or the refusals. Nothing calls them. Add one for each new
// export that takes the State.
part of state

// Gives the viewing `id` to any other person, with any other purpose and history, and puts any
// other reports in place of the open ones. It also replaces every spell's note and history, and
// which cancellings are untold.
pub data Swap {
  id: Text,
  request: Private<Request>,
  reports: store.Table<Text, Overrun>,
  untold: store.Table<Text, Untold>,
  spell_records: store.Table<Text, SpellRecord>,
  spell_reports: store.Table<Text, SpellOverrun>,
}

fn Swap.apply(self, edit db: State) {
  db.requests.put(@id, @request)
  db.reports = copy @reports
  db.untold = copy @untold
  db.spell_records = copy @spell_records
  db.spell_reports = copy @spell_reports
}

// This doesn't ask access.stet, or a mistake there would change the proofs along with the code.
spec fn Swap.is_hidden_from(self, user: User, db: State) -> Bool {
  user.role == Role.researcher.rank()
    and db.requests.row(@id)?.owner != user.id
    and @request.owner != user.id
    and same_closures(db, State { ..db, reports: @reports, spell_reports: @spell_reports })
    and every id: Text {
      if db.requests.row(id)?.owner == user.id { db.reports.row(id) == @reports.row(id) }
    }
}

spec fn same_closures(one: State, other: State) -> Bool {
  every work_id: Text {
    every year: Int {
      one.has_open_report(work_id, year) == other.has_open_report(work_id, year)
    }
  }
}

type Answer<T, E> = replied(T) | refused(E)

fn answer<T: Owned, E: Owned>(call: fn() -> T fails E) -> Answer<T, E> {
  :replied(call() catch failure { return :refused(failure) })
}

fn reads_alike<T: Owned, E: Owned>(
  edit db: State,
  user: User,
  swap: Swap,
  ask: fn(State) -> T fails E,
) -> ProofOnly<Bool> fails nothing {
  spec is_hidden = swap.is_hidden_from(user, db)
  first = answer(() => ask(db))
  swap.apply(edit db)
  prove if is_hidden { same_closures(old db, db) }
  second = answer(() => ask(db))
  proof_only(if is_hidden { identical(first, second) })
}

// ## Queries

pub fn calendar_tells_nothing(
  edit db: State,
  user: User,
  swap: Swap,
  now: Now,
  date: Date?,
  span: viewings.Span,
) -> ProofOnly<Bool> {
  claim result

  reads_alike(edit db, user, swap, it => viewings.around(user, now, it, date, span))
}

pub fn viewings_of_work_tell_nothing(
  edit db: State,
  user: User,
  swap: Swap,
  now: Now,
  id: Text,
) -> ProofOnly<Bool> {
  claim result

  reads_alike(edit db, user, swap, it => viewings.of_work(user, now, it, id))
}

pub fn one_viewing_tells_nothing(
  edit db: State,
  user: User,
  swap: Swap,
  now: Now,
  id: Text,
) -> ProofOnly<Bool> {
  claim result

  reads_alike(edit db, user, swap, it => viewings.one(user, now, it, id))
}

pub fn own_viewings_tell_nothing(
  edit db: State,
  user: User,
  swap: Swap,
  now: Now,
) -> ProofOnly<Bool> {
  claim result

  spec is_hidden = swap.is_hidden_from(user, db)
  first = answer(() => viewings.mine(user, now, db))
  ids = db.ids_held_by(user.id)
  swap.apply(edit db)

  // This query walks the table that was changed, so we have to show that it finds the same ids.
  new_ids = db.ids_held_by(user.id)
  proof if is_hidden {
    prove every id in ids { new_ids.has(id) }
    prove every id in new_ids { ids.has(id) }
    same_members_sorted(ids, new_ids, (a, b) => a < b)
  }

  second = answer(() => viewings.mine(user, now, db))
  proof_only(if is_hidden { identical(first, second) })
}

pub fn plan_tells_nothing(
  edit db: State,
  user: User,
  swap: Swap,
  now: Now,
  id: Text,
) -> ProofOnly<Bool> {
  claim result

  reads_alike(edit db, user, swap, it => booking.plan(user, now, it, id))
}

pub fn catalogue_tells_nothing(
  edit db: State,
  user: User,
  swap: Swap,
  now: Now,
) -> ProofOnly<Bool> {
  claim result

  reads_alike(edit db, user, swap, it => works.list(user, now, it))
}

pub fn one_work_tells_nothing(
  edit db: State,
  user: User,
  swap: Swap,
  now: Now,
  id: Text,
) -> ProofOnly<Bool> {
  claim result

  reads_alike(edit db, user, swap, it => works.one(user, now, it, id))
}

pub fn own_account_tells_nothing(edit db: State, user: User, swap: Swap) -> ProofOnly<Bool> {
  claim result

  reads_alike(edit db, user, swap, it => account.me(user, it))
}

pub fn spells_of_work_tell_nothing(
  edit db: State,
  user: User,
  swap: Swap,
  now: Now,
  id: Text,
) -> ProofOnly<Bool> {
  claim result

  reads_alike(edit db, user, swap, it => spells.of_work(user, now, it, id))
}

pub fn spells_in_month_tell_nothing(
  edit db: State,
  user: User,
  swap: Swap,
  now: Now,
  date: Date?,
) -> ProofOnly<Bool> {
  claim result

  reads_alike(edit db, user, swap, it => spells.in_month(user, now, it, date))
}

pub fn one_spell_tells_nothing(
  edit db: State,
  user: User,
  swap: Swap,
  now: Now,
  id: Text,
) -> ProofOnly<Bool> {
  claim result

  reads_alike(edit db, user, swap, it => spells.one(user, now, it, id))
}

// ## Mutations

// The two calls have to leave the same data too, apart from what was swapped, or a later query
// could tell them apart.
fn writes_alike<T: Owned, E: Owned>(
  edit db: State,
  user: User,
  swap: Swap,
  tx: Tx,
  change: fn(edit State, edit Tx) -> T fails E,
) -> ProofOnly<Bool> fails nothing {
  spec is_hidden = swap.is_hidden_from(user, db)
  spec earlier = db
  (first, first_db) = rehearse(copy db, copy tx, change)
  swap.apply(edit db)
  prove if is_hidden { same_closures(earlier, db) }
  (second, second_db) = rehearse(copy db, copy tx, change)
  proof_only(
    if is_hidden {
      identical(first, second)
        and identical(first_db.reports, earlier.reports)
        and identical(first_db.untold, earlier.untold)
        and identical(first_db.spell_records, earlier.spell_records)
        and identical(first_db.spell_reports, earlier.spell_reports)
        and differ_only_in_request(
          State {
            ..first_db,
            reports: swap.reports,
            untold: swap.untold,
            spell_records: swap.spell_records,
            spell_reports: swap.spell_reports,
          },
          second_db,
          swap.id,
        )
    }
  )
}

fn rehearse<T: Owned, E: Owned>(
  take db: State,
  take tx: Tx,
  change: fn(edit State, edit Tx) -> T fails E,
) -> (Answer<T, E>, State) {
  // allow(lost-edit): nothing is saved, and the mail that `tx` queues isn't compared
  given = answer(() => change(edit db, edit tx))
  (given, db)
}

spec fn same_but_for_requests(one: State, other: State) -> Bool {
  identical(State { ..one, requests: other.requests }, other)
}

spec fn differ_only_in_request(one: State, other: State, hidden_id: Text) -> Bool {
  same_but_for_requests(one, other) and every id: Text {
    id == hidden_id or identical(one.requests.row(id), other.requests.row(id))
  }
}

pub fn reserving_tells_nothing(
  edit db: State,
  user: User,
  swap: Swap,
  tx: Tx,
  work_id: Text,
  slot: Slot,
  lamp: light.Lamp,
  purpose: Remark,
) -> ProofOnly<Bool> {
  claim result

  writes_alike(
    edit db,
    user,
    swap,
    tx,
    (it, its_tx) => booking.reserve(user, edit it, edit its_tx, work_id, slot, lamp, purpose),
  )
}

pub fn rescheduling_tells_nothing(
  edit db: State,
  user: User,
  swap: Swap,
  tx: Tx,
  id: Text,
  seen: calls.Seen<Int>,
  date: Date,
  start: hours.Start,
) -> ProofOnly<Bool> {
  claim result

  writes_alike(
    edit db,
    user,
    swap,
    tx,
    (it, its_tx) => amending.reschedule(user, edit it, edit its_tx, id, seen, date, start),
  )
}

pub fn cancelling_tells_nothing(
  edit db: State,
  user: User,
  swap: Swap,
  tx: Tx,
  id: Text,
  seen: calls.Seen<Int>,
  reason: Remark,
) -> ProofOnly<Bool> {
  claim result

  writes_alike(
    edit db,
    user,
    swap,
    tx,
    (it, its_tx) => amending.cancel(user, edit it, edit its_tx, id, seen, reason),
  )
}

fn is_turned_away<T>(call: fn() -> T fails calls.CallError | error.Error) -> Bool {
  _ = call() catch failure {
    return failure is calls.CallError(it)
      and it == calls.forbidden("Only a conservator can do that.")
  }

  false
}

// A researcher gets the same refusal from each of these, whatever is saved.
pub fn conservators_calls_tell_nothing(
  edit db: State,
  user: User,
  edit tx: Tx,
  id: Text,
  work: works.NewWork,
  details: calls.Edit<Details>,
  limit: calls.Edit<Allowance?>,
  later: calls.Seen<works.LaterAllowances>,
  seen_work: calls.Seen<works.ShownWork>,
  seen_photo: calls.Seen<photos.ShownPhoto>,
  seen_report: calls.Seen<Report?>,
  exposure: calls.Edit<Exposure>,
  reason: Remark,
  year: Int,
  choice: Bool,
) -> Bool fails nothing {
  claim result

  if user.role != Role.researcher.rank() { return true }
  is_turned_away(() => amending.correct(user, edit db, edit tx, id, seen_report, exposure, reason))
    and is_turned_away(() => overruns.report(user, edit db, edit tx, id, exposure, reason))
    and is_turned_away(() => overruns.withdraw(user, edit db, edit tx, id, seen_report, reason))
    and is_turned_away(() => overruns.of_work(user, db, id))
    and is_turned_away(() => notices.warnings(user, tx.now))
    and is_turned_away(() => notices.mark_told(user, edit db, id))
    and is_turned_away(() => works.add(user, edit db, edit tx, work))
    and is_turned_away(() => works.update(user, edit db, id, details))
    and is_turned_away(() => works.set_resting(user, edit db, id, choice))
    and is_turned_away(
      () => works.set_allowance(user, tx.now, edit db, id, year, later, choice, limit)
    )
    and is_turned_away(() => works.remove(user, tx.now, edit db, seen_work))
    and is_turned_away(() => photos.remove(user, edit db, seen_photo))
    and is_turned_away(() => samples.load(user, edit db, edit tx))
}

pub fn conservators_calls_on_spells_tell_nothing(
  edit db: State,
  user: User,
  edit tx: Tx,
  id: Text,
  terms: Terms,
  agreed: calls.Seen<List<Text>>,
  revision: calls.Seen<Int>,
  words: Remark,
) -> Bool fails nothing {
  claim result

  if user.role != Role.researcher.rank() { return true }
  (last, daily) = (terms.days.last, terms.daily)
  is_turned_away(() => spell_booking.preview(user, tx.now, db, id, terms))
    and is_turned_away(
      () => spell_booking.book(user, edit db, edit tx, id, terms, agreed, revision, words)
    )
    and is_turned_away(() => spell_amending.cancel(user, edit db, edit tx, id, revision, words))
    and is_turned_away(
      () => spell_amending.shorten(user, edit db, edit tx, id, revision, last, words)
    )
    and is_turned_away(
      () => spell_amending.correct(user, edit db, edit tx, id, revision, daily, words)
    )
    and is_turned_away(
      () => spell_amending.report(user, edit db, edit tx, id, revision, daily, words)
    )
    and is_turned_away(() => spell_amending.withdraw(user, edit db, edit tx, id, revision, words))
    and is_turned_away(() => spells.reported(user, tx.now, db, id))
}

// ## Other people's mutations
// The proofs above only hide a request. These show that names and words aren't saved anywhere else.

// Someone who makes a call, and the purpose or the reason that they give.
pub data Writer { user: User, tx: Tx, words: Remark }

fn leaves_no_trace<T: Owned, E: Owned>(
  edit db: State,
  one: Writer,
  other: Writer,
  swap: Swap,
  change: fn(edit State, edit Tx, User, Remark) -> T fails E,
) -> ProofOnly<Bool> fails nothing {
  if one.tx.now != other.tx.now { return proof_only(true) }
  (first, first_db) =
    rehearse(copy db, copy one.tx, (it, tx) => change(edit it, edit tx, one.user, one.words))
  db.requests.put(swap.id, swap.request)
  (second, second_db) =
    rehearse(copy db, copy other.tx, (it, tx) => change(edit it, edit tx, other.user, other.words))

  // The answers differ if just one of them is refused, or if they draw different ids.
  proof_only(if identical(first, second) { same_but_for_requests(first_db, second_db) })
}

// The role does show, in the portion that's drawn on (README.md).
pub fn reserving_leaves_no_trace(
  edit db: State,
  one: Writer,
  other: Writer,
  swap: Swap,
  work_id: Text,
  slot: Slot,
  lamp: light.Lamp,
) -> ProofOnly<Bool> {
  claim result

  if one.user.role != other.user.role { return proof_only(true) }
  leaves_no_trace(
    edit db,
    one,
    other,
    swap,
    (it, tx, user, purpose) => booking.reserve(
      user,
      edit it,
      edit tx,
      work_id,
      slot,
      lamp,
      purpose,
    ),
  )
}

pub fn rescheduling_leaves_no_trace(
  edit db: State,
  one: Writer,
  other: Writer,
  swap: Swap,
  id: Text,
  seen: calls.Seen<Int>,
  date: Date,
  start: hours.Start,
) -> ProofOnly<Bool> {
  claim result

  leaves_no_trace(
    edit db,
    one,
    other,
    swap,
    (it, tx, user, _) => amending.reschedule(user, edit it, edit tx, id, seen, date, start),
  )
}

// This sets aside what's untold, which shows that a conservator cancelled a viewing. Its rows have
// no names or words, and the next proof covers its keys.
pub fn cancelling_leaves_no_trace(
  edit db: State,
  one: Writer,
  other: Writer,
  swap: Swap,
  id: Text,
  seen: calls.Seen<Int>,
) -> ProofOnly<Bool> {
  claim result

  leaves_no_trace(edit db, one, other, swap, (it, tx, user, reason) => {
    untold = copy it.untold
    amending.cancel(user, edit it, edit tx, id, seen, reason)
    it.untold = untold
  })
}

pub fn cancelling_lists_only_its_viewing(
  edit db: State,
  edit tx: Tx,
  user: User,
  id: Text,
  seen: calls.Seen<Int>,
  reason: Remark,
) {
  claim if succeeds {
    every other_id: Text {
      other_id == id or db.untold.row(other_id) == (old db).untold.row(other_id)
    }
  }

  amending.cancel(user, edit db, edit tx, id, seen, reason)
}

pub fn correcting_leaves_no_trace(
  edit db: State,
  one: Writer,
  other: Writer,
  swap: Swap,
  id: Text,
  seen: calls.Seen<Report?>,
  change: calls.Edit<Exposure>,
) -> ProofOnly<Bool> {
  claim result

  leaves_no_trace(
    edit db,
    one,
    other,
    swap,
    (it, tx, user, reason) => amending.correct(user, edit it, edit tx, id, seen, change, reason),
  )
}

pub fn reporting_leaves_no_trace(
  edit db: State,
  one: Writer,
  other: Writer,
  swap: Swap,
  id: Text,
  change: calls.Edit<Exposure>,
) -> ProofOnly<Bool> {
  claim result

  leaves_no_trace(
    edit db,
    one,
    other,
    swap,
    (it, tx, user, reason) => overruns.report(user, edit it, edit tx, id, change, reason),
  )
}

pub fn withdrawing_leaves_no_trace(
  edit db: State,
  one: Writer,
  other: Writer,
  swap: Swap,
  id: Text,
  seen: calls.Seen<Report?>,
) -> ProofOnly<Bool> {
  claim result

  leaves_no_trace(
    edit db,
    one,
    other,
    swap,
    (it, tx, user, reason) => overruns.withdraw(user, edit it, edit tx, id, seen, reason),
  )
}
