// Proofs that researchers can't see who else has asked for a work, or why. Each makes one call
// twice, with someone else's request swapped in between, and compares the replies or the refusals.
// Nothing calls them. Add one for each new export that takes the State.
part of state

// Gives the viewing `id` to any other person, with any other purpose and history.
pub data Swap { id: Text, request: Private<Request> }

// This doesn't ask access.stet, or a mistake there would change the proofs along with the code.
fn Swap.is_hidden_from(self, user: User, db: State) -> Bool {
  user.role == Role.researcher.rank()
    and db.requests.get(@id)?.owner != user.id
    and @request.owner != user.id
}

type Answer<T, E> = replied(T) | refused(E)

fn answer<T: Owned, E: Owned>(call: fn() -> T fails E) -> Answer<T, E> {
  :replied(call() catch failure { return :refused(failure) })
}

fn reads_alike<T: Owned, E: Owned>(
  edit db: State,
  user: User,
  swap: Swap,
  ask: fn(State) -> T fails E,
) -> ProofOnly<Bool> fails nothing {
  if not swap.is_hidden_from(user, db) { return proof_only(true) }
  first = answer(() => ask(db))
  db.requests.put(swap.id, swap.request)
  second = answer(() => ask(db))
  proof_only(identical(first, second))
}

// ## Queries

pub fn calendar_tells_nothing(
  edit db: State,
  user: User,
  swap: Swap,
  now: Now,
  date: Date?,
  span: viewings.Span,
) -> ProofOnly<Bool> {
  claim result

  reads_alike(edit db, user, swap, it => viewings.around(user, now, it, date, span))
}

pub fn viewings_of_work_tell_nothing(
  edit db: State,
  user: User,
  swap: Swap,
  now: Now,
  id: Text,
) -> ProofOnly<Bool> {
  claim result

  reads_alike(edit db, user, swap, it => viewings.of_work(user, now, it, id))
}

pub fn one_viewing_tells_nothing(
  edit db: State,
  user: User,
  swap: Swap,
  now: Now,
  id: Text,
) -> ProofOnly<Bool> {
  claim result

  reads_alike(edit db, user, swap, it => viewings.one(user, now, it, id))
}

pub fn own_viewings_tell_nothing(
  edit db: State,
  user: User,
  swap: Swap,
  now: Now,
) -> ProofOnly<Bool> {
  claim result

  if not swap.is_hidden_from(user, db) { return proof_only(true) }
  first = answer(() => viewings.mine(user, now, db))
  ids = db.ids_held_by(user.id)
  db.requests.put(swap.id, swap.request)

  // This query walks the table that was changed, so we have to show that it finds the same ids.
  new_ids = db.ids_held_by(user.id)
  prove every id in ids { new_ids.has(id) }
  prove every id in new_ids { ids.has(id) }
  proof same_members_sorted(ids, new_ids, (a, b) => a < b)

  second = answer(() => viewings.mine(user, now, db))
  proof_only(identical(first, second))
}

pub fn plan_tells_nothing(
  edit db: State,
  user: User,
  swap: Swap,
  now: Now,
  id: Text,
) -> ProofOnly<Bool> {
  claim result

  reads_alike(edit db, user, swap, it => booking.plan(user, now, it, id))
}

pub fn catalogue_tells_nothing(
  edit db: State,
  user: User,
  swap: Swap,
  now: Now,
) -> ProofOnly<Bool> {
  claim result

  reads_alike(edit db, user, swap, it => works.list(user, now, it))
}

pub fn one_work_tells_nothing(
  edit db: State,
  user: User,
  swap: Swap,
  now: Now,
  id: Text,
) -> ProofOnly<Bool> {
  claim result

  reads_alike(edit db, user, swap, it => works.one(user, now, it, id))
}

pub fn own_account_tells_nothing(edit db: State, user: User, swap: Swap) -> ProofOnly<Bool> {
  claim result

  reads_alike(edit db, user, swap, it => account.me(user, it))
}
