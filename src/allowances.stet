// The rules hold viewings to whatever allowance is saved, and let any call by a conservator change
// that. So this proves that an allowance changes just as they asked, and not as they do something
// else. Nothing calls it.
part of state

// Stands for every work and year.
pub data AnyYear { work_id: Text, year: Int }

pub fn sets_allowance_as_asked(
  edit db: State,
  user: User,
  now: Now,
  id: Text,
  year: Int,
  later: calls.Seen<works.LaterAllowances>,
  is_onward: Bool,
  shown: Allowance?,
  asked: Allowance?,
  watched: AnyYear,
) -> ProofOnly<Bool> fails nothing {
  claim result

  // A past year with no row is never shown or drawn on, and no call gives a row to one after next.
  this_year = time.date(now + 60m).year
  has_row = db.ledgers.has((watched.work_id, watched.year))
  if watched.year < this_year and not has_row { return proof_only(true) }
  if watched.year > this_year + 1 and has_row { return proof_only(true) }

  spec earlier = db.allowance_in(watched.work_id, watched.year)
  change = calls.Edit.of(shown, asked)
  _ = works.set_allowance(user, now, edit db, id, year, later, is_onward, change) catch _ {
    return proof_only(true)
  }

  is_covered =
    watched.work_id == id and (watched.year == year or (is_onward and watched.year > year))
  proof_only(
    db.allowance_in(watched.work_id, watched.year) == if is_covered { asked } else { earlier }
  )
}

// The other calls that change a listed work or its viewings. Those for spells are further down.
pub type OtherCall =
  | update(calls.Edit<Details>)
  | set_resting(Bool)
  | remove_photo(calls.Seen<photos.ShownPhoto>)
  | reserve(Slot, light.Lamp)
  | reschedule(calls.Seen<Int>, Date, hours.Start)
  | cancel(calls.Seen<Int>)
  | correct(calls.Seen<Report?>, calls.Edit<Exposure>)
  | report(calls.Edit<Exposure>)
  | withdraw(calls.Seen<Report?>)

pub fn other_calls_keep_allowances(
  edit db: State,
  edit tx: Tx,
  user: User,
  id: Text,
  words: Remark,
  call: OtherCall,
  watched: AnyYear,
) -> ProofOnly<Bool> {
  claim if succeeds { result }

  spec earlier = db.allowance_in(watched.work_id, watched.year)
  match call {
    :update(change) => _ = works.update(user, edit db, id, change)
    :set_resting(is_resting) => works.set_resting(user, edit db, id, is_resting)
    :remove_photo(seen) => photos.remove(user, edit db, seen)
    :reserve(slot, lamp) => _ = booking.reserve(user, edit db, edit tx, id, slot, lamp, words)
    :reschedule(seen, date, start) =>
      amending.reschedule(user, edit db, edit tx, id, seen, date, start)
    :cancel(seen) => amending.cancel(user, edit db, edit tx, id, seen, words)
    :correct(seen, change) => _ = amending.correct(user, edit db, edit tx, id, seen, change, words)
    :report(change) => _ = overruns.report(user, edit db, edit tx, id, change, words)
    :withdraw(seen) => overruns.withdraw(user, edit db, edit tx, id, seen, words)
  }

  proof_only(db.allowance_in(watched.work_id, watched.year) == earlier)
}

pub fn booking_a_spell_keeps_allowances(
  edit db: State,
  edit tx: Tx,
  user: User,
  id: Text,
  terms: Terms,
  agreed: calls.Seen<List<Text>>,
  revision: calls.Seen<Int>,
  note: Remark,
  watched: AnyYear,
) -> ProofOnly<Bool> {
  claim if succeeds { result }

  spec earlier = db.allowance_in(watched.work_id, watched.year)
  proof unfold spell_booking.book
  proof unfold State.cancel_all
  _ = spell_booking.book(user, edit db, edit tx, id, terms, agreed, revision, note)
  proof_only(db.allowance_in(watched.work_id, watched.year) == earlier)
}

pub fn changing_a_spell_keeps_allowances(
  edit db: State,
  edit tx: Tx,
  call: SpellCall,
  change: SpellChange,
  watched: AnyYear,
) -> ProofOnly<Bool> {
  claim if succeeds { result }

  spec earlier = db.allowance_in(watched.work_id, watched.year)
  change.make(edit db, edit tx, call)
  proof_only(db.allowance_in(watched.work_id, watched.year) == earlier)
}
