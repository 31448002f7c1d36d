// What entitlements.stet proves of viewings, this proves of spells. The server runs none of it, but
// allowances.stet uses its `SpellChange` and `SpellCall` too.
part of state

spec fn State.has_open_light(self, work_id: Text, days: Days, amount_in: fn(Int) -> Int) -> Bool {
  @ledger_of(work_id, days.first.year).fits(:research, amount_in(days.first.year))
    and @ledger_of(work_id, days.last.year).fits(:research, amount_in(days.last.year))
}

// The light that displaced viewings give back is left to the tests, so here there are none.
pub fn books_as_entitled(
  edit db: State,
  edit tx: Tx,
  user: User,
  work_id: Text,
  terms: Terms,
  note: Remark,
) -> ProofOnly<Bool> fails nothing {
  claim result

  viewer = Viewer { id: user.id, role: :conservator }
  if not db.ids_during(viewer, work_id, terms.days).is_empty() { return proof_only(true) }

  (agreed, revision) = (calls.Seen.of(List<Text>()), calls.Seen.of(0))
  spec is_entitled = user.role == Role.conservator.rank()
    and db.works.row(work_id) is not none
    and day_at(tx.now) <= terms.days.first
    and terms.days.last.year <= day_at(tx.now).year + 1
    and db.can_take(work_id, terms, hours.local(tx.now))
    and db.has_open_light(work_id, terms.days, year => terms.light_in(year))
  proof unfold spell_booking.book
  proof unfold State.cancel_all
  _ = spell_booking.book(user, edit db, edit tx, work_id, terms, agreed, revision, note) catch _ {
    return proof_only(not is_entitled)
  }

  proof_only(is_entitled)
}

// `watched` stands for every viewing.
pub fn books_as_asked_and_agreed(
  edit db: State,
  edit tx: Tx,
  user: User,
  work_id: Text,
  terms: Terms,
  agreed: calls.Seen<List<Text>>,
  revision: calls.Seen<Int>,
  note: Remark,
  watched: Text,
) -> ProofOnly<Bool> {
  claim if succeeds { result }

  spec was = db.viewings.row(watched)
  proof unfold spell_booking.book
  proof unfold State.cancel_all
  id = spell_booking.book(user, edit db, edit tx, work_id, terms, agreed, revision, note)
  spec is_displaced = was is some(viewing) and is_during(viewing, work_id, terms.days)
  proof_only(
    db.spells.row(id) == Spell { work_id, terms }
      and db.spell_records.row(id)?.note == note
      and agreed.value.has(watched) == is_displaced
      and db.viewings.row(watched)?.outcome
        == if is_displaced { some(:cancelled) } else { was?.outcome }
  )
}

pub type SpellChange = cancel | shorten(last: Date) | correct(Daily) | report(Daily) | withdraw

// Who changes which spell, from what screen, and why.
pub data SpellCall { user: User, id: Text, seen: calls.Seen<Int>, reason: Remark }

fn SpellChange.make(self, edit db: State, edit tx: Tx, call: SpellCall) {
  SpellCall { user, id, seen, reason } = call
  match self {
    :cancel => spell_amending.cancel(user, edit db, edit tx, id, seen, reason)
    :shorten(last) => spell_amending.shorten(user, edit db, edit tx, id, seen, last, reason)
    :correct(actual) => spell_amending.correct(user, edit db, edit tx, id, seen, actual, reason)
    :report(figures) => spell_amending.report(user, edit db, edit tx, id, seen, figures, reason)
    :withdraw => spell_amending.withdraw(user, edit db, edit tx, id, seen, reason)
  }
}

spec fn State.has_light_for_spell(self, spell: Spell, actual: Daily) -> Bool {
  corrected = Terms { ..spell.terms, daily: actual }
  @has_open_light(
    spell.work_id,
    spell.terms.days,
    year => corrected.light_in(year) - spell.light_in(year),
  )
}

spec fn State.allows(self, change: SpellChange, id: Text, spell: Spell, today: Date) -> Bool {
  Terms { days, daily, .. } = spell.terms
  match change {
    :cancel => today < days.first
    :shorten(last) => days.first <= today and today <= last and last < days.last
    :correct(actual) =>
      days.last < today and actual != daily and @has_light_for_spell(spell, actual)
    :report(figures) => days.last < today
      and not @has_light_for_spell(spell, figures)
      and @spell_reports.row(id) is none
    :withdraw => @spell_reports.row(id) is not none
  }
}

spec fn State.has_made(self, change: SpellChange, id: Text) -> Bool {
  spell = @spells.row(id) else return false
  match change {
    :cancel => spell.is_cancelled
    :shorten(last) => spell.terms.days.last == last
    :correct(actual) => spell.terms.daily == actual
    :report(figures) => @spell_reports.row(id)?.figures == figures
    :withdraw => @spell_reports.row(id) is none
  }
}

fn changes_as_entitled(
  edit db: State,
  edit tx: Tx,
  call: SpellCall,
  change: SpellChange,
) -> ProofOnly<Bool> fails nothing {
  SpellCall { user, id, seen, reason } = call
  (some(spell), some(record)) =
    (db.spells.get(id), db.spell_records.get(id)) else return proof_only(true)

  // The invariants rule out a year that's already past a limit.
  days = spell.terms.days
  if not [days.first.year, days.last.year].all(
    it => db.ledger_of(spell.work_id, it).fits(:research, 0)
  ) {
    return proof_only(true)
  }

  spec is_entitled = user.role == Role.conservator.rank()
    and seen.value == record.history.size
    and not reason.is_blank()
    and not spell.is_cancelled
    and db.allows(change, id, spell, day_at(tx.now))
  change.make(edit db, edit tx, call) catch _ { return proof_only(not is_entitled) }

  proof_only(is_entitled and db.has_made(change, id))
}

// One claim about every change would be too long a search, so each has its own.

pub fn cancels_spell_as_entitled(edit db: State, edit tx: Tx, call: SpellCall) -> ProofOnly<Bool> {
  claim result

  changes_as_entitled(edit db, edit tx, call, :cancel)
}

pub fn shortens_spell_as_entitled(
  edit db: State,
  edit tx: Tx,
  call: SpellCall,
  last: Date,
) -> ProofOnly<Bool> {
  claim result

  changes_as_entitled(edit db, edit tx, call, :shorten(last))
}

pub fn corrects_spell_as_entitled(
  edit db: State,
  edit tx: Tx,
  call: SpellCall,
  actual: Daily,
) -> ProofOnly<Bool> {
  claim result

  changes_as_entitled(edit db, edit tx, call, :correct(actual))
}

pub fn reports_spell_as_entitled(
  edit db: State,
  edit tx: Tx,
  call: SpellCall,
  figures: Daily,
) -> ProofOnly<Bool> {
  claim result

  changes_as_entitled(edit db, edit tx, call, :report(figures))
}

pub fn withdraws_spell_as_entitled(
  edit db: State,
  edit tx: Tx,
  call: SpellCall,
) -> ProofOnly<Bool> {
  claim result

  changes_as_entitled(edit db, edit tx, call, :withdraw)
}
