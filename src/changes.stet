// The ways in which the saved data changes. Each refuses, in words for the person who asked, what
// would break a rule.
part of state

// ## Works

pub fn State.save_work(edit self, _viewer: Viewer, id: Str, take work: Work) {
  same_number = @works.find(it => it.number, unicode.name_key(work.details.number))
  if same_number is some((other_id, other)) and other_id != id {
    fail calls.invalid("“{other.details.name()}” already has that number.", field: "number")
  }

  @works.put(id, work)
}

pub fn State.remove_work(edit self, _viewer: Viewer, id: Str) {
  if @viewings.count_by(it => it.ever, id) > 0 {
    fail calls.invalid(
      "This work has viewings on record, so it can't be removed. You can rest it instead."
    )
  }

  if @spells.count_by(it => it.ever, id) > 0 {
    fail calls.invalid(
      "This work has spells on record, so it can't be removed. You can rest it instead."
    )
  }

  for key in @ledgers.all().under(id).keys() {
    invariant every other: (Text, Int) { @spell_light(other) == (old self).spell_light(other) }

    if @ledgers.get(key)?.taken() == 0 { @ledgers.remove(key) }
  }

  @works.remove(id)
}

pub fn State.set_allowance(
  edit self,
  _viewer: Viewer,
  work_id: Str,
  year: Int,
  allowance: Allowance?,
) {
  ledger = Ledger { ..@ledger_of(work_id, year), allowance }
  and_spells = if ledger.spells > 0 { " and spells" } else { "" }
  if not ledger.fits(:custodian, 0) {
    fail calls.invalid(
      "Viewings{and_spells} in {year} already take {wording.lux_hours(ledger.taken())}, so the allowance can't be less."
    )
  }

  if not ledger.fits(:research, 0) {
    verb = if ledger.spells > 0 { "take" } else { "takes" }
    fail calls.invalid(
      "Research{and_spells} in {year} already {verb} {wording.lux_hours(ledger.research + ledger.spells)}, so that much has to stay outside the custodians' portion."
    )
  }

  @ledgers.put((work_id, year), ledger)
}

// ## Viewings

// Viewings are never erased, so without this, one account could bury everyone's calendar.
const most_viewings_each = 10_000

pub fn State.add_viewing(edit self, viewer: Viewer, id: Str, viewing: Viewing, request: Request) {
  if @requests.count_by(it => it.holder, viewer.id) >= most_viewings_each {
    fail calls.invalid(
      "An account can have at most {most_viewings_each.with_commas()} viewings, counting cancelled ones."
    )
  }

  year = viewing.slot.day.year
  if @is_closed(viewing.work_id, year) { fail calls.invalid(wording.closed(year)) }
  @draw_light(viewing, viewing.light())
  @viewings.insert(id, viewing)
  @requests.insert(id, Private(viewer.id, request))
}

pub fn State.amend_viewing(
  edit self,
  viewer: Viewer,
  at: Moment,
  id: Str,
  event: Event,
  reason: Remark,
) {
  proved require if event is :rescheduled(_, slot) and @viewings.row(id) is some(was) {
    every other_id: Text {
      if other_id != id and @viewings.row(other_id) is some(other) {
        not clash(Viewing { ..was, slot }, other)
      }
    }
  }

  viewing = @viewings.get(id) else fail calls.not_found()
  (holder_id, request) = @request(viewer, id) else fail calls.not_found()
  match event {
    :as_reserved => panic("a viewing never goes back to how it was reserved")
    :cancelled => panic("only `cancel_viewing` cancels one, since its holder has to be told")
    :corrected(actual) => {
      @set_outcome(id, viewing, :corrected(actual))
      @reports.remove(id)
    }
    :reported(figures) => @reports.put(id, Overrun { figures })
    :withdrawn(_) => @reports.remove(id)
    :rescheduled(_, to) => @set_slot(id, viewing, to)
  }

  @add_to_history(id, holder_id, request, Amendment { at, by_id: viewer.id, event, reason })
}

fn State.add_to_history(edit self, id: Str, holder_id: Text, request: Request, entry: Amendment) {
  @requests.put(id, sealed(holder_id, Request { ..request, history: request.history + [entry] }))
}

fn State.set_outcome(edit self, id: Str, viewing: Viewing, outcome: Outcome) {
  amended = Viewing { ..viewing, outcome }
  @draw_light(viewing, amended.light() - viewing.light())
  @viewings.put(id, amended)
}

fn State.set_slot(edit self, id: Str, viewing: Viewing, slot: Slot) {
  (rescheduled, year) = (Viewing { ..viewing, slot }, slot.day.year)
  if @is_closed(viewing.work_id, year) { fail calls.invalid(wording.closed(year)) }
  if year != viewing.slot.day.year {
    @draw_light(rescheduled, viewing.light())
    @draw_light(viewing, -viewing.light())
  }

  @viewings.put(id, rescheduled)
}

// Takes light from the viewing's year, if there's that much left for its kind. A negative amount
// gives light back.
fn State.draw_light(edit self, viewing: Viewing, amount: Int) {
  // The rules would hold if everything were refused, so this claims exactly what's accepted.
  claim succeeds
    == (old @ledger_of(viewing.work_id, viewing.slot.day.year)).fits(viewing.kind, amount)

  year = viewing.slot.day.year
  var ledger = @ledger_of(viewing.work_id, year)
  if ledger.left_for(viewing.kind) is some(left) and amount > left {
    whose = if viewing.kind is :research { "research" } else { "this work" }
    fail calls.invalid(
      "That takes {wording.lux_hours(amount - left)} more than {whose} has left for {year}."
    )
  }

  ledger.add(viewing.kind, amount)
  @ledgers.put((viewing.work_id, year), ledger)
}

// ## Cancelling

// Why a viewing is cancelled. `chosen` is by someone who picked that very viewing.
pub type Cause = chosen(reason: Remark) | spell | role_change

fn Cause.reason(self) -> Remark {
  match self {
    :chosen(reason) => reason
    :spell => "Needed by a conservator"
    :role_change => "Role changed"
  }
}

// This is the one way to cancel a viewing, and it sees to telling the holder.
pub fn State.cancel_viewing(edit self, edit tx: Tx, viewer: Viewer, id: Str, cause: Cause) {
  viewing = @viewings.get(id) else fail calls.not_found()
  (holder_id, request) = @request(viewer, id) else fail calls.not_found()
  @set_outcome(id, viewing, :cancelled)
  entry = Amendment { at: tx.now, by_id: viewer.id, event: :cancelled, reason: cause.reason() }
  @add_to_history(id, holder_id, request, entry)

  if holder_id != viewer.id {
    @untold.put(id, Untold { cancelled_at: tx.now })
    notices.queue_mail(edit tx, holder_id, id)
  } else if cause is :spell {
    // A spell's form promises a mail to each holder, and a conservator can miss their own viewing
    // in its list. But they did agree to that list, so nobody is warned if this mail doesn't go.
    notices.queue_mail(edit tx, holder_id, id)
  }
}

pub fn State.cancel_all(edit self, edit tx: Tx, viewer: Viewer, ids: [Text], cause: Cause) {
  proved require ids.strictly_sorted((a, b) => a < b)

  spec entry = Amendment { at: tx.now, by_id: viewer.id, event: :cancelled, reason: cause.reason() }
  for done, id in ids {
    invariant identical(@reports, old @reports)
    invariant if done == 0 { identical(self, old self) }
    invariant every key: (Text, Int) { @spell_light(key) == (old self).spell_light(key) }
    invariant every work_id: Text {
      every year: Int {
        @allowance_in(work_id, year) == (old self).allowance_in(work_id, year)
      }
    }

    invariant every key: (Text, Int) {
      if @ledgers.row(key) is some(ledger) and (old @ledgers).row(key) != ledger {
        ledger.fits(:custodian, 0)
      }
    }

    // The rules compare a change's start with its end, so they need to know that each viewing is
    // cancelled just once.
    invariant every other: Text {
      if ids[..done].has(other) {
        @has_cancelled(old self, other, entry)
      } else {
        @has_left_alone(old self, other)
      }
    }

    prove not ids[..done].has(id)
    spec last = self
    @cancel_viewing(edit tx, viewer, id, cause)
    prove @has_cancelled(old self, id, entry)
    prove every other: Text { other == id or @has_left_alone(last, other) }
    prove every other in ids[..done] { @has_cancelled(old self, other, entry) }
  }
}

pub fn State.mark_told(edit self, id: Str) { @untold.remove(id) }

// This does nothing if a conservator has already told the holder.
pub fn State.mark_given_up(edit self, id: Str) {
  _ = @untold.update(id, it => { it.is_given_up = true })
}

// ## Spells

pub fn State.add_spell(edit self, viewer: Viewer, at: Moment, id: Str, spell: Spell, note: Remark) {
  proved require not @is_out_on(spell.work_id, spell.terms.days)
  proved require every other: Text {
    if @viewings.row(other) is some(viewing) { not meets_viewing(spell, viewing) }
  }

  @draw_spell_light(spell, year => spell.light_in(year))
  prove every key: (Text, Int) {
    @spell_light(key) - (old self).spell_light(key)
      == if spell.work_id == key.0 { spell.light_in(key.1) } else { 0 }
  }

  @spells.insert(id, spell)
  prove has_days_to_itself(self, id, spell)
  prove every key: (Text, Int) { follows_spells(old self, self, key) }
  booked = SpellEntry { at, by_id: viewer.id, event: :booked(spell.terms), reason: "" }
  @spell_records.insert(id, SpellRecord { note, history: [booked] })
}

pub fn State.amend_spell(
  edit self,
  viewer: Viewer,
  at: Moment,
  id: Str,
  event: SpellEvent,
  reason: Remark,
) {
  (spell, record) = @open_spell(viewer, id)
  var amended = copy spell
  match event {
    :booked(_) => panic("a spell is booked only once")
    :cancelled => amended.is_cancelled = true
    :shortened(last) => amended.terms.days.last = last
    :corrected(actual) => {
      amended.terms.daily = actual
      @spell_reports.remove(id)
    }
    :reported(figures) => @spell_reports.put(id, SpellOverrun { figures })
    :withdrawn(_) => @spell_reports.remove(id)
  }

  @draw_spell_light(spell, year => amended.light_in(year) - spell.light_in(year))
  @spells.put(id, amended)
  history = record.history + [SpellEntry { at, by_id: viewer.id, event, reason }]
  @spell_records.put(id, SpellRecord { ..record, history })
}

// Takes light from each of the spell's years, which are at most two. Even a dark spell gives them
// rows, so that a later correction is held to the allowances that they had.
fn State.draw_spell_light(edit self, spell: Spell, amount_in: fn(Int) -> Int) {
  (first, last) = (spell.terms.days.first.year, spell.terms.days.last.year)
  @draw_open_light(spell.work_id, first, amount_in(first))
  if last != first { @draw_open_light(spell.work_id, last, amount_in(last)) }
}

// A negative amount gives light back.
fn State.draw_open_light(edit self, work_id: Str, year: Int, amount: Int) {
  claim succeeds == (old @ledger_of(work_id, year)).fits(:research, amount)

  var ledger = @ledger_of(work_id, year)
  if ledger.left_for(:research) is some(left) and amount > left {
    fail calls.invalid(wording.spell_over(amount - left, year))
  }

  ledger.spells += amount
  @ledgers.put((work_id, year), ledger)
}

// ## For the proofs

// A proof can't see into `Private` from a loop, so this says what the row holds.
fn sealed(holder_id: Text, take request: Request) -> Private<Request> {
  claim result.owner == holder_id and inside(result) == request

  Private(holder_id, request)
}

spec fn State.spell_light(self, key: (Text, Int)) -> Int { @ledgers.row(key)?.spells else 0 }

spec fn State.has_cancelled(self, earlier: State, id: Text, entry: Amendment) -> Bool {
  viewing = earlier.viewings.row(id) else return false
  (some(old_row), some(row)) = (earlier.requests.row(id), @requests.row(id)) else return false
  (some(was), some(request)) = (inside(old_row), inside(row)) else return false
  @viewings.row(id) == Viewing { ..viewing, outcome: :cancelled }
    and row.owner == old_row.owner
    and request.purpose == was.purpose
    and request.history == was.history + [entry]
    and (row.owner == entry.by_id or @untold.row(id) == Untold { cancelled_at: entry.at })
}
