// What the rules in rules.stet ask of spells. Like the others, these compare days by themselves,
// and not by the code's functions.
part of state

// ## Booking

fn check_spell_booking(before: State, after: State, edit tx: saved_state.Tx) {
  kept_spells = tx.keeps_rule(
    "only a conservator books or changes a spell",
    by_conservator(tx) or same_spells(before, after),
  )
  proved require kept_spells

  kept_spell_days = tx.keeps_rule(
    "a new spell is of a listed work, between today and the end of next year",
    all_new_spells(before, after, it => is_bookable(after, it, tx.now)),
  )
  proved require kept_spell_days

  kept_dark = tx.keeps_rule(
    "a resting work or a closed year takes only dark spells",
    all_new_spells(before, after, it => it.terms.daily.minutes == 0 or may_be_lit(before, it)),
  )
  proved require kept_dark

  kept_undisplaced = tx.keeps_rule(
    "a spell displaces nothing but its work's research viewings on its days",
    all_new_spells(before, after, it => displaces_only_research(before, after, it)),
  )
  proved require kept_undisplaced
}

fn all_new_spells(before: State, after: State, holds: fn(Spell) -> Bool) -> Bool {
  after.spells.all_changes(before.spells, (_, was, made) => {
    (none, some(spell)) = (was, made) else return true
    holds(spell)
  })
}

fn same_spells(before: State, after: State) -> Bool {
  after.spells.all_changes(before.spells, (_, _, _) => false)
    and after.spell_records.all_changes(before.spell_records, (_, _, _) => false)
    and after.spell_reports.all_changes(before.spell_reports, (_, _, _) => false)
}

fn is_bookable(after: State, spell: Spell, now: Moment) -> Bool {
  not spell.is_cancelled
    and after.works.has(spell.work_id)
    and not is_over(spell.terms.days.first, now)
    and spell.terms.days.last.year <= day_at(now).year + 1
}

fn may_be_lit(state: State, spell: Spell) -> Bool {
  state.works.get(spell.work_id)?.is_resting == false
    and not has_report(state, spell.work_id, spell.terms.days.first.year)
    and not has_report(state, spell.work_id, spell.terms.days.last.year)
}

fn displaces_only_research(before: State, after: State, spell: Spell) -> Bool {
  after.viewings.all_changes(before.viewings, (_, was, _) => {
    was is some(viewing) and viewing.kind is :research and meets_viewing(spell, viewing)
  })
}

// ## Changes

fn check_spell_changes(before: State, after: State, edit tx: saved_state.Tx) {
  kept_spell_changes = tx.keeps_rule(
    "a spell is only cancelled beforehand, cut short while it runs, or corrected afterwards",
    spells_fairly_changed(before, after, tx.now),
  )
  proved require kept_spell_changes

  kept_spell_reports = tx.keeps_rule(
    "only a spell that has finished is reported",
    spells_fairly_reported(before, after, tx.now),
  )
  proved require kept_spell_reports

  kept_spell_history = tx.keeps_rule(
    "a spell's history records each change to it, and is never rewritten",
    spell_changes_recorded(before, after, tx),
  )
  proved require kept_spell_history
}

// This also rules out erasing a spell, or moving it to another work.
fn spells_fairly_changed(before: State, after: State, now: Moment) -> Bool {
  after.spells.all_changes(before.spells, (_, was, made) => {
    earlier = was else return true
    later = made else return false
    (first, last) = (earlier.terms.days.first, later.terms.days.last)
    if earlier.is_cancelled { return false }
    if day_at(now) < first { return is_cancelling(earlier, later) }
    if is_over(last, now) { is_correcting(earlier, later) } else { is_shortening(earlier, later) }
  })
}

fn is_cancelling(was: Spell, made: Spell) -> Bool { made == Spell { ..was, is_cancelled: true } }

fn is_shortening(was: Spell, made: Spell) -> Bool {
  made.terms.days.first == was.terms.days.first
    and made.terms.days.last < was.terms.days.last
    and made == Spell { ..was, terms: Terms { ..was.terms, days: made.terms.days } }
}

fn is_correcting(was: Spell, made: Spell) -> Bool {
  made.terms.daily != was.terms.daily
    and made == Spell { ..was, terms: Terms { ..was.terms, daily: made.terms.daily } }
}

fn spells_fairly_reported(before: State, after: State, now: Moment) -> Bool {
  after.spell_reports.all_changes(before.spell_reports, (id, _, made) => {
    if made is none { return true }
    after.spells.get(id) is some(spell)
      and not spell.is_cancelled
      and is_over(spell.terms.days.last, now)
  })
}

// Any of these tables could be edited without the others.
fn spell_changes_recorded(before: State, after: State, tx: saved_state.Tx) -> Bool {
  after.spells.all_changes(before.spells, (id, _, _) => is_in_history(before, after, tx, id))
    and after.spell_records.all_changes(
      before.spell_records,
      (id, _, _) => is_in_history(before, after, tx, id),
    )
    and after.spell_reports.all_changes(
      before.spell_reports,
      (id, _, _) => is_in_history(before, after, tx, id),
    )
}

fn is_in_history(before: State, after: State, tx: saved_state.Tx, id: Str) -> Bool {
  (some(spell), some(record)) =
    (after.spells.get(id), after.spell_records.get(id)) else return false
  entry = record.history.last() else return false
  if entry.at != tx.now or entry.by_id != tx.user_id { return false }

  (old_report, report) =
    (before.spell_reports.get(id)?.figures, after.spell_reports.get(id)?.figures)
  was = before.spells.get(id)
    else return record.history.size == 1
      and entry.event == :booked(spell.terms)
      and report == old_report

  earlier = before.spell_records.get(id) else return false
  is_what_happened = match entry.event {
    :booked(_) => false
    :cancelled => not was.is_cancelled and is_cancelling(was, spell) and report == old_report
    :shortened(last) =>
      is_shortening(was, spell) and spell.terms.days.last == last and report == old_report
    :corrected(actual) =>
      is_correcting(was, spell) and spell.terms.daily == actual and report is none
    :reported(figures) => spell == was and old_report is none and report == figures
    :withdrawn(figures) => spell == was and old_report == figures and report is none
  }

  is_what_happened
    and not entry.reason.is_blank()
    and record.note == earlier.note
    and record.history.size == earlier.history.size + 1
    and record.history.starts_with(earlier.history)
}

// ## Light

// A spell can count in two years, so `totals_match` can't add them up.
fn spell_light_adds_up(before: State, after: State) -> Bool {
  after.ledgers.all_changes(before.ledgers, (key, _, _) => follows_spells(before, after, key))
    and after.spells.all_changes(before.spells, (_, was, made) => {
      has_counted_years(before, after, was) and has_counted_years(before, after, made)
    })
}

// A year whose row has changed has already been tested.
fn has_counted_years(before: State, after: State, spell: Spell?) -> Bool {
  Spell { work_id, terms, .. } = spell else return true
  [terms.days.first.year, terms.days.last.year].all(year => {
    after.ledgers.get((work_id, year)) != before.ledgers.get((work_id, year))
      or follows_spells(before, after, (work_id, year))
  })
}

fn follows_spells(before: State, after: State, key: (Text, Int)) -> Bool {
  added = after.spells.total_change(before.spells, spell => {
    if spell.work_id == key.0 { spell.light_in(key.1) } else { 0 }
  })

  added
    == i128(after.ledgers.get(key)?.spells else 0) - i128(before.ledgers.get(key)?.spells else 0)
}

// ## Days

// Benin City's clocks are 60 minutes ahead of UTC.
fn day_at(now: Moment) -> Date { time.date(now + 60m) }

fn is_over(day: Date, now: Moment) -> Bool { day < day_at(now) }

fn meets_viewing(spell: Spell, viewing: Viewing) -> Bool {
  not spell.is_cancelled
    and viewing.outcome is not :cancelled
    and spell.work_id == viewing.work_id
    and spell.terms.days.first <= viewing.slot.day
    and viewing.slot.day <= spell.terms.days.last
}

fn meets_spell(one: Spell, other: Spell) -> Bool {
  not one.is_cancelled
    and not other.is_cancelled
    and one.work_id == other.work_id
    and not (one.terms.days.last < other.terms.days.first)
    and not (other.terms.days.last < one.terms.days.first)
}

// A spell never gains a day, so only what's new, rescheduled or no longer cancelled can meet one.
fn spells_are_apart(before: State, after: State) -> Bool {
  after.spells.all_changes(before.spells, (id, was, made) => {
    spell = made else return true
    was?.is_cancelled == false or has_days_to_itself(after, id, spell)
  })
    and after.viewings.all_changes(before.viewings, (_, was, made) => {
      viewing = made else return true
      if stood_at(was, viewing.slot) { return true }

      spells = after.spells.all_with_key(it => it.work, viewing.work_id).values()
      spells.all(spell => not meets_viewing(spell, viewing))
    })
}

fn has_days_to_itself(state: State, id: Str, spell: Spell) -> Bool {
  claim result == every other_id: Text {
    (if state.viewings.row(other_id) is some(viewing) { not meets_viewing(spell, viewing) })
      and (if id != other_id and state.spells.row(other_id) is some(other) {
        not meets_spell(spell, other)
      })
  }

  others = state.spells.all_with_key(it => it.work, spell.work_id).to_list()
  its_viewings = state.viewings.all_with_key(it => it.work, spell.work_id).values()
  others.all(((other_id, other)) => other_id == id or not meets_spell(spell, other))
    and its_viewings.all(viewing => not meets_viewing(spell, viewing))
}

// ## All the rows

spec fn State.has_spells_apart(self) -> Bool {
  every id: Text {
    every other_id: Text {
      if @spells.row(id) is some(spell) {
        (if @viewings.row(other_id) is some(viewing) { not meets_viewing(spell, viewing) })
          and (if id != other_id and @spells.row(other_id) is some(other) {
            not meets_spell(spell, other)
          })
      }
    }
  }
}

spec fn State.has_spells_works(self) -> Bool {
  every id: Text {
    if @spells.row(id) is some(spell) { @works.row(spell.work_id) is not none }
  }
}
