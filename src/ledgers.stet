// What a work's year has left, and whether it's closed. share/light.stet and share/spell_terms.stet
// have the sums that the page needs too.
part of state

// A year has no row until it has a viewing or a spell, or its allowance is set.
fn State.ledger_of(self, work_id: Str, year: Int) -> Ledger {
  @ledgers.get((work_id, year)) else Ledger { allowance: @works.get(work_id)?.allowance }
}

// This is all that a researcher may learn of other people's reports.
fn State.is_closed(self, work_id: Str, year: Int) -> Bool {
  claim result == @has_open_report(work_id, year)

  reported = @viewings.get_all(@reports.all().keys())
  reported_spells = @spells.get_all(@spell_reports.all().keys())
  reported.any(((_, viewing)) => viewing.work_id == work_id and viewing.slot.day.year == year)
    or reported_spells.any(
      ((_, spell)) => spell.work_id == work_id and spell.terms.days.touch(year)
    )
}

// How much more light the viewing's year would need, for it to be corrected to these figures.
pub fn State.light_missing(self, _viewer: Viewer, viewing: Viewing, figures: Exposure) -> Int {
  left = @ledger_of(viewing.work_id, viewing.slot.day.year).left_for(viewing.kind) else return 0
  max(0, figures.light() - viewing.light() - left)
}

// `freed` is light that the year counts now, and that the spell would take over.
fn State.spell_year(self, work_id: Str, days: Days, year: Int, freed: Int) -> SpellYear {
  available = @ledger_of(work_id, year).left_for(:research).map(left => left + freed)
  SpellYear { year, day_count: days.count_in(year), available }
}

// A new spell's years, in which it may use the light of the viewings that it displaces, and what
// the open portion has left.
pub fn State.years_of_new_spell(
  self,
  _viewer: Viewer,
  work_id: Str,
  days: Days,
  displaced: [Text],
) -> List<SpellYear> {
  days.years().map(year => {
    freed = displaced.sum(id => {
      viewing = @viewings.get(id) else panic("a viewing is never erased")
      if viewing.slot.day.year == year { viewing.light() } else { 0 }
    })

    @spell_year(work_id, days, year, freed)
  })
}

// A booked spell's years, in which it may use its own light and what the open portion has left.
pub fn State.years_of_spell(self, _viewer: Viewer, spell: Spell) -> List<SpellYear> {
  days = spell.terms.days
  days.years().map(year => @spell_year(spell.work_id, days, year, spell.light_in(year)))
}
