// The spec functions that several files' claims rest on, among them those on the code in
// access.stet, changes.stet and ledgers.stet. They say again what that code works out, so don't
// have them call it.
part of state

// ## Works

// This doesn't ask `ledger_of`, or a mistake there would change the proofs along with the code.
spec fn State.allowance_in(self, work_id: Text, year: Int) -> Allowance? {
  if @ledgers.row((work_id, year)) is some(ledger) { return ledger.allowance }
  @works.row(work_id)?.allowance
}

spec fn State.has_open_report(self, work_id: Text, year: Int) -> Bool {
  any id: Text {
    @reports.row(id) is not none
      and @viewings.row(id) is some(viewing)
      and viewing.work_id == work_id
      and viewing.slot.day.year == year
  }
    or any id: Text {
      @spell_reports.row(id) is not none
        and @spells.row(id) is some(spell)
        and spell.work_id == work_id
        and spell.terms.days.first.year <= year <= spell.terms.days.last.year
    }
}

// ## Viewings

spec fn is_standing(viewing: Viewing, work_id: Text) -> Bool {
  viewing.outcome is not :cancelled and viewing.work_id == work_id
}

spec fn is_during(viewing: Viewing, work_id: Text, days: Days) -> Bool {
  viewing.outcome is not :cancelled
    and viewing.work_id == work_id
    and days.first <= viewing.slot.day
    and viewing.slot.day <= days.last
}

spec fn inside(row: Private<Request>) -> Request? { row.read(private_rows.read_as(row.owner)) }

spec fn State.has_left_alone(self, earlier: State, id: Text) -> Bool {
  identical(@viewings.row(id), earlier.viewings.row(id))
    and identical(@requests.row(id), earlier.requests.row(id))
    and identical(@untold.row(id), earlier.untold.row(id))
}

// ## Spells

spec fn State.is_out_on(self, work_id: Text, days: Days) -> Bool {
  any id: Text {
    @spells.row(id) is some(spell)
      and not spell.is_cancelled
      and spell.work_id == work_id
      and spell.terms.days.first <= days.last
      and days.first <= spell.terms.days.last
  }
}

// This leaves aside the spell's light, and how far ahead it is.
spec fn State.can_take(self, work_id: Text, terms: Terms, now: LocalTime) -> Bool {
  may_have_light = @works.row(work_id)?.is_resting == false
    and not @has_open_report(work_id, terms.days.first.year)
    and not @has_open_report(work_id, terms.days.last.year)
  (terms.daily.minutes == 0 or may_have_light)
    and not @is_out_on(work_id, terms.days)
    and every id: Text {
      if @viewings.row(id) is some(viewing) and is_during(viewing, work_id, terms.days) {
        viewing.kind is :research and not viewing.slot.has_begun(now)
      }
    }
}
