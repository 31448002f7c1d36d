// Spells, as each person may see them.
import time { Date }
import server/backend { Now, User }
import ../share/hours
import ../share/spell_terms { Daily, Days, SpellKind, SpellYear }
import ./history { shown_entry, ShownEntry }
import ./state { permit, Spell, SpellEvent, SpellReport, State, Viewer }

pub table SpellStage | label: Str {
  booked             | "Booked"
  under_way          | "Under way"
  finished           | "Finished"
  cancelled          | "Cancelled"
}

// `id` is none if the user may not open the spell, since it shows when that was booked.
pub data ShownSpell {
  id: Text?,
  work_id: Text,
  work_name: Text,
  kind: SpellKind,
  days: Days,
  light: Int,
  stage: SpellStage,
}

pub fn stage_of(spell: Spell, today: Date) -> SpellStage {
  if spell.is_cancelled { return :cancelled }
  if today < spell.terms.days.first { return :booked }
  if spell.terms.days.has(today) { :under_way } else { :finished }
}

fn shown(db: State, viewer: Viewer, today: Date, id: Str, spell: Spell) -> ShownSpell {
  ShownSpell {
    id: if viewer.may(:see_holders) { id } else { none },
    work_id: spell.work_id,
    work_name: db.work(viewer, spell.work_id).details.name(),
    kind: spell.terms.kind,
    days: spell.terms.days,
    light: if spell.is_cancelled { 0 } else { spell.terms.light() },
    stage: stage_of(spell, today),
  }
}

fn in_order(db: State, viewer: Viewer, today: Date, rows: [(Text, Spell)]) -> List<ShownSpell> {
  rows
    .sorted_by(row => row.1.terms.days.first.day_number())
    .map(row => shown(db, viewer, today, row.0, row.1))
}

export query of_work(user: User, now: Now, db: State, work_id: Text) -> List<ShownSpell> {
  viewer = permit(user, :browse)
  in_order(db, viewer, hours.local(now).day, db.spells_of(viewer, work_id))
}

// The uncancelled spells that have a day in that day's month, or else in this one.
export query in_month(user: User, now: Now, db: State, asked_day: Date?) -> List<ShownSpell> {
  (viewer, today) = (permit(user, :browse), hours.local(now).day)
  month = (asked_day else today).year_month()
  days = Days { first: month.first_day(), last: month.last_day() }
  in_order(db, viewer, today, db.spells_during(viewer, days))
}

pub data OpenSpell {
  key id: Text,
  spell: ShownSpell,
  daily: Daily,
  note: Text,
  history: List<ShownEntry<SpellEvent>>,
  revision: Int,
  today: Date,
  report: SpellReport?,
  years: List<SpellYear>,
  may_change: Bool,
}

fn opened(db: State, viewer: Viewer, today: Date, id: Str) -> OpenSpell {
  (spell, record) = db.open_spell(viewer, id)
  OpenSpell {
    id,
    spell: shown(db, viewer, today, id, spell),
    daily: spell.terms.daily,
    note: record.note,
    history: record.history.map(it => shown_entry(db, it.at, it.by_id, it.event, it.reason)),
    revision: record.revision(),
    today,
    report: db.spell_report(viewer, id),
    years: db.years_of_spell(viewer, spell),
    may_change: viewer.may(:conserve),
  }
}

export query one(user: User, now: Now, db: State, id: Text) -> OpenSpell {
  opened(db, permit(user, :browse), hours.local(now).day, id)
}

// The work's spells that have an open report.
export query reported(user: User, now: Now, db: State, work_id: Text) -> List<OpenSpell> {
  viewer = permit(user, :conserve)
  rows = db.spells_of(viewer, work_id).filter(row => db.spell_report(viewer, row.0) is not none)
  rows.map(row => opened(db, viewer, hours.local(now).day, row.0))
}
