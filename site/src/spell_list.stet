// Spells in a list, as a work's screen and the calendar show them.
import locale
import ../../share/spell_terms { Days }
import ../../share/wording
import ../../src/spells { ShownSpell, SpellStage }

// What's still to come, soonest first, and then the rest, latest first.
pub view SpellsOfWork(all: [ShownSpell]) {
  live coming = all.filter(it => it.stage is :booked | :under_way)
  live past = all.filter(it => it.stage is :finished | :cancelled).reversed()

  if all.is_empty() { return }
  <section>
    <h2>"Spells"</h2>
    <SpellList shown={@coming + @past} names_work={false}/>
  </section>
}

pub view SpellList(shown: [ShownSpell], names_work: Bool) {
  if shown.is_empty() { return }
  <ul class="list spells">
    for i, spell in shown key i {
      heading = if names_work { "{spell.kind.label}: {spell.work_name}" } else { spell.kind.label }
      <li class="spell">
        <div class="about">
          <strong>
            if spell.id is some(id) { <a href="/spells/{id}">{heading}</a> } else { {heading} }
          </strong>
          <small>{dates(spell.days)}</small>
        </div>
        <span class="outcome">
          if spell.stage is not :cancelled {
            <span class="number">{wording.lux_hours(spell.light)}</span>
          }
          if spell.stage is not :booked { <SpellBadge stage={spell.stage}/> }
        </span>
      </li>
    }
  </ul>
}

pub fn dates(days: Days) -> Text {
  first = locale.date(days.first)
  if days.first == days.last { first } else { "{first} to {locale.date(days.last)}" }
}

pub view SpellBadge(stage: SpellStage) {
  <span class="badge" class.success={stage is :booked | :under_way}>{stage.label}</span>
}
