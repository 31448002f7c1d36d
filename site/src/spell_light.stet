// A spell's light, as both the form that books it and the one that corrects it show it.
import editing { Draft }
import ../../share/spell_terms { Daily, SpellYear }
import ../../share/wording
import ./layout { Field }

pub view DailyFields(edit daily: Draft<Daily>) {
  <div class="fields">
    <Field label="Minutes each day" inputmode="numeric" value={edit @daily.minutes} required/>
    <Field label="Lux" inputmode="numeric" value={edit @daily.lux} required/>
  </div>
}

pub view Shortfalls(years: [SpellYear], daily: Daily) {
  for year in years if year.missing(daily) > 0 {
    <p class="alert warning verdict" role="status">
      {wording.spell_over(year.missing(daily), year.year)}
    </p>
  }
}
