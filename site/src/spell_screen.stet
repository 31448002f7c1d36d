// One spell, and what has happened to it.
import locale
import ../../share/wording
import ../../src/spells { OpenSpell }
import ../../src/state { SpellEvent }
import ./history_list { History }
import ./layout { Shell }
import ./spell_forms { CancelSpellForm, ShortenForm, SpellCorrectionForm }
import ./spell_list { dates, SpellBadge }

view SpellScreen(id: Text) at "/spells/{id}" in Shell {
  live opened = await Server.spells.one(id)
  live spell = @opened.spell

  <title>"{@spell.kind.label} of {@spell.work_name}"</title>
  <header>
    <hgroup>
      <h1>{dates(@spell.days)}</h1>
      <p>
        "{@spell.kind.label} of "
        <a href="/works/{@spell.work_id}">{@spell.work_name}</a>" "
        <SpellBadge stage={@spell.stage}/>
      </p>
    </hgroup>
  </header>
  <div class="with-aside">
    <div class="stack">
      <Facts opened={@opened}/>
      <History entries={@opened.history} headline={headline}/>
    </div>
    if @opened.may_change {
      match @spell.stage {
        :booked => <CancelSpellForm opened={@opened}/>
        :under_way => <ShortenForm opened={@opened}/>
        :finished => <SpellCorrectionForm opened={@opened}/>
        :cancelled => {}
      }
    }
  </div>
}

view Facts(opened: OpenSpell) {
  <dl class="facts">
    <div><dt>"Light"</dt><dd>{wording.daily(opened.daily)}</dd></div>
    if not opened.note.is_blank() {
      <div><dt>"Note"</dt><dd class="typed">{opened.note}</dd></div>
    }
    <div>
      <dt>"Light counted"</dt>
      <dd>
        <strong>
          if opened.spell.stage is :cancelled {
            "None"
          } else {
            {wording.lux_hours(opened.spell.light)}
          }
        </strong>
      </dd>
    </div>
  </dl>
}

fn headline(event: SpellEvent) -> Text {
  match event {
    :booked(terms) => "Booked for {dates(terms.days)}: {wording.daily(terms.daily)}"
    :cancelled => "Cancelled"
    :shortened(last) => "Last day brought forward to {locale.date(last)}"
    :corrected(actual) => "Corrected to {wording.daily(actual)}"
    :reported(figures) => "Overrun reported: {wording.daily(figures)}"
    :withdrawn(figures) => "Report withdrawn: {wording.daily(figures)}"
  }
}
