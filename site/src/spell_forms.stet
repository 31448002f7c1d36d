// The forms that cancel a spell, cut it short and correct it.
import calls
import editing { Draft }
import ../../share/spell_terms { Daily }
import ../../share/wording { lux_hours }
import ../../src/spell_amending
import ../../src/spells { OpenSpell }
import ./cancel_form { CancelForm }
import ./layout { Field }
import ./spell_light { DailyFields, Shortfalls }

pub view CancelSpellForm(opened: OpenSpell) {
  live decision = calls.deciding_on(opened.revision)

  <CancelForm
    noun="spell"
    light={opened.spell.light}
    also="frees its days. Any viewings that it displaced stay cancelled."
    needs_reason={true}
    on.cancel={await Server.spell_amending.cancel(opened.id, @decision.seen, value)}
  />
}

pub view ShortenForm(opened: OpenSpell) {
  live decision = calls.deciding_on(opened.revision)

  if opened.today == opened.spell.days.last {
    <p class="alert">"Today is its last day. Its light can be corrected from tomorrow."</p>
    return
  }
  <form
    class="card"
    on.submit={
      await Server.spell_amending.shorten(opened.id, @decision.seen, form)
      form.reset()
    }
  >
    <h2>"End it sooner?"</h2>
    <p>"That frees the later days and their light, and can't be undone."</p>
    <Field label="New last day" name="last" type="date" min="{opened.today}" required/>
    <Field label="Reason" name="reason" required/>
    <button>"Bring the last day forward"</button>
  </form>
}

pub view SpellCorrectionForm(opened: OpenSpell) {
  // allow(unchecked-edit): Each call takes the spell's revision, which any other change moves on.
  var draft = Draft.of(opened.daily)
  live decision = calls.deciding_on(opened.revision)
  live changed = if @draft.value() != opened.daily { @draft.value() } else { none }

  <form
    class="card"
    edits={edit @draft}
    key={opened.id}
    on.submit={
      await Server.spell_amending.correct(opened.id, @decision.seen, form)
      form.reset()
    }
  >
    <h2>"Correct the record"</h2>
    <p class="muted">"Enter the light that it really had. If it was dark, that's 0 minutes."</p>
    <DailyFields daily={edit @draft}/>
    if @changed is some(actual) { <Effect opened={opened} actual={actual}/> }
    <Field label="Reason" name="reason" required/>
    <button class="primary">"Save correction"</button>
    if opened.report is some(open) {
      <p class="muted">
        "This spell is reported as {wording.daily(open.figures)}. Saving a correction ends that report."
      </p>
    } else if @changed is some(actual) and not actual.fits(opened.years) {
      <button
        type="button"
        on.click={
          await Server.spell_amending.report(opened.id, @decision.seen, form)
          form.reset()
        }
      >
        "Report an overrun"
      </button>
      <p class="muted">
        "A report keeps these figures and your reason, and closes {opened.years.map(it => "{it.year}").join(" and ")} until it's recorded or withdrawn."
      </p>
    }
  </form>
}

view Effect(opened: OpenSpell, actual: Daily) {
  more = opened.years.sum(year => actual.light_over(year.day_count)) - opened.spell.light

  if actual.fits(opened.years) {
    <p class="alert verdict" role="status">
      if more < 0 {
        "That gives back {lux_hours(-more)}."
      } else {
        "That takes {lux_hours(more)} more."
      }
    </p>
  } else {
    <Shortfalls years={opened.years} daily={actual}/>
  }
}
