// Where a conservator plans a spell, sees what it would use and cancel, and books it.
import calls { Seen }
import editing { Draft }
import locale
import router
import widgets/dialog
import widgets/toasts
import ../../share/light { Lux }
import ../../share/spell_terms { SpellKind, Terms }
import ../../share/wording { lux_hours }
import ../../src/spell_booking
import ../../src/viewings { ShownViewing }
import ../../src/works
import ./layout { Field, Shell }
import ./spell_light { DailyFields, Shortfalls }
import ./viewing_list { ViewingList }

view BookSpellScreen(id: Text) at "/works/{id}/spell" in Shell {
  live work = await Server.works.one(id)
  var draft = Draft<Terms>.blank().preset((edit new) => {
    new.kind.set(:display)
    new.daily.lux.set(50)
  })

  // Until the next screen has come, the preview would say that the days are now taken.
  var is_booked = false

  fn book(terms: Terms, note: spell_booking.Remark) {
    shown = await Server.spell_booking.preview(id, terms)
    if shown.refusal is none and not terms.daily.fits(shown.years) {
      fail calls.invalid("There isn't enough light left for this spell.")
    }

    if not shown.displaced.is_empty() and not await confirm_cancelling(shown.displaced) { return }

    // allow(unchecked-edit): They've just agreed to these, and no refresh changes them.
    (agreed, revision) =
      (Seen.of(shown.displaced.map(it => it.id).sorted()), Seen.of(shown.revision))
    spell_id = await Server.spell_booking.book(id, terms, agreed, revision, note)
    @is_booked = true
    toasts.show("The spell is booked.", kind: :success)
    router.push("/spells/{spell_id}")
  }

  <title>"Book a spell for {@work.details.name()}"</title>
  <header>
    <hgroup>
      <h1>"Book a spell"</h1>
      <p><a href="/works/{id}">{@work.details.name()}</a></p>
    </hgroup>
  </header>
  if not @work.may_conserve {
    <p class="alert">"Only a conservator can do that."</p>
    return
  }
  <form class="with-aside" edits={edit @draft} key={id} on.submit={await book(form)}>
    <div class="stack">
      <div class="fields">
        <label>
          "Kind"
          <select value={edit @draft.kind}>
            for kind in SpellKind.all { <option value={kind.name}>{kind.label}</option> }
          </select>
        </label>
        <Field label="First day" type="date" value={edit @draft.days.first} required/>
        <Field label="Last day" type="date" value={edit @draft.days.last} required/>
      </div>
      <DailyFields daily={edit @draft.daily}/>
      <p class="muted">"A spell of 0 minutes is dark. Its days are taken, but it uses no light."</p>
      <div>
        <label>"Note, if you wish" <textarea name="note" rows="3"></textarea></label>
        <small class="muted">"Custodians and conservators can read this. Researchers can't."</small>
      </div>
    </div>
    <div class="card stack">
      if @is_booked {
        <p>"Booked."</p>
        return
      }
      if @draft.value() is some(terms) {
        <Preview work_id={id} terms={terms} on.choose={@draft.daily.lux.set(value)}/>
      } else {
        <p class="muted">"Enter its days and light to see what it would use."</p>
      }
      <button class="primary">"Book this spell"</button>
    </div>
  </form>
}

fn confirm_cancelling(displaced: [ShownViewing]) -> Bool {
  lines = displaced.map(it => {
    "{locale.date(it.slot.day)}, {wording.times(it.slot)}, {it.holder?.name else panic("a conservator sees every holder")}"
  })

  await dialog.confirm(
    "Cancel {displaced.size.with_noun("research viewing", "research viewings")} for this spell?",
    detail: "{lines.join("\n")}\n\nEach holder will be told by email.",
    accept: "Yes, cancel and book",
    decline: "Don't book",
    is_destructive: true,
  )
}

view Preview(work_id: Text, terms: Terms, on.choose: Lux) {
  live preview = Server.spell_booking.preview(work_id, terms)

  shown = @preview else return

  <dl class="facts uses">
    for year in shown.years {
      <div>
        <dt>"Would use in {year.year}"</dt>
        <dd><strong>{lux_hours(terms.light_in(year.year))}</strong></dd>
      </div>
    }
  </dl>
  if shown.refusal is some(refusal) {
    <p class="alert warning verdict" role="status">{refusal}</p>
    return
  }
  if terms.daily.fits(shown.years) {
    <p class="alert verdict" role="status">"It fits."</p>
  } else {
    <Shortfalls years={shown.years} daily={terms.daily}/>
    if spell_terms.brightest(shown.years, terms.daily.minutes) is some(lux) {
      <p>"The brightest that fits these days and minutes is {lux} lux."</p>
      <div><button type="button" on.click={on.choose(lux)}>"Use {lux} lux"</button></div>
    } else {
      <p>"There isn't enough for these days and minutes at even 1 lux."</p>
    }
  }
  if not shown.displaced.is_empty() {
    <h3>"It would cancel these, and may use their light"</h3>
    <ViewingList shown={shown.displaced} names_work={false}/>
  }
}
