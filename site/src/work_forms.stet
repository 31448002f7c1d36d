// The conservator's forms, which list a work, edit it and set its allowance.
import calls
import editing { Draft }
import router
import widgets/dialog
import ../../share/catalogue { Details, Material }
import ../../share/light { Allowance, Lamp }
import ../../share/wording
import ../../src/works { NewWork, ShownWork }
import ./layout { Field, Shell }
import ../../src/account

view NewWorkScreen() at "/new-work" in Shell {
  live me = await Server.account.me()

  // A work is taken to be delicate until the conservator says that it isn't.
  var draft = Draft<NewWork>.blank().preset((edit new) => new.allowance.switch(true))

  <title>"List a work"</title>
  <h1>"List a returned work"</h1>
  if not @me.may.has(:conserve) {
    <p class="alert">"Only a conservator can do that."</p>
    return
  }
  <form
    class="with-aside"
    edits={edit @draft}
    key={1}
    on.submit={
      id = await Server.works.add(form)
      form.reset()
      router.push("/works/{id}")
    }
  >
    <div class="stack"><DetailFields details={edit @draft.details}/></div>
    <div class="card stack">
      <h2>"Light"</h2>
      <AllowanceFields allowance={edit @draft.allowance}/>
      <button class="primary">"List this work"</button>
    </div>
  </form>
}

pub view DetailsDialog(work: ShownWork, on.close) {
  var draft = Draft.of(work.details)

  <dialog.Dialog aria-label="Edit this work" on.close={on.close()}>
    <form
      edits={edit @draft}
      key={work.id}
      on.submit={
        await Server.works.update(work.id, form)
        on.close()
      }
    >
      <h2>"Edit this work"</h2>
      <DetailFields details={edit @draft}/>
      <footer>
        <button type="button" on.click={on.close()}>"Cancel"</button>
        <button class="primary">"Save"</button>
      </footer>
    </form>
  </dialog.Dialog>
}

pub view AllowanceDialog(work: ShownWork, year: Int, allowance: Allowance?, on.close) {
  var draft = Draft.of(allowance)
  live decision = calls.deciding_on(work.later)

  // A work that turns out to be delicate mustn't be left with no limit next year by an oversight.
  // But a later year that has a limit is only changed if the conservator asks.
  live is_first_allowance = work.later.usual is none
    and year >= work.this_year
    and work.years.all(it => it.year <= year or it.ledger.allowance is none)

  <dialog.Dialog aria-label="Allowance for {year}" on.close={on.close()}>
    <form
      edits={edit @draft}
      key={year}
      on.submit={
        await Server.works.set_allowance(work.id, year, @decision.seen, form)
        on.close()
      }
    >
      <h2>"Allowance for {year}"</h2>
      <AllowanceFields allowance={edit @draft}/>
      <label hidden={year < work.this_year}>
        <input type="checkbox" name="is_onward" checked={@is_first_allowance}/>
        "Use this for every later year too"
      </label>
      if year >= work.this_year {
        <p class="muted">
          "At present, {work.this_year + 1} has {wording.allowance(work.later.next_year)}. The years after it have {wording.allowance(work.later.usual)}."
        </p>
      }
      <footer>
        <button type="button" on.click={on.close()}>"Cancel"</button>
        <button class="primary">"Save"</button>
      </footer>
    </form>
  </dialog.Dialog>
}

view DetailFields(edit details: Draft<Details>) {
  <Field label="Title" value={edit @details.title} required autofocus/>
  <div class="fields">
    <Field label="Catalogue number" value={edit @details.number} required/>
    <label>
      "Material"
      <select value={edit @details.material}>
        for material in Material.all { <option value={material.name}>{material.label}</option> }
      </select>
    </label>
  </div>
  <div class="fields">
    <Field label="When it was made" value={edit @details.made}/>
    <Field label="Returned from" value={edit @details.returned_from}/>
  </div>
  <div>
    <label>"About the work" <textarea rows="4" value={edit @details.about}></textarea></label>
  </div>
}

view AllowanceFields(edit allowance: Draft<Allowance?>) {
  <label>
    <input type="checkbox" role="switch" checked={edit @allowance}/>"Light harms this work"
  </label>
  if @allowance.is_on() {
    <Field
      label="Yearly allowance, in lux-hours"
      inputmode="numeric"
      value={edit @allowance.total}
      required
    />
    <Field
      label="Of that, set aside for custodians"
      inputmode="numeric"
      value={edit @allowance.set_aside}
      required
    />
    <p class="muted">{in_hours(@allowance.total.value(), @allowance.set_aside.value())}</p>
  } else {
    <p class="muted">"It can be viewed without limit."</p>
  }
}

// Says what an allowance comes to in viewing time.
fn in_hours(total: Int?, set_aside: Int?) -> Text {
  lux = Lamp.low.lux
  if (total, set_aside) is (some(whole), some(part)) and part <= whole {
    (theirs, open) = (wording.length(part * 60 / lux), wording.length((whole - part) * 60 / lux))
    return "At {lux} lux, that's {theirs} for custodians alone, and {open} open to all."
  }

  "An hour at {lux} lux uses {lux} lux-hours."
}
