// Where a custodian or a researcher plans a viewing, sees what it would use, and reserves it.
import router
import time { Date }
import widgets/toasts
import ../../share/hours { closing, Length, opening, quarter, Slot, Start }
import ../../share/light { Lamp }
import ../../share/wording
import ../../src/booking
import ./day_strip { DayStrip, StartField }
import ./layout { Field, Shell }
import ./preview { Preview }

view ReserveScreen(id: Text, first_day: Date? = none) at "/works/{id}/reserve" in Shell {
  live plan = await Server.booking.plan(id)
  var day: Date? = if first_day is none { @plan.now.day.plus_days(1) } else { first_day }
  var start: Start = 10 * 60
  var minutes: Length = 60
  var lamp = Lamp.low
  live slot = @day.map(chosen => Slot { day: chosen, start: @start, minutes: @minutes })

  // Until the next screen has come, the preview would say that the time is now taken.
  var is_reserved = false

  <title>"Reserve {@plan.work_name}"</title>
  <header>
    <hgroup>
      <h1>"Reserve a viewing"</h1>
      <p><a href="/works/{id}">{@plan.work_name}</a></p>
    </hgroup>
  </header>
  <form
    class="with-aside"
    on.submit={
      chosen = @slot else return

      // allow(unchecked-edit): This only adds a viewing, and the saved values only suggest a day.
      viewing_id = await Server.booking.reserve(id, chosen, @lamp, form)
      @is_reserved = true
      toasts.show("Your viewing is reserved.", kind: :success)
      router.push("/viewings/{viewing_id}")
    }
  >
    <div class="stack choices">
      <div class="fields">
        <Field label="Day" type="date" min="{@plan.now.day}" value={edit @day} required/>
        <StartField start={edit @start}/>
        <label>
          "Length"
          <select value={edit @minutes}>
            for length in quarter..=closing - opening by quarter {
              <option value={length}>{wording.length(length)}</option>
            }
          </select>
        </label>
      </div>
      if @slot is some(slot) and not @plan.spells.any(it => it.days.has(slot.day)) {
        <DayStrip wanted={slot} taken={@plan.taken} on.pick={@start = value}/>
      }
      <LampChoice lamp={edit @lamp} minutes={@minutes}/>
      <div>
        <label>
          "Purpose, if you wish"
          <textarea name="purpose" rows="3" data-never-store=""></textarea>
        </label>
        <small class="muted">
          "Custodians and conservators can see your name and purpose. Researchers can't see anyone's but their own."
        </small>
      </div>
    </div>
    <div class="card stack">
      if @is_reserved {
        <p>"Reserved."</p>
      } else if @slot is some(slot) {
        <Preview plan={@plan} slot={slot} lamp={@lamp} on.choose={(@lamp, @minutes) = value}/>
      } else {
        <p>"Choose a day."</p>
      }
    </div>
  </form>
}

view LampChoice(edit lamp: Lamp, minutes: Int) {
  <fieldset>
    <legend>"Lamp"</legend>
    <div class="lamps">
      for level in Lamp.all {
        <label class="lamp">
          <input
            type="radio"
            class="sr-only"
            aria-label="{level.label}, {level.lux} lux"
            name="lamp"
            checked={@lamp == level}
            on.change={@lamp = level}
          />
          <span class="glow glow-{level.name}"></span>
          <strong>"{level.label}, {level.lux} lux"</strong>
          <small>{level.suits}</small>
          <span class="cost">{wording.lux_hours(minutes * level.lux)}</span>
        </label>
      }
    </div>
  </fieldset>
}
