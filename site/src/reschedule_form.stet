// Where its holder gives a viewing another time.
import calls
import time { Date }
import widgets/dialog
import widgets/toasts
import ../../share/hours { Slot, Start }
import ../../share/spell_terms { SpellDays }
import ../../share/wording
import ../../src/amending
import ../../src/spells
import ../../src/viewings { ShownViewing }
import ./day_strip { DayStrip, StartField }
import ./layout { Field }

pub view RescheduleButton(viewing: ShownViewing, revision: Int) {
  var is_choosing = false
  live decision = calls.deciding_on(revision)

  fn reschedule(slot: Slot) {
    await Server.amending.reschedule(viewing.id, @decision.seen, slot.day, slot.start)
    @is_choosing = false
    toasts.show("Your viewing is rescheduled.", kind: :success)
  }

  <button class="primary" on.click={@is_choosing = true}>"Reschedule"</button>
  if @is_choosing {
    <TimeDialog
      viewing={viewing}
      on.choose={await reschedule(value)}
      on.close={@is_choosing = false}
    />
  }
}

view TimeDialog(viewing: ShownViewing, on.choose: Slot, on.close) {
  var day: Date? = viewing.slot.day
  var start: Start = viewing.slot.start
  live slot = @day.map(chosen => Slot { ..viewing.slot, day: chosen, start: @start })

  <dialog.Dialog aria-label="Reschedule this viewing" on.close={on.close()}>
    <form class="reschedule" on.submit={await on.choose(@slot else return)}>
      <h2>"Reschedule this viewing"</h2>
      <p class="muted at-present">
        "At present it's on {wording.day(viewing.slot.day)}, {wording.times(viewing.slot)}. Its length, lamp and purpose stay the same."
      </p>
      <div class="fields">
        <Field label="Day" type="date" value={edit @day} required/>
        <StartField start={edit @start}/>
      </div>
      if @slot is some(wanted) {
        <Availability viewing={viewing} wanted={wanted} on.pick={@start = value}/>
      }
      <footer>
        <button type="button" on.click={on.close()}>"Keep its time"</button>
        <button class="primary">"Save new time"</button>
      </footer>
    </form>
  </dialog.Dialog>
}

// The viewing's own time counts as free.
view Availability(viewing: ShownViewing, wanted: Slot, on.pick: Start) {
  live reserved = Server.viewings.of_work(viewing.work_id)
  live booked = Server.spells.of_work(viewing.work_id)

  (some(all), some(all_spells)) = (@reserved, @booked) else return

  if all_spells.first_where(it => it.stage is not :cancelled and it.days.has(wanted.day))
      is some(spell) {
    <p class="muted availability">
      {wording.out_for(SpellDays { kind: spell.kind, days: spell.days })}
    </p>
  } else {
    <DayStrip
      wanted={wanted}
      taken={all.filter(it => it.id != viewing.id).map(it => it.slot)}
      on.pick={on.pick(value)}
    />
  }
}
