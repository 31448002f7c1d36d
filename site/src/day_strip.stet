// One day's hours, with the times that a work is taken and the time that's wanted.
import ../../share/hours { closing, opening, quarter, Slot, Start }
import ../../share/wording

pub view DayStrip(wanted: Slot, taken: [Slot], on.pick: Start) {
  live that_day = taken.filter(slot => slot.day == wanted.day).sorted_by(slot => slot.start)

  <div>
    // This is a shortcut for a pointer. The fields and the sentence below do the same for everyone.
    <div class="strip" aria-hidden="true">
      for minute in opening..closing by quarter {
        <button
          type="button"
          tabindex="-1"
          aria-label="Start at {wording.clock(minute)}"
          title="Start at {wording.clock(minute)}"
          class.taken={@that_day.any(slot => slot.covers(wanted.day, minute))}
          class.wanted={wanted.covers(wanted.day, minute)}
          on.click={on.pick(minute)}
        ></button>
      }
    </div>
    <div class="hours" aria-hidden="true">
      for minute in opening..=closing by 120 { <span>{wording.clock(minute)}</span> }
    </div>
    <p class="muted availability">
      if @that_day.is_empty() {
        "Nobody has reserved this work that day."
      } else {
        "Already taken that day: {@that_day.map(slot => wording.times(slot)).join(", ")}"
      }
    </p>
  </div>
}

pub view StartField(edit start: Start) {
  <label>
    "Start, Benin City time"
    <select value={edit @start}>
      for minute in opening..closing by quarter {
        <option value={minute}>{wording.clock(minute)}</option>
      }
    </select>
  </label>
}
