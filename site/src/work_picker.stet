// Leads from a day in the calendar to reserving a work on it.
import router
import text_search
import time { Date }
import widgets/combobox
import ../../src/works

pub view WorkPicker(day: Date) {
  live listed = Server.works.list()
  var typed = ""
  live found = (@listed?.works else []).filter(work => {
    not work.is_resting
      and text_search.contains("{work.details.title} {work.details.number}", @typed.trim())
  })

  <label>
    "Reserve a work on this day"
    <combobox.Combobox
      placeholder="Type a title or a number"
      text={@typed}
      options={@found}
      mode={:auto_highlight}
      no_options="No work matches that."
      on.input={@typed = value}
      on.pick={router.push("/works/{value.id}/reserve?first_day={day}")}
    >
      view row(work) { {work.details.name()} }
    </combobox.Combobox>
  </label>
}
