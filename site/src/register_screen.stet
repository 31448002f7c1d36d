// A year's viewings in one table, for those who may see who holds them.
import fields
import locale
import time { Date }
import extra/data_table { column, DataTable }
import ../../share/wording
import ../../src/viewings { ShownViewing }
import ./layout { Shell }

// `light` is in lux-minutes, so that it sorts as a number.
data Line {
  id: Text,
  day: Date,
  times: Text,
  work: Text,
  holder: Text,
  kind: Text,
  stage: Text,
  light: Int,
}

Line is fields.Fields

fn line_for(viewing: ShownViewing) -> Line? {
  holder = try viewing.holder
  Line {
    id: viewing.id,
    day: viewing.slot.day,
    times: wording.times(viewing.slot),
    work: viewing.work_name,
    holder: holder.name,
    kind: holder.kind.label,
    stage: viewing.stage.label,
    light: if viewing.stage is :cancelled { 0 } else { viewing.exposure.light() },
  }
}

view RegisterScreen(year: time.Year? = none) at "/register" in Shell {
  live period =
    await Server.viewings.around(year.map(it => Date { year: it, month: 1, day: 1 }), :year)
  live shown_year = @period.day.year
  live columns = [
    column("day", "Day"),
    column("times", "Time"),
    column("work", "Work", filter: true, cell_class: "work-name"),
    column("holder", "Held by"),
    column("kind", "Kind", filter: true),
    column("stage", "Status", filter: true),
    column("light", "Lux-hours", numeric: true, searchable: false),
  ]
  live table = data_table.table(
    @period.viewings.filter_map(line_for),
    line => line.id,
    @columns,
    default_sort: "day",
  )

  <title>"Register"</title>
  <header>
    <hgroup>
      <h1>"Register for {@shown_year}"</h1>
      <p>
        "These viewings come to {wording.lux_hours(@table.matching_rows().sum(line => line.light))}."
      </p>
    </hgroup>
    <div class="row">
      <a class="button" href="/register?year={@shown_year - 1}">"← {@shown_year - 1}"</a>
      <a class="button" href="/register?year={@shown_year + 1}">"{@shown_year + 1} →"</a>
    </div>
  </header>
  <DataTable table={@table} label="Viewings" empty="There are no viewings in {@shown_year}.">
    view cell(line, field) {
      match field {
        "day" => <a class="row-link" href="/viewings/{line.id}">{locale.date(line.day)}</a>
        "light" => "{wording.figure(line.light)}"
        else => "{@table.cell_text(line, field)}"
      }
    }
  </DataTable>
}
