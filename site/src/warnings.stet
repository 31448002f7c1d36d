// Warns conservators of people who may travel for a viewing that has been cancelled.
import fields
import extra/data_table { column }
import ../../share/wording
import ../../src/notices { Warning }

data Line { id: Text, name: Text, address: Text, work: Text, time: Text }

Line is fields.Fields

fn line_for(warning: Warning) -> Line {
  Line {
    id: warning.id,
    name: warning.name,
    address: warning.address,
    work: warning.work_name,
    time: "{wording.day(warning.slot.day)} at {wording.clock(warning.slot.start)}",
  }
}

pub view Warnings() {
  live all = Server.notices.warnings()
  live lines = (@all else []).map(line_for)
  live columns = [
    column("name", "Held by", sortable: false),
    column("address", "Email", sortable: false),
    column("work", "Work", sortable: false, cell_class: "work-name"),
    column("time", "Viewing", sortable: false),
    data_table.actions_column("Changes", width: 150),
  ]
  live table = data_table.table(@lines, line => line.id, @columns)

  if @lines.is_empty() { return }
  <div class="stack untold">
    <p class="alert warning" role="status">
      "The email hasn't been sent for {@lines.size.with_noun("cancelled viewing", "cancelled viewings")}. Tell each holder yourself, or they may still come."
    </p>
    <data_table.Table table={@table} label="Holders who haven't been told">
      view cell(line, field) {
        if field == "actions" {
          <button on.click={await Server.notices.mark_told(line.id)}>"I've told them"</button>
        } else {
          "{@table.cell_text(line, field)}"
        }
      }
    </data_table.Table>
    if @table.page_count > 1 { <data_table.Footer table={@table}/> }
  </div>
}
