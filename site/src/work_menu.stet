// What a conservator can do to a work.
import calls
import icons { Icon }
import router
import widgets/dialog
import widgets/menus
import ../../src/works { ShownWork }
import ./work_forms { DetailsDialog }

pub view WorkMenu(work: ShownWork) {
  var is_editing = false
  live decision = calls.deciding_on(work)

  action remove() {
    skip if running

    if await dialog.confirm(
      "Remove “{work.details.name()}”?",
      accept: "Remove",
      is_destructive: true,
    ) {
      await Server.works.remove(@decision.seen)
      router.replace("/")
    }
  }

  <menus.Menu>
    view label() { "Manage" <Icon name={icons.chevron_down}/> }
    <menus.MenuItem on.click={@is_editing = true}>"Edit details"</menus.MenuItem>
    <menus.MenuItem on.click={await Server.works.set_resting(work.id, not work.is_resting)}>
      if work.is_resting { "Take reservations again" } else { "Rest this work" }
    </menus.MenuItem>
    <menus.MenuItem on.click={remove()}>"Remove from the catalogue"</menus.MenuItem>
  </menus.Menu>
  if @is_editing {
    <DetailsDialog work={work} on.close={@is_editing = false}/>
  }
}
