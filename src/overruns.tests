// Viewings that really used more light than was left.
import test_tabs
import server/scenarios { wait }
import ./main { play }
import ./scene { set_scene }

with scenarios

test "nobody can reserve light that a conservator knows is spent" with test_tabs {
  play(() => {
    scene = set_scene()
    id = scene.rita.send(scene.reserving("2027-03-01", 120, :medium))
    wait(3h)
    tab = scene.conservator.open_tab("/viewings/{id}")
    tab.type("Lux", "200")
    tab.type("Reason", "The lamp was turned up")
    tab.click("Save correction")
    expect tab.is_visible("That takes 100 lux-hours more than research has left for 2027.")
    if tab.is_visible("Report an overrun") { tab.click("Report an overrun") }

    // The cloth has had 400 of its 500 lux-hours, and these would make it 700.
    expect scene.rita.send(scene.reserving("2027-03-08", 60, :medium)) fails _
    expect scene.osaro.send(scene.reserving("2027-03-09", 120, :medium)) fails _
  })
}
