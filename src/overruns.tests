import calls { ExportCall }
import tasks
import test_tabs
import server/scenarios { wait }
import ../share/light { Allowance }
import ./main { play }
import ./scene { Scene, set_scene }
import ./viewings { OpenViewing }

with scenarios

fn Scene.opened(self, id: Str) -> OpenViewing { @conservator.send(Server.viewings.one(id)) }

fn Scene.change_to(self, id: Str, minutes: Int, lux: Int) -> Edit<Exposure> {
  Edit.of(@opened(id).viewing.exposure, Exposure { minutes, lux })
}

fn Scene.reporting(
  self,
  id: Str,
  minutes: Int,
  lux: Int,
  reason: Str = "The lamp was turned up",
) -> ExportCall<Exposure> {
  Server.overruns.report(id, @change_to(id, minutes, lux), reason)
}

fn Scene.correcting(self, id: Str, minutes: Int, lux: Int) -> ExportCall<Exposure> {
  seen = Seen.of(@opened(id).report)
  Server.amending.correct(id, seen, @change_to(id, minutes, lux), "From the meter")
}

fn Scene.withdrawing(self, id: Str, reason: Str = "The meter was wrong") -> ExportCall<()> {
  Server.overruns.withdraw(id, Seen.of(@opened(id).report else panic("it has no report")), reason)
}

// Rita has had the cloth for 2 h at 100 lux. Returns that viewing's id too.
fn after_a_viewing() -> (Scene, Text) {
  scene = set_scene()
  id = scene.rita.send(scene.reserving("2027-03-01", 120, :medium))
  wait(3h)
  (scene, id)
}

test "a report is refused for whatever but its light would refuse the correction" {
  play(() => {
    (scene, id) = after_a_viewing()
    coming = scene.rita.send(scene.reserving("2027-03-08", 15, :dim))
    for other in [scene.rita, scene.osaro] {
      expect other.send(scene.reporting(id, 120, 200)) fails e and e.kind is :forbidden
    }

    expect scene.conservator.send(scene.reporting(coming, 120, 200)) fails e
      and e.message.contains("once it has finished")
    expect scene.conservator.send(scene.reporting(id, 120, 200, reason: " ")) fails e
      and e.message == "Say why, for the record."

    out_of_date = scene.reporting(id, 120, 200)
    _ = scene.conservator.send(scene.correcting(id, 100, 100))
    expect scene.conservator.send(out_of_date) fails e and e.code == "changed_elsewhere"
  })
}

test "a viewing has one report, which can be recorded once a cancelling makes room" {
  play(() => {
    (scene, id) = after_a_viewing()
    later = scene.rita.send(scene.reserving("2027-03-08", 60, :medium))
    _ = scene.conservator.send(scene.reporting(id, 120, 150))
    expect scene.conservator.send(scene.reporting(id, 120, 200)) fails e
      and e.message == "This viewing already has an open report."
    expect scene.conservator.send(scene.correcting(id, 120, 150)) fails e
      and e.message == "That takes 100 lux-hours more than research has left for 2027."
    expect scene.opened(id).report?.figures == Exposure { minutes: 120, lux: 150 }

    scene.rita.send(Server.amending.cancel(later, ""))
    expect scene.opened(id).report is not none and scene.ledger().research == 200 * 60
    _ = scene.conservator.send(scene.correcting(id, 120, 150))
    expect scene.opened(id).report is none and scene.ledger().research == 300 * 60
  })
}

test "a conservator doesn't end a report that they haven't seen" {
  play(() => {
    (scene, id) = after_a_viewing()
    before_any = scene.correcting(id, 100, 100)
    _ = scene.conservator.send(scene.reporting(id, 120, 200))
    (correcting, withdrawing) = (scene.correcting(id, 100, 100), scene.withdrawing(id))
    scene.conservator.send(withdrawing)
    _ = scene.conservator.send(scene.reporting(id, 120, 200))

    for late in [before_any, correcting] {
      expect scene.conservator.send(late) fails e and e.code == "changed_elsewhere"
    }

    expect scene.conservator.send(withdrawing) fails e and e.code == "changed_elsewhere"
    expect scene.opened(id).history.size == 3
  })
}

test "nobody can reserve light that a conservator knows is spent" with test_tabs {
  play(() => {
    scene = set_scene()
    id = scene.rita.send(scene.reserving("2027-03-01", 120, :medium))
    wait(3h)
    tab = scene.conservator.open_tab("/viewings/{id}")
    tab.type("Lux", "200")
    tab.type("Reason", "The lamp was turned up")
    tab.click("Save correction")
    expect tab.is_visible("That takes 100 lux-hours more than research has left for 2027.")
    if tab.is_visible("Report an overrun") { tab.click("Report an overrun") }

    // The cloth has had 400 of its 500 lux-hours, and these would make it 700.
    expect scene.rita.send(scene.reserving("2027-03-08", 60, :medium)) fails _
    expect scene.osaro.send(scene.reserving("2027-03-09", 120, :medium)) fails _
  })
}
