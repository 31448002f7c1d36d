import test_tabs { css }
import server/scenarios { wait }
import ./main { play }
import ./scene { set_scene }

with scenarios

test "a researcher is told who holds only their own viewings, and the others are told of all" {
  play(() => {
    scene = set_scene()
    _ = scene.rita.send(scene.reserving("2027-03-03", 60, :low))
    _ = scene.osaro.send(scene.reserving("2027-03-02", 60, :low))
    of_cloth = Server.viewings.of_work(scene.cloth)
    expect scene.rita.send(of_cloth).map(it => it.holder?.name else "?") == ["?", "rita"]
    for keeper in [scene.osaro, scene.conservator] {
      expect keeper.send(of_cloth).map(it => it.holder?.name else "?") == ["osaro", "rita"]
    }

    expect scene.osaro.send(Server.viewings.mine()).map(it => it.slot.day.day) == [2]
  })
}

test "a viewing is reserved, then under way, and then finished" {
  play(() => {
    scene = set_scene()
    _ = scene.rita.send(scene.reserving("2027-03-01", 60, :low))
    for stage in [Stage.reserved, :under_way, :finished] {
      expect scene.rita.send(Server.viewings.mine())[0].stage == stage
      wait(1h)
    }
  })
}

// ## Through the page

test "a work lists its viewings, and names their holders only to those who may know"
    with test_tabs {
  play(() => {
    scene = set_scene()
    _ = scene.rita.send(scene.reserving("2027-03-09", 45, :dim))
    _ = scene.osaro.send(scene.reserving("2027-03-04", 120, :low))
    _ = scene.osaro.send(scene.reserving("2027-03-01", 15, :bright))
    wait(2h)
    (person, names) = each(
      (scene.rita, "Someone else, You"),
      (scene.osaro, "You, rita (research)"),
      (scene.conservator, "osaro (custodian), rita (research)"),
    )
    tab = person.open_tab("/works/{scene.cloth}")
    expect tab.texts(css(".coming strong")).join(", ") == names
    expect tab.texts(css(".coming .number")) == ["100 lux-hours", "22.5 lux-hours"]
    expect tab.texts(css(".past small")) == ["11:00 · 15 min at 200 lux"]
  })
}
