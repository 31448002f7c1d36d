import test_tabs { css }
import server/scenarios { wait }
import ./main { play }
import ./scene { Scene, set_scene }

with scenarios

test "a researcher is told who holds only their own viewings, and the others are told of all" {
  play(() => {
    scene = set_scene()
    _ = scene.rita.send(scene.reserving("2027-03-03", 60, :low))
    _ = scene.osaro.send(scene.reserving("2027-03-02", 60, :low))
    of_cloth = Server.viewings.of_work(scene.cloth)
    expect scene.rita.send(of_cloth).map(it => it.holder?.name else "?") == ["?", "rita"]
    for keeper in [scene.osaro, scene.conservator] {
      expect keeper.send(of_cloth).map(it => it.holder?.name else "?") == ["osaro", "rita"]
    }

    expect scene.osaro.send(Server.viewings.mine()).map(it => it.slot.day.day) == [2]
  })
}

test "a viewing is reserved, then under way, and then finished" {
  play(() => {
    scene = set_scene()
    _ = scene.rita.send(scene.reserving("2027-03-01", 60, :low))
    for stage in [Stage.reserved, :under_way, :finished] {
      expect scene.rita.send(Server.viewings.mine())[0].stage == stage
      wait(1h)
    }
  })
}

// ## Through the page

test "a work lists its viewings, and names their holders only to those who may know"
    with test_tabs {
  play(() => {
    scene = set_scene()
    _ = scene.rita.send(scene.reserving("2027-03-09", 45, :dim))
    _ = scene.osaro.send(scene.reserving("2027-03-04", 120, :low))
    _ = scene.osaro.send(scene.reserving("2027-03-01", 15, :bright))
    wait(2h)
    (person, names) = each(
      (scene.rita, "Someone else, You"),
      (scene.osaro, "You, rita (research)"),
      (scene.conservator, "osaro (custodian), rita (research)"),
    )
    tab = person.open_tab("/works/{scene.cloth}")
    expect tab.texts(css(".coming strong")).join(", ") == names
    expect tab.texts(css(".coming .number")) == ["100 lux-hours", "22.5 lux-hours"]
    expect tab.texts(css(".past small")) == ["11:00 · 15 min at 200 lux"]
  })
}

// April 1st has two viewings, and April 6th has only a cancelled one.
fn busy_spring() -> Scene {
  scene = set_scene()
  for day in ["2027-03-31", "2027-04-01", "2027-04-30", "2027-12-31", "2028-01-01"] {
    _ = scene.osaro.send(scene.reserving(day, 60, :dim))
  }

  _ = scene.rita.send(scene.reserving("2027-04-01", 30, :bright, hour: 9, work: scene.add_plaque()))
  scene.osaro.send(scene.cancelling(scene.osaro.send(scene.reserving("2027-04-06", 60, :low))))
  scene
}

test "the calendar puts each viewing on its day" with test_tabs {
  play(() => {
    scene = busy_spring()
    (person, holders) =
      each((scene.rita, ("You", "Someone else")), (scene.osaro, ("rita (research)", "You")))
    tab = person.open_tab("/calendar")
    expect tab.texts(css(".today b")) == ["1"] and tab.count(css(".blank")) == 0
    tab.click("Next month")
    expect tab.texts(css(".weekday"))[0] == "Mon" and tab.count(css(".blank")) == 3
    expect tab.texts(css(".entry"))
      == ["Brass plaque (BC-2)", "Court cloth (BC-1)", "Court cloth (BC-1)"]
    expect tab.texts(css(".viewings small"))
      == ["09:00 · 30 min at 200 lux · {holders.0}", "11:00 · 1 h at 30 lux · {holders.1}"]
    tab.click("Apr 30, 1 viewing")
    tab.click("Apr 6, 0 viewings")
    expect tab.is_visible("There are no viewings on this day.")
  })
}

test "the register adds up a year, with nothing for what was cancelled" with test_tabs {
  play(() => {
    scene = busy_spring()
    expect scene.rita.send(Server.viewings.around(none, :year)).viewings.size == 5
    tab = scene.conservator.open_tab("/register")
    expect tab.count(css(".row-link")) == 6
      and tab.is_visible("These viewings come to 220 lux-hours.")
    tab.type(css("input[type=search]"), "rita")
    wait(1s)
    expect tab.texts(css("tbody td")) == [
      "Apr 1, 2027",
      "09:00–09:30",
      "Brass plaque (BC-2)",
      "rita",
      "Research",
      "Reserved",
      "100",
    ]
    expect tab.is_visible("These viewings come to 100 lux-hours.")
    tab.type(css("input[type=search]"), "")
    wait(1s)
    tab.click("2028 →")
    expect tab.texts(css(".row-link")) == ["Jan 1, 2028"]
  })
}

test "a full day is counted in its cell, and sorted into what's coming and what's past"
    with test_tabs {
  play(() => {
    scene = set_scene()
    for hour in [15, 11, 13, 12, 14] {
      _ = scene.rita.send(scene.reserving("2027-03-01", 30, :dim, hour: hour))
    }

    wait(3h)
    tab = scene.rita.open_tab("/calendar")
    expect tab.count(css(".today .entry")) == 3 and tab.texts(css(".today small")) == ["+2"]
    tab.click("My viewings")
    expect tab.texts(css(".coming small")).map(it => it[..5]).join(" ") == "13:00 14:00 15:00"
    expect tab.texts(css(".past small")).map(it => it[..5]).join(" ") == "12:00 11:00"
    expect tab.texts(css(".result .badge")) == ["Under way", "Finished", "Finished"]
    expect tab.texts(css("time"))[0] == "1 Mar 2027"
  })
}
