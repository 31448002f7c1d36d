import test_tabs { css }
import server/scenarios
import ./main { play }
import ./scene { banner_scene, dark, display, spell }

with scenarios

test "a custodian can read a spell's note, and a researcher can't open it" {
  play(() => {
    scene = banner_scene()
    id = scene.book(display(), "For the Igue festival")
    for keeper in [scene.osaro, scene.conservator] {
      expect keeper.send(Server.spells.one(id)).note == "For the Igue festival"
    }

    expect scene.rita.send(Server.spells.one(id)) fails e and e.kind is :not_found
    expect scene.rita.send(Server.spells.of_work(scene.cloth)) is [only] and only.id is none
  })
}

test "a spell is booked, then under way from its first day to its last, and then finished" {
  play(() => {
    var scene = banner_scene()
    _ = scene.book(display())
    for (day, stage) in [
      ("09", SpellStage.booked),
      ("10", :under_way),
      ("19", :under_way),
      ("20", :finished),
    ] {
      scene.skip_to("2027-03-{day}")
      expect scene.rita.send(Server.spells.of_work(scene.cloth))[0].stage == stage
    }
  })
}

// ## Through the page

test "a work's screen lists its spells, and shows their light apart from research" with test_tabs {
  play(() => {
    scene = banner_scene()
    _ = scene.book(spell("2027-12-29", "2028-01-07", 480, 10))
    _ = scene.book(spell("2027-03-01", "2027-03-01", 30, 500, :photography), "For the catalogue")
    _ = scene.rita.send(scene.reserving("2027-03-02", 60, :dim))
    (person, links) = each((scene.rita, 0), (scene.osaro, 2), (scene.conservator, 2))
    tab = person.open_tab("/works/{scene.cloth}")
    expect tab.texts(css(".spells strong")) == ["Photography", "Display"]
    expect tab.texts(css(".spells small")) == ["Mar 1, 2027", "Dec 29, 2027 to Jan 7, 2028"]
    expect tab.texts(css(".spells .number")) == ["250 lux-hours", "800 lux-hours"]
    expect tab.count(css(".spells a")) == links
    expect tab.texts(css(".totals dd"))[1..] == ["0 lux-hours", "30 lux-hours", "490 lux-hours"]
    tab.click("2028")
    expect tab.texts(css(".totals dd")).last() == "560 lux-hours"
  })
}

test "a spell's screen has its note and history, and a researcher gets neither" with test_tabs {
  play(() => {
    scene = banner_scene()
    id = scene.book(display(), "For the Igue festival")
    tab = scene.osaro.open_tab("/works/{scene.cloth}")
    tab.click("Display")
    expect tab.texts(css("h1")) == ["Mar 10, 2027 to Mar 19, 2027"]
    expect tab.texts(css(".facts dd"))
      == ["8 h a day at 50 lux", "For the Igue festival", "4,000 lux-hours"]
    expect tab.texts(css(".history strong"))
      == ["Booked for Mar 10, 2027 to Mar 19, 2027: 8 h a day at 50 lux"]
    expect tab.texts(css(".history small")) == ["Conservator, Mar 1, 2027 at 10:00"]

    expect scene.rita.open_tab("/spells/{id}").texts(css("h1"))
      == ["There's no spell here that you can open."]
  })
}

test "the calendar has a spell on each of its days, after the viewings" with test_tabs {
  play(() => {
    scene = banner_scene()
    plaque = scene.add_plaque()
    _ = scene.book(spell("2027-03-31", "2027-05-01", 60, 10))
    _ = scene.book(dark("2027-04-30", "2027-04-30"), work: plaque)
    for hour in 9..12 {
      _ = scene.osaro.send(scene.reserving("2027-04-02", 60, :dim, hour: hour, work: plaque))
    }

    tab = each(scene.rita, scene.conservator).open_tab("/calendar")
    expect tab.count(css(".entry.spell")) == 1 and tab.count(css(".spells li")) == 0
    tab.click("Next month")
    expect tab.count(css(".entry.spell")) == 30 and tab.texts(css(".month small")) == ["+1"]
    tab.click("Apr 30, 0 viewings, 2 spells")
    expect tab.texts(css(".spells strong"))
      == ["Display: Court cloth (BC-1)", "Treatment: Brass plaque (BC-2)"]
    expect tab.texts(css(".spells small")) == ["Mar 31, 2027 to May 1, 2027", "Apr 30, 2027"]
    expect tab.texts(css(".spells .number")) == ["320 lux-hours", "0 lux-hours"]
    tab.click("Next month")
    expect tab.count(css(".entry.spell")) == 1
  })
}

test "on a spell's days, the reserving screen says why and until when, and offers nothing"
    with test_tabs {
  play(() => {
    scene = banner_scene()
    _ = scene.book(display())
    tab = scene.osaro.open_tab("/works/{scene.cloth}/reserve")
    tab.type("Length", each("1 h", "8 h"))
    for day in ["2027-03-10", "2027-03-19"] {
      tab.type("Day", day)
      expect tab.texts(css(".verdict"))
        == ["This work is on display until 19 March 2027, so it can't be reserved on this day."]
      expect tab.is_disabled("Reserve") and tab.count(css(".offers, .strip")) == 0
    }

    tab.type("Length", "1 h")
    for day in ["2027-03-09", "2027-03-20"] {
      tab.type("Day", day)
      expect not tab.is_disabled("Reserve")
    }
  })
}
