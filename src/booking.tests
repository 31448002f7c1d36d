import tasks
import test_tabs { BrowserTab, css }
import server/scenarios { kill, start, wait }
import ../share/light { Allowance }
import ./main { play }
import ./scene { set_scene }
import ./scene_people { invited, joined }
import ./works

with scenarios

test "research can take all of the open portion, and leaves the custodians all of theirs" {
  play(() => {
    scene = set_scene()
    _ = scene.rita.send(scene.reserving("2027-03-02", 180, :medium))
    expect scene.rita.send(scene.reserving("2027-03-03", 15, :dim)) fails e
      and e.message == "That takes 7.5 lux-hours more than research has left for 2027."
    _ = scene.osaro.send(scene.reserving("2027-03-03", 240, :low))
    expect scene.osaro.send(scene.reserving("2027-12-31", 15, :dim)) fails e
      and e.message == "That takes 7.5 lux-hours more than this work has left for 2027."
    expect scene.ledger().research == 300 * 60 and scene.ledger().custodians == 200 * 60

    _ = scene.rita.send(scene.reserving("2028-01-01", 60, :low))
    expect scene.ledger(2028).research == 50 * 60
  })
}

test "custodians go on into the open portion, which leaves less for research" {
  play(() => {
    scene = set_scene()
    _ = scene.osaro.send(scene.reserving("2027-03-02", 135, :bright))
    expect scene.rita.send(scene.reserving("2027-03-03", 75, :low)) fails e and e.kind is :invalid
    _ = scene.rita.send(scene.reserving("2027-03-03", 60, :low))
  })
}

test "the server refuses a time that the page wouldn't offer" {
  play(() => {
    scene = set_scene()
    _ = scene.osaro.send(scene.reserving("2027-03-02", 60, :dim))
    (day, hour, minutes, reason) = each(
      ("2027-03-01", 10, 15, "That time has already passed in Benin City."),
      ("2029-01-01", 10, 15, "Viewings can be reserved up to the end of next year."),
      ("2027-03-02", 16, 75, "The viewing room closes at 17:00."),
      ("2027-03-02", 10, 75, "The work is already reserved for part of that time."),
    )
    expect scene.rita.send(scene.reserving(day, minutes, :dim, hour: hour)) fails e
      and e.message == reason
  })
}

test "a work with no allowance has no limit, and can be out beside another" {
  play(() => {
    scene = set_scene()
    _ = scene.rita.send(scene.reserving("2027-03-02", 60, :dim))
    _ = scene.rita.send(
      scene.reserving("2027-03-02", 480, :bright, hour: 9, work: scene.add_plaque())
    )
  })
}

test "newcomers and conservators don't reserve, and nobody reserves a work that's resting" {
  play(() => {
    scene = set_scene()
    reserving = scene.reserving("2027-03-02", 60, :dim)
    expect joined("mal").send(reserving) fails e and e.kind is :forbidden
    expect scene.conservator.send(reserving) fails e and e.kind is :forbidden
    scene.conservator.send(Server.works.set_resting(scene.cloth, true))
    expect scene.osaro.send(reserving) fails e and e.message.contains("is resting")
    scene.conservator.send(Server.works.set_resting(scene.cloth, false))
    _ = scene.osaro.send(reserving)
  })
}

test "an allowance can't be cut below what's been reserved" {
  play(() => {
    scene = set_scene()
    _ = scene.rita.send(scene.reserving("2028-03-02", 120, :medium))
    expect scene.conservator.send(
      scene.allowing(Allowance { total: 199, set_aside: 0 }, is_onward: true)
    ) fails e
      and e.message
        == "Viewings in 2028 already take 200 lux-hours, so the allowance can't be less."
    expect scene.ledger(2027).allowance?.total == 500
    expect scene.conservator.send(
      scene.allowing(Allowance { total: 500, set_aside: 301 }, 2028)
    ) fails e and e.message.starts_with("Research in 2028 already takes 200 lux-hours")
    _ = scene.conservator.send(scene.allowing(Allowance { total: 500, set_aside: 300 }, 2028))
  })
}

test "five researchers race for light enough for three, or for one hour" {
  play(() => {
    (scene, is_same_day) = (set_scene(), each(false, true))
    racers = ["a", "b", "c", "d", "e"].map(name => invited(name).0)
    simulate(only: [], () => {
      replies = tasks.map_index(racers.size, i => {
        racers[i].post_call(
          scene.reserving("2027-03-1{if is_same_day { 0 } else { i }}", 60, :medium)
        )
      })

      winners = if is_same_day { 1 } else { 3 }
      expect replies.count(reply => reply.status() == 200) == winners
      expect scene.ledger().research == winners * 100 * 60
    })
  })
}

test "a reservation takes its light once, through a crash, a failing disk or a restart" {
  play(() => {
    scene = set_scene()
    (same_call, reserving) =
      (scene.rita.with_header("idempotency-key", "k"), scene.reserving("2027-06-02", 60, :low))
    _ = simulate(() => same_call.post_call(reserving))
    id = same_call.send(reserving)
    kill()
    start([])
    expect same_call.send(reserving) == id and scene.ledger().research == 50 * 60
  })
}

// ## Through the page

fn verdict(tab: BrowserTab) -> Text { tab.texts(css(".verdict")).join("") }

test "the page shows what a viewing would use, and the longest under dimmer light" with test_tabs {
  play(() => {
    scene = set_scene()
    _ = scene.rita.send(scene.reserving("2027-03-09", 120, :medium))
    _ = scene.osaro.send(scene.reserving("2027-03-02", 30, :dim, hour: 13))
    tab = scene.rita.open_tab("/works/{scene.cloth}")
    tab.click("Reserve a viewing")
    expect verdict(tab) == "It fits, and would leave 50 lux-hours open to you in 2027."

    tab.type("Length", "2 h 30 min")
    tab.click("Medium, 100 lux")
    expect tab.texts(css(".amount")) == ["250 lux-hours"]
    expect tab.texts(css(".cost"))
      == ["75 lux-hours", "125 lux-hours", "250 lux-hours", "500 lux-hours"]
    expect verdict(tab) == "It won't fit. That's more than the 100 lux-hours open to you in 2027."
    expect tab.is_disabled("Reserve")

    // The light would last 3 h 15 min at 30 lux, but Osaro comes at 13:00.
    expect tab.texts(css(".offers strong"))
      == ["Up to 1 h at 100 lux", "Up to 2 h at 50 lux", "Up to 3 h at 30 lux"]
    tab.click("Take 2 h 30 min at 30 lux")
    expect tab.attribute(css(".open .planned"), "style") == "width: 25%;"
    tab.set_network(each(:ok, :lost_reply(1)))
    tab.click("Reserve")
    wait(45s)
    expect scene.ledger().research == 275 * 60 and tab.address().starts_with("/viewings/")
  })
}

test "an offer says how long it could be, and shows the light of what it takes" with test_tabs {
  play(() => {
    scene = set_scene()
    _ = scene.rita.send(scene.reserving("2027-03-09", 120, :medium))
    tab = scene.rita.open_tab("/works/{scene.cloth}/reserve")
    tab.click("Bright, 200 lux")
    expect tab.texts(css(".offers strong")).last() == "Up to 3 h 15 min at 30 lux"
    expect tab.texts(css(".offers small")) == [
      "Bright lamp, 30 min uses 100 lux-hours",
      "Medium lamp, 1 h uses 100 lux-hours",
      "Low lamp, 1 h uses 50 lux-hours",
      "Dim lamp, 1 h uses 30 lux-hours",
    ]

    tab.click("Take 1 h at 30 lux")
    expect tab.texts(css(".amount")) == ["30 lux-hours"]
  })
}

test "a viewing that's too bright, and runs past closing too, still gets offers" with test_tabs {
  play(() => {
    scene = set_scene()
    tab = scene.rita.open_tab("/works/{scene.cloth}/reserve")
    tab.type("Length", "8 h")
    tab.click("Medium, 100 lux")
    expect verdict(tab) == "The viewing room closes at 17:00."
    expect tab.texts(css(".offers strong"))
      == ["Up to 3 h at 100 lux", "Up to 6 h at 50 lux", "Up to 7 h at 30 lux"]
    tab.click("Take 7 h at 30 lux")
    tab.click("Reserve")
    expect scene.ledger().research == 210 * 60
  })
}

test "when research has no light left, custodians and next year still do" with test_tabs {
  play(() => {
    scene = set_scene()
    _ = scene.rita.send(scene.reserving("2027-03-09", 180, :medium))
    tab = scene.rita.open_tab("/works/{scene.cloth}/reserve")
    expect tab.has_text(css("form"), "There isn't enough for even 15 minutes")
    tab.type("Day", "2028-01-04")
    expect verdict(tab) == "It fits, and would leave 250 lux-hours open to you in 2028."
    expect verdict(scene.osaro.open_tab("/works/{scene.cloth}/reserve"))
      == "It fits, and would leave 150 lux-hours open to you in 2027."
  })
}

test "the page draws the times that are taken, and won't offer them" with test_tabs {
  play(() => {
    scene = set_scene()
    _ = scene.osaro.send(scene.reserving("2027-03-02", 90, :dim))
    tab = scene.rita.open_tab("/works/{scene.cloth}/reserve")
    tab.type("Start, Benin City time", "10:15")
    expect tab.is_visible("Already taken that day: 11:00–12:30")
    expect tab.count(css(".taken")) == 6 and tab.count(css(".wanted")) == 4
    expect tab.attribute(css(".taken.wanted"), "title") == "Start at 11:00"
    expect verdict(tab) == "The work is already reserved for part of that time."
      and tab.is_disabled("Reserve")
  })
}

test "someone who is overtaken for the last light is told, and offered what's left" with test_tabs {
  play(() => {
    (scene, (ann, _)) = (set_scene(), invited("ann"))
    tab = scene.rita.open_tab("/works/{scene.cloth}/reserve")
    tab.set_network(:late_request(2s))
    tab.click("Reserve")
    _ = ann.send(scene.reserving("2027-03-09", 165, :medium))
    wait(15s)
    expect tab.is_visible("That takes 25 lux-hours more than research has left for 2027.")
    expect tab.texts(css(".offers strong")) == ["Up to 30 min at 50 lux", "Up to 45 min at 30 lux"]
  })
}

test "a day in the calendar leads to reserving a work on it" with test_tabs {
  play(() => {
    scene = set_scene()
    _ = scene.add_plaque()
    tab = scene.osaro.open_tab("/calendar?day=2027-05-20")
    tab.type("Reserve a work on this day", "brass")
    tab.click("Brass plaque (BC-2)")
    expect tab.is_visible("Thursday, May 20, 2027, 10:00")
      and verdict(tab) == "This work has no limit on light."
    tab.click("Reserve")
    expect tab.texts(css("h1")) == ["Thursday, May 20, 2027"]
  })
}

test "a custodian's viewing is drawn from their own portion first" with test_tabs {
  play(() => {
    scene = set_scene()
    tab = scene.osaro.open_tab("/works/{scene.cloth}/reserve")
    tab.type("Length", "2 h 45 min")
    tab.click("Medium, 100 lux")
    expect tab.attribute(css(".set-aside .planned"), "style") == "width: 100%;"
    expect tab.attribute(css(".open .planned"), "style") == "width: 25%;"
  })
}

test "today shows only its own viewings, and a time that passes meanwhile is refused"
    with test_tabs {
  play(() => {
    scene = set_scene()
    _ = scene.osaro.send(scene.reserving("2027-03-01", 30, :dim))
    _ = scene.osaro.send(scene.reserving("2027-03-02", 90, :dim))
    tab = scene.rita.open_tab("/works/{scene.cloth}/reserve?first_day=2027-03-01")
    expect tab.is_visible("Already taken that day: 11:00–11:30") and tab.is_disabled("Reserve")
    tab.type("Start, Benin City time", "10:15")
    tab.type("Length", "15 min")
    wait(15m)
    tab.click("Reserve")
    expect tab.has_text(css("form"), "That time has already passed in Benin City.")
    expect scene.ledger().research == 0
  })
}
