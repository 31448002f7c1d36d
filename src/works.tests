import test_tabs { css, open_tab }
import server/scenarios { anonymous, becomes_true }
import ./main { play }
import ./scene { cloth_allowance, cloth_details, Scene, set_scene }
import ./scene_page { join_by_form, manage }
import ./scene_people { giving_role, invited }

with scenarios

test "only a conservator lists or changes a work" {
  play(() => {
    scene = set_scene()
    fan = Details { title: "Fan", number: "BC-9" }
    for member in [scene.rita, scene.osaro] {
      expect member.send(Server.works.add(NewWork { details: fan, allowance: none })) fails e
        and e.message == "Only a conservator can do that."
      expect member.send(Server.works.update(scene.cloth, Edit.of(cloth_details, fan))) fails e
        and e.kind is :forbidden
      expect member.send(Server.works.set_resting(scene.cloth, true)) fails e
        and e.kind is :forbidden
      expect member.send(Server.works.remove(Seen.of(scene.work()))) fails e
        and e.kind is :forbidden
      expect member.send(scene.allowing(none)) fails e and e.kind is :forbidden
      expect member.send(Server.works.list()).works.map(work => work.details) == [cloth_details]
    }

    expect anonymous().send(Server.works.list()) fails e and e.kind is :signed_out
  })
}

test "no two works have the same number, however it's typed" {
  play(() => {
    fan = NewWork { details: Details { title: "Fan", number: " bc-1" }, allowance: none }
    expect set_scene().conservator.send(Server.works.add(fan)) fails e
      and e.message == "“Court cloth (BC-1)” already has that number."
  })
}

test "an allowance is changed for one year, or from then on" {
  play(() => {
    (scene, larger) = (set_scene(), Allowance { total: 900, set_aside: 300 })
    (year, is_onward) = (each(2027, 2028), each(false, true))
    _ = scene.conservator.send(scene.allowing(larger, year, is_onward))
    usual = scene.rita.send(Server.works.one(scene.cloth)).later.usual
    expect usual == if is_onward { larger } else { cloth_allowance }
    expect (scene.ledger(2027).allowance == larger) == (year == 2027)
    expect (scene.ledger(2028).allowance == larger) == (year == 2028 or is_onward)
  })
}

test "an allowance isn't set from a screen that's out of date, or for a year that isn't shown" {
  play(() => {
    scene = set_scene()
    (later, change) = (Seen.of(scene.work().later), Edit.of(some(cloth_allowance), none))
    for year in [2026, 2029] {
      setting = Server.works.set_allowance(scene.cloth, year, later, false, change)
      expect scene.conservator.send(setting) fails e and e.message.starts_with("Choose this year")
    }

    late = scene.allowing(none)
    _ = scene.conservator.send(scene.allowing(Allowance { total: 100, set_aside: 100 }))
    expect scene.conservator.send(late) fails e and e.code == "changed_elsewhere"
  })
}

// ## Through the page

test "a newcomer sees the works once they're given a role" with test_tabs {
  play(() => {
    (conservator, tab) = (set_scene().conservator, open_tab("/"))
    join_by_form(tab, "ann")
    expect tab.is_visible("A conservator has yet to give you a role.")
    expect conservator.open_tab("/").texts(css("nav .badge")) == ["1"]
    conservator.send(giving_role(conservator, "ann", :researcher))
    expect becomes_true(15s, () => tab.texts(css("li h2")) == ["Court cloth"])
  })
}

test "each card says what's left for whoever is looking" with test_tabs {
  play(() => {
    scene = set_scene()
    _ = scene.add_plaque()
    _ = scene.rita.send(scene.reserving("2027-03-02", 45, :low))
    _ = scene.osaro.send(scene.reserving("2027-03-03", 60, :dim))
    _ = scene.osaro.send(scene.reserving("2028-03-03", 60, :bright))
    (person, left) = each(
      (scene.rita, "262.5 lux-hours left for research"),
      (scene.osaro, "432.5 lux-hours left for custodians"),
      (scene.conservator, "432.5 lux-hours left"),
    )
    tab = person.open_tab("/")
    expect tab.texts(css(".remaining p")) == ["No limit on light", left]
    tab.type("Search", "textile")
    expect tab.texts(css("li h2")) == ["Court cloth"]
    tab.type("Search", "drum")
    expect tab.is_visible("No work matches “drum”.")
  })
}

test "a work's screen draws each year's portions, and follows other people's bookings"
    with test_tabs {
  play(() => {
    scene = set_scene()
    tab = scene.conservator.open_tab("/works/{scene.cloth}")
    _ = scene.rita.send(scene.reserving("2027-03-02", 60, :dim))
    _ = scene.osaro.send(scene.reserving("2027-03-03", 60, :low))
    _ = scene.osaro.send(scene.reserving("2028-03-03", 165, :medium))
    scenarios.wait(15s)
    expect tab.texts(css(".portions dd")) == ["150 of 200 left", "270 of 300 left"]
    expect tab.texts(css(".totals dd"))
      == ["500 lux-hours, with 200 set aside", "50 lux-hours", "30 lux-hours", "0 lux-hours"]
    expect tab.attribute(css(".set-aside .lit"), "style") == "width: 75%;"
    expect tab.attribute(css(".open .lit"), "style") == "width: 90%;"
    expect tab.attribute(css(".portion.set-aside"), "style") == "flex-grow: 12000;"
    expect tab.attribute(css(".portion.open"), "style") == "flex-grow: 18000;"
    tab.click("2028")
    expect tab.texts(css(".portions dd")) == ["0 of 200 left", "225 of 300 left"]
  })
}

test "a conservator lists a work, is told of a mistake, and then changes it" with test_tabs {
  play(() => {
    tab = set_scene().conservator.open_tab("/")
    tab.click("List a work")
    tab.type("Title", "Fan")
    tab.type("Catalogue number", "BC-1")
    tab.type("Yearly allowance, in lux-hours", "400")
    tab.type("Of that, set aside for custodians", "401")
    tab.click("List this work")
    expect tab.is_visible("The custodians' portion can't be more than the whole allowance.")
    tab.type("Of that, set aside for custodians", "125")
    expect tab.is_visible(
      "At 50 lux, that's 2 h 30 min for custodians alone, and 5 h 30 min open to all."
    )
    tab.click("List this work")
    expect tab.has_text(css("form"), "“Court cloth (BC-1)” already has that number.")
    tab.type("Catalogue number", "BC-7")
    tab.click("List this work")
    expect tab.texts(css(".portions dd")) == ["125 of 125 left", "275 of 275 left"]

    tab.click("Change allowance")
    tab.click("Light harms this work")
    tab.click("Save")
    expect tab.texts(css(".totals dd"))[0] == "no limit"
    expect tab.is_visible(
      "This differs from the work's usual allowance: 400 lux-hours, with 125 set aside."
    )

    tab.click("Change allowance")
    tab.click("Light harms this work")
    tab.type("Yearly allowance, in lux-hours", "90")
    tab.type("Of that, set aside for custodians", "30")
    tab.click("Use this for every later year too")
    tab.click("Save")
    tab.click("2028")
    expect tab.texts(css(".portions dd")) == ["30 of 30 left", "60 of 60 left"]

    manage(tab, "Edit details")
    tab.type("Title", "Chief's fan")
    tab.click("Save")
    expect tab.texts(css("h1")) == ["Chief's fan"]
  })
}

test "a work's first allowance covers later years too, unless the conservator says not"
    with test_tabs {
  play(() => {
    scene = set_scene()
    tab = scene.conservator.open_tab("/works/{scene.add_plaque()}")
    tab.click("Change allowance")
    tab.click("Light harms this work")
    tab.type("Yearly allowance, in lux-hours", "90")
    tab.type("Of that, set aside for custodians", "0")
    tab.click("Save")
    tab.click("2028")
    expect tab.texts(css(".portions dd")) == ["0 of 0 left", "90 of 90 left"]
  })
}

test "lifting this year's limit leaves the one that was set for next year" with test_tabs {
  play(() => {
    (scene, tight) = (scene_with_no_limit(), Allowance { total: 10, set_aside: 10 })
    for year in [2027, 2028] { _ = scene.conservator.send(scene.allowing(tight, year)) }
    tab = scene.conservator.open_tab("/works/{scene.cloth}")
    tab.click("Change allowance")
    tab.click("Light harms this work")
    tab.click("Save")
    expect scene.ledger(2027).allowance is none and scene.ledger(2028).allowance == tight
  })
}

test "unless the conservator ticks the box, no other year's limit is replaced" with test_tabs {
  set_time_limit(5m)
  play(() => {
    (scene, tight) = (scene_with_no_limit(), Allowance { total: 10, set_aside: 10 })

    // These are for 2027, 2028 and the later years.
    limits: List<Allowance?> = [each(none, tight), each(none, tight), each(none, tight)]
    _ = scene.conservator.send(scene.allowing(limits[2], is_onward: true))
    for i in 0..2 {
      _ = scene.conservator.send(scene.allowing(limits[i], 2027 + i))
    }

    (tab, edited) = (scene.conservator.open_tab("/works/{scene.cloth}"), each(0, 1))
    tab.click("{2027 + edited}")
    tab.click("Change allowance")
    if limits[edited] is none { tab.click("Light harms this work") }
    tab.type("Yearly allowance, in lux-hours", "900")
    tab.type("Of that, set aside for custodians", "0")
    tab.click("Save")

    work = scene.conservator.send(Server.works.one(scene.cloth))
    saved = work.years.map(it => it.ledger.allowance) + [work.later.usual]
    expect saved[edited]?.total == 900
    for i, limit in limits {
      if i != edited and limit is not none { expect saved[i] == limit }
    }
  })
}

fn scene_with_no_limit() -> Scene {
  scene = set_scene()
  _ = scene.conservator.send(scene.allowing(none, is_onward: true))
  scene
}

test "a work is removed only if it has never been reserved, but can be rested" with test_tabs {
  play(() => {
    scene = set_scene()
    scene.rita.send(scene.cancelling(scene.rita.send(scene.reserving("2027-03-02", 60, :dim))))
    tab = scene.conservator.open_tab("/works/{scene.add_plaque()}")
    manage(tab, "Remove from the catalogue")
    tab.click("Remove")
    expect tab.texts(css("li h2")) == ["Court cloth"]

    tab.click("Court cloth")
    manage(tab, "Remove from the catalogue")
    tab.click("Remove")
    expect tab.has_text(css("body"), "You can rest it instead.")
    manage(tab, "Rest this work")
    expect tab.is_visible("This work is resting, so it can't be reserved for now.")
  })
}

test "a resting work is offered nowhere, until it takes reservations again" with test_tabs {
  play(() => {
    scene = set_scene()
    adas = scene.conservator.open_tab("/works/{scene.cloth}")
    manage(adas, "Rest this work")
    tab = scene.rita.open_tab("/")
    expect tab.texts(css(".works .badge")) == ["Resting"]
    tab.click("Court cloth")
    expect not tab.is_visible("Reserve a viewing")
    tab.visit("/calendar?day=2027-03-03")
    tab.type("Reserve a work on this day", "BC-1")
    expect tab.is_visible("No work matches that.")

    manage(adas, "Take reservations again")
    scenarios.wait(15s)
    tab.click("Court cloth (BC-1)")
    expect tab.value("Day") == "2027-03-03" and tab.is_enabled("Reserve")
  })
}

test "a change onward stops if another conservator has just cut the later years" with test_tabs {
  play(() => {
    (scene, (bo, _)) = (set_scene(), invited("bo", :conservator))
    tab = scene.conservator.open_tab("/works/{scene.cloth}")
    tab.click("Change allowance")
    tab.type("Yearly allowance, in lux-hours", "900")
    tab.click("Use this for every later year too")
    _ = bo.send(scene.allowing(Allowance { total: 20, set_aside: 5 }, 2028, is_onward: true))
    _ = bo.send(scene.allowing(Allowance { total: 10, set_aside: 10 }, 2028))
    scenarios.wait(5s)
    tab.click("Save")
    expect scene.ledger(2028).allowance?.total == 10
    expect tab.is_visible(
      "At present, 2028 has 10 lux-hours, with 10 set aside. The years after it have 20 lux-hours, with 5 set aside."
    )
    scenarios.wait(5s)
    tab.click("Save")
    expect scene.ledger(2028).allowance?.total == 900
  })
}

test "a work isn't removed if another conservator has just written it up" with test_tabs {
  play(() => {
    (scene, (bo, _)) = (set_scene(), invited("bo", :conservator))
    tab = scene.conservator.open_tab("/works/{scene.cloth}")
    manage(tab, "Remove from the catalogue")
    written_up = Details { ..cloth_details, about: "Woven for the Oba's court." }
    _ = bo.send(Server.works.update(scene.cloth, Edit.of(cloth_details, written_up)))
    scenarios.wait(5s)
    tab.click("Remove")
    expect bo.send(Server.works.list()).works.map(it => it.details) == [written_up]
  })
}
