import tasks
import test_tabs { css }
import server/scenarios { wait }
import ../share/light { Allowance }
import ./main { play }
import ./scene { banner_scene, closed_for_2027, dark, date, display, Scene, set_scene, spell }
import ./works

with scenarios

test "cancelling a spell frees its days and its light, and restores no viewing" {
  play(() => {
    var scene = banner_scene()
    viewing_id = scene.rita.send(scene.reserving("2027-03-12", 120, :medium))
    id = scene.book(display())
    scene.skip_to("2027-03-09")
    scene.conservator.send(scene.cancelling_spell(id))
    expect scene.ledger().taken() == 0 and scene.opened(viewing_id).viewing.stage is :cancelled
    expect scene.conservator.send(scene.cancelling_spell(id)) fails e
      and e.message == "This spell has been cancelled."

    of_cloth = Server.spells.of_work(scene.cloth)
    expect scene.rita.send(of_cloth).is_empty()
    expect scene.osaro.send(of_cloth) is [only] and only.stage is :cancelled and only.light == 0
    expect scene.rita.send(Server.spells.in_month(none)).is_empty()
    _ = scene.rita.send(scene.reserving("2027-03-10", 60, :low))
    _ = scene.book(dark("2027-03-11", "2027-03-19"))
  })
}

test "a work can't be removed even once its spell is cancelled" {
  play(() => {
    scene = banner_scene()
    plaque = scene.add_plaque()
    id = scene.book(spell("2027-03-10", "2027-03-19", 1_440, 300), work: plaque)
    scene.conservator.send(scene.cancelling_spell(id))
    expect scene.conservator.send(Server.works.remove(Seen.of(scene.work(plaque)))) fails e
      and e.message.starts_with("This work has spells on record")
  })
}

test "a running spell can be cut short, and corrected once its new last day is over" {
  play(() => {
    var scene = banner_scene()
    id = scene.book(display())
    expect scene.conservator.send(scene.shortening(id, "2027-03-14")) fails e
      and e.message.ends_with("only while it runs.")

    scene.skip_to("2027-03-13")
    expect scene.conservator.send(scene.cancelling_spell(id)) fails e
      and e.message == "A spell can be cancelled only before its first day."
    for day in ["2027-03-12", "2027-03-19", "2027-03-20"] {
      expect scene.conservator.send(scene.shortening(id, day)) fails e
        and e.message.starts_with("Choose an earlier day")
    }

    scene.conservator.send(scene.shortening(id, "2027-03-14"))
    expect scene.ledger().spells == 2_000 * 60
    expect scene.rita.send(scene.reserving("2027-03-14", 60, :medium)) fails e
      and e.message.contains("on display until 14 March 2027")
    _ = scene.rita.send(scene.reserving("2027-03-15", 60, :medium))

    scene.skip_to("2027-03-14")
    expect scene.conservator.send(scene.correcting_spell(id, 480, 60)) fails e
      and e.message == "A spell can be corrected after its last day."
    scene.skip_to("2027-03-15")
    expect scene.conservator.send(scene.correcting_spell(id, 480, 50)) fails e
      and e.message == "Those figures are already on record."
    scene.conservator.send(scene.correcting_spell(id, 480, 60))
    expect scene.ledger().spells == 2_400 * 60 and scene.ledger().open_left() == 1_500 * 60
    expect scene.opened_spell(id).history.map(it => (it.at.day.day, it.event, it.reason)) == [
      (1, :booked(display()), ""),
      (13, :shortened(date("2027-03-14")), "It's fading"),
      (15, :corrected(Daily { minutes: 480, lux: 60 }), "From the meter"),
    ]
  })
}

test "a spell that's cut short to today, before New Year, gives back all of next year's light" {
  play(() => {
    scene = banner_scene()
    id = scene.book(spell("2027-03-01", "2028-01-07", 60, 10))
    scene.conservator.send(scene.shortening(id, "2027-03-01"))
    expect scene.ledger(2027).spells == 10 * 60 and scene.ledger(2028).spells == 0
  })
}

test "a dark spell's correction is held to the allowance that its year had" {
  play(() => {
    var scene = set_scene()
    id = scene.book(dark("2027-12-31", "2028-01-01"))
    scene.skip_to("2028-01-02")
    allowance = Allowance { total: 9_000, set_aside: 0 }
    _ = scene.conservator.send(scene.allowing(allowance, 2028, is_onward: true))
    expect scene.conservator.send(scene.correcting_spell(id, 60, 301)) fails e
      and e.message == "That takes 1 lux-hour more than the open portion has left for 2027."
    scene.conservator.send(scene.correcting_spell(id, 60, 300))
    expect scene.ledger(2027).spells == 300 * 60 and scene.ledger(2028).spells == 300 * 60
  })
}

test "only a conservator changes a spell, with a reason, and from a screen that's up to date" {
  play(() => {
    var scene = banner_scene()
    (id, day) = (scene.book(display()), each("09", "13", "20"))
    scene.skip_to("2027-03-{day}")
    (no_reason, first, second) = match day {
      "09" =>
        (scene.cancelling_spell(id, " "), scene.cancelling_spell(id), scene.cancelling_spell(id))
      "13" => (
        scene.shortening(id, "2027-03-15", " "),
        scene.shortening(id, "2027-03-15"),
        scene.shortening(id, "2027-03-14"),
      )
      else => (
        scene.correcting_spell(id, 0, 50, " "),
        scene.correcting_spell(id, 0, 50),
        scene.correcting_spell(id, 60, 50),
      )
    }

    for other in [scene.rita, scene.osaro] {
      expect other.send(first) fails e and e.message == "Only a conservator can do that."
    }

    expect scene.conservator.send(no_reason) fails e and e.message == "Say why, for the record."
    simulate(only: [], () => {
      replies = tasks.map_index(2, i => scene.conservator.post_call([first, second][i]))
      expect replies.count(reply => reply.contains("changed_elsewhere")) == 1
      expect scene.opened_spell(id).history.size == 2
    })
  })
}

// ## Overruns

// It's 20 March, and the display has finished. Returns its id too.
fn after_the_display() -> (Scene, Text) {
  var scene = banner_scene()
  id = scene.book(display())
  scene.skip_to("2027-03-20")
  (scene, id)
}

// In lux-hours, for each year of each open report.
fn missing(scene: Scene) -> List<Int> {
  scene.conservator.send(Server.spells.reported(scene.cloth)).flat_map(it => {
    it.years.map(year => year.missing(it.report?.figures else never) / 60)
  })
}

test "a spell's report closes the year until it's recorded, whatever light there is" {
  play(() => {
    (scene, id) = after_the_display()
    expect scene.conservator.send(scene.correcting_spell(id, 480, 55)) fails e
      and e.message == "That takes 400 lux-hours more than the open portion has left for 2027."
    scene.conservator.send(scene.reporting_spell(id, 480, 55))
    expect missing(scene) == [400] and scene.ledger().spells == 4_000 * 60
    expect scene.rita.send(Server.works.list()).works[0].is_closed
    expect scene.osaro.send(scene.reserving("2027-04-20", 15, :dim)) fails e
      and e.message == closed_for_2027
    _ = scene.osaro.send(scene.reserving("2028-04-20", 15, :dim))
    _ = scene.book(dark("2027-04-01", "2027-04-07"))

    _ = scene.conservator.send(scene.allowing(Allowance { total: 7_000, set_aside: 2_000 }))
    photography = spell("2027-04-10", "2027-04-10", 30, 500, :photography)
    expect missing(scene) == [0]
    expect scene.book(photography) fails e and e.message.starts_with(closed_for_2027)
    scene.conservator.send(scene.correcting_spell(id, 480, 55))
    _ = scene.book(photography)
    expect missing(scene).is_empty() and scene.ledger().open_left() == 350 * 60
  })
}

test "a spell has one report, of figures that don't fit, until a conservator withdraws it" {
  play(() => {
    (scene, id) = after_the_display()
    coming = scene.book(dark("2027-03-20", "2027-03-21"))
    for (call, refusal) in [
      (scene.reporting_spell(coming, 480, 55), "A spell can be corrected after its last day."),
      (scene.reporting_spell(id, 480, 55, " "), "Say why, for the record."),
      (scene.reporting_spell(id, 240, 100), "Those figures fit, so save them as a correction."),
      (scene.withdrawing_spell(id), "This spell has no open report."),
    ] {
      expect scene.conservator.send(call) fails e and e.message == refusal
    }

    expect scene.osaro.send(scene.reporting_spell(id, 480, 55)) fails e and e.kind is :forbidden
    scene.conservator.send(scene.reporting_spell(id, 480, 55))
    expect scene.conservator.send(scene.reporting_spell(id, 480, 60)) fails e
      and e.message == "This spell already has an open report."
    expect scene.osaro.send(scene.withdrawing_spell(id)) fails e and e.kind is :forbidden
    expect scene.conservator.send(scene.withdrawing_spell(id, " ")) fails e and e.kind is :invalid

    scene.conservator.send(scene.withdrawing_spell(id))
    expect scene.ledger().spells == 4_000 * 60
    _ = scene.osaro.send(scene.reserving("2027-04-20", 15, :dim))
  })
}

test "a conservator doesn't end a spell's report that they haven't seen" {
  play(() => {
    (scene, id) = after_the_display()
    before_any = scene.correcting_spell(id, 480, 40)
    scene.conservator.send(scene.reporting_spell(id, 480, 55))
    withdrawing = scene.withdrawing_spell(id)
    scene.conservator.send(withdrawing)
    scene.conservator.send(scene.reporting_spell(id, 480, 55))
    for late in [before_any, withdrawing] {
      expect scene.conservator.send(late) fails e and e.code == "changed_elsewhere"
    }
  })
}

test "a report closes both of a spell's years, even if only one is short" {
  play(() => {
    var scene = banner_scene()
    id = scene.book(spell("2027-12-29", "2028-01-07", 480, 50))
    scene.skip_to("2028-01-08")
    scene.conservator.send(scene.reporting_spell(id, 480, 100))
    expect missing(scene) == [0, 1_600]
    expect scene.work().years.map(it => (it.year, it.is_closed))
      == [(2027, true), (2028, true), (2029, false)]
  })
}

// ## Through the page

test "a conservator cancels a spell after saying why, and only keepers still see it"
    with test_tabs {
  play(() => {
    scene = banner_scene()
    id = scene.book(display())
    expect scene.osaro.open_tab("/spells/{id}").count(css("form")) == 0
    tab = scene.conservator.open_tab("/spells/{id}")
    tab.type("Reason", "The loan is off")
    tab.click("Cancel this spell")
    tab.click("Keep it")
    expect scene.ledger().spells == 4_000 * 60
    tab.click("Cancel this spell")
    tab.click("Yes, cancel it")
    expect tab.texts(css(".facts dd")).last() == "None" and tab.count(css("form")) == 0
    expect tab.texts(css(".history p")).last() == "The loan is off"

    expect scene.osaro.open_tab("/works/{scene.cloth}").texts(css(".spells .outcome"))
      == ["Cancelled"]
    expect scene.rita.open_tab("/works/{scene.cloth}").count(css(".spells")) == 0
  })
}

test "a conservator cuts a spell short and corrects it, and its history has all three"
    with test_tabs {
  play(() => {
    var scene = banner_scene()
    id = scene.book(display())
    scene.skip_to("2027-03-13")
    running = scene.conservator.open_tab("/spells/{id}")
    running.type("New last day", "2027-03-20")
    running.type("Reason", "It's fading")
    running.click("Bring the last day forward")
    expect running.has_text(css("form"), "Choose an earlier day than its last")
    running.type("New last day", "2027-03-13")
    running.click("Bring the last day forward")
    expect running.is_visible("Today is its last day. Its light can be corrected from tomorrow.")
    running.close()

    scene.skip_to("2027-03-14")
    tab = scene.conservator.open_tab("/spells/{id}")
    tab.type("Lux", "40")
    expect tab.texts(css(".verdict")) == ["That gives back 320 lux-hours."]
    tab.type("Lux", "60")
    expect tab.texts(css(".verdict")) == ["That takes 320 lux-hours more."]
    expect not tab.is_visible("Report an overrun")
    tab.type("Reason", "From the meter")
    tab.click("Save correction")
    expect tab.texts(css(".facts dd")) == ["8 h a day at 60 lux", "1,920 lux-hours"]
    expect tab.value("Lux") == "60" and tab.value("Reason") == ""
    expect tab.texts(css(".history strong")) == [
      "Booked for Mar 10, 2027 to Mar 19, 2027: 8 h a day at 50 lux",
      "Last day brought forward to Mar 13, 2027",
      "Corrected to 8 h a day at 60 lux",
    ]
  })
}

test "a conservator reports a spell's overrun, and then records or withdraws it" with test_tabs {
  play(() => {
    (scene, id) = after_the_display()
    tab = scene.conservator.open_tab("/spells/{id}")
    tab.type("Lux", "55")
    tab.type("Reason", "The case was too bright")
    expect tab.texts(css(".verdict"))
      == ["That takes 400 lux-hours more than the open portion has left for 2027."]
    tab.click("Report an overrun")
    expect tab.texts(css(".history strong")).last() == "Overrun reported: 8 h a day at 55 lux"
    expect scene.rita.open_tab("/").texts(css(".remaining p")) == ["Closed for 2027"]

    tab.click("Court cloth (BC-1)")
    expect tab.texts(css(".report dd"))[1..]
      == ["8 h a day at 50 lux", "8 h a day at 55 lux", "The case was too bright", "400 lux-hours"]
    expect tab.is_visible(closed_for_2027) and not tab.is_visible("Record as a correction")
    is_recorded = each(true, false)
    if is_recorded {
      tab.click("Change allowance")
      tab.type("Yearly allowance, in lux-hours", "7000")
      tab.click("Save")
      tab.click("Record as a correction")
    } else {
      tab.type("Reason for withdrawing", "The meter was wrong")
      tab.click("Withdraw the report")
    }

    expect tab.count(css(".report")) == 0 and not tab.is_visible(closed_for_2027)
    expect tab.texts(css(".totals dd")).last()
      == if is_recorded { "4,400 lux-hours" } else { "4,000 lux-hours" }
  })
}

test "a report shows what each year is missing, and a spell's day in a closed year gives both reasons"
    with test_tabs {
  play(() => {
    var scene = banner_scene()
    id = scene.book(spell("2027-12-29", "2028-01-07", 480, 50))
    scene.skip_to("2028-01-08")
    scene.conservator.send(scene.reporting_spell(id, 480, 200))
    tab = scene.conservator.open_tab("/works/{scene.cloth}")
    expect tab.texts(css(".report dt"))[4..] == ["Missing in 2027", "Missing in 2028"]
    expect tab.texts(css(".report dd"))[4..] == ["800 lux-hours", "7,200 lux-hours"]

    _ = scene.book(dark("2028-01-09", "2028-01-10"))
    expect scene.rita.open_tab("/works/{scene.cloth}/reserve").texts(css(".verdict")) == [
      "This work is being treated until 10 January 2028, so it can't be reserved on this day.",
      "Closed for 2028 while a conservator checks its light",
    ]
  })
}

test "a correction is stopped once if another conservator's came while it was typed"
    with test_tabs {
  play(() => {
    (scene, id) = after_the_display()
    tab = scene.conservator.open_tab("/spells/{id}")
    tab.type("Lux", "40")
    tab.type("Reason", "From the meter")
    scene.conservator.send(scene.correcting_spell(id, 400, 50))
    wait(each(0s, 15s))
    tab.click("Save correction")
    expect scene.opened_spell(id).daily == Daily { minutes: 400, lux: 50 }
    wait(15s)
    tab.click("Save correction")
    expect scene.opened_spell(id).daily == Daily { minutes: 400, lux: 40 }
  })
}
