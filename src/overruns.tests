import tasks
import test_tabs { css }
import server/scenarios { kill, start, wait }
import ./main { play }
import ./scene { after_a_viewing, closed_for_2027, Scene, set_scene, spell }
import ./scene_people { invited }

with scenarios

// In lux-hours, for each open report.
fn Scene.missing(self) -> List<Int> {
  @conservator.send(Server.overruns.of_work(@cloth)).map(it => it.missing / 60)
}

test "a report is refused for whatever but its light would refuse the correction" {
  play(() => {
    (scene, id) = after_a_viewing(120, :medium)
    coming = scene.rita.send(scene.reserving("2027-03-08", 15, :dim))
    for other in [scene.rita, scene.osaro] {
      expect other.send(scene.reporting(id, 120, 200)) fails e and e.kind is :forbidden
    }

    expect scene.conservator.send(scene.reporting(coming, 120, 200)) fails e
      and e.message.contains("once it has finished")
    expect scene.conservator.send(scene.reporting(id, 120, 200, reason: " ")) fails e
      and e.message == "Say why, for the record."

    out_of_date = scene.reporting(id, 120, 200)
    _ = scene.conservator.send(scene.correcting(id, 100, 100))
    expect scene.conservator.send(out_of_date) fails e and e.code == "changed_elsewhere"
  })
}

test "a viewing has one report, which can be recorded once a cancelling makes room" {
  play(() => {
    (scene, id) = after_a_viewing(120, :medium)
    later = scene.rita.send(scene.reserving("2027-03-08", 60, :medium))
    _ = scene.conservator.send(scene.reporting(id, 120, 150))
    expect scene.missing() == [100]
    expect scene.conservator.send(scene.reporting(id, 120, 200)) fails e
      and e.message == "This viewing already has an open report."
    expect scene.conservator.send(scene.correcting(id, 120, 150)) fails e
      and e.message == "That takes 100 lux-hours more than research has left for 2027."
    expect scene.opened(id).report?.figures == Exposure { minutes: 120, lux: 150 }

    scene.rita.send(scene.cancelling(later))
    expect scene.missing() == [0] and scene.ledger().research == 200 * 60
    _ = scene.conservator.send(scene.correcting(id, 120, 150))
    expect scene.opened(id).report is none and scene.ledger().research == 300 * 60
  })
}

test "a conservator doesn't end a report that they haven't seen" {
  play(() => {
    (scene, id) = after_a_viewing(120, :medium)
    before_any = scene.correcting(id, 100, 100)
    _ = scene.conservator.send(scene.reporting(id, 120, 200))
    (correcting, withdrawing) = (scene.correcting(id, 100, 100), scene.withdrawing(id))
    scene.conservator.send(withdrawing)
    _ = scene.conservator.send(scene.reporting(id, 120, 200))

    for late in [before_any, correcting] {
      expect scene.conservator.send(late) fails e and e.code == "changed_elsewhere"
    }

    expect scene.conservator.send(withdrawing) fails e and e.code == "changed_elsewhere"
    expect scene.opened(id).history.size == 3
  })
}

test "a report closes just that work and year, even after a restart" {
  play(() => {
    (scene, id) = after_a_viewing(120, :medium)
    _ = scene.conservator.send(scene.reporting(id, 120, 200))
    if each(false, true) {
      kill()
      start([])
    }

    expect scene.ledger().research == 200 * 60
    for person in [scene.rita, scene.osaro] {
      expect person.send(scene.reserving("2027-03-08", 15, :dim)) fails e
        and e.message == closed_for_2027
    }

    _ = scene.rita.send(scene.reserving("2028-01-05", 15, :dim))
    _ = scene.rita.send(scene.reserving("2027-03-08", 15, :dim, work: scene.add_plaque()))
  })
}

test "a year stays closed until its last report is withdrawn, by a conservator who says why" {
  play(() => {
    scene = set_scene()
    ids = [11, 12].map(
      hour => scene.rita.send(scene.reserving("2027-03-01", 60, :medium, hour: hour))
    )

    wait(3h)
    expect scene.conservator.send(scene.reporting(ids[0], 60, 200)) fails e
      and e.message == "Those figures fit, so save them as a correction."
    for id in ids { _ = scene.conservator.send(scene.reporting(id, 120, 200)) }

    expect scene.missing() == [200, 200]
    reserving = scene.reserving("2027-03-08", 60, :medium)
    for id in ids {
      for other in [scene.rita, scene.osaro] {
        expect other.send(scene.withdrawing(id)) fails e and e.kind is :forbidden
      }

      expect scene.conservator.send(scene.withdrawing(id, reason: " ")) fails e
        and e.message == "Say why, for the record."
      expect scene.rita.send(reserving) fails e and e.message == closed_for_2027
      scene.conservator.send(scene.withdrawing(id))
    }

    expect scene.ledger().research == 200 * 60
    _ = scene.rita.send(reserving)
  })
}

test "a report and a reservation that race are saved one after the other" {
  play(() => {
    (scene, id) = after_a_viewing(120, :medium)
    (reporting, first) = (scene.reporting(id, 120, 200), each(0..3))
    simulate(only: [], () => {
      replies = tasks.map_index(3, i => match (first + i) % 3 {
        0 => scene.rita.post_call(scene.reserving("2027-03-08", 60, :medium))
        else => scene.conservator.post_call(reporting)
      })

      is_reserved = not replies.any(reply => reply.contains(closed_for_2027))
      expect scene.ledger().research == (if is_reserved { 300 } else { 200 }) * 60
      expect replies.count(reply => reply.contains("already has an open report")) == 1
      expect scene.opened(id).history.size == 1
    })
  })
}

// ## Through the page

test "a closed year says so, offers nothing, and doesn't say why" with test_tabs {
  play(() => {
    ((scene, id), (ann, _)) = (after_a_viewing(120, :medium), invited("ann"))
    _ = scene.conservator.send(scene.reporting(id, 120, 200))
    tab = each(ann, scene.osaro).open_tab("/works/{scene.cloth}")
    expect tab.is_visible(closed_for_2027)
    expect not ["200 lux ", "turned up", "missing"].any(words => tab.screen().contains(words))

    tab.click("Reserve a viewing")
    tab.type("Length", each("15 min", "6 h"))
    tab.click(each("Dim, 30 lux", "Bright, 200 lux"))
    expect tab.is_visible(closed_for_2027)
      and tab.is_disabled("Reserve")
      and tab.count(css(".offers")) == 0
    tab.type("Day", "2028-01-05")
    tab.type("Length", "15 min")
    expect not tab.is_visible(closed_for_2027) and not tab.is_disabled("Reserve")
  })
}

test "a card says that this year is closed, and not what's left" with test_tabs {
  play(() => {
    (scene, id) = after_a_viewing(120, :medium)
    _ = scene.add_plaque()
    _ = scene.conservator.send(scene.reporting(id, 120, 200))
    for person in [scene.rita, scene.osaro, scene.conservator] {
      expect person.open_tab("/").texts(css(".remaining p"))
        == ["No limit on light", "Closed for 2027"]
    }

    scene.conservator.send(scene.withdrawing(id))
    expect scene.rita.open_tab("/").texts(css(".remaining p"))
      == ["No limit on light", "100 lux-hours left for research"]
  })
}

test "the form offers a report only for figures that don't fit, and only once" with test_tabs {
  play(() => {
    (scene, id) = after_a_viewing(120, :medium)
    tab = scene.conservator.open_tab("/viewings/{id}")
    tab.type("Lux", "150")
    expect not tab.is_visible("Report an overrun")
    tab.type("Lux", "151")
    tab.click("Report an overrun")
    expect scene.opened(id).report is none
    tab.type("Reason", "The lamp was turned up")
    tab.click("Report an overrun")
    expect tab.value("Lux") == "100" and tab.value("Reason") == ""
    tab.type("Lux", "200")
    expect not tab.is_visible("Report an overrun")

    tab.type("Lux", "150")
    tab.type("Reason", "The meter read high")
    tab.click("Save correction")
    expect scene.opened(id).report is none and scene.ledger().research == 300 * 60
  })
}

test "nobody can reserve light that a conservator knows is spent" with test_tabs {
  play(() => {
    (scene, id) = after_a_viewing(120, :medium)
    tab = scene.conservator.open_tab("/viewings/{id}")
    tab.type("Lux", "200")
    tab.type("Reason", "The lamp was turned up")
    tab.click("Save correction")
    expect tab.is_visible("That takes 100 lux-hours more than research has left for 2027.")
    tab.click("Report an overrun")
    expect tab.texts(css(".history strong")) == ["Overrun reported: 2 h at 200 lux"]
    expect tab.texts(css(".history p")) == ["The lamp was turned up"]
    expect tab.texts(css(".history small")) == ["Conservator, Mar 1, 2027 at 13:00"]

    // The cloth has had 400 of its 500 lux-hours, and these would make it 700.
    expect scene.rita.send(scene.reserving("2027-03-08", 60, :medium)) fails e
      and e.message == closed_for_2027
    expect scene.osaro.send(scene.reserving("2027-03-09", 120, :medium)) fails e
      and e.message == closed_for_2027
  })
}

test "a conservator makes room for a report, and records it without retyping" with test_tabs {
  play(() => {
    (scene, id) = after_a_viewing(120, :medium)
    _ = scene.conservator.send(scene.reporting(id, 120, 200))
    tab = scene.conservator.open_tab("/works/{scene.cloth}")
    expect tab.texts(css(".report dd"))
      == ["Mar 1, 2027, 11:00–13:00", "2 h at 100 lux", "2 h at 200 lux", "The lamp was turned up"]
    expect tab.has_text(css(".report"), "100 lux-hours missing.")
    expect not tab.is_visible("Record as a correction")

    tab.click("Change allowance")
    tab.type("Yearly allowance, in lux-hours", "600")
    tab.click("Save")
    expect tab.is_visible("Nothing is missing now.") and tab.is_visible(closed_for_2027)
    expect scene.osaro.send(scene.reserving("2027-03-08", 15, :dim)) fails e
      and e.message == closed_for_2027

    tab.click("Record as a correction")
    expect tab.count(css(".report")) == 0 and not tab.is_visible(closed_for_2027)
    expect scene.ledger().research == 400 * 60
    ritas = scene.rita.open_tab("/viewings/{id}")
    expect ritas.texts(css(".history strong"))
      == ["Overrun reported: 2 h at 200 lux", "Corrected to 2 h at 200 lux"]
    expect ritas.texts(css(".history p")) == ["The lamp was turned up", "The lamp was turned up"]

    expect scene.rita.send(scene.reserving("2027-03-08", 15, :dim)) fails e
      and e.message == "That takes 7.5 lux-hours more than research has left for 2027."
    _ = scene.osaro.send(scene.reserving("2027-03-08", 120, :medium))
    expect scene.ledger().taken() == 600 * 60
  })
}

test "a conservator withdraws a report, and its history keeps the figures" with test_tabs {
  play(() => {
    (scene, id) = after_a_viewing(120, :medium)
    _ = scene.conservator.send(scene.reporting(id, 120, 200))
    tab = scene.conservator.open_tab("/works/{scene.cloth}")
    tab.type("Reason for withdrawing", "The meter was wrong")
    tab.click("Withdraw the report")
    expect tab.count(css(".report")) == 0 and not tab.is_visible(closed_for_2027)

    tab.visit("/viewings/{id}")
    expect tab.texts(css(".history strong"))
      == ["Overrun reported: 2 h at 200 lux", "Report withdrawn: 2 h at 200 lux"]
    expect tab.texts(css(".history p")) == ["The lamp was turned up", "The meter was wrong"]
    expect tab.texts(css(".history small")).last() == "Conservator, Mar 1, 2027 at 13:00"
  })
}

test "figures that another conservator has just reported aren't recorded unseen" with test_tabs {
  play(() => {
    (scene, id) = after_a_viewing(120, :medium)
    later = scene.rita.send(scene.reserving("2027-03-08", 60, :medium))
    _ = scene.conservator.send(scene.reporting(id, 120, 150))
    scene.rita.send(scene.cancelling(later))
    tab = invited("bo", :conservator).0.open_tab("/works/{scene.cloth}")
    tab.set_network(:late_request(10s))
    tab.click("Record as a correction")

    scene.conservator.send(scene.withdrawing(id))
    _ = scene.conservator.send(scene.reporting(id, 120, 200))
    wait(30s)
    expect scene.missing() == [100] and scene.ledger().research == 200 * 60
  })
}

test "a custodian's viewing overruns only once the whole allowance is spent" with test_tabs {
  play(() => {
    scene = set_scene()
    id = scene.osaro.send(scene.reserving("2027-03-01", 120, :medium))
    wait(3h)
    tab = scene.conservator.open_tab("/viewings/{id}")
    tab.type("Lux", "250")
    expect tab.is_visible("That takes 300 lux-hours more.")
      and not tab.is_visible("Report an overrun")
    tab.type("Lux", "300")
    expect tab.has_text(css(".effect"), "That's 100 lux-hours over.")
    tab.type("Reason", "The lamp was turned up")
    tab.click("Save correction")
    expect tab.is_visible("That takes 100 lux-hours more than this work has left for 2027.")
    tab.click("Report an overrun")
    expect tab.is_visible(
      "This viewing is reported as 2 h at 300 lux. Saving a correction ends that report."
    )
    expect scene.osaro.open_tab("/viewings/{id}")
      .is_visible("If these figures aren't what happened, ask a conservator to correct them.")
  })
}

test "a viewing's report and a spell's want the same light, and each keeps the year closed"
    with test_tabs {
  play(() => {
    var scene = set_scene()
    spell_id = scene.book(spell("2027-03-01", "2027-03-01", 60, 100))
    viewing_id = scene.rita.send(scene.reserving("2027-03-02", 60, :medium))
    scene.skip_to("2027-03-03")
    scene.conservator.send(scene.reporting_spell(spell_id, 60, 250))
    _ = scene.conservator.send(scene.reporting(viewing_id, 60, 300))
    tab = scene.conservator.open_tab("/works/{scene.cloth}")
    expect tab.texts(css(".report a")) == ["Mar 2, 2027, 11:00–12:00", "Mar 1, 2027"]
    expect tab.texts(css(".report .warning")) == [
      "100 lux-hours missing. To record it, first cancel a later viewing or raise the allowance for 2027.",
      "To record it, first cancel a later viewing or spell, or raise the allowance, in each year that's missing light.",
    ]
    expect tab.texts(css(".report dd")).last() == "50 lux-hours"

    tab.click("Change allowance")
    tab.type("Yearly allowance, in lux-hours", "550")
    tab.click("Save")
    expect tab.count("Record as a correction") == 1
    tab.click("Record as a correction")
    expect tab.texts(css(".report dt"))[0] == "Viewing" and tab.count(css(".report")) == 1
    expect tab.has_text(css(".report"), "200 lux-hours missing.")
      and tab.is_visible(closed_for_2027)

    tab.type("Reason for withdrawing", "The meter was wrong")
    tab.click("Withdraw the report")
    expect not tab.is_visible(closed_for_2027)
    expect tab.texts(css(".portions dd")) == ["200 of 200 left", "0 of 350 left"]
  })
}
