import tasks
import test_tabs { css }
import server/scenarios { wait }
import ../share/light { Allowance }
import ./main { play }
import ./scene { after_a_viewing, set_scene }
import ./scene_people { invited }
import ./viewings
import ./works

with scenarios

test "cancelling frees the light and the time, and is kept in the history" {
  play(() => {
    scene = set_scene()
    id = scene.rita.send(scene.reserving("2027-03-02", 180, :medium))
    (canceller, name) = if each(true, false) {
      (scene.rita, "rita")
    } else {
      (scene.conservator, "Conservator")
    }

    canceller.send(scene.cancelling(id, "No flight"))
    expect scene.ledger().taken() == 0
    history = scene.rita.send(Server.viewings.one(id)).history
    expect history.map(it => "{it.by}: {it.reason}") == ["{name}: No flight"]

    (ann, _) = invited("ann")
    expect ann.send(Server.viewings.of_work(scene.cloth)).is_empty()
    _ = ann.send(scene.reserving("2027-03-02", 180, :medium))
  })
}

test "two people who cancel at once give the light back once" {
  play(() => {
    scene = set_scene()
    _ = scene.rita.send(scene.reserving("2027-03-03", 60, :medium))
    cancelling = scene.cancelling(scene.rita.send(scene.reserving("2027-03-02", 60, :low)))
    both = [scene.rita, scene.conservator]
    simulate(only: [], () => {
      replies = tasks.map_index(2, i => both[i].post_call(cancelling))
      expect replies.count(reply => reply.contains("has already been cancelled")) == 1
      expect scene.ledger().research == 100 * 60
    })
  })
}

test "nobody else can cancel a viewing, and another researcher can't even open it" {
  play(() => {
    (scene, (ann, _)) = (set_scene(), invited("ann"))
    id = scene.rita.send(scene.reserving("2027-03-02", 60, :low))
    expect ann.send(Server.viewings.one(id)) fails e and e.kind is :not_found
    expect ann.send(scene.cancelling(id)) fails e and e.kind is :not_found
    expect not scene.osaro.send(Server.viewings.one(id)).may_cancel
    expect scene.osaro.send(scene.cancelling(id)) fails e
      and e.message == "Only its holder or a conservator can cancel a viewing."
  })
}

test "a viewing that has begun can't be cancelled to get its light back" {
  play(() => {
    scene = set_scene()
    id = scene.rita.send(scene.reserving("2027-03-01", 60, :low))
    wait(each(1h, 3h))
    for person in [scene.rita, scene.conservator] {
      expect person.send(scene.cancelling(id)) fails e and e.message.contains("has begun")
    }

    expect scene.ledger().research == 50 * 60
  })
}

// ## Corrections

test "only a conservator corrects a finished viewing, up or down" {
  play(() => {
    (scene, id) = after_a_viewing(60, :low)
    for other in [scene.rita, scene.osaro] {
      expect not other.send(Server.viewings.one(id)).may_correct
      expect other.send(scene.correcting(id, 0, 50)) fails e and e.kind is :forbidden
    }

    outdated = scene.correcting(id, 0, 50)
    longer = scene.conservator.send(scene.correcting(id, 72, 55))
    expect longer == Exposure { minutes: 72, lux: 55 } and scene.ledger().research == 66 * 60
    expect scene.conservator.send(outdated) fails e and e.code == "changed_elsewhere"
    _ = scene.conservator.send(scene.correcting(id, 0, 50))
    expect scene.ledger().research == 0
    expect scene.rita.send(Server.viewings.one(id)).history.size == 2
  })
}

test "a viewing isn't corrected before it ends, or if it was cancelled" {
  play(() => {
    scene = set_scene()
    cancelled = scene.rita.send(scene.reserving("2027-03-01", 60, :low))
    scene.rita.send(scene.cancelling(cancelled))
    id = scene.rita.send(scene.reserving("2027-03-01", 60, :low))
    for _ in 0..2 {
      expect scene.conservator.send(scene.correcting(id, 5, 50)) fails e
        and e.message.contains("once it has finished")
      wait(1h)
    }

    expect scene.conservator.send(scene.correcting(cancelled, 5, 50)) fails e
      and e.message.contains("was cancelled")
  })
}

test "research that overran isn't charged to the custodians, but needs a larger allowance" {
  play(() => {
    (scene, id) = after_a_viewing(60, :low)
    expect scene.conservator.send(scene.correcting(id, 96, 200)) fails e
      and e.message == "That takes 20 lux-hours more than research has left for 2027."
    _ = scene.conservator.send(scene.allowing(Allowance { total: 520, set_aside: 200 }))
    _ = scene.conservator.send(scene.correcting(id, 96, 200))
    expect scene.ledger().left_for(:research) == 0
      and scene.ledger().left_for(:custodian) == 200 * 60
  })
}

test "a correction, a reservation and a cut in the allowance race for the last light" {
  play(() => {
    (scene, id) = after_a_viewing(60, :low)

    // Research has 250 lux-hours left, and each of these takes 200.
    correcting = scene.correcting(id, 300, 50)
    cutting = scene.allowing(Allowance { total: 300, set_aside: 200 })
    first = each(0..3)
    simulate(only: [], () => {
      statuses = tasks.map_index(3, i => match (first + i) % 3 {
        0 => scene.conservator.post_call(correcting).status()
        1 => scene.rita.post_call(scene.reserving("2027-03-02", 60, :bright)).status()
        else => scene.conservator.post_call(cutting).status()
      })

      expect statuses.sorted() == [200, 400, 400]
      expect scene.ledger().left_for(:research) == 50 * 60
    })
  })
}

test "a new year starts afresh, and an old viewing is corrected against its own year" {
  play(() => {
    var (scene, id) = after_a_viewing(60, :low)
    scene.skip_to("2028-01-05")
    smaller = Allowance { total: 10, set_aside: 10 }
    _ = scene.conservator.send(scene.allowing(smaller, 2028, is_onward: true))
    expect scene.conservator.send(scene.allowing(none, 2027, is_onward: true)) fails e
      and e.message.starts_with("2027 is over")

    _ = scene.conservator.send(scene.correcting(id, 120, 50))
    expect scene.conservator.send(Server.viewings.one(id)).ledger.research == 100 * 60
    years = scene.conservator.send(Server.works.one(scene.cloth)).years
    expect years.map(it => (it.year, it.ledger.allowance?.total else 0, it.ledger.taken() / 60))
      == [(2027, 500, 100), (2028, 10, 0), (2029, 10, 0)]
  })
}

// ## Through the page

test "a researcher finds their viewing and cancels it" with test_tabs {
  play(() => {
    scene = set_scene()
    _ = scene.rita.send(scene.reserving("2027-03-02", 90, :low, "Dyes"))
    tab = scene.rita.open_tab("/viewings")
    tab.click("Court cloth (BC-1)")
    expect tab.texts(css("dd"))
      == ["11:00–12:30", "rita (research)", "Dyes", "1 h 30 min at 50 lux", "75 lux-hours"]
    tab.type("Reason, if you wish", "No flight")
    tab.click("Cancel this viewing")
    tab.click("Yes, cancel it")
    expect tab.texts(css("dd")).last() == "None" and tab.is_visible("No flight")
    tab.click("My viewings")
    expect tab.is_visible("Nothing is reserved.")
      and tab.texts(css(".past .badge")) == ["Cancelled"]
  })
}

test "a conservator sees what a correction would do, and the holder sees what it did"
    with test_tabs {
  play(() => {
    (scene, id) = after_a_viewing(60, :low)
    tab = scene.conservator.open_tab("/viewings/{id}")
    tab.type("Minutes", "390")
    expect tab.has_text(css(".effect"), "That's 25 lux-hours over.")
    tab.type("Minutes", "48")
    expect tab.is_visible("That gives back 10 lux-hours.")
    tab.type("Lux", "100")
    expect tab.is_visible("That takes 30 lux-hours more.")
    tab.type("Reason", " ")
    tab.click("Save correction")
    expect tab.is_visible("Say why, for the record.")
    tab.type("Reason", "The lamp was turned up")
    tab.click("Save correction")
    expect tab.value("Minutes") == "48" and tab.value("Reason") == ""

    ritas = scene.rita.open_tab("/viewings/{id}")
    expect ritas.texts(css("dd"))[2..] == ["1 h at 50 lux", "80 lux-hours"]
    expect ritas.texts(css(".history strong")) == ["Corrected to 48 min at 100 lux"]
    expect ritas.texts(css(".history small")) == ["Conservator, Mar 1, 2027 at 12:00"]
    expect ritas.count(css("form")) == 0
  })
}
