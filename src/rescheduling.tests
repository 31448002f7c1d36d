// Rescheduling a viewing.
import calls { CallError, ExportCall, Seen }
import tasks
import test_tabs { BrowserTab, css }
import server/scenarios { checkpoint, kill, last_as_reply, start, TestClient, wait }
import ../share/hours { Slot }
import ../share/light { Allowance, Exposure }
import ./amending
import ./main { play }
import ./scene { closed_for_2027, dark, date, Scene, set_scene, slot_at }
import ./scene_people { giving_role, invited }
import ./viewings
import ./works

with scenarios

const at_first = slot_at("2027-03-03", 11, 180)

// Rita has taken all of the open portion. Returns her viewing's id too.
fn weave_study() -> (Scene, Text) {
  scene = set_scene()
  (scene, scene.rita.send(scene.reserving("2027-03-03", 180, :medium, "Weave study")))
}

fn slots_of(person: TestClient) -> List<Slot> {
  person.send(Server.viewings.mine()).map(it => it.slot)
}

// Expects the call to be refused, and to leave the viewing and the light as they were.
fn refusal(scene: Scene, id: Str, person: TestClient, call: ExportCall<()>) -> CallError {
  before = (scene.opened(id), scene.work().years)
  person.send(call) catch error {
    expect (scene.opened(id), scene.work().years) == before
    return error
  }

  panic("it was accepted")
}

fn why_not(scene: Scene, id: Str, day: Str, hour: Int, minute: Int = 0) -> Text {
  refusal(scene, id, scene.rita, scene.rescheduling(id, day, hour, minute)).message
}

test "a viewing that took the last of the light moves, frees its old time, and keeps it on record" {
  play(() => {
    (scene, id) = weave_study()
    (since, moved) = (checkpoint(), slot_at("2027-03-05", 9, 180))
    scene.rita.send(scene.rescheduling(id, "2027-03-05", 9))
    if each(false, true) {
      kill()
      start([])
    }

    expect scene.rita.send(Server.viewings.mine()) is [only]
      and (only.slot, only.exposure, only.stage)
        == (moved, Exposure { minutes: 180, lux: 100 }, :reserved)
    expect scene.ledger().research == 300 * 60
    for person in [scene.rita, scene.osaro, scene.conservator] {
      opened = person.send(Server.viewings.one(id))
      expect opened.purpose == "Weave study"
      expect opened.history is [entry]
        and (entry.by, entry.event) == ("rita", :rescheduled(at_first, moved))
    }

    _ = scene.osaro.send(scene.reserving("2027-03-03", 60, :low))
    wait(1m)
    for name in ["rita", "osaro", "admin"] {
      expect since.outgoing_calls("MAIL {name}@example.com").is_empty()
    }
  })
}

test "the new time may overlap the old, but can't be the same" {
  play(() => {
    (scene, id) = weave_study()
    expect why_not(scene, id, "2027-03-03", 11) == "The viewing is already at that time."
    scene.rita.send(scene.rescheduling(id, "2027-03-03", 11, 15))
    expect slots_of(scene.rita) == [Slot { ..at_first, start: 11 * 60 + 15 }]
    expect scene.ledger().research == 300 * 60
  })
}

test "the new time is free of the work's other viewings" {
  play(() => {
    (scene, id) = weave_study()
    _ = scene.osaro.send(scene.reserving("2027-03-05", 60, :low, hour: 12))
    expect why_not(scene, id, "2027-03-05", 9, 15)
      == "The work is already reserved for part of that time."
    expect slots_of(scene.rita) == [at_first] and scene.opened(id).history.is_empty()
    scene.rita.send(scene.rescheduling(id, "2027-03-05", 9))
  })
}

test "the new time is still to come, within the room's hours, and by the end of next year" {
  play(() => {
    (scene, id) = weave_study()
    expect why_not(scene, id, "2027-03-01", 9) == "That time has already passed in Benin City."
    expect why_not(scene, id, "2027-03-05", 14, 15) == "The viewing room closes at 17:00."
    for day in ["2029-01-01", "9999-12-31"] {
      expect why_not(scene, id, day, 9) == "Viewings can be reserved up to the end of next year."
    }

    for day in ["2027-03-05", "2028-12-31"] { scene.rita.send(scene.rescheduling(id, day, 14)) }
  })
}

test "nobody but its holder reschedules a viewing" {
  play(() => {
    ((scene, id), (ann, _)) = (weave_study(), invited("ann"))
    call = scene.rescheduling(id, "2027-03-05", 9)
    expect refusal(scene, id, ann, call).kind is :not_found
    for other in [scene.osaro, scene.conservator] {
      expect not other.send(Server.viewings.one(id)).may_reschedule
      expect refusal(scene, id, other, call).message == "Only its holder can reschedule a viewing."
    }
  })
}

test "a viewing can be rescheduled until it begins" {
  play(() => {
    var (scene, id) = weave_study()
    scene.skip_to("2027-03-03")
    minutes = each(59, 60)
    wait(1m * minutes)
    expect hours.local(Clock.now()).minute == 10 * 60 + minutes
    expect scene.rita.send(Server.viewings.one(id)).may_reschedule == (minutes == 59)
    if minutes == 59 {
      scene.rita.send(scene.rescheduling(id, "2027-03-05", 9))
    } else {
      expect why_not(scene, id, "2027-03-05", 9)
        == "This viewing has begun, so it can't be rescheduled."
    }
  })
}

test "a cancelled viewing can't be rescheduled" {
  play(() => {
    (scene, id) = weave_study()
    scene.rita.send(scene.cancelling(id))
    expect why_not(scene, id, "2027-03-05", 9)
      == "This viewing has been cancelled, so it can't be rescheduled."
  })
}

test "an outdated screen is stopped, even if the viewing is back at the time that it shows" {
  play(() => {
    (scene, id) = weave_study()
    outdated = scene.rescheduling(id, "2027-03-06", 9)
    scene.rita.send(scene.rescheduling(id, "2027-03-05", 9))
    expect refusal(scene, id, scene.rita, outdated).code == "changed_elsewhere"
    expect slots_of(scene.rita) == [slot_at("2027-03-05", 9, 180)]

    scene.rita.send(scene.rescheduling(id, "2027-03-03", 11))
    expect refusal(scene, id, scene.rita, outdated).code == "changed_elsewhere"
  })
}

test "a custodian reschedules when the whole allowance is taken" {
  play(() => {
    (scene, _) = weave_study()
    id = scene.osaro.send(scene.reserving("2027-03-04", 120, :medium))
    scene.osaro.send(scene.rescheduling(id, "2027-03-08", 13))
    expect slots_of(scene.osaro) == [slot_at("2027-03-08", 13, 120)]
    expect (scene.ledger().custodians, scene.ledger().research) == (200 * 60, 300 * 60)
  })
}

// ## The other rules, at the new time

test "a viewing takes its light to another year, if it fits there" {
  play(() => {
    (scene, id) = weave_study()
    _ = scene.conservator.send(scene.allowing(Allowance { total: 500, set_aside: 201 }, 2028))
    expect why_not(scene, id, "2028-01-04", 9)
      == "That takes 1 lux-hour more than research has left for 2028."

    _ = scene.conservator.send(scene.allowing(Allowance { total: 500, set_aside: 200 }, 2028))
    scene.rita.send(scene.rescheduling(id, "2028-01-04", 9))
    expect [2027, 2028].map(year => scene.ledger(year).taken()) == [0, 300 * 60]
  })
}

test "a viewing can't move to a spell's day, even a dark one's" {
  play(() => {
    (scene, id) = weave_study()
    _ = scene.book(dark("2027-03-10", "2027-03-19"))
    for day in ["2027-03-10", "2027-03-19"] {
      expect why_not(scene, id, day, 9).contains("until 19 March 2027")
    }

    scene.rita.send(scene.rescheduling(id, "2027-03-20", 9))
  })
}

test "a resting work keeps its viewings where they are" {
  play(() => {
    (scene, id) = weave_study()
    scene.conservator.send(Server.works.set_resting(scene.cloth, true))
    expect why_not(scene, id, "2027-03-05", 9)
      == "This work is resting, so its viewings can't be rescheduled for now."
  })
}

test "a viewing can leave a closed year, but can't move within it or come back" {
  play(() => {
    (scene, id) = weave_study()
    overran = scene.osaro.send(scene.reserving("2027-03-01", 60, :low))
    wait(2h)
    _ = scene.conservator.send(scene.reporting(overran, 60, 900))
    expect why_not(scene, id, "2027-03-05", 9) == closed_for_2027
    scene.rita.send(scene.rescheduling(id, "2028-03-05", 9))
    expect why_not(scene, id, "2027-03-03", 11) == closed_for_2027
  })
}

test "a research viewing stays one, whatever role its holder has since been given" {
  play(() => {
    (scene, id) = weave_study()
    scene.conservator.send(giving_role(scene.conservator, "rita", each(:custodian, :conservator)))
    scene.rita.send(scene.rescheduling(id, "2028-03-05", 9))
    expect (scene.ledger(2028).research, scene.ledger(2028).custodians) == (300 * 60, 0)
  })
}

// ## How often

const too_often = "This viewing has been rescheduled as often as it can be."

// Rita reschedules her viewing to 09:00 on April 1st, and then a day later each time.
fn reschedule_often(scene: Scene, id: Str, times: Int) {
  for day in 1..=times {
    scene.rita.send(scene.rescheduling(id, "2027-04-{day.zero_pad(2)}", 9))
  }
}

test "a viewing isn't rescheduled an eleventh time" {
  play(() => {
    (scene, id) = weave_study()
    reschedule_often(scene, id, 10)
    expect why_not(scene, id, "2027-05-01", 9) == too_often
  })
}

test "refused and stopped tries don't count, and the limit is each viewing's own" with test_tabs {
  play(() => {
    (scene, id) = weave_study()
    (outdated, plaque) = (scene.rescheduling(id, "2027-05-01", 9), scene.add_plaque())
    another = scene.rita.send(scene.reserving("2027-03-03", 180, :low, work: plaque))
    _ = scene.osaro.send(scene.reserving("2027-03-05", 60, :low))
    reschedule_often(scene, id, 9)
    expect why_not(scene, id, "2027-03-05", 11)
      == "The work is already reserved for part of that time."
    expect refusal(scene, id, scene.rita, outdated).code == "changed_elsewhere"

    tab = scene.rita.open_tab("/viewings/{id}")
    expect not tab.is_visible(too_often)
    reschedule(tab, "2027-04-10", "09:00")
    expect tab.is_visible("Your viewing is rescheduled.")
    expect tab.is_visible(too_often) and not tab.is_visible("Reschedule")
    expect scene.rita.post_call(Server.viewings.one(id)).contains(`"is_out_of_moves":true`)
    expect not scene.conservator.open_tab("/viewings/{id}").is_visible(too_often)

    expect why_not(scene, id, "2027-05-01", 9) == too_often
    expect refusal(scene, id, scene.rita, outdated).message == too_often
    expect scene.opened(id).viewing.slot == slot_at("2027-04-10", 9, 180)
    expect scene.opened(id).history.size == 10 and scene.ledger().research == 300 * 60

    scene.rita.send(scene.rescheduling(another, "2027-05-01", 9))
    each(scene.conservator, scene.rita).send(scene.cancelling(id))
    wait(5s)
    expect tab.count(css(".history li")) == 11 and not tab.is_visible(too_often)
  })
}

test "of moves that race to be the tenth, just one is saved" {
  play(() => {
    (scene, id) = weave_study()
    reschedule_often(scene, id, 9)
    simulate(only: [], () => {
      statuses = tasks.map_index(3, i => {
        call = Server.amending.reschedule(id, Seen.of(9 + i / 2), date("2027-05-0{i + 1}"), 540)
        scene.rita.post_call(call).status()
      })

      expect statuses.count(status => status == 200) == 1 and statuses.all(status => status < 500)
      expect scene.opened(id).history.size == 10
    })
  })
}

// ## What others had seen

test "cancelling is stopped if the viewing has been rescheduled since the screen showed it" {
  play(() => {
    (scene, id) = weave_study()
    outdated = scene.cancelling(id, "The room is shut that day")
    scene.rita.send(scene.rescheduling(id, "2028-03-05", 9))
    for person in [scene.rita, scene.conservator] {
      expect refusal(scene, id, person, outdated).code == "changed_elsewhere"
    }

    since = checkpoint()
    scene.conservator.send(scene.cancelling(id))
    expect [2027, 2028].all(year => scene.ledger(year).taken() == 0)
    wait(30s)
    expect last_as_reply(since.outgoing_calls("MAIL rita@example.com"))
      .contains("2028-03-05 at 09:00")
  })
}

test "a spell is stopped if a viewing has moved to, from or within its days since it was agreed" {
  play(() => {
    (scene, id) = weave_study()
    (was, now) = each(("09", "12"), ("12", "09"), ("12", "13"))
    scene.rita.send(scene.rescheduling(id, "2027-03-{was}", 9))
    terms = dark("2027-03-10", "2027-03-19")
    outdated = scene.booking(terms)
    scene.rita.send(scene.rescheduling(id, "2027-03-{now}", 9))
    expect scene.conservator.send(outdated) fails e and e.code == "changed_elsewhere"
    expect scene.opened(id).viewing.stage is :reserved

    _ = scene.book(terms)
    expect scene.opened(id).viewing.stage == if now == "09" { :reserved } else { :cancelled }
  })
}

// ## Races and crashes

test "of two moves and a cancelling from screens that show the same, just one is saved" {
  play(() => {
    ((scene, id), first) = (weave_study(), each(0..3))
    asked = [
      (scene.rita, scene.rescheduling(id, "2027-03-05", 9)),
      (scene.rita, scene.rescheduling(id, "2028-03-05", 9)),
      (scene.conservator, scene.cancelling(id)),
    ]

    simulate(only: [], () => {
      statuses = tasks.map_index(3, i => {
        (person, call) = asked[(first + i) % 3]
        person.post_call(call).status()
      })

      expect statuses.count(status => status == 200) == 1 and statuses.all(status => status < 500)
      expect scene.opened(id).history.size == 1
    })
  })
}

test "of two moves and a reservation that race for one time, just one gets it" {
  play(() => {
    ((scene, ritas), first) = (weave_study(), each(0..3))
    osaros = scene.osaro.send(scene.reserving("2027-03-04", 60, :low))
    (hers, his) =
      (scene.rescheduling(ritas, "2027-03-05", 9), scene.rescheduling(osaros, "2027-03-05", 11))
    simulate(only: [], () => {
      statuses = tasks.map_index(3, i => match (first + i) % 3 {
        0 => scene.rita.post_call(hers).status()
        1 => scene.osaro.post_call(his).status()
        else => scene.osaro.post_call(scene.reserving("2027-03-05", 60, :low)).status()
      })

      expect statuses.sorted() == [200, 400, 400]
      expect scene.rita.send(Server.viewings.of_work(scene.cloth)).count(it => it.slot.day.day == 5)
        == 1
      expect [ritas, osaros].all(id => scene.opened(id).viewing.stage is :reserved)
    })
  })
}

test "a viewing and its light move together and once, through a crash or a failing disk" {
  play(() => {
    (scene, id) = weave_study()
    (same_call, moving) =
      (scene.rita.with_header("idempotency-key", "k"), scene.rescheduling(id, "2028-03-05", 9))
    _ = simulate(() => same_call.post_call(moving))
    expect slots_of(scene.rita) is [slot] and scene.ledger(slot.day.year).research == 300 * 60
    expect scene.ledger(2027).research + scene.ledger(2028).research == 300 * 60
    same_call.send(moving)
    expect scene.ledger(2028).research == 300 * 60 and scene.opened(id).history.size == 1
  })
}

// ## Through the page

fn choose(tab: BrowserTab, day: Str, clock: Str) {
  tab.type("Day", day)
  tab.type("Start, Benin City time", clock)
}

fn reschedule(tab: BrowserTab, day: Str, clock: Str) {
  tab.click("Reschedule")
  choose(tab, day, clock)
  tab.click("Save new time")
}

test "a researcher reschedules, finds it once in her list, and can see when it had been"
    with test_tabs {
  play(() => {
    (scene, id) = weave_study()
    tab = scene.rita.open_tab("/viewings/{id}")
    reschedule(tab, "2027-03-05", "09:00")
    expect tab.count(css("dialog")) == 0 and tab.texts(css("h1")) == ["Friday, March 5, 2027"]
    expect tab.texts(css("dd"))
      == ["09:00–12:00", "rita (research)", "Weave study", "3 h at 100 lux", "300 lux-hours"]

    for person in [scene.rita, scene.osaro, scene.conservator] {
      theirs = person.open_tab("/viewings/{id}")
      expect theirs.texts(css(".history strong"))
        == ["Rescheduled from Mar 3, 2027 at 11:00 to Mar 5, 2027 at 09:00"]
    }

    tab.click("My viewings")
    expect tab.texts(css(".coming time")) == ["5 Mar 2027"] and tab.count(css(".past")) == 0
    expect tab.texts(css(".coming small")) == ["09:00 · 3 h at 100 lux · You"]
  })
}

test "the form shows what else has the work that day, and says why a time is refused"
    with test_tabs {
  play(() => {
    (scene, id) = weave_study()
    _ = scene.osaro.send(scene.reserving("2027-03-05", 60, :low))
    _ = scene.book(dark("2027-03-10", "2027-03-19"))
    tab = scene.rita.open_tab("/viewings/{id}")
    tab.click("Reschedule")
    expect (tab.value("Day"), tab.count(css(".strip .taken"))) == ("2027-03-03", 0)
    tab.click("Save new time")
    expect tab.is_visible("The viewing is already at that time.")

    choose(tab, "2027-03-10", "09:00")
    expect tab.has_text(css(".availability"), "until 19 March 2027")
    choose(tab, "2027-03-05", "09:00")
    expect tab.is_visible("Already taken that day: 11:00–12:00")
    tab.click("Save new time")
    expect tab.is_visible("The work is already reserved for part of that time.")
    tab.click("Keep its time")
    expect tab.count(css("dialog")) == 0 and slots_of(scene.rita) == [at_first]
  })
}

test "only its holder is offered Reschedule, and her own change doesn't stop her next"
    with test_tabs {
  play(() => {
    (scene, id) = weave_study()
    for other in [scene.osaro, scene.conservator] {
      expect not other.open_tab("/viewings/{id}").is_visible("Reschedule")
    }

    tab = scene.rita.open_tab("/viewings/{id}")
    for day in ["2027-03-05", "2027-03-06"] { reschedule(tab, day, "09:00") }
    tab.click("Cancel this viewing")
    tab.click("Yes, cancel it")
    expect tab.count(css(".history li")) == 3 and not tab.is_visible("Reschedule")
  })
}

test "a second screen is stopped, whether or not the change has reached it" with test_tabs {
  play(() => {
    (scene, id) = weave_study()
    (first, second) = (scene.rita.open_tab("/viewings/{id}"), scene.rita.open_tab("/viewings/{id}"))
    second.click("Reschedule")
    choose(second, "2027-03-06", "09:00")
    is_cut_off = each(true, false)
    if is_cut_off { second.set_network(:offline) }
    reschedule(first, "2027-03-05", "09:00")
    wait(5s)
    expect second.has_text(css(".at-present"), if is_cut_off { "3 March" } else { "5 March" })
    second.click("Save new time")
    second.set_network(:ok)
    wait(20s)
    expect second.has_text(css("dialog"), "changed")
      and second.has_text(css(".at-present"), "5 March")
    expect slots_of(scene.rita) == [slot_at("2027-03-05", 9, 180)]

    // Now she has seen it.
    second.click("Save new time")
    expect slots_of(scene.rita) == [slot_at("2027-03-06", 9, 180)]
  })
}

test "a conservator who is confirming a cancelling is stopped by a rescheduling" with test_tabs {
  play(() => {
    (scene, id) = weave_study()
    tab = scene.conservator.open_tab("/viewings/{id}")
    tab.click("Cancel this viewing")
    scene.rita.send(scene.rescheduling(id, "2027-03-05", 9))
    wait(5s)
    tab.click("Yes, cancel it")
    expect scene.opened(id).viewing.stage is :reserved and tab.screen().contains("changed")
  })
}
