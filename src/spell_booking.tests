import calls { Seen }
import tasks
import test_tabs { BrowserTab, css }
import server/scenarios { checkpoint, kill, start, wait }
import ../share/light { Allowance, Ledger }
import ../share/spell_terms { Terms }
import ./main { play }
import ./scene { banner_scene, dark, display, Scene, spell }
import ./scene_page { fill_in_spell }
import ./scene_people { invited }
import ./works

with scenarios

const on_display =
  "This work is on display until 19 March 2027, so it can't be reserved on this day."

test "a display takes its light at once, and its days from everyone" {
  play(() => {
    scene = banner_scene()
    _ = scene.book(display())
    if each(false, true) {
      kill()
      start([])
    }

    ledger = scene.ledger()
    expect ledger.spells == 4_000 * 60 and ledger.research == 0
    expect ledger.open_left() == 0 and ledger.set_aside_left() == 2_000 * 60
    expect scene.rita.send(scene.reserving("2027-03-20", 15, :dim)) fails e
      and e.message == "That takes 7.5 lux-hours more than research has left for 2027."
    for day in ["2027-03-10", "2027-03-19"] {
      expect scene.osaro.send(scene.reserving(day, 60, :low)) fails e and e.message == on_display
    }

    for day in ["2027-03-09", "2027-03-20"] { _ = scene.osaro.send(scene.reserving(day, 60, :low)) }
  })
}

test "a change of allowance has to leave room for spells" {
  play(() => {
    scene = banner_scene()
    _ = scene.book(display())
    expect scene.conservator.send(scene.allowing(Allowance {
      total: 5_999,
      set_aside: 2_000,
    })) fails e
      and e.message.starts_with("Research and spells in 2027 already take 4,000 lux-hours")
    expect scene.conservator.send(scene.allowing(Allowance { total: 3_999, set_aside: 0 })) fails e
      and e.message.starts_with("Viewings and spells in 2027 already take 4,000 lux-hours")
    _ = scene.conservator.send(scene.allowing(Allowance { total: 4_000, set_aside: 0 }))
  })
}

test "a spell has only what the custodians have left of the open portion" {
  play(() => {
    scene = banner_scene()
    _ = scene.osaro.send(scene.reserving("2027-03-02", 480, :bright, hour: 9))
    _ = scene.osaro.send(scene.reserving("2027-03-03", 240, :bright))
    expect scene.book(display()) fails e
      and e.message == "That takes 400 lux-hours more than the open portion has left for 2027."
    _ = scene.book(display(45))
    expect scene.ledger().taken() == 6_000 * 60
  })
}

test "a spell over New Year has to fit both years" {
  play(() => {
    scene = banner_scene()
    _ = scene.rita.send(scene.reserving("2028-02-01", 480, :bright, hour: 9))
    before = scene.work().years
    expect scene.book(spell("2027-12-29", "2028-01-07", 480, 50)) fails e
      and e.message == "That takes 400 lux-hours more than the open portion has left for 2028."
    expect scene.work().years == before

    _ = scene.book(spell("2027-12-29", "2028-01-07", 480, 42))
    expect scene.ledger(2027).spells == 1_008 * 60 and scene.ledger(2028).spells == 2_352 * 60
  })
}

test "only a conservator books a spell, between today and the end of next year" {
  play(() => {
    scene = banner_scene()
    for other in [scene.rita, scene.osaro] {
      expect other.send(scene.booking(display())) fails e and e.kind is :forbidden
    }

    expect scene.book(dark("2027-02-28", "2027-03-02")) fails e
      and e.message == "That first day has already passed in Benin City."
    expect scene.book(dark("2027-03-01", each("2029-01-01", "9999-12-31"))) fails e
      and e.message == "Spells can be booked up to the end of next year."
    _ = scene.book(dark("2027-03-01", "2028-12-31"))
  })
}

test "today is Benin City's, which begins an hour before UTC's" {
  play(() => {
    scene = banner_scene()
    wait(13h + 58m)
    _ = scene.book(dark("2027-03-01", "2027-03-01"))
    wait(2m)
    expect scene.book(dark("2027-03-01", "2027-03-02")) fails e
      and e.message.contains("has already passed")
    _ = scene.book(dark("2027-03-02", "2027-03-02"))
  })
}

// The page's types can't hold these, but anyone can post them.
test "days that are out of order and figures that are out of range are refused" {
  play(() => {
    scene = banner_scene()
    (last, minutes, lux, note, status) = each(
      ("2027-03-10", 0, 100_000, 500, 200),
      ("2027-03-10", 1_440, 1, 0, 200),
      ("2027-03-09", 0, 1, 0, 400),
      ("2027-03-10", 1_441, 1, 0, 400),
      ("2027-03-10", -1, 1, 0, 400),
      ("2027-03-10", 0, 0, 0, 400),
      ("2027-03-10", 0, 100_001, 0, 400),
      ("2027-03-10", 0, 1, 501, 400),
    )

    days = "\{\"first\":\"2027-03-10\",\"last\":\"{last}\"}"
    terms =
      "\{\"kind\":\"display\",\"days\":{days},\"daily\":\{\"minutes\":{minutes},\"lux\":{lux}}}"
    body = "\{\"work_id\":\"{scene.cloth}\",\"terms\":{terms},\"agreed\":[],\"revision\":0,\"note\":\"{"x".repeat(note)}\"}"
    expect scene.conservator.post("/_calls/spell_booking/book", body).status() == status
  })
}

test "a spell can't share a day with another of the same work" {
  play(() => {
    scene = banner_scene()
    _ = scene.book(display())
    for (first, last) in [("19", "21"), ("08", "10"), ("12", "12"), ("09", "20")] {
      expect scene.book(dark("2027-03-{first}", "2027-03-{last}")) fails e
        and e.message == "This work is already on display from 10 March 2027 to 19 March 2027."
    }

    _ = scene.book(dark("2027-03-20", "2027-03-21"))
    _ = scene.book(dark("2027-03-08", "2027-03-09"))
    _ = scene.book(display(), work: scene.add_plaque())
  })
}

test "even a dark spell can't share a day with a custodian's viewing, unless that's cancelled" {
  play(() => {
    scene = banner_scene()
    id = scene.osaro.send(scene.reserving("2027-03-12", 120, :medium))
    expect scene.book(each(display(), dark("2027-03-12", "2027-03-12"))) fails e
      and e.message == "A custodian has a viewing on 12 March 2027, which a spell can't displace."
    expect scene.opened(id).viewing.stage is :reserved

    scene.osaro.send(scene.cancelling(id))
    _ = scene.book(display())
  })
}

test "a spell can't share a day with a viewing that has begun, or has finished" {
  play(() => {
    scene = banner_scene()
    _ = scene.rita.send(scene.reserving("2027-03-01", 60, :low))
    wait(each(1h, 3h))
    expect scene.book(dark("2027-03-01", "2027-03-02")) fails e
      and e.message == "A viewing on 1 March 2027 has already begun."
  })
}

test "a resting work takes only dark spells" {
  play(() => {
    scene = banner_scene()
    scene.conservator.send(Server.works.set_resting(scene.cloth, true))
    expect scene.book(display()) fails e
      and e.message == "This work is resting, so it takes only dark spells."
    _ = scene.book(dark("2027-03-10", "2027-03-19"))
  })
}

test "a year that a viewing's report has closed takes only dark spells" {
  play(() => {
    scene = banner_scene()
    id = scene.rita.send(scene.reserving("2027-03-01", 60, :low))
    wait(3h)
    _ = scene.conservator.send(scene.reporting(id, 60, 5_000))
    expect scene.book(spell("2027-12-31", "2028-01-02", 1, 1)) fails e
      and e.message.starts_with("Closed for 2027")
    _ = scene.book(dark("2027-12-31", "2028-01-02"))
    _ = scene.book(spell("2028-01-03", "2028-01-04", 60, 50))
  })
}

test "a work with no allowance takes any spell, which is counted and keeps it listed" {
  play(() => {
    scene = banner_scene()
    plaque = scene.add_plaque()
    _ = scene.book(spell("2027-03-10", "2027-03-19", 1_440, 300), work: plaque)
    expect scene.ledger(work: plaque) == Ledger { allowance: none, spells: 72_000 * 60 }
    expect scene.conservator.send(Server.works.remove(Seen.of(scene.work(plaque)))) fails e
      and e.message.starts_with("This work has spells on record")
  })
}

// ## Research viewings on its days

test "a spell cancels the research viewings on its days, uses their light, and mails each holder" {
  play(() => {
    (scene, (ann, _)) = (banner_scene(), invited("ann"))
    ids = [
      scene.rita.send(scene.reserving("2027-03-19", 120, :medium)),
      ann.send(scene.reserving("2027-03-10", 60, :low)),
    ]

    expect scene.preview(display()).displaced.map(it => it.id) == [ids[1], ids[0]]
    since = checkpoint()
    expect scene.book(display(51)) fails e
      and e.message == "That takes 80 lux-hours more than the open portion has left for 2027."
    expect ids.all(id => scene.opened(id).viewing.stage is :reserved)

    _ = scene.book(display())
    expect scene.ledger().research == 0 and scene.ledger().spells == 4_000 * 60
    wait(30s)
    for name in ["rita", "ann"] {
      expect since.outgoing_calls("MAIL {name}@example.com").size == 1
    }

    for id in ids {
      expect scene.opened(id).history is [only]
        and (only.by, only.event, only.reason)
          == ("Conservator", :cancelled, "Needed by a conservator")
    }
  })
}

test "a spell leaves alone other days, other works, and what its viewings free in another year" {
  play(() => {
    scene = banner_scene()
    plaque = scene.add_plaque()
    kept = [
      scene.rita.send(scene.reserving("2027-12-30", 60, :low)),
      scene.rita.send(scene.reserving("2028-01-02", 60, :medium)),
      scene.rita.send(scene.reserving("2028-01-01", 60, :low, work: plaque)),
    ]

    _ = scene.rita.send(scene.reserving("2028-01-01", 60, :bright))
    terms = spell("2027-12-31", "2028-01-01", 60, 3_900)
    expect scene.preview(terms).years.map(it => it.available) == [3_950 * 60, 3_900 * 60]
    for (lux, year) in [(3_901, 2028), (3_951, 2027)] {
      expect scene.book(spell("2027-12-31", "2028-01-01", 60, lux)) fails e
        and e.message == "That takes 1 lux-hour more than the open portion has left for {year}."
    }

    _ = scene.book(terms)
    expect kept.all(id => scene.opened(id).viewing.stage is :reserved)
  })
}

test "a booking is refused if the viewings that it would cancel have changed" {
  play(() => {
    (scene, (ann, _)) = (banner_scene(), invited("ann"))
    id = scene.rita.send(scene.reserving("2027-03-12", 120, :medium))
    booking = scene.booking(display())
    (is_added, is_cancelled) = each((true, false), (false, true), (true, true))
    if is_added { _ = ann.send(scene.reserving("2027-03-13", 60, :low)) }
    if is_cancelled { scene.rita.send(scene.cancelling(id)) }

    before = scene.ledger()
    expect scene.conservator.send(booking) fails e and e.code == "changed_elsewhere"
    expect scene.ledger() == before
  })
}

test "of two spells and two viewings that race for a day, never both kinds are saved" {
  play(() => {
    (scene, first) = (banner_scene(), each(0..4))
    booking = scene.booking(display(25))
    simulate(only: [], () => {
      replies = tasks.map_index(4, i => match (first + i) % 4 {
        0 => scene.rita.post_call(scene.reserving("2027-03-12", 60, :low))
        1 => scene.osaro.post_call(scene.reserving("2027-03-13", 60, :low))
        else => scene.conservator.post_call(booking)
      })

      (ledger, saved) = (scene.ledger(), replies.count(reply => reply.status() == 200))
      expect [(1, 0, 0, 2_000 * 60), (2, 50 * 60, 50 * 60, 0)].has(
        (saved, ledger.research, ledger.custodians, ledger.spells)
      )
    })
  })
}

test "a spell and its cancelling are saved together and once, through a crash or a failing disk" {
  play(() => {
    scene = banner_scene()
    id = scene.rita.send(scene.reserving("2027-03-12", 120, :medium))
    (same_call, booking) =
      (scene.conservator.with_header("idempotency-key", "k"), scene.booking(display()))
    _ = simulate(() => same_call.post_call(booking))
    expect (scene.ledger().research, scene.ledger().spells) is (12_000, 0) | (0, 240_000)
    _ = same_call.send(booking)
    expect scene.ledger().taken() == 4_000 * 60 and scene.opened(id).history.size == 1
  })
}

// ## Through the page

fn form_for(scene: Scene, terms: Terms) -> BrowserTab {
  tab = scene.conservator.open_tab("/works/{scene.cloth}")
  fill_in_spell(tab, terms)
  tab
}

test "the form offers the brightest lux that the custodians have left room for" with test_tabs {
  play(() => {
    scene = banner_scene()
    _ = scene.osaro.send(scene.reserving("2027-03-02", 480, :bright, hour: 9))
    _ = scene.osaro.send(scene.reserving("2027-03-03", 240, :bright))
    tab = form_for(scene, Terms { ..display(), kind: :photography })
    expect tab.texts(css(".uses dd")) == ["4,000 lux-hours"]
    expect tab.texts(css(".verdict"))
      == ["That takes 400 lux-hours more than the open portion has left for 2027."]
    tab.click("Use 45 lux")
    expect tab.texts(css(".uses dd")) == ["3,600 lux-hours"] and tab.is_visible("It fits.")

    tab.type("Note, if you wish", "For the catalogue")
    tab.set_network(each(:ok, :lost_reply(1), :lost_reply(2)))
    tab.click("Book this spell")
    wait(45s)
    expect scene.ledger().taken() == 6_000 * 60
    expect tab.has_text(css("hgroup"), "Photography of Court cloth (BC-1)")
      and tab.is_visible("For the catalogue")
  })
}

test "the form shows each year's light, and offers what fits both" with test_tabs {
  play(() => {
    scene = banner_scene()
    _ = scene.rita.send(scene.reserving("2028-02-01", 480, :bright, hour: 9))
    tab = form_for(scene, spell("2027-12-29", "2028-01-07", 480, 50))
    expect tab.texts(css(".uses dt")) == ["Would use in 2027", "Would use in 2028"]
    expect tab.texts(css(".uses dd")) == ["1,200 lux-hours", "2,800 lux-hours"]
    tab.click("Use 42 lux")
    expect tab.texts(css(".uses dd")) == ["1,008 lux-hours", "2,352 lux-hours"]
  })
}

test "the form offers nothing if no lux fits, or if more than light is lacking" with test_tabs {
  play(() => {
    scene = banner_scene()
    _ = scene.osaro.send(scene.reserving("2027-03-12", 60, :low))
    (terms, words) = each(
      (
        spell("2027-04-01", "2027-12-31", 1_440, 2),
        "There isn't enough for these days and minutes at even 1 lux.",
      ),
      (display(60), "A custodian has a viewing on 12 March 2027, which a spell can't displace."),
      (
        spell("2028-12-31", "9999-12-31", 1_440, 100_000),
        "Spells can be booked up to the end of next year.",
      ),
    )

    tab = form_for(scene, terms)
    expect tab.has_text(css("form"), words) and tab.texts(css("form button")) == ["Book this spell"]
    tab.click("Book this spell")
    expect scene.ledger().spells == 0 and tab.address().ends_with("/spell")
  })
}

test "the form says so if a spell ends before it starts" with test_tabs {
  play(() => {
    tab = form_for(banner_scene(), dark("2027-03-10", "2027-03-10"))
    tab.type("Last day", "2027-03-09")
    tab.click("Book this spell")
    expect tab.has_text(css("form"), "The last day can't be before the first.")
  })
}

test "the form lists the research viewings and asks, and asks again if they change" with test_tabs {
  play(() => {
    (scene, (ann, _)) = (banner_scene(), invited("ann"))
    _ = scene.rita.send(scene.reserving("2027-03-12", 120, :medium))
    tab = form_for(scene, display())
    expect tab.texts(css(".viewings strong")) == ["rita (research)"] and tab.is_visible("It fits.")
    tab.click("Book this spell")
    expect tab.has_text(css("dialog"), "Cancel 1 research viewing for this spell?")
    expect tab.has_text(css("dialog"), "Mar 12, 2027, 11:00–13:00, rita")
    tab.click("Don't book")
    expect scene.ledger().research == 200 * 60 and scene.ledger().spells == 0

    tab.click("Book this spell")
    _ = ann.send(scene.reserving("2027-03-13", 60, :low))
    wait(each(0s, 15s))
    tab.click("Yes, cancel and book")
    expect tab.has_text(css("form"), "The viewings on those days have just changed.")
    tab.type("Lux", "51")
    tab.click("Book this spell")
    expect tab.has_text(css("form"), "There isn't enough light left for this spell.")
    expect scene.ledger().research == 250 * 60 and scene.ledger().spells == 0

    tab.click("Use 50 lux")
    tab.click("Book this spell")
    expect tab.has_text(css("dialog"), "Mar 13, 2027, 11:00–12:00, ann")
    tab.click("Yes, cancel and book")
    expect scene.ledger().research == 0 and scene.ledger().spells == 4_000 * 60
  })
}

test "only a conservator is offered the form" with test_tabs {
  play(() => {
    scene = banner_scene()
    tab = each(scene.rita, scene.osaro).open_tab("/works/{scene.cloth}")
    expect not tab.is_visible("Book a spell")
    tab.visit("/works/{scene.cloth}/spell")
    expect tab.is_visible("Only a conservator can do that.") and tab.count(css("form")) == 0
  })
}
