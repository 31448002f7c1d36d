// Telling apart works that have one title.
import test_tabs { css, role }
import server/scenarios { checkpoint, wait }
import ../share/catalogue { Details }
import ./main { play }
import ./scene { cloth_details, display, Scene, set_scene, uploading }
import ./scene_people { giving_role }

with scenarios, test_tabs

// Rita and Osaro each have a "Relief plaque" at 11:00 on 3 March.
fn two_plaques() -> Scene {
  scene = set_scene()
  ids = ["III C 8205", "III C 8206"].map(number => scene.add_work(Details {
    title: "Relief plaque",
    number,
  }))

  _ = scene.rita.send(scene.reserving("2027-03-03", 60, :low, work: ids[0]))
  _ = scene.osaro.send(scene.reserving("2027-03-03", 60, :medium, work: ids[1]))
  scene
}

const plaques: List<Text> = ["Relief plaque (III C 8205)", "Relief plaque (III C 8206)"]

test "the calendar says which of two works with one title to fetch" {
  play(() => {
    tab = two_plaques().conservator.open_tab("/calendar?day=2027-03-03")
    expect tab.texts(css(".viewings strong")) == plaques
  })
}

test "the register keeps their light apart, and finds one by its number" {
  play(() => {
    tab = two_plaques().conservator.open_tab("/register")
    tab.click("Filter by Work")
    expect tab.count(role(:checkbox)) == 2
    for (name, light) in [(plaques[0], 50), (plaques[1], 100)] {
      tab.click(css("label", showing: name))
      expect tab.is_visible("These viewings come to {light} lux-hours.")
      tab.click(css("label", showing: name))
    }

    tab.press("escape")
    tab.type(css("input[type=search]"), "8205")
    wait(1s)
    expect tab.texts(css("tbody td"))
      == ["Mar 3, 2027", "11:00–12:00", plaques[0], "rita", "Research", "Reserved", "50"]
  })
}

// ## Everywhere that a work is named

// Says whether each mention of the cloth's title has its number before the next mention.
fn gives_number(words: Str) -> Bool {
  words.split_text(cloth_details.title).list()[1..].all(it => it.contains(cloth_details.number))
}

// Every screen that a member can have, once the cloth has a viewing, a spell and a photograph.
fn addresses(scene: Scene) -> List<Text> {
  viewing_id = scene.rita.send(scene.reserving("2027-03-01", 60, :low))
  spell_id = scene.book(display(1))
  scene.conservator.send(uploading(scene.cloth))
  of_work = ["", "/reserve", "/spell"].map(end => "/works/{scene.cloth}{end}")
  of_work
    + ["/viewings/{viewing_id}", "/spells/{spell_id}", "/calendar?day=2027-03-10"]
    + ["/", "/calendar", "/viewings", "/register", "/people", "/account", "/new-work"]
}

test "no screen names a work without its number, for anyone" {
  play(() => {
    scene = set_scene()
    tab = each(scene.rita, scene.osaro, scene.conservator).open_tab("/")
    unnumbered = addresses(scene).filter(address => {
      tab.visit(address)
      not gives_number(tab.screen()) or not gives_number(tab.title())
    })

    expect unnumbered == []
  })
}

test "nor does a question or a refusal" {
  play(() => {
    scene = set_scene()
    tab = scene.conservator.open_tab("/works/{scene.cloth}")
    tab.click("Manage")
    tab.click("Remove from the catalogue")
    expect tab.has_text(css("dialog"), "Court cloth (BC-1)")
    expect scene.add_work(Details { title: "Fan", number: "BC-1" }) fails e
      and e.message.contains("Court cloth (BC-1)")
  })
}

test "nor does a mail, however the viewing was cancelled" {
  play(() => {
    scene = set_scene()
    ritas = scene.rita.send(scene.reserving("2027-03-10", 60, :low))
    _ = scene.osaro.send(scene.reserving("2027-03-09", 60, :low))
    since = checkpoint()
    match each(0..3) {
      0 => scene.conservator.send(scene.cancelling(ritas))
      1 => _ = scene.book(display(1))
      else => scene.conservator.send(giving_role(scene.conservator, "osaro", :researcher))
    }

    wait(30s)
    expect since.outgoing_calls("MAIL") is [mail] and mail.body.contains("Court cloth (BC-1)")
  })
}

test "the register and the warnings have room for a long name, and for what follows it" {
  play(() => {
    scene = set_scene()
    work_id = scene.add_work(Details { title: "Wide ".repeat(20), number: "8".repeat(30) })
    id = scene.rita.send(scene.reserving("2027-03-10", 60, :low, work: work_id))
    scenarios.set_peer("smtp", :status(550))
    scene.conservator.send(scene.cancelling(id))
    wait(5s)
    tab = scene.conservator.open_tab(each("/", "/register"))
    for width in [360, 900, 1280] {
      tab.resize(width, 800)
      expect tab.count(css("td")) > 0 and not tab.overflows_horizontally(css("td"))
      expect tab.bounding_boxes(css("td")).all(it => it.x + it.width <= F64(width))
    }
  })
}

test "a day's list has room for the whole of the longest title and number" {
  play(() => {
    scene = set_scene()
    (title, number) = (each("W".repeat(100), "Wide ".repeat(20)), "8".repeat(30))
    ids = [number, number[1..]].map(it => scene.add_work(Details { title, number: it }))
    _ = scene.rita.send(scene.reserving("2027-03-10", 60, :low, work: ids[0]))
    _ = scene.book(display(), work: ids[1])
    tab = scene.conservator.open_tab("/calendar?day=2027-03-10")
    expect tab.texts(css(".list strong")).map(it => it.contains(number[1..])) == [true, true]
    for width in [360, 1280] {
      tab.resize(width, 800)
      expect not tab.overflows_horizontally(css("html, .list, .list div, .list strong"))
    }
  })
}
