// Telling apart works that have one title.
import test_tabs { css, role }
import server/scenarios { wait }
import ../share/catalogue { Details }
import ./main { play }
import ./scene { Scene, set_scene, slot_at }
import ./booking
import ./works { NewWork }

with scenarios, test_tabs

fn add_work(scene: Scene, title: Str, number: Str) -> Text {
  details = Details { title, number }
  scene.conservator.send(Server.works.add(NewWork { details, allowance: none }))
}

// Rita and Osaro each have a "Relief plaque" at 11:00 on 3 March.
fn two_plaques() -> Scene {
  (scene, slot) = (set_scene(), slot_at("2027-03-03", 11, 60))
  ids = ["III C 8205", "III C 8206"].map(number => add_work(scene, "Relief plaque", number))
  _ = scene.rita.send(Server.booking.reserve(ids[0], slot, :low, ""))
  _ = scene.osaro.send(Server.booking.reserve(ids[1], slot, :medium, ""))
  scene
}

const plaques: List<Text> = ["Relief plaque (III C 8205)", "Relief plaque (III C 8206)"]

test "the calendar says which of two works with one title to fetch" {
  play(() => {
    tab = two_plaques().conservator.open_tab("/calendar?day=2027-03-03")
    expect tab.texts(css(".viewings strong")) == plaques
  })
}

test "the register keeps their light apart, and finds one by its number" {
  play(() => {
    tab = two_plaques().conservator.open_tab("/register")
    tab.click("Filter by Work")
    expect tab.count(role(:checkbox)) == 2
    for (name, light) in [(plaques[0], 50), (plaques[1], 100)] {
      tab.click(css("label", showing: name))
      expect tab.is_visible("These viewings come to {light} lux-hours.")
      tab.click(css("label", showing: name))
    }

    tab.press("escape")
    tab.type(css("input[type=search]"), "8205")
    wait(1s)
    expect tab.texts(css("tbody td"))
      == ["Mar 3, 2027", "11:00–12:00", plaques[0], "rita", "Research", "Reserved", "50"]
  })
}
