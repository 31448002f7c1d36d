// Screens that are left open over New Year.
import test_tabs { css }
import server/scenarios { wait }
import ./main { play }
import ./scene { set_scene }

with scenarios, test_tabs

// From 10:00, this leaves two minutes of the day.
const to_last_minutes = 13h + 58m

test "a work that nobody viewed last year goes on to show this year's light" {
  play(() => {
    var scene = set_scene()
    scene.skip_to("2027-12-31", more: to_last_minutes)
    _ = scene.rita.send(scene.reserving("2028-01-04", 60, :low))
    tab = scene.conservator.open_tab("/works/{scene.cloth}")
    expect tab.texts(css(".portions dd")) == ["200 of 200 left", "300 of 300 left"]
    wait(3m)
    expect tab.texts(css(".portions dd")) == ["200 of 200 left", "250 of 300 left"]
  })
}

test "each screen that's left open has the same headings and controls as a new one" {
  set_time_limit(5m)
  play(() => {
    var scene = set_scene()
    if each(false, true) {
      _ = scene.osaro.send(scene.reserving("2027-03-02", 60, :low))
    }

    scene.skip_to("2027-12-31", more: to_last_minutes)
    id = scene.osaro.send(scene.reserving("2028-01-04", 60, :low))
    path: Text = each(
      "/",
      "/calendar",
      "/register",
      "/viewings",
      "/viewings/{id}",
      "/works/{scene.cloth}",
      "/works/{scene.cloth}/reserve",
    )

    (left_open, outline) = (scene.osaro.open_tab(path), css("h1, h2, a, button"))
    wait(3m)
    expect left_open.texts(outline) == scene.osaro.open_tab(path).texts(outline)
  })
}
