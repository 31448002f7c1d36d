// Screens that are left open over New Year.
import test_tabs { css }
import server/scenarios { kill, start, wait }
import ./main { play }
import ./scene { Scene, set_scene }
import ./scene_people { signed_in }

with scenarios, test_tabs

// Skips to 23:58 on December 31st in Benin City. The sessions have ended by then.
fn on_new_years_eve(scene: Scene) -> Scene {
  kill()
  wait(24h * 305 + 13h + 58m)
  start([])
  Scene {
    ..scene,
    conservator: signed_in("admin"),
    rita: signed_in("rita"),
    osaro: signed_in("osaro"),
  }
}

test "a work that nobody viewed last year goes on to show this year's light" {
  play(() => {
    scene = on_new_years_eve(set_scene())
    _ = scene.rita.send(scene.reserving("2028-01-04", 60, :low))
    tab = scene.conservator.open_tab("/works/{scene.cloth}")
    expect tab.texts(css(".portions dd")) == ["200 of 200 left", "300 of 300 left"]
    wait(3m)
    expect tab.texts(css(".portions dd")) == ["200 of 200 left", "250 of 300 left"]
  })
}

test "each screen that's left open has the same headings and controls as a new one" {
  set_time_limit(5m)
  play(() => {
    in_march = set_scene()
    if each(false, true) {
      _ = in_march.osaro.send(in_march.reserving("2027-03-02", 60, :low))
    }

    scene = on_new_years_eve(in_march)
    id = scene.osaro.send(scene.reserving("2028-01-04", 60, :low))
    path: Text = each(
      "/",
      "/calendar",
      "/register",
      "/viewings",
      "/viewings/{id}",
      "/works/{scene.cloth}",
      "/works/{scene.cloth}/reserve",
    )

    (left_open, outline) = (scene.osaro.open_tab(path), css("h1, h2, a, button"))
    wait(3m)
    expect left_open.texts(outline) == scene.osaro.open_tab(path).texts(outline)
  })
}
