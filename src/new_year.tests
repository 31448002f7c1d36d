// Screens that are left open over New Year.
import test_tabs { css }
import server/scenarios { kill, start, wait }
import ./account { signed_in }
import ./main { play }
import ./scene { Scene, set_scene }

with scenarios, test_tabs

// Skips to 23:58 on December 31st in Benin City. The sessions have ended by then.
fn on_new_years_eve(scene: Scene) -> Scene {
  kill()
  wait(24h * 305 + 13h + 58m)
  start([])
  Scene {
    ..scene,
    conservator: signed_in("admin"),
    rita: signed_in("rita"),
    osaro: signed_in("osaro"),
  }
}

test "a work that nobody viewed last year goes on to show this year's light" {
  play(() => {
    scene = on_new_years_eve(set_scene())
    _ = scene.rita.send(scene.reserving("2028-01-04", 60, :low))
    tab = scene.conservator.open_tab("/works/{scene.cloth}")
    expect tab.texts(css(".portions dd")) == ["200 of 200 left", "300 of 300 left"]
    wait(3m)
    expect tab.texts(css(".portions dd")) == ["200 of 200 left", "250 of 300 left"]
  })
}
