import codec
import test_tabs { BrowserTab, css }
import server/scenarios { anonymous }
import ./account { joined }
import ./main { play }
import ./people { invited }
import ./pictures { chunk, located_exif, Order, phones_jpeg, png_with }
import ./scene { Scene, set_scene }
import ./works

// A PNG of one pixel.
const png: List<u8> = codec.from_base64(
  "iVBORw0KGgoAAAANSUhEUgAAAAEAAAABCAYAAAAfFcSJAAAADUlEQVR42mP8z8BQDwAEhQGAhKmMIQAAAABJRU5ErkJggg=="
) else never

pub fn uploading(work_id: Str, bytes: [u8] = png, over: Text? = none) -> calls.ExportCall<()> {
  Server.photos.set(Seen.of(ShownPhoto { work_id, photo_id: over }), calls.Upload {
    client_file_name: "a.png",
    client_content_type: "image/png",
    bytes,
  })
}

pub fn choose_photograph(tab: BrowserTab) {
  tab.add_file("a.png", "image/png", png)
  tab.type(css("input[type=file]"), "a.png")
}

test "only a conservator sets a photograph, and only people with a role see it" with scenarios {
  play(() => {
    scene = set_scene()
    expect scene.osaro.send(uploading(scene.cloth)) fails e and e.kind is :forbidden
    expect scene.conservator.send(uploading(scene.cloth, "<script>")) fails e
      and e.message.starts_with("Choose a JPEG")
    scene.conservator.send(uploading(scene.cloth))
    seen = Seen.of(ShownPhoto { work_id: scene.cloth, photo_id: scene.work().photo_id })
    expect scene.osaro.send(Server.photos.remove(seen)) fails e and e.kind is :forbidden
    askers = [scene.rita, joined("mal"), anonymous()]
    expect askers.map(asker => asker.get("/photos/{scene.cloth}").status()) == [200, 403, 401]
  })
}

test "a photograph takes the pattern's place until it's removed" with scenarios, test_tabs {
  play(() => {
    scene = set_scene()
    tab = scene.conservator.open_tab("/works/{scene.cloth}")
    choose_photograph(tab)
    expect tab.count(css("img.picture")) == 1
    tab.click("Remove photograph")
    tab.click("Remove")
    expect tab.count(css("img.picture")) == 0
  })
}

test "a photograph that another conservator has just put in isn't removed unseen"
    with scenarios, test_tabs {
  play(() => {
    (scene, (bo, _)) = (set_scene(), invited("bo", :conservator))
    bo.send(uploading(scene.cloth))
    tab = scene.conservator.open_tab("/works/{scene.cloth}")
    tab.click("Remove photograph")
    bo.send(uploading(scene.cloth, over: scene.work().photo_id))
    scenarios.wait(5s)
    tab.click("Remove")
    expect bo.send(Server.works.one(scene.cloth)).photo_id is not none
  })
}

test "a conservator can replace their own photograph once it has been sent"
    with scenarios, test_tabs {
  play(() => {
    scene = set_scene()
    tab = scene.conservator.open_tab("/works/{scene.cloth}")
    for button in ["Add a photograph, up to 3 MB", "Replace photograph"] {
      earlier = scene.work().photo_id
      tab.set_network(:late_request(5s))
      choose_photograph(tab)
      expect tab.is_disabled(button)
      scenarios.wait(1m)
      expect scene.work().photo_id != earlier
    }
  })
}

// ## Locations

// Uploads a photograph of the cloth, and returns what a researcher then fetches.
fn fetched_after(scene: Scene, file: [u8]) -> List<u8> {
  scene.conservator.send(uploading(scene.cloth, file, over: scene.work().photo_id))
  scene.rita.get("/photos/{scene.cloth}").bytes()
}

test "a researcher doesn't get the position that a photograph came with" with scenarios {
  play(() => {
    file = each(phones_jpeg(), png_with(chunk("eXIf", located_exif(:little, 1))))
    fetched = fetched_after(set_scene(), file)
    expect not fetched.contains(Order.little.position()) and not fetched.contains("6,20.0N")
  })
}
