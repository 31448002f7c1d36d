import codec
import test_tabs { css }
import server/scenarios { anonymous }
import ./main { play }
import ./pictures {
  bare_exif, chunk, exif_segment, jpeg_with, located_exif, located_xmp, Order, phones_jpeg,
  png_with, segment, xmp_segment,
}
import ./scene { Scene, set_scene, uploading }
import ./scene_page { choose_photograph }
import ./scene_people { invited, joined }
import ./works

test "only a conservator sets a photograph, and only people with a role see it" with scenarios {
  play(() => {
    scene = set_scene()
    expect scene.osaro.send(uploading(scene.cloth)) fails e and e.kind is :forbidden
    expect scene.conservator.send(uploading(scene.cloth, "<script>")) fails e
      and e.message.starts_with("Choose a JPEG")
    scene.conservator.send(uploading(scene.cloth))
    seen = Seen.of(ShownPhoto { work_id: scene.cloth, photo_id: scene.work().photo_id })
    expect scene.osaro.send(Server.photos.remove(seen)) fails e and e.kind is :forbidden
    askers = [scene.rita, joined("mal"), anonymous()]
    expect askers.map(asker => asker.get("/photos/{scene.cloth}").status()) == [200, 403, 401]
  })
}

test "a photograph takes the pattern's place until it's removed" with scenarios, test_tabs {
  play(() => {
    scene = set_scene()
    tab = scene.conservator.open_tab("/works/{scene.cloth}")
    choose_photograph(tab)
    expect tab.count(css("img.picture")) == 1
    tab.click("Remove photograph")
    tab.click("Remove")
    expect tab.count(css("img.picture")) == 0
  })
}

test "a photograph that another conservator has just put in isn't removed unseen"
    with scenarios, test_tabs {
  play(() => {
    (scene, (bo, _)) = (set_scene(), invited("bo", :conservator))
    bo.send(uploading(scene.cloth))
    tab = scene.conservator.open_tab("/works/{scene.cloth}")
    tab.click("Remove photograph")
    bo.send(uploading(scene.cloth, over: scene.work().photo_id))
    scenarios.wait(5s)
    tab.click("Remove")
    expect bo.send(Server.works.one(scene.cloth)).photo_id is not none
  })
}

test "a conservator can replace their own photograph once it has been sent"
    with scenarios, test_tabs {
  play(() => {
    scene = set_scene()
    tab = scene.conservator.open_tab("/works/{scene.cloth}")
    for button in ["Add a photograph, up to 3 MB", "Replace photograph"] {
      earlier = scene.work().photo_id
      tab.set_network(:late_request(5s))
      choose_photograph(tab)
      expect tab.is_disabled(button)
      scenarios.wait(1m)
      expect scene.work().photo_id != earlier
    }
  })
}

// ## Locations

// Uploads a photograph of the cloth, and returns what a researcher then fetches.
fn fetched_after(scene: Scene, file: [u8]) -> List<u8> {
  scene.conservator.send(uploading(scene.cloth, file, over: scene.work().photo_id))
  scene.rita.get("/photos/{scene.cloth}").bytes()
}

test "a researcher doesn't get the position that a photograph came with" with scenarios {
  play(() => {
    file = each(phones_jpeg(), png_with(chunk("eXIf", located_exif(:little, 1))))
    fetched = fetched_after(set_scene(), file)
    expect not fetched.contains(Order.little.position()) and not fetched.contains("6,20.0N")
  })
}

test "a photograph stays upright, whatever byte ends its Exif's label" with scenarios {
  play(() => {
    label_end = each("00ff", "0001", "0000")
    exif = "ffe1002245786966{label_end}49492a0008000000010012010300010000000600000000000000"
    file = jpeg_with(codec.from_hex(exif) else never)
    expect fetched_after(set_scene(), file) == jpeg_with(exif_segment(bare_exif(6)))
  })
}

test "a file that can't be cleaned is refused, and the work keeps its photograph" with scenarios {
  play(() => {
    scene = set_scene()
    earlier = fetched_after(scene, phones_jpeg())
    expect earlier == jpeg_with(exif_segment(bare_exif(6)))
    (file, words) = each(
      (phones_jpeg()[..80].list(), "This picture is cut off"),
      (concat(["GIF89a", located_xmp]), "Choose a JPEG or PNG picture."),
      (concat(["RIFF\0\0\0\0WEBPVP8X", located_xmp]), "Choose a JPEG or PNG picture."),
    )
    expect fetched_after(scene, file) fails e and e.message.starts_with(words)
    expect scene.rita.get("/photos/{scene.cloth}").bytes() == earlier
  })
}

type Format = jpeg | png
type Turn = Int where 1 <= it <= 8
type Application = u8 where it <= 15

// What a file can have beside its pixels.
type Extra =
  | exif(Order, Turn, padding: u8)
  | xmp
  | text
  | makers_own(Application)
  | thumbnail
  | colours

// Returns it as it's uploaded, and then all of it that affects how the picture looks.
fn Extra.written(self, format: Format) -> (List<u8>, List<u8>) {
  jfif: List<u8> = concat(["JFIF\0", [1, 1, 0, 0, 1, 0, 1]])
  profile = segment(0xe2, concat(["ICC_PROFILE\0", [1, 1], "colours"]))
    + segment(0xee, concat(["Adobe", [0, 100, 0, 0, 0, 0, 0]]))
  gamma = chunk("gAMA", [0, 0, 0xb1, 0x8f]) + chunk("iCCP", "colours") + chunk("tRNS", [0, 0])
  match (self, format) {
    (:exif(order, turn, padding), :jpeg) =>
      (exif_segment(located_exif(order, turn), padding), exif_segment(bare_exif(turn)))
    (:exif(order, turn, _), :png) =>
      (chunk("eXIf", located_exif(order, turn)), chunk("eXIf", bare_exif(turn)))
    (:xmp, :jpeg) => (xmp_segment(), [])
    (:xmp, :png) => (chunk("iTXt", "XML:com.adobe.xmp\0\0\0\0\0{located_xmp}"), [])
    (:text, :jpeg) => (segment(0xfe, located_xmp), [])
    (:text, :png) => (chunk("tEXt", "Place\06,20.0N") + chunk("zTXt", "Raw profile type exif"), [])
    (:makers_own(number), :jpeg) => (segment(0xe0 + number, phones_jpeg()), [])
    (:makers_own(_), :png) => (chunk("prVt", phones_jpeg()), [])
    (:thumbnail, :jpeg) =>
      (segment(0xe0, concat([jfif, [1, 1], phones_jpeg()])), segment(0xe0, concat([jfif, [0, 0]])))
    (:thumbnail, :png) => ([], [])
    (:colours, :jpeg) => (profile, profile)
    (:colours, :png) => (gamma, gamma)
  }
}

// The first `early` extras come before the pixels. A phone may put a second picture after the end.
data Picture { format: Format, extras: List<Extra>, early: u8, has_second: Bool }

// Returns the file that's uploaded, and the one that people should get.
fn Picture.files(self) -> (List<u8>, List<u8>) {
  var parts = @extras.map(extra => extra.written(@format))

  // Only a file's first Exif says which way is up.
  for i, extra in @extras {
    if extra is :exif(_, _, _) and @extras[..i].any(it => it is :exif(_, _, _)) { parts[i].1 = [] }
  }

  second = if @has_second { phones_jpeg() } else { [] }
  (@file_of(parts.map(part => part.0)) + second, @file_of(parts.map(part => part.1)))
}

fn Picture.file_of(self, parts: [List<u8>]) -> List<u8> {
  split = Int(@early) % (parts.size + 1)
  (early, late) = (parts[..split].flat_map(it => it), parts[split..].flat_map(it => it))
  if @format is :jpeg { jpeg_with(early, late) } else { png_with(early, late) }
}

test "people get a photograph's pixels, colours and orientation, and nothing else" (
  pictures: List<Picture>,
) with scenarios {
  set_time_limit(5m)
  play(() => {
    scene = set_scene()
    for picture in pictures {
      (uploaded, expected) = picture.files()
      expect fetched_after(scene, uploaded) == expected
    }
  })
}
