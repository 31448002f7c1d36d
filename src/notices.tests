import calls { Edit }
import tasks
import test_tabs { BrowserTab, css }
import server/scenarios { anonymous, checkpoint, last_as_reply, wait }
import ../share/catalogue { Details }
import ./main { play }
import ./scene { cloth_details, dark, Scene, set_scene }
import ./scene_people { giving_role, invited }
import ./works

test "a holder is mailed when a conservator cancels, and not when they do" with scenarios {
  play(() => {
    scene = set_scene()
    own = scene.rita.send(scene.reserving("2027-03-02", 60, :low))
    id = scene.rita.send(scene.reserving("2027-03-03", 60, :low))
    since = checkpoint()
    scene.rita.send(scene.cancelling(own))
    scene.conservator.send(scene.cancelling(id, "A seam has opened"))
    wait(30s)
    sent = since.outgoing_calls("MAIL rita@example.com")
    expect sent.size == 1
    expect last_as_reply(sent).body.lines() == [
      "A conservator has cancelled your viewing of “Court cloth (BC-1)” on 2027-03-03 at 11:00.",
      "",
      "https://app.example/viewings/{id}",
    ]
  })
}

test "the mail still comes after an outage of the relay, and a restart" with scenarios {
  play(() => {
    scene = set_scene()
    id = scene.rita.send(scene.reserving("2027-03-03", 60, :low))
    scenarios.set_peer("smtp", :down)
    scene.conservator.send(scene.cancelling(id))
    wait(1h)
    scenarios.kill()
    since = checkpoint()
    scenarios.set_peer("smtp", :ok)
    scenarios.start([])
    wait(15m)
    expect since.outgoing_calls("MAIL rita@example.com").size == 1
  })
}

// ## When the mail doesn't go

test "conservators are warned of a cancelling whose mail is lost in a long outage"
    with scenarios, test_tabs {
  play(() => {
    scene = set_scene()
    id = scene.rita.send(scene.reserving("2027-04-03", 60, :low))
    scenarios.set_peer("smtp", :down)
    scene.conservator.send(scene.cancelling(id))
    wait(5 * 24h)
    expect scene.conservator.open_tab("/").is_visible("rita@example.com")
  })
}

fn warnings_on(tab: BrowserTab) -> List<Text> { tab.texts(css(".untold td:not(:last-child)")) }

fn warned_ids(scene: Scene) -> List<Text> {
  scene.conservator.send(Server.notices.warnings()).map(it => it.id)
}

// Ends an outage, and returns each mail that Rita then gets.
fn mail_once_relay_is_back() -> List<Text> {
  since = checkpoint()
  scenarios.set_peer("smtp", :ok)
  wait(15m)
  since.outgoing_calls("MAIL rita@example.com").map(it => Text(it.body))
}

test "every conservator, and nobody else, is warned after an hour, until one has told the holder"
    with scenarios, test_tabs {
  play(() => {
    (scene, (bo, _)) = (set_scene(), invited("bo", :conservator))
    id = scene.rita.send(scene.reserving("2027-04-03", 60, :low))
    scenarios.set_peer("smtp", :down)
    scene.conservator.send(scene.cancelling(id))
    wait(59m)
    tabs = [scene.conservator.open_tab("/"), bo.open_tab("/")]
    expect tabs.all(tab => tab.count(css(".untold")) == 0)
    wait(70s)
    ritas: List<Text> = ["rita", "rita@example.com", "Court cloth (BC-1)", "3 April 2027 at 11:00"]
    for tab in tabs {
      expect warnings_on(tab) == ritas
      tab.close()
    }

    for other in [scene.osaro, scene.rita] {
      tab = other.open_tab("/")
      expect tab.count(css(".untold")) == 0 and not tab.received_text().contains("@example.com")
      tab.close()
      expect other.send(Server.notices.warnings()) fails e and e.kind is :forbidden
      expect other.send(Server.notices.mark_told(id)) fails e and e.kind is :forbidden
    }

    expect anonymous().send(Server.notices.warnings()) fails e and e.kind is :signed_out
    scenarios.kill()
    scenarios.start([])
    expect warned_ids(scene) == [id]
    wait(5 * 24h)
    (adas, bos) = (scene.conservator.open_tab("/"), bo.open_tab("/"))
    expect warnings_on(adas) == ritas and warnings_on(bos) == ritas
    bos.click("I've told them")
    wait(5s)
    expect [adas, bos].all(tab => tab.count(css(".untold")) == 0)
    expect scene.opened(id).history.map(it => it.event) == [:cancelled]
  })
}

test "a spell's warnings are soonest first, and end when their mails are sent" with scenarios {
  play(() => {
    scene = set_scene()
    ids = ["12", "10"].map(day => scene.rita.send(scene.reserving("2027-03-{day}", 60, :low)))
    scenarios.set_peer("smtp", :down)
    _ = scene.book(dark("2027-03-10", "2027-03-19"))
    wait(2h)
    expect warned_ids(scene) == ids.reversed()
    expect mail_once_relay_is_back().size == 2 and warned_ids(scene) == []
  })
}

test "a refused address warns at once, until the viewing would have begun" with scenarios {
  play(() => {
    scene = set_scene()
    id = scene.osaro.send(scene.reserving("2027-03-03", 60, :low))
    scenarios.set_peer("smtp", :status(550))
    scene.conservator.send(giving_role(scene.conservator, "osaro", :researcher))
    wait(5s)
    expect warned_ids(scene) == [id]
    wait(48h + 59m)
    expect warned_ids(scene) == [id]
    wait(1m)
    expect warned_ids(scene) == []
  })
}

test "a mail that's only put off, or has no settings, warns after the hour" with scenarios {
  play(() => {
    scene = set_scene()
    id = scene.rita.send(scene.reserving("2027-03-03", 60, :low))
    match each(0..4) {
      0 => scenarios.set_peer("smtp", :status(each(450, 500)))
      1 => scenarios.set_peer("smtp", :stall)
      2 => scenarios.start(["MAIL_FROM="])
      else => scenarios.start(["SITE_URL="])
    }

    scene.conservator.send(scene.cancelling(id))
    wait(59m)
    expect warned_ids(scene) == []
    wait(1m)
    expect warned_ids(scene) == [id]
  })
}

test "a warning doesn't come back if its mail is refused after the holder was told" with scenarios {
  play(() => {
    (scene, (bo, _)) = (set_scene(), invited("bo", :conservator))
    id = scene.rita.send(scene.reserving("2027-03-03", 60, :low))
    scenarios.set_peer("smtp", :down)
    scene.conservator.send(scene.cancelling(id))
    wait(1h)
    _ = tasks.map_index(2, i => [scene.conservator, bo][i].send(Server.notices.mark_told(id)))
    since = checkpoint()
    scenarios.set_peer("smtp", :status(550))
    wait(15m)
    expect since.was_logged("gave up on") and warned_ids(scene) == []
  })
}

test "a conservator's own viewing is mailed only if their spell cancels it, and is never warned of"
    with scenarios {
  play(() => {
    scene = set_scene()
    ids = ["03", "10"].map(day => scene.rita.send(scene.reserving("2027-03-{day}", 60, :low)))
    scene.conservator.send(giving_role(scene.conservator, "rita", :conservator))
    scenarios.set_peer("smtp", :down)
    scene.rita.send(scene.cancelling(ids[0]))
    _ = scene.rita.send(scene.booking(dark("2027-03-10", "2027-03-10")))
    wait(2h)
    expect warned_ids(scene) == []
    expect mail_once_relay_is_back() is [only] and only.contains("on 2027-03-10 at 11:00")
  })
}

test "a viewing that begins within the hour is never warned of, but its mail still comes"
    with scenarios {
  play(() => {
    scene = set_scene()
    id = scene.rita.send(scene.reserving("2027-03-01", 60, :low))
    wait(30m)
    scenarios.set_peer("smtp", :down)
    scene.conservator.send(scene.cancelling(id))
    expect warned_ids(scene) == []
    for _ in 0..90 {
      wait(1m)
      expect warned_ids(scene) == []
    }

    expect mail_once_relay_is_back().size == 1
  })
}

test "a warning and its mail have the work's present name, and telling the holder doesn't stop it"
    with scenarios, test_tabs {
  play(() => {
    scene = set_scene()
    id = scene.rita.send(scene.reserving("2027-03-03", 60, :low))
    scenarios.set_peer("smtp", :down)
    scene.conservator.send(scene.cancelling(id))
    renaming = Edit.of(cloth_details, Details { title: "Royal cloth", number: "BC-9" })
    _ = scene.conservator.send(Server.works.update(scene.cloth, renaming))
    wait(65m)
    tab = scene.conservator.open_tab("/")
    expect warnings_on(tab)
      == ["rita", "rita@example.com", "Royal cloth (BC-9)", "3 March 2027 at 11:00"]
    tab.click("I've told them")
    expect tab.count(css(".untold")) == 0
    expect mail_once_relay_is_back() is [only] and only.contains("Royal cloth (BC-9)")
  })
}

test "through a crash or a failing disk or relay, a cancelling is either mailed or warned of"
    with scenarios {
  play(() => {
    scene = set_scene()
    id = scene.rita.send(scene.reserving("2027-03-03", 60, :low))
    (cancelling, since) = (scene.cancelling(id), checkpoint())
    is_refused = each(false, true)
    if is_refused { scenarios.set_peer("smtp", :status(550), optional: true) }
    simulate(() => {
      _ = scene.conservator.post_call(cancelling)
      wait(2s)
    })

    wait(2m)
    is_cancelled = scene.opened(id).viewing.stage is :cancelled
    is_mailed = not since.outgoing_calls("MAIL rita@example.com").is_empty()
    expect is_mailed == (is_cancelled and not is_refused)
    expect warned_ids(scene).has(id) == (is_cancelled and is_refused)
  })
}
