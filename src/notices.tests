import test_tabs
import server/scenarios { checkpoint, last_as_reply, wait }
import ./main { play }
import ./scene { set_scene }

test "a holder is mailed when a conservator cancels, and not when they do" with scenarios {
  play(() => {
    scene = set_scene()
    own = scene.rita.send(scene.reserving("2027-03-02", 60, :low))
    id = scene.rita.send(scene.reserving("2027-03-03", 60, :low))
    since = checkpoint()
    scene.rita.send(scene.cancelling(own))
    scene.conservator.send(scene.cancelling(id, "A seam has opened"))
    wait(30s)
    sent = since.outgoing_calls("MAIL rita@example.com")
    expect sent.size == 1
    expect last_as_reply(sent).body.lines() == [
      "A conservator has cancelled your viewing of “Court cloth (BC-1)” on 2027-03-03 at 11:00.",
      "",
      "https://app.example/viewings/{id}",
    ]
  })
}

test "the mail still comes after an outage of the relay, and a restart" with scenarios {
  play(() => {
    scene = set_scene()
    id = scene.rita.send(scene.reserving("2027-03-03", 60, :low))
    scenarios.set_peer("smtp", :down)
    scene.conservator.send(scene.cancelling(id))
    wait(1h)
    scenarios.kill()
    since = checkpoint()
    scenarios.set_peer("smtp", :ok)
    scenarios.start([])
    wait(15m)
    expect since.outgoing_calls("MAIL rita@example.com").size == 1
  })
}

// ## When the mail doesn't go

test "conservators are warned of a cancelling whose mail is lost in a long outage"
    with scenarios, test_tabs {
  play(() => {
    scene = set_scene()
    id = scene.rita.send(scene.reserving("2027-04-03", 60, :low))
    scenarios.set_peer("smtp", :down)
    scene.conservator.send(scene.cancelling(id))
    wait(5 * 24h)
    expect scene.conservator.open_tab("/").is_visible("rita@example.com")
  })
}
