// What one person can put on everyone else's screens. Viewings are never erased, so it would stay.
import calls { Seen }
import server/scenarios
import ./amending
import ./main { play }
import ./scene { set_scene }
import ./viewings

test "reserving and cancelling without end doesn't bury the conservator's calendar" with scenarios {
  set_time_limit(20m)
  play(() => {
    scene = set_scene()
    reserving = scene.reserving("2027-03-02", 15, :dim, "x".repeat(500))
    for _ in 0..10_000 {
      scene.rita.send(Server.amending.cancel(scene.rita.send(reserving), Seen.of(0), ""))
    }

    expect scene.rita.send(reserving) fails e and e.kind is :invalid
    _ = scene.osaro.send(reserving)

    calendar = Server.viewings.around(none, :month)
    expect scene.conservator.send(calendar).viewings.size == 10_001
    expect scene.conservator.post_call(calendar).body.size < 3_000_000
  })
}
