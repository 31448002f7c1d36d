import tasks
import server/scenarios { wait }
import ./main { play }
import ./people { invited }
import ./scene { set_scene }
import ./viewings

with scenarios

test "cancelling frees the light and the time, and is kept in the history" {
  play(() => {
    scene = set_scene()
    id = scene.rita.send(scene.reserving("2027-03-02", 180, :medium))
    (canceller, name) = if each(true, false) {
      (scene.rita, "rita")
    } else {
      (scene.conservator, "Conservator")
    }

    canceller.send(Server.amending.cancel(id, "No flight"))
    expect scene.ledger().taken() == 0
    history = scene.rita.send(Server.viewings.one(id)).history
    expect history.map(it => "{it.by}: {it.reason}") == ["{name}: No flight"]

    (ann, _) = invited("ann")
    expect ann.send(Server.viewings.of_work(scene.cloth)).is_empty()
    _ = ann.send(scene.reserving("2027-03-02", 180, :medium))
  })
}

test "two people who cancel at once give the light back once" {
  play(() => {
    scene = set_scene()
    _ = scene.rita.send(scene.reserving("2027-03-03", 60, :medium))
    cancelling =
      Server.amending.cancel(scene.rita.send(scene.reserving("2027-03-02", 60, :low)), "")
    both = [scene.rita, scene.conservator]
    simulate(only: [], () => {
      replies = tasks.map_index(2, i => both[i].post_call(cancelling))
      expect replies.count(reply => reply.contains("has already been cancelled")) == 1
      expect scene.ledger().research == 100 * 60
    })
  })
}

test "nobody else can cancel a viewing, and another researcher can't even open it" {
  play(() => {
    (scene, (ann, _)) = (set_scene(), invited("ann"))
    id = scene.rita.send(scene.reserving("2027-03-02", 60, :low))
    expect ann.send(Server.viewings.one(id)) fails e and e.kind is :not_found
    expect ann.send(Server.amending.cancel(id, "")) fails e and e.kind is :not_found
    expect not scene.osaro.send(Server.viewings.one(id)).may_cancel
    expect scene.osaro.send(Server.amending.cancel(id, "")) fails e
      and e.message == "Only its holder or a conservator can cancel a viewing."
  })
}

test "a viewing that has begun can't be cancelled to get its light back" {
  play(() => {
    scene = set_scene()
    id = scene.rita.send(scene.reserving("2027-03-01", 60, :low))
    wait(each(1h, 3h))
    for person in [scene.rita, scene.conservator] {
      expect person.send(Server.amending.cancel(id, "")) fails e and e.message.contains("has begun")
    }

    expect scene.ledger().research == 50 * 60
  })
}
