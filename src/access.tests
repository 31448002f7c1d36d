import calls { Edit, Seen }
import server/access_test { Customer }
import server/scenarios { TestClient, anonymous, wait }
import server/two_worlds
import ../share/catalogue { Details }
import ../share/light { Exposure }
import ../share/spell_terms { SpellKind }
import ./amending
import ./booking
import ./main { play }
import ./overruns
import ./people
import ./roles { Role }
import ./samples
import ./scene { cloth_allowance, display, set_scene, slot_at, spell, uploading }
import ./scene_people { invited, joined, signed_in }
import ./spell_booking
import ./spells
import ./works { NewWork }

// This finds each export by itself, and fails if one researcher can see or change what's another's,
// or if anyone can use what's only for a conservator.
test "each route keeps users apart" with scenarios {
  set_time_limit(5m)
  access_test.run(play, set_up_users, [
    :shared("/_calls/account/join"),
    :shared("/_calls/reset/*"),
    :shared("/_calls/works/list"),
    :shared("/_calls/works/one"),
    :shared("/photos/*"),

    // Everyone sees when a work is out. The tests below check that these don't say for whom.
    :shared("/_calls/viewings/around"),
    :shared("/_calls/viewings/of_work"),
    :shared("/_calls/spells/in_month"),
    :shared("/_calls/spells/of_work"),
    :shared_input("/_calls/booking/plan", "work_id"),
    :shared_input("/_calls/booking/reserve", "work_id"),
  ])
}

// The test above lets a `:shared` route send anything. This one plays a scene twice, changing only
// a secret, and fails if any route then sends an outsider something different.
test "only a conservator can tell what a member's email address is" with scenarios {
  set_time_limit(5m)
  two_worlds.run(play, worlds => {
    scene = set_scene()
    admin = scene.conservator
    _ = worlds.secretly_either(
      owner: admin,
      outsiders: [scene.rita, scene.osaro, anonymous()],
      () => admin.post_call(Server.people.invite("Ann", "ann@example.com", :researcher)),
      () => admin.post_call(Server.people.invite("Ann", "amy@example.com", :researcher)),
    )
    _ = scene.rita.send(scene.reserving("2027-03-02", 60, :low))
    _ = scene.osaro.send(scene.reserving("2027-03-03", 60, :low))
    for outsider in [scene.rita, scene.osaro] { try_conservators_calls(outsider, scene.cloth) }
  })
}

test "a researcher can't tell who else has asked for a work, or why" with scenarios {
  set_time_limit(5m)
  role: Role = each(:researcher, :custodian)
  two_worlds.run(play, worlds => {
    (scene, (ann, _), (bo, _)) = (set_scene(), invited("ann", role), invited("bo", role))
    _ = worlds.secretly_either(
      owner: scene.conservator,
      outsiders: [scene.rita, anonymous()],
      () => ann.post_call(scene.reserving("2027-03-02", 60, :low, "Dyes")),
      () => bo.post_call(scene.reserving("2027-03-02", 60, :low, "Weave")),
    )
    expect scene.rita.send(scene.reserving("2027-03-02", 60, :low)) fails _
    _ = scene.rita.send(scene.reserving("2027-03-03", 60, :low))
    try_conservators_calls(scene.rita, scene.cloth)
  })
}

test "a researcher can't tell which viewing has closed a year, its figures or why" with scenarios {
  set_time_limit(5m)
  two_worlds.run(play, worlds => {
    (scene, (ann, _)) = (set_scene(), invited("ann"))
    ids = [11, 12].map(hour => ann.send(scene.reserving("2027-03-01", 60, :low, hour: hour)))

    wait(3h)
    admin = scene.conservator
    (one, other) =
      (scene.reporting(ids[0], 120, 200, "Left on"), scene.reporting(ids[1], 90, 300, "Turned up"))
    _ = worlds.secretly_either(
      owner: admin,
      outsiders: [scene.rita, anonymous()],
      () => admin.post_call(one),
      () => admin.post_call(other),
    )
    expect scene.rita.send(scene.reserving("2027-03-02", 60, :low)) fails _
    try_conservators_calls(scene.rita, scene.cloth, ids[0])
  })
}

test "a researcher can't tell a spell's note, or who booked it" with scenarios {
  set_time_limit(5m)
  two_worlds.run(play, worlds => {
    (scene, (bo, _)) = (set_scene(), invited("bo", :conservator))
    (one, other) =
      (scene.booking(display(1), "For the palace"), scene.booking(display(1), "On loan"))
    _ = worlds.secretly_either(
      owner: scene.osaro,
      outsiders: [scene.rita, anonymous()],
      () => scene.conservator.post_call(one),
      () => bo.post_call(other),
    )
    expect scene.rita.send(scene.reserving("2027-03-10", 60, :low)) fails _
    try_conservators_calls(scene.rita, scene.cloth)
  })
}

test "a researcher can't tell which spell has closed a year, its figures or why" with scenarios {
  set_time_limit(5m)
  two_worlds.run(play, worlds => {
    var scene = set_scene()
    ids = ["2027-03-01", "2027-03-02"].map(day => scene.book(spell(day, day, 60, 10)))
    scene.skip_to("2027-03-03")
    admin = copy scene.conservator
    (one, other) = (
      scene.reporting_spell(ids[0], 600, 50, "Left on"),
      scene.reporting_spell(ids[1], 60, 900, "Turned up"),
    )
    _ = worlds.secretly_either(
      owner: admin,
      outsiders: [scene.rita, anonymous()],
      () => admin.post_call(one),
      () => admin.post_call(other),
    )
    expect scene.rita.send(scene.reserving("2027-03-10", 60, :low)) fails _
    expect scene.rita.send(Server.spells.one(ids[0])) fails _
    try_conservators_calls(scene.rita, scene.cloth)
  })
}

// two_worlds can't make up these calls by itself.
fn try_conservators_calls(outsider: TestClient, work_id: Str, viewing_id: Str = "none") {
  change = Edit.of(Exposure { minutes: 60, lux: 50 }, Exposure { minutes: 0, lux: 50 })
  expect outsider.send(Server.amending.correct(viewing_id, Seen.of(none), change, "No")) fails e
    and e.kind is :forbidden
  expect outsider.send(Server.overruns.withdraw(viewing_id, Seen.of(none), "No")) fails e
    and e.kind is :forbidden
  expect outsider.send(
    Server.spell_booking.book(work_id, display(), Seen.of([]), Seen.of(0), "")
  ) fails e and e.kind is :forbidden
  expect outsider.send(uploading(work_id)) fails e and e.kind is :forbidden
  expect outsider.send(Server.samples.load()) fails e and e.kind is :forbidden
}

// What a role may use follows `except`, so that a route that's added later is refused too.
const not_for_newcomers =
  "/_calls/* except /_calls/account/* /_calls/reset/* /_calls/session /_calls/sign_out"

// This is called for each of two researchers, on one server.
fn set_up_users(name: Str) -> Customer {
  ((researcher, _), conservator) = (invited(name), signed_in("admin"))
  (signed_out, newcomer) = (joined("old-{name}"), joined("new-{name}"))
  expect signed_out.post("/_calls/sign_out", "").status() == 204
  (leaver, leaver_id) = invited("left-{name}", :conservator)
  work = NewWork {
    details: Details { title: "Cloth", number: "{name.size}" },
    allowance: cloth_allowance,
  }

  work_id = conservator.send(Server.works.add(work))
  conservator.send(uploading(work_id))
  _ = researcher.send(
    Server.booking.reserve(work_id, slot_at("2027-03-09", 11, 60), :low, "{name}'s book")
  )
  for kind in SpellKind.all {
    day = "2027-04-1{Int(kind)}"
    terms = spell(day, day, 60, 1, kind)
    _ = conservator.send(
      Server.spell_booking.book(work_id, terms, Seen.of([]), Seen.of(0), "On loan")
    )
  }

  Customer {
    people: [researcher],
    staff: [copy conservator],
    staff_only: [
      "/_calls/amending/correct",
      "/_calls/notices/*",
      "/_calls/overruns/*",
      "/_calls/people/*",
      "/_calls/photos/*",
      "/_calls/samples/load",
      "/_calls/spell_amending/*",
      "/_calls/spell_booking/*",
      "/_calls/spells/one",
      "/_calls/spells/reported",
      "/_calls/works/* except /_calls/works/list /_calls/works/one",
    ],
    refused: [(signed_out, "/_calls/account/me"), (newcomer, not_for_newcomers)],
    leavers: [(leaver, conservator.new_call(Server.people.set_disabled(leaver_id, true)))],
  }
}
