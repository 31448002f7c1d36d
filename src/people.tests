import tasks
import test_tabs { css, open_tab }
import server/scenarios { anonymous, checkpoint, wait }
import ./account
import ./main { play }
import ./people
import ./reset
import ./roles { Role }
import ./scene { set_scene }
import ./scene_people { giving_role, id_of, invited, mailed_code, signed_in }

test "a conservator invites another, demotes them, and disables them" with scenarios, test_tabs {
  play(() => {
    (office, since) = (signed_in("admin").open_tab("/account"), checkpoint())
    office.click("People")
    office.click("Invite someone")
    office.type("Their name", "ann")
    office.type("Their email", "ann@example.com")
    office.type("Their role", "Conservator")
    office.click("Invite")
    anonymous().send(Server.reset.set_password(mailed_code("ann", since), "a-password"))

    ann = signed_in("ann")
    expect ann.send(Server.people.list()).size == 2
    office.click("Change ann@example.com")
    office.click("Make researcher")
    expect ann.send(Server.people.list()) fails e and e.kind is :forbidden
    office.click("Change ann@example.com")
    office.click("Disable")
    expect ann.send(Server.people.list()) fails e and e.kind is :signed_out
  })
}

test "nobody else can invite someone, or give themselves a role" with scenarios {
  play(() => {
    (ann, ann_id) = invited("ann", each(:newcomer, :researcher, :custodian))
    inviting = Server.people.invite("cy", "cy@example.com", :researcher)
    expect ann.send(inviting) fails e and e.kind is :forbidden
    expect ann.send(Server.people.set_role(ann_id, :custodian, Seen.of(0))) fails e
      and e.kind is :forbidden
    expect ann.send(Server.people.count_lost(ann_id, :newcomer)) fails e and e.kind is :forbidden
    expect ann.send(Server.people.set_disabled(ann_id, true)) fails e and e.kind is :forbidden
  })
}

test "a conservator can disable another, even the first, but not themselves" with scenarios {
  play(() => {
    ((ann, ann_id), first) = (invited("ann", :conservator), signed_in("admin"))
    ann.send(Server.people.set_disabled(id_of(ann, "admin"), true))
    expect first.send(Server.people.list()) fails e and e.kind is :signed_out
    expect ann.send(Server.people.set_disabled(ann_id, true)) fails e and e.kind is :forbidden
  })
}

// ## Former custodians

test "someone who was made a custodian by mistake doesn't keep the custodians' portion"
    with scenarios {
  play(() => {
    (scene, (ann, _)) = (set_scene(), invited("ann", :custodian))
    _ = ann.send(scene.reserving("2027-03-08", 120, :medium))
    scene.conservator.send(giving_role(scene.conservator, "ann", :researcher))
    _ = ann.send(scene.reserving("2027-03-09", 180, :medium))
    _ = scene.osaro.send(scene.reserving("2027-03-10", 120, :medium))
  })
}

test "a reservation that's under way as its custodian gets another role is refused" with scenarios {
  play(() => {
    scene = set_scene()
    role = each(Role.newcomer, :researcher, :conservator)
    giving = giving_role(scene.conservator, "osaro", role)

    // Osaro is still a custodian when his call arrives, since the change is waiting for the disk.
    scenarios.set_disk_fault(:slow(2s))
    statuses = tasks.map_index(2, i => {
      if i == 0 { return scene.conservator.post_call(giving).status() }
      wait(1s)
      scene.osaro.post_call(scene.reserving("2027-03-08", 60, :low)).status()
    })

    expect statuses == [200, 403] and scene.ledger().custodians == 0
  })
}

test "a conservator is told what a change of role would cancel, and asked"
    with scenarios, test_tabs {
  play(() => {
    (scene, role) = (set_scene(), each(Role.newcomer, :researcher, :conservator))
    _ = scene.osaro.send(scene.reserving("2027-03-01", 60, :low))
    later = scene.osaro.send(scene.reserving("2027-03-08", 90, :medium))
    wait(90m)
    (tab, since) = (scene.conservator.open_tab("/people"), checkpoint())
    for (answer, expected_role, custodians) in [
      ("Keep their role", Role.custodian, 200),
      ("Yes, change their role", role, 50),
    ] {
      tab.click("Change osaro@example.com")
      tab.click("Make {role.name}")
      expect tab.screen().contains("1 viewing that they reserved as a custodian will be cancelled")
      tab.click(answer)
      expect scene.osaro.send(Server.account.me()).role == expected_role
      expect scene.ledger().custodians == custodians * 60
    }

    wait(30s)
    expect since.outgoing_calls("MAIL osaro@example.com").size == 1
    tab.click("Change osaro@example.com")
    tab.click("Make custodian")
    expect scene.osaro.send(Server.account.me()).role is :custodian
    expect scene.ledger().custodians == 50 * 60

    tab.visit("/viewings/{later}")
    expect tab.texts(css(".history strong, .history p, .history small"))
      == ["Cancelled", "Role changed", "Conservator, Mar 1, 2027 at 11:30"]
  })
}

test "a research viewing outlasts any change of role, and a custodian's a disabling"
    with scenarios {
  play(() => {
    scene = set_scene()
    staff = scene.conservator
    ritas = scene.rita.send(scene.reserving("2027-03-08", 60, :low))
    osaros = scene.osaro.send(scene.reserving("2027-03-09", 60, :low))
    for role in [Role.custodian, :researcher] { staff.send(giving_role(staff, "rita", role)) }
    staff.send(giving_role(staff, "osaro", :custodian))
    staff.send(Server.people.set_disabled(id_of(staff, "osaro"), true))
    expect [ritas, osaros].all(id => scene.opened(id).viewing.stage is :reserved)
  })
}

test "a change of role doesn't cancel more than the conservator agreed to" with scenarios {
  play(() => {
    scene = set_scene()
    giving = giving_role(scene.conservator, "osaro", :researcher)
    _ = scene.osaro.send(scene.reserving("2027-03-08", 60, :low))
    expect scene.conservator.send(giving) fails e and e.code == "changed_elsewhere"
    expect scene.osaro.send(Server.account.me()).role is :custodian
    expect scene.ledger().custodians == 50 * 60
  })
}

test "the role and the viewings change together, through a crash or a failing disk" with scenarios {
  play(() => {
    scene = set_scene()
    for day in ["2027-03-08", "2028-03-08"] { _ = scene.osaro.send(scene.reserving(day, 60, :low)) }
    giving = giving_role(scene.conservator, "osaro", :researcher)
    _ = simulate(() => scene.conservator.post_call(giving))
    kept = if scene.osaro.send(Server.account.me()).role is :custodian { 50 * 60 } else { 0 }
    expect [2027, 2028].all(year => scene.ledger(year).custodians == kept)
  })
}
