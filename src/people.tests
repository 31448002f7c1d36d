import tasks
import test_tabs { open_tab }
import server/scenarios { TestClient, anonymous, checkpoint, wait }
import ./account { mailed_code, signed_in }
import ./main { play }
import ./people
import ./reset
import ./roles { Role }
import ./scene { set_scene }

// Returns someone whom the conservator has invited, and their account's id.
pub fn invited(name: Str, role: Role = :researcher) -> (TestClient, Text) {
  (admin, since) = (signed_in("admin"), checkpoint())
  admin.send(Server.people.invite(name, "{name}@example.com", role))
  anonymous().send(Server.reset.set_password(mailed_code(name, since), "a-password"))
  (signed_in(name), id_of(admin, name))
}

pub fn id_of(staff: TestClient, name: Str) -> Text {
  everyone = staff.send(Server.people.list())
  copy (everyone.first_where(it => it.email == "{name}@example.com") else panic("not listed")).id
}

test "a conservator invites another, demotes them, and disables them" with scenarios, test_tabs {
  play(() => {
    (office, since) = (signed_in("admin").open_tab("/account"), checkpoint())
    office.click("People")
    office.click("Invite someone")
    office.type("Their name", "ann")
    office.type("Their email", "ann@example.com")
    office.type("Their role", "Conservator")
    office.click("Invite")
    anonymous().send(Server.reset.set_password(mailed_code("ann", since), "a-password"))

    ann = signed_in("ann")
    expect ann.send(Server.people.list()).size == 2
    office.click("Change ann@example.com")
    office.click("Make researcher")
    expect ann.send(Server.people.list()) fails e and e.kind is :forbidden
    office.click("Change ann@example.com")
    office.click("Disable")
    expect ann.send(Server.people.list()) fails e and e.kind is :signed_out
  })
}

test "nobody else can invite someone, or give themselves a role" with scenarios {
  play(() => {
    (ann, ann_id) = invited("ann", each(:newcomer, :researcher, :custodian))
    inviting = Server.people.invite("cy", "cy@example.com", :researcher)
    expect ann.send(inviting) fails e and e.kind is :forbidden
    expect ann.send(Server.people.set_role(ann_id, :custodian)) fails e and e.kind is :forbidden
    expect ann.send(Server.people.set_disabled(ann_id, true)) fails e and e.kind is :forbidden
  })
}

test "a conservator can disable another, even the first, but not themselves" with scenarios {
  play(() => {
    ((ann, ann_id), first) = (invited("ann", :conservator), signed_in("admin"))
    ann.send(Server.people.set_disabled(id_of(ann, "admin"), true))
    expect first.send(Server.people.list()) fails e and e.kind is :signed_out
    expect ann.send(Server.people.set_disabled(ann_id, true)) fails e and e.kind is :forbidden
  })
}

// ## Former custodians

test "someone who was made a custodian by mistake doesn't keep the custodians' portion"
    with scenarios {
  play(() => {
    (scene, (ann, ann_id)) = (set_scene(), invited("ann", :custodian))
    _ = ann.send(scene.reserving("2027-03-08", 120, :medium))
    scene.conservator.send(Server.people.set_role(ann_id, :researcher))
    _ = ann.send(scene.reserving("2027-03-09", 180, :medium))
    _ = scene.osaro.send(scene.reserving("2027-03-10", 120, :medium))
  })
}

test "a reservation that's under way as its custodian gets another role is refused" with scenarios {
  play(() => {
    scene = set_scene()
    role = each(Role.newcomer, :researcher, :conservator)
    giving = Server.people.set_role(id_of(scene.conservator, "osaro"), role)

    // Osaro is still a custodian when his call arrives, since the change is waiting for the disk.
    scenarios.set_disk_fault(:slow(2s))
    statuses = tasks.map_index(2, i => {
      if i == 0 { return scene.conservator.post_call(giving).status() }
      wait(1s)
      scene.osaro.post_call(scene.reserving("2027-03-08", 60, :low)).status()
    })

    expect statuses == [200, 403] and scene.ledger().custodians == 0
  })
}
