// What becomes of an invitation when its sender leaves.
import server/scenarios { anonymous, checkpoint, TestClient }
import ./account { mailed_code, signed_in }
import ./main { play }
import ./people { giving_role, id_of, invited }
import ./reset
import ./roles { Role }

with scenarios

// Returns the code in the link that they're mailed.
fn invite(sender: TestClient, name: Str, role: Role = :researcher) -> Text {
  since = checkpoint()
  sender.send(Server.people.invite(name, "{name}@example.com", role))
  mailed_code(name, since)
}

// Returns whether the link worked.
fn accept(code: Str) -> Bool {
  anonymous().send(Server.reset.set_password(code, "a-password")) catch refusal {
    expect refusal.code == "bad-link"
    return false
  }

  true
}

test "a conservator who is disabled or demoted can't come back by inviting a second address" {
  play(() => {
    (ada, (bo, bo_id)) = (signed_in("admin"), invited("bo", :conservator))
    code = invite(bo, "bo2", :conservator)
    ada.send(each(Server.people.set_disabled(bo_id, true), giving_role(ada, "bo", :researcher)))
    expect not accept(code)
  })
}
