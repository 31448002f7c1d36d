// What becomes of an invitation when its sender leaves.
import server/scenarios { anonymous, checkpoint, TestClient }
import ./account { mailed_code, signed_in }
import ./main { play }
import ./people { giving_role, id_of, invited }
import ./reset
import ./roles { Role }

with scenarios

// Returns the code in the link that they're mailed.
fn invite(sender: TestClient, name: Str, role: Role = :researcher) -> Text {
  since = checkpoint()
  sender.send(Server.people.invite(name, "{name}@example.com", role))
  mailed_code(name, since)
}

// Returns whether the link worked.
fn accept(code: Str) -> Bool {
  anonymous().send(Server.reset.set_password(code, "a-password")) catch refusal {
    expect refusal.code == "bad-link"
    return false
  }

  true
}

test "a conservator who is disabled or demoted can't come back by inviting a second address" {
  play(() => {
    (ada, (bo, bo_id)) = (signed_in("admin"), invited("bo", :conservator))
    code = invite(bo, "bo2", :conservator)
    ada.send(each(Server.people.set_disabled(bo_id, true), giving_role(ada, "bo", :researcher)))
    expect not accept(code)
  })
}

// ## Against a plain list
// It was written from NOTES.md. The first conservator stays, and does whatever nobody else can.

type Name = bo | cy | di | eve

type Step =
  | invite(by: Name, Name, Role)
  | accept(Name)
  | withdraw(Name)
  | give(Name, Role)
  | disable(Name)
  | enable(Name)
  | restart

// `sender` is none once they've accepted, and `code` is that of their link, while it should work.
data Account { role: Role, sender: Text?, code: Text?, is_disabled: Bool = false }

data Model { accounts: Map<Text, Account> = Map(), mailed: List<Text> = [] }

fn Model.can_invite(self, name: Str) -> Bool {
  @accounts.get(name) is some(Account { role: :conservator, sender: none, is_disabled: false, .. })
}

fn Model.take_step(edit self, ada: TestClient, step: Step) {
  match step {
    :invite(by, who, role) => {
      if @accounts.get(who.name) is some(it) and (it.sender is none or it.is_disabled) { return }
      sender: Text = if @can_invite(by.name) { by.name } else { "admin" }
      code = invite(signed_in(sender), who.name, role)
      @mailed.push(code)
      @accounts[who.name] = Account { role, sender, code }
    }
    :accept(who) => {
      edit account = @accounts.get(who.name) else return
      expect accept(account.code.take() else return)
      account.sender = none
    }
    :withdraw(who) => {
      if @accounts.get(who.name)?.sender is none { return }
      ada.send(Server.people.withdraw(id_of(ada, who.name)))
      _ = @accounts.swap_remove(who.name)
    }
    :give(who, role) => {
      edit account = @accounts.get(who.name) else return
      ada.send(giving_role(ada, who.name, role))
      account.role = role
    }
    :disable(who) | :enable(who) => {
      edit account = @accounts.get(who.name) else return
      account.is_disabled = step is :disable(_)
      if account.is_disabled { account.code = none }
      ada.send(Server.people.set_disabled(id_of(ada, who.name), account.is_disabled))
    }
    :restart => {
      scenarios.kill()
      scenarios.start([])
    }
  }

  gone = Name.all.filter(it => not @can_invite(it.name))
  @accounts.retain((_, account) => not gone.any(it => account.sender == it.name))
}

fn Model.expect_listed(self, ada: TestClient) {
  listed = ada.send(Server.people.list()).filter(it => it.may_change)
  expect listed.map(it => (it.name, it.role, it.is_invited, it.is_disabled)).sorted_by(it => it.0)
    == @accounts
      .map((name, it) => (name, it.role, it.sender is not none, it.is_disabled))
      .sorted_by(it => it.0)
}

// After these, Bo and Cy are conservators, and each has an invitation waiting.
const opening_steps: List<Step> = [
  :invite(:bo, :bo, :conservator),
  :accept(:bo),
  :invite(:bo, :cy, :conservator),
  :accept(:cy),
  :invite(:bo, :di, :conservator),
  :invite(:cy, :eve, :researcher),
]

type Steps = List<Step> where it.size <= 12

test "a link works just while it's the latest, and its sender has stayed a conservator" (
  steps: Steps,
) {
  set_time_limit(5m)
  play(() => {
    ada = signed_in("admin")
    var model = Model {}
    for step in opening_steps + steps {
      model.take_step(ada, step)
      model.expect_listed(ada)
    }

    for code in model.mailed {
      expect accept(code) == model.accounts.any((_, it) => it.code == code)
    }
  })
}
