// What becomes of an invitation when its sender leaves.
import calls { ExportCall }
import tasks
import test_tabs { BrowserTab, css }
import server/scenarios { anonymous, checkpoint, consistently, TestClient, wait }
import ./account
import ./main { play }
import ./people
import ./reset
import ./roles { Role }
import ./scene_people { giving_role, id_of, invited, mailed_code, signed_in }

with scenarios

// Returns the code in the link that they're mailed.
fn invite(sender: TestClient, name: Str, role: Role = :researcher) -> Text {
  since = checkpoint()
  sender.send(Server.people.invite(name, "{name}@example.com", role))
  mailed_code(name, since)
}

// Returns whether the link worked.
fn accept(code: Str) -> Bool {
  anonymous().send(Server.reset.set_password(code, "a-password")) catch refusal {
    expect refusal.code == "bad-link"
    return false
  }

  true
}

fn shown_as(name: Str) -> Text {
  "{if name == "admin" { "Conservator" } else { name }} ({name}@example.com)"
}

// The Email and Invited by columns of those who have a sender.
fn waiting_on(tab: BrowserTab) -> List<(Text, Text)> {
  (emails, senders) = (tab.texts(css("td:nth-child(2)")), tab.texts(css("td:nth-child(4)")))
  rows = List.filled_by(emails.size, i => (copy emails[i], copy senders[i]))
  rows.filter(row => not row.1.is_empty()).sorted()
}

test "a conservator who is disabled or demoted can't come back by inviting a second address" {
  play(() => {
    (ada, (bo, bo_id)) = (signed_in("admin"), invited("bo", :conservator))
    code = invite(bo, "bo2", :conservator)
    ada.send(each(Server.people.set_disabled(bo_id, true), giving_role(ada, "bo", :researcher)))
    expect not accept(code)
  })
}

test "disabling a conservator asks, and withdraws their waiting invitations for good"
    with test_tabs {
  play(() => {
    (ada, (bo, _)) = (signed_in("admin"), invited("bo", :conservator))
    bos = [invite(bo, "bo2", :conservator), invite(bo, "eve", :custodian)]
    expect accept(invite(bo, "kay"))
    lees = invite(ada, "lee")
    tab = ada.open_tab("/people")
    at_first: List<(Text, Text)> = [
      ("bo2@example.com", "bo (bo@example.com)"),
      ("eve@example.com", "bo (bo@example.com)"),
      ("lee@example.com", "Conservator (admin@example.com)"),
    ]

    for answer in ["Keep their account", "Yes, disable them"] {
      expect waiting_on(tab) == at_first and not tab.is_visible("Disabled")
      tab.click("Change bo@example.com")
      tab.click("Disable")
      expect tab.is_visible("This withdraws 2 invitations that they sent.")
      tab.click(answer)
    }

    expect tab.is_visible("Disabled") and waiting_on(tab) == at_first[2..]
    expect tab.texts(css("td:nth-child(1)")).sorted() == ["Conservator", "bo", "kay", "lee"]
    expect not bos.any(code => accept(code)) and accept(lees)
    expect signed_in("kay").send(Server.account.me()).role is :researcher

    tab.click("Change bo@example.com")
    tab.click("Enable")
    expect signed_in("bo").send(Server.account.me()).role is :conservator
    expect not bos.any(code => accept(code))
  })
}

test "demoting a conservator asks, and spares an invitation that another has sent again"
    with test_tabs {
  play(() => {
    (ada, (bo, _)) = (signed_in("admin"), invited("bo", :conservator))
    (bo2s, _, eves) = (invite(bo, "bo2"), invite(bo, "eve"), invite(ada, "eve"))
    (tab, agrees) = (ada.open_tab("/people"), each(true, false))
    tab.click("Change bo@example.com")
    tab.click("Make researcher")
    expect tab.is_visible("This withdraws 1 invitation that they sent.")
    tab.click(if agrees { "Yes, change their role" } else { "Keep their role" })
    expect bo.send(Server.account.me()).role == if agrees { :researcher } else { :conservator }
    expect accept(bo2s) == not agrees and accept(eves)
  })
}

test "an invitation that's sent while the question is open goes too, and another's goes by hand"
    with test_tabs {
  play(() => {
    (ada, (bo, _)) = (signed_in("admin"), invited("bo", :conservator))
    _ = (invite(bo, "eve"), invite(ada, "lee"))
    (tab, names) = (ada.open_tab("/people"), css("td:nth-child(1)"))
    tab.click("Change bo@example.com")
    tab.click("Make researcher")
    expect tab.is_visible("This withdraws 1 invitation that they sent.")
    _ = invite(bo, "kay")
    tab.click("Yes, change their role")
    expect bo.send(Server.account.me()).role is :researcher
    expect tab.texts(names).sorted() == ["Conservator", "bo", "lee"]

    tab.click("Change lee@example.com")
    tab.click("Withdraw the invitation")
    expect tab.texts(names).sorted() == ["Conservator", "bo"]
  })
}

test "a withdrawn invitation can't be sent again by asking for a link" {
  play(() => {
    (ada, (bo, bo_id)) = (signed_in("admin"), invited("bo", :conservator))
    _ = invite(bo, "bo2", :conservator)
    ada.send(Server.people.set_disabled(bo_id, true))
    wait(11m)
    since = checkpoint()
    for name in ["bo2", "admin"] {
      anonymous().send(Server.reset.send_link("{name}@example.com"))
    }

    _ = mailed_code("admin", since)
    expect consistently(20s, () => since.outgoing_calls("MAIL bo2@example.com").is_empty())
  })
}

// ## Races and crashes

fn removing_bo(ada: TestClient) -> ExportCall<()> {
  each(Server.people.set_disabled(id_of(ada, "bo"), true), giving_role(ada, "bo", :researcher))
}

test "an inviting or an accepting that races the sender's removal leaves nobody waiting" {
  play(() => {
    (ada, (bo, _), first) = (signed_in("admin"), invited("bo", :conservator), each(0..3))
    asked = [
      (ada, removing_bo(ada)),
      (anonymous(), Server.reset.set_password(invite(bo, "eve"), "a-password")),
      (bo, Server.people.invite("bo2", "bo2@example.com", :conservator)),
    ]

    simulate(only: [], () => {
      statuses = tasks.map_index(3, i => {
        (person, call) = asked[(first + i) % 3]
        person.post_call(call).status()
      })

      expect statuses[(3 - first) % 3] == 200 and statuses.all(status => status < 500)
      everyone = ada.send(Server.people.list())
      expect not everyone.any(it => it.is_invited)
      expect everyone.any(it => it.name == "eve") == (statuses[(4 - first) % 3] == 200)
    })
  })
}

test "the sender and their invitations go together, through a crash or a failing disk" {
  play(() => {
    (ada, (bo, _)) = (signed_in("admin"), invited("bo", :conservator))
    (code, removing) = (invite(bo, "bo2", :conservator), removing_bo(ada))
    _ = simulate(() => ada.post_call(removing))
    expect accept(code) == (bo.post_call(Server.people.list()).status() == 200)
  })
}

// ## Against a plain list
// It was written from NOTES.md. The first conservator stays, and does whatever nobody else can.

type Name = bo | cy | di | eve

type Step =
  | invite(by: Name, Name, Role)
  | accept(Name)
  | withdraw(Name)
  | give(Name, Role)
  | disable(Name)
  | enable(Name)
  | restart

// `sender` is none once they've accepted, and `code` is that of their link, while it should work.
data Account { role: Role, sender: Text?, code: Text?, is_disabled: Bool = false }

data Model { accounts: Map<Text, Account> = Map(), mailed: List<Text> = [] }

fn Model.can_invite(self, name: Str) -> Bool {
  @accounts.get(name) is some(Account { role: :conservator, sender: none, is_disabled: false, .. })
}

fn Model.take_step(edit self, ada: TestClient, step: Step) {
  match step {
    :invite(by, who, role) => {
      if @accounts.get(who.name) is some(it) and (it.sender is none or it.is_disabled) { return }
      sender: Text = if @can_invite(by.name) { by.name } else { "admin" }
      code = invite(signed_in(sender), who.name, role)
      @mailed.push(code)
      @accounts[who.name] = Account { role, sender, code }
    }
    :accept(who) => {
      edit account = @accounts.get(who.name) else return
      expect accept(account.code.take() else return)
      account.sender = none
    }
    :withdraw(who) => {
      if @accounts.get(who.name)?.sender is none { return }
      ada.send(Server.people.withdraw(id_of(ada, who.name)))
      _ = @accounts.swap_remove(who.name)
    }
    :give(who, role) => {
      edit account = @accounts.get(who.name) else return
      ada.send(giving_role(ada, who.name, role))
      account.role = role
    }
    :disable(who) | :enable(who) => {
      edit account = @accounts.get(who.name) else return
      account.is_disabled = step is :disable(_)
      if account.is_disabled { account.code = none }
      ada.send(Server.people.set_disabled(id_of(ada, who.name), account.is_disabled))
    }
    :restart => {
      scenarios.kill()
      scenarios.start([])
    }
  }

  gone = Name.all.filter(it => not @can_invite(it.name))
  @accounts.retain((_, account) => not gone.any(it => account.sender == it.name))
}

fn Model.expect_listed(self, ada: TestClient) {
  listed = ada.send(Server.people.list()).filter(it => it.may_change)
  expect listed.size == @accounts.size
  for person in listed {
    expect @accounts.get(person.name) is some(account)
      and (person.role, person.is_disabled) == (account.role, account.is_disabled)
      and person.is_invited == (account.sender is not none)
      and person.invited_by == (account.sender.map(it => shown_as(it)) else "")
    expect ada.send(Server.people.count_invitations(person.id))
      == @accounts.count((_, it) => it.sender == person.name)
  }
}

// After these, Bo and Cy are conservators, and each has an invitation waiting.
const opening_steps: List<Step> = [
  :invite(:bo, :bo, :conservator),
  :accept(:bo),
  :invite(:bo, :cy, :conservator),
  :accept(:cy),
  :invite(:bo, :di, :conservator),
  :invite(:cy, :eve, :researcher),
]

type Steps = List<Step> where it.size <= 12

test "a link works just while it's the latest, and its sender has stayed a conservator" (
  steps: Steps,
) {
  set_time_limit(5m)
  play(() => {
    ada = signed_in("admin")
    var model = Model {}
    for step in opening_steps + steps {
      model.take_step(ada, step)
      model.expect_listed(ada)
    }

    for code in model.mailed {
      expect accept(code) == model.accounts.any((_, it) => it.code == code)
    }
  })
}
