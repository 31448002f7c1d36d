// The conservator's list of accounts. For anyone else the query is refused.
import calls { Seen }
import icons { Icon }
import extra/data_table { column, DataTable }
import widgets/dialog
import widgets/menus
import widgets/toasts
import ../../src/people { Person }
import ../../src/roles { Role }
import ./layout { Field, Shell }

view PeopleScreen() at "/people" in Shell {
  live everyone = await Server.people.list()
  live columns = [
    column("name", "Name"),
    column("email", "Email"),
    column("role", "Role"),
    column("invited_by", "Invited by"),
    data_table.actions_column("Changes"),
  ]

  // That order puts those who are waiting for a role first.
  live table = data_table.table(@everyone, person => person.id, @columns, default_sort: "role")
  var is_inviting = false

  <title>"People"</title>
  <header>
    <hgroup>
      <h1>"People"</h1>
      <p>"Whoever joins sees nothing until you give them a role."</p>
    </hgroup>
    <button class="primary" on.click={@is_inviting = true}>"Invite someone"</button>
  </header>
  <DataTable table={@table} label="People">
    view cell(person, field) {
      match field {
        "role" => <span><Standing person={person}/></span>
        "actions" => if person.may_change { <PersonMenu person={person}/> }
        else => "{@table.cell_text(person, field)}"
      }
    }
  </DataTable>
  if @is_inviting { <InviteDialog on.close={@is_inviting = false}/> }
}

view Standing(person: Person) {
  if person.role is :newcomer and not person.is_disabled {
    <span class="badge warning">"Waiting for a role"</span>
  } else {
    "{person.role.label} "
  }
  if person.is_invited { <span class="badge">"Invited"</span> }
  if person.is_disabled { <span class="badge danger">"Disabled"</span> }
}

view PersonMenu(person: Person) {
  action give(role: Role) {
    skip if running

    lost = await Server.people.count_lost(person.id, role)
    sent = await Server.people.count_invitations(person.id)
    var effects = List<Text>()
    if lost > 0 { effects.push(cancelling(lost)) }
    if sent > 0 and role is not :conservator { effects.push(withdrawing(sent)) }
    if not effects.is_empty()
        and not await dialog.confirm(
          "Make {person.name} a {role.name}?",
          detail: effects.join("\n"),
          accept: "Yes, change their role",
          decline: "Keep their role",
          is_destructive: true,
        ) {
      return
    }

    // allow(unchecked-edit): This is the number that they were just told, and no refresh changes it.
    await Server.people.set_role(person.id, role, Seen.of(lost))
  }

  action disable() {
    skip if running

    sent = await Server.people.count_invitations(person.id)
    if sent > 0
        and not await dialog.confirm(
          "Disable {person.name}?",
          detail: withdrawing(sent),
          accept: "Yes, disable them",
          decline: "Keep their account",
          is_destructive: true,
        ) {
      return
    }

    await Server.people.set_disabled(person.id, true)
  }

  <menus.Menu class="ghost icon" aria-label="Change {person.email}">
    view label() { <Icon name={icons.ellipsis}/> }
    for role in Role.all if is_offered(person.role, role) {
      <menus.MenuItem on.click={give(role)}>"Make {role.name}"</menus.MenuItem>
    }
    if person.is_disabled {
      <menus.MenuItem on.click={await Server.people.set_disabled(person.id, false)}>
        "Enable"
      </menus.MenuItem>
    } else {
      <menus.MenuItem on.click={disable()}>"Disable"</menus.MenuItem>
    }
    if person.is_invited {
      <menus.MenuItem on.click={await Server.people.withdraw(person.id)}>
        "Withdraw the invitation"
      </menus.MenuItem>
    }
  </menus.Menu>
}

fn cancelling(count: Int) -> Text {
  "{count.with_noun("viewing", "viewings")} that they reserved as a custodian will be cancelled, and they'll be told by email."
}

fn withdrawing(count: Int) -> Text {
  "This withdraws {count.with_noun("invitation", "invitations")} that they sent."
}

// Someone who was made a custodian by mistake can go back to waiting for a role.
fn is_offered(current: Role, role: Role) -> Bool {
  role != current and (role is not :newcomer or current is :custodian)
}

view InviteDialog(on.close) {
  <dialog.Dialog aria-label="Invite someone" on.close={on.close()}>
    <form
      on.submit={
        await Server.people.invite(form)
        toasts.show("The invitation is on its way.", kind: :success)
        on.close()
      }
    >
      <h2>"Invite someone"</h2>
      <Field label="Their name" name="name" required autocomplete="off"/>
      <Field label="Their email" name="email" type="email" required autocomplete="off"/>
      <label>
        "Their role"
        <select name="role">
          for role in Role.all if role is not :newcomer {
            <option value={role}>{role.label}</option>
          }
        </select>
      </label>
      <p class="muted">"A conservator can demote or disable any other, including you."</p>
      <footer>
        <button type="button" on.click={on.close()}>"Cancel"</button>
        <button class="primary">"Invite"</button>
      </footer>
    </form>
  </dialog.Dialog>
}
