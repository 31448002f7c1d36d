// What conservators do to other people's accounts. They can demote or disable each other, but
// nobody can change their own account, so a conservator is always left.
//
// Nothing here sets a password or an address, since whoever can do that can sign in as anyone, and
// read what's private to them. People choose their own passwords, by a link that's mailed to them.
import calls { Seen }
import fields
import server/backend { After, Now, Staff, Tx, User }
import server/members
import server/password_reset
import ../share/hours
import ./account
import ./account { UserName }
import ./account_mail
import ./roles
import ./roles { Role }
import ./state { database, permit, Sender, State }

// If the role went to whoever joined first, a stranger could take over a new server. If no
// conservator can sign in, a new ADMIN_EMAIL adds another, who can then disable the old ones.
pub fn add_first_conservator() {
  members.add_admin_from_env_with(
    "ADMIN_EMAIL",
    "ADMIN_PASSWORD",
    database,
    Role.conservator.rank(),
    (draft, first) => { draft.state.names.insert(first.id, "Conservator") },
  )
}

// `invited_by` is blank unless their invitation is waiting.
pub data Person {
  key id: Text,
  name: Text,
  email: Text,
  role: Role,
  is_invited: Bool,
  invited_by: Text,
  is_disabled: Bool,
  may_change: Bool,
}

pub Person is fields.Fields

export query list(staff: Staff) -> List<Person> {
  database.members().list().items.map(member => Person {
    id: member.id,
    name: account.name_of(database.state(), member.id),
    email: member.name,
    role: roles.with_rank(member.role),
    is_invited: member.invited,
    invited_by: if member.invited { sender_of(member.id) } else { "" },
    is_disabled: member.disabled,
    may_change: member.id != staff.id,
  })
}

// This gives their address too, since two conservators can have one name.
fn sender_of(invited_id: Str) -> Text {
  sender = database.state().senders.get(invited_id) else return "Not known"
  email = database.members().get(sender.id)?.name else panic("a sender's account is never removed")
  "{account.name_of(database.state(), sender.id)} ({email})"
}

// Adds a member, and mails them a link. Until they've used it, inviting them again sends a new one.
// Checking the mail settings needs a port, which a transaction can't use. So this returns `After`,
// and Invitation's `save` is the transaction.
export mutation invite(_: Staff, name: UserName, email: Text, role: Role) -> After<Invitation, ()> {
  account_mail.check_can_send()
  After(Invitation { name, email, role })
}

data Invitation { name: UserName, email: Text, role: Role }

Invitation is backend.Change {
  fn save(self, staff: Staff, edit db: State, edit tx: Tx) {
    member = password_reset.invite(edit tx, @email, members.as_staff(staff), database)
    members.set_role(edit tx, member.id, @role.rank(), members.as_staff(staff), database)
    db.names.put(member.id, @name)
    db.senders.put(member.id, Sender { id: staff.id })
  }
}

// Removes someone who hasn't accepted, which ends their link and frees their address.
export mutation withdraw(staff: Staff, edit db: State, edit tx: Tx, id: Text) {
  members.withdraw_invitation(edit tx, id, members.as_staff(staff), database)
  db.names.remove(id)
  db.senders.remove(id)
}

// How many waiting invitations they were the last to send.
export query count_invitations(_: Staff, id: Text) -> Int {
  invited_ids = database.state().senders.all_with_key(it => it.sender, id).keys()
  invited_ids.count(invited_id => database.members().get(invited_id)?.invited == true)
}

// This doesn't hold the conservator to the number that they were told, or the sender could keep
// their place by sending more.
fn withdraw_sent_by(staff: Staff, edit db: State, edit tx: Tx, sender_id: Text) {
  for id in db.senders.all_with_key(it => it.sender, sender_id).keys() {
    if tx.members.get(id)?.invited == true { withdraw(staff, edit db, edit tx, id) }
    db.senders.remove(id)
  }
}

// How many of their viewings would be cancelled, if they were given this role.
export query count_lost(staff: Staff, now: Now, db: State, id: Text, role: Role) -> Int {
  db.lost_with_role(permit(User.of_staff(staff), :conserve), id, role, hours.local(now)).size
}

// `agreed` is how many viewings the conservator was told that this cancels.
export mutation set_role(
  staff: Staff,
  edit db: State,
  edit tx: Tx,
  id: Text,
  role: Role,
  agreed: Seen<Int>,
) {
  viewer = permit(User.of_staff(staff), :conserve)
  members.set_role(edit tx, id, role.rank(), members.as_staff(staff), database)
  if role is not :conservator { withdraw_sent_by(staff, edit db, edit tx, id) }

  // A proof knows this of a `User`, but not of `Staff`.
  if not viewer.is_person(tx.user_id) { panic("a change is made for its caller") }
  lost = db.lost_with_role(viewer, id, role, hours.local(tx.now))
  agreed.check_unchanged(lost.size, "Their viewings have just changed. Choose the role again.")
  db.cancel_all(edit tx, viewer, lost, :role_change)
}

// For someone who has left. They're signed out and can't sign in, and their rows stay.
export mutation set_disabled(
  staff: Staff,
  edit db: State,
  edit tx: Tx,
  id: Text,
  is_disabled: Bool,
) {
  if is_disabled {
    members.disable(edit tx, id, members.as_staff(staff), database)
    withdraw_sent_by(staff, edit db, edit tx, id)
  } else {
    members.enable(edit tx, id, members.as_staff(staff), database)
  }
}
