// What supervisors do to other people's accounts. They can demote or disable each other, but nobody
// can change their own role, so a supervisor is always left.
//
// Nothing here sets a password or an address, since whoever can do that can sign in as anyone, and
// read what's private to them. People choose their own passwords, by a link that's mailed to them.
import calls { Edit }
import unicode
import server/backend { After, Staff, Tx }
import server/members
import server/password_reset
import ./access
import ./account { UserName }
import ./account_mail
import ./names
import ./roles
import ./roles { Role }
import ./state { database, State }

// If the role went to whoever joined first, a stranger could take over a new server. If no
// supervisor can sign in, a new ADMIN_EMAIL adds another, who can then disable the old ones.
pub fn add_first_supervisor() {
  members.add_admin_from_env_with(
    "ADMIN_EMAIL",
    "ADMIN_PASSWORD",
    database,
    Role.supervisor.rank(),
    (draft, supervisor) => {
      if not access.may(draft.tx.role, :supervise) { panic("this change is made with their role") }
      draft.state.names.insert(supervisor.id, "Supervisor")
    },
  )
}

pub data ShownRename { from: Text, to: Text, at: Moment, by: Text }

// `renames` is newest first.
pub data Person {
  key id: Text,
  name: UserName,
  email: Text,
  role: Role,
  is_invited: Bool,
  is_disabled: Bool,
  is_on_crew_list: Bool,
  may_change: Bool,
  renames: List<ShownRename>,
}

export query list(staff: Staff) -> List<Person> {
  database.members().list().items.map(member => Person {
    id: member.id,
    name: database.state().names.get(member.id) else panic("every account has a name"),
    email: member.name,
    role: roles.with_rank(member.role),
    is_invited: member.invited,
    is_disabled: member.disabled,
    is_on_crew_list: database.state().crew_accounts.has(member.id),
    may_change: member.id != staff.id,
    renames: renames_of(database.state(), member.id),
  })
}

fn renames_of(db: State, id: Str) -> List<ShownRename> {
  (db.renames.get(id) else []).reversed().map(it => ShownRename {
    from: it.from,
    to: it.to,
    at: it.stamp.at,
    by: names.who_did(db, it.stamp),
  })
}

// Adds a member, and mails them a link. Until they've used it, inviting them again sends a new one.
// Checking the mail settings needs a port, which a transaction can't use. So this returns `After`,
// and Invitation's `save` is the transaction.
export mutation invite(_: Staff, name: UserName, email: Text, role: Role) -> After<Invitation, ()> {
  account_mail.check_can_send()
  After(Invitation { name, email, role })
}

// The same for someone on the crew list, whose account then shows them their own calls.
export mutation invite_crew(_: Staff, crew_id: Text, email: Text) -> After<CrewInvitation, ()> {
  account_mail.check_can_send()
  After(CrewInvitation { crew_id, email })
}

data Invitation { name: UserName, email: Text, role: Role }
data CrewInvitation { crew_id: Text, email: Text }

Invitation is backend.Change {
  fn save(self, staff: Staff, edit db: State, edit tx: Tx) {
    id = add_account(staff, edit db, edit tx, @email, @role)
    names.set(edit db, tx, id, @name)
    db.crew_accounts.remove(id)  // This may replace an invitation from someone's crew record.
  }
}

CrewInvitation is backend.Change {
  fn save(self, staff: Staff, edit db: State, edit tx: Tx) {
    member = access.crew_member(db, tx.role, @crew_id, :supervise)
    id = add_account(staff, edit db, edit tx, @email, :crew)
    names.set(edit db, tx, id, member.record.name)
    db.crew_accounts.put(id, @crew_id)
  }
}

fn add_account(staff: Staff, edit db: State, edit tx: Tx, email: Str, role: Role) -> Text {
  member = password_reset.invite(edit tx, email, members.as_staff(staff), database)
  members.set_role(edit tx, member.id, role.rank(), members.as_staff(staff), database)
  db.inviters.put(member.id, tx.user_id)
  member.id
}

// Removes someone who hasn't accepted, which ends their link and frees their address.
export mutation withdraw(staff: Staff, edit db: State, edit tx: Tx, id: Text) {
  members.withdraw_invitation(edit tx, id, members.as_staff(staff), database)
  db.names.remove(id)
  db.crew_accounts.remove(id)
  db.inviters.remove(id)
}

// Otherwise a supervisor who is removed could come back through a spare address.
fn withdraw_all_from(staff: Staff, edit db: State, edit tx: Tx, sender_id: Str) {
  for (id, inviter) in db.inviters.all().to_list() {
    invariant every other: Text {
      db.names.row(other) is none or db.names.row(other) == (old db).names.row(other)
    }

    if inviter == sender_id and tx.members.get(id)?.invited == true {
      withdraw(staff, edit db, edit tx, id)
    }
  }
}

// The logs show this name, so people can't change their own unless they supervise.
export mutation rename(
  _: Staff,
  edit db: State,
  edit tx: Tx,
  id: Text,
  change: Edit<UserName>,
) -> UserName {
  was = db.names.get(id) else fail calls.not_found("There's no such account.")
  name = change.over(was)
  if name == was { return name }
  key = unicode.name_key(name)
  for (other_id, other) in db.names.all().to_list() {
    if other_id != id and unicode.name_key(other) == key {
      fail calls.invalid("Another account is already named {other}.")
    }
  }

  names.set(edit db, tx, id, name)
  name
}

export mutation set_role(staff: Staff, edit db: State, edit tx: Tx, id: Text, role: Role) {
  if role is :crew and not db.crew_accounts.has(id) {
    fail calls.invalid("That account isn't for anyone on the crew list, so disable it instead.")
  }

  members.set_role(edit tx, id, role.rank(), members.as_staff(staff), database)
  if not access.may(role.rank(), :supervise) { withdraw_all_from(staff, edit db, edit tx, id) }
}

// For someone who has left. They're signed out and can't sign in, and their rows stay.
export mutation set_disabled(
  staff: Staff,
  edit db: State,
  edit tx: Tx,
  id: Text,
  is_disabled: Bool,
) {
  if is_disabled {
    members.disable(edit tx, id, members.as_staff(staff), database)
    withdraw_all_from(staff, edit db, edit tx, id)
  } else {
    members.enable(edit tx, id, members.as_staff(staff), database)
  }
}
