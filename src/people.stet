// What a manager does to other people's accounts, including another manager's. Nobody can change
// their own, so a manager is always left.
//
// Nothing here sets a password or an address, since whoever can do that can sign in as anyone, and
// read what's private to them. People choose their own passwords, by a link that's mailed to them.
import calls
import fields { Fields }
import server/backend { After, Staff, Tx }
import server/members
import server/members { Member }
import server/password_reset
import ./account_mail
import ./names { UserName }
import ./roles
import ./roles { Role }
import ./state { database, Removal, State }

// If the role went to whoever joined first, a stranger could take over a new server. If no manager
// can sign in, a new ADMIN_EMAIL adds another, who can then disable the old ones.
pub fn add_first_manager() {
  members.add_admin_from_env_with(
    "ADMIN_EMAIL",
    "ADMIN_PASSWORD",
    database,
    Role.manager.rank(),
    (draft, manager) => name_manager(edit draft.state, manager.id),
  )
}

// She may be the only way back in, so she gets a number if the name is taken, and isn't refused.
fn name_manager(edit db: State, id: Str) {
  var name: UserName = "Mill manager", number = 1
  while not names.may_be_named(db, id, name) {
    number += 1
    name = "Mill manager {number}"
  }

  db.names.put(id, name)
}

pub data Person {
  key id: Text,
  name: Text,
  email: Text,
  role: Role,
  is_invited: Bool,
  is_disabled: Bool,
  may_change: Bool,

  // How many would be withdrawn if they were disabled or made a grower.
  invitation_count: Int,
}

pub Person is Fields

export query list(staff: Staff) -> List<Person> {
  everyone = database.members().list().items
  everyone.map(member => Person {
    id: member.id,
    name: database.state().name_of(member.id),
    email: member.name,
    role: roles.with_rank(member.role),
    is_invited: member.invited,
    is_disabled: member.disabled,
    may_change: member.id != staff.id,
    invitation_count: invitations_of(database.state(), everyone, member).size,
  })
}

export query newcomer_count(_: Staff) -> Int {
  everyone = database.members().list().items
  everyone.count(member => roles.with_rank(member.role) is :newcomer and not member.disabled)
}

// Adds a member, and mails them a link. Until they've used it, inviting them again sends a new one.
// Checking the mail settings needs a port, which a transaction can't use. So this returns `After`,
// and Invitation's `save` is the transaction.
export mutation invite(_: Staff, name: UserName, email: Text, role: Role) -> After<Invitation, ()> {
  account_mail.check_can_send()
  After(Invitation { name, email, role })
}

data Invitation { name: UserName, email: Text, role: Role }

Invitation is backend.Change {
  fn save(self, staff: Staff, edit db: State, edit tx: Tx) {
    member = password_reset.invite(edit tx, @email, members.as_staff(staff), database)
    members.set_role(edit tx, member.id, @role.rank(), members.as_staff(staff), database)
    names.set_name(edit db, member.id, @name)
    db.inviters.put(member.id, tx.user_id)
  }
}

// Removes someone who hasn't accepted, which ends their link and frees their address.
export mutation withdraw(staff: Staff, edit db: State, edit tx: Tx, id: Text) {
  members.withdraw_invitation(edit tx, id, members.as_staff(staff), database)
  db.names.remove(id)
  db.inviters.remove(id)
}

// The ids of those whom a manager was the last to invite, and who haven't accepted. An invitation
// with no known sender could be any manager's, so it counts for each.
fn invitations_of(db: State, everyone: [Member], sender: Member) -> List<Text> {
  if sender.invited or roles.with_rank(sender.role) is not :manager { return [] }
  everyone
    .filter(guest => guest.invited and (db.inviters.get(guest.id) else sender.id) == sender.id)
    .map(guest => guest.id)
}

// Otherwise someone who has been put out could still bring in a manager. It goes by their role, so
// call it before lowering that.
fn withdraw_invitations_of(staff: Staff, edit db: State, edit tx: Tx, id: Str) {
  // It only removes rows.
  claim every key: Text {
    (db.inviters.row(key) is none or db.inviters.row(key) == (old db).inviters.row(key))
      and (db.names.row(key) is none or db.names.row(key) == (old db).names.row(key))
  }

  sender = tx.members.get(id) else fail calls.not_found()
  for guest_id in invitations_of(db, tx.members.list().items, sender) {
    withdraw(staff, edit db, edit tx, guest_id)
  }
}

// This only raises a newcomer, so a press from an old screen can't demote anyone.
export mutation let_in(staff: Staff, edit _db: State, edit tx: Tx, id: Text) {
  member = tx.members.get(id) else fail calls.not_found()
  if roles.with_rank(member.role) is :newcomer {
    members.set_role(edit tx, id, Role.grower.rank(), members.as_staff(staff), database)
  }
}

export mutation set_role(staff: Staff, edit db: State, edit tx: Tx, id: Text, role: Role) {
  if role is :newcomer {
    fail calls.invalid("To keep someone out, disable their account.")
  }

  if role is not :manager { withdraw_invitations_of(staff, edit db, edit tx, id) }
  members.set_role(edit tx, id, role.rank(), members.as_staff(staff), database)
}

// For someone who has left. They're signed out and can't sign in. Their harvest leaves the open
// week, whose draw will say who removed it. In a week that's already drawn, they keep their day or
// their place on the list.
export mutation set_disabled(
  staff: Staff,
  edit db: State,
  edit tx: Tx,
  id: Text,
  is_disabled: Bool,
) {
  if is_disabled {
    withdraw_invitations_of(staff, edit db, edit tx, id)
    members.disable(edit tx, id, members.as_staff(staff), database)
    harvest = db.harvests.get(id) else return
    db.remove_harvest(id)
    db.removals.put(id, Removal { kilos: harvest.kilos, manager_id: tx.user_id })
  } else {
    members.enable(edit tx, id, members.as_staff(staff), database)
  }
}
