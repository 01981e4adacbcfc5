// What the owner does to other people's accounts. She can't change her own role, or give it away.
//
// Nothing here sets a password or an address, since whoever can do that can sign in as anyone, and
// read what's private to them. People choose their own passwords, by a link that's mailed to them.
import error
import fields
import logging
import server/backend { After, Staff, Tx }
import server/members
import server/password_reset
import ./account
import ./account { UserName }
import ./account_mail
import ./bookings
import ./roles
import ./roles { Role }
import ./state { database, State }

// The owner's account comes from the server's settings. If the role went to whoever joined first, a
// stranger could take over a new server.
pub fn add_owner() {
  members.add_admin_from_env_with(
    "ADMIN_EMAIL",
    "ADMIN_PASSWORD",
    database,
    Role.owner.rank(),
    (draft, owner) => give_calendar_to(edit draft.state, owner.id),
  )

  if database.state().owner_id.is_empty() {
    logging.warn("nobody can be let in yet. Set ADMIN_EMAIL and ADMIN_PASSWORD to add the owner")
  }
}

// This is part of the only change that gives the owner's role. Access goes by that role, and her
// updates by `owner_id`, so the two have to be the same person's.
fn give_calendar_to(edit db: State, id: Str) {
  claim if succeeds { db.owner_id == id }

  if not db.owner_id.is_empty() { fail error.other("this calendar already has an owner") }
  db.owner_id = Text(id)
  db.names.insert(id, "Owner")
}

pub type GivenRole = Role where it is :colleague | :interpreter, "Choose colleague or interpreter."

pub data Person {
  key id: Text,
  name: Text,
  email: Text,
  role: Role,
  is_invited: Bool,
  is_disabled: Bool,
}

pub Person is fields.Fields

// Everyone but the owner herself.
export query list(staff: Staff) -> List<Person> {
  others = database.members().list().items.filter(member => member.id != staff.id)
  others.map(member => Person {
    id: member.id,
    name: account.name_of(database.state(), member.id),
    email: member.name,
    role: roles.with_rank(member.role),
    is_invited: member.invited,
    is_disabled: member.disabled,
  })
}

export query waiting_count(_: Staff) -> Int {
  database.members().list().items.count(it => it.role == Role.waiting.rank() and not it.disabled)
}

// Adds a member, and mails them a link. Until they've used it, inviting them again sends a new one.
// Checking the mail settings needs a port, which a transaction can't use. So this returns `After`,
// and Invitation's `save` is the transaction.
export mutation invite(
  _: Staff,
  name: UserName,
  email: Text,
  role: GivenRole,
) -> After<Invitation, ()> {
  account_mail.check_can_send()
  After(Invitation { name, email, role })
}

type Invitation { name: UserName, email: Text, role: Role }
  claim @role is not :owner

Invitation is backend.Change {
  fn save(self, staff: Staff, edit db: State, edit tx: Tx) {
    member = password_reset.invite(edit tx, @email, members.as_staff(staff), database)
    members.set_role(edit tx, member.id, @role.rank(), members.as_staff(staff), database)
    db.names.put(member.id, @name)
  }
}

// Removes someone who hasn't accepted, which ends their link and frees their address.
export mutation withdraw(staff: Staff, edit db: State, edit tx: Tx, id: Text) {
  members.withdraw_invitation(edit tx, id, members.as_staff(staff), database)
  db.names.remove(id)
}

export mutation set_role(staff: Staff, edit db: State, edit tx: Tx, id: Text, role: GivenRole) {
  claim if succeeds and role is not :interpreter {
    bookings.is_released(db, id, (old db).wall_time((old tx).now))
  }

  members.set_role(edit tx, id, role.rank(), members.as_staff(staff), database)
  if role is not :interpreter { bookings.release_all(edit db, edit tx, id) }
}

// For someone who has left. They're signed out and can't sign in, and their meetings stay.
export mutation set_disabled(
  staff: Staff,
  edit db: State,
  edit tx: Tx,
  id: Text,
  is_disabled: Bool,
) {
  claim if succeeds and is_disabled {
    bookings.is_released(db, id, (old db).wall_time((old tx).now))
  }

  if is_disabled {
    members.disable(edit tx, id, members.as_staff(staff), database)
    bookings.release_all(edit db, edit tx, id)
  } else {
    members.enable(edit tx, id, members.as_staff(staff), database)
  }
}
