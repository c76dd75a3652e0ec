// What engineers do to other people's accounts. Each can change those of a lower rank, and leads
// can also demote or disable each other. Nobody can change their own, so a lead is always left.
//
// Nothing here sets a password or an address, since whoever can do that can sign in as anyone, and
// read what's private to them. People choose their own passwords, by a link that's mailed to them.
import calls
import fields
import server/backend { After, Staff, Tx }
import server/members
import server/password_reset
import server/saved_state
import ../share/roles
import ../share/roles { Role }
import ./access
import ./account
import ./account { UserName }
import ./account_mail
import ./naming
import ./state { database, State }

// If the role went to whoever joined first, a stranger could take over a new server. If no lead
// can sign in, a new ADMIN_EMAIL adds another, who can then disable the old ones.
pub fn add_first_admin() {
  members.add_admin_from_env_with(
    "ADMIN_EMAIL",
    "ADMIN_PASSWORD",
    database,
    Role.lead.rank,
    (draft, admin) => { draft.state.names.insert(admin.id, "Lead engineer") },
  )
}

pub data Person {
  key id: Text,
  name: Text,
  email: Text,
  role: Role,
  is_invited: Bool,
  is_disabled: Bool,
  may_change: Bool,
}

pub Person is fields.Fields

export query list(staff: Staff) -> List<Person> {
  database.members().list().items.map(member => Person {
    id: member.id,
    name: account.name_of(database.state(), member.id),
    email: member.name,
    role: roles.with_rank(member.role),
    is_invited: member.invited,
    is_disabled: member.disabled,
    may_change: member.role < staff.role
      or (member.role == staff.role and staff.role >= Role.lead.rank and member.id != staff.id),
  })
}

// Adds a member, and mails them a link. Until they've used it, inviting them again sends a new one.
// Checking the mail settings needs a port, which a transaction can't use. So this returns `After`,
// and Invitation's `save` is the transaction.
export mutation invite(_: Staff, name: UserName, email: Text, role: Role) -> After<Invitation, ()> {
  naming.check_is_legible(name)
  account_mail.check_can_send()
  After(Invitation { name, email, role })
}

data Invitation { name: UserName, email: Text, role: Role }

Invitation is backend.Change {
  fn save(self, staff: Staff, edit db: State, edit tx: Tx) {
    // first, so that it's the refusal whether or not the address is taken
    check_may_give(tx, @role)
    member = password_reset.invite(edit tx, @email, members.as_staff(staff), database)
    give_role(staff, edit db, edit tx, member.id, @role)
    db.names.put(member.id, @name)
    db.invited_by.put(member.id, staff.id)
  }
}

// Removes someone who hasn't accepted, which ends their link and frees their address.
export mutation withdraw(staff: Staff, edit db: State, edit tx: Tx, id: Text) {
  _ = access.engineer(tx, "cancel an invitation")
  members.withdraw_invitation(edit tx, id, members.as_staff(staff), database)
  db.names.remove(id)
  db.invited_by.remove(id)
}

// Someone who is demoted or disabled could otherwise come back, by a link that they'd sent to
// another address of their own.
fn cancel_invitations_from(staff: Staff, edit db: State, edit tx: Tx, sender_id: Str) {
  for (id, invited_by) in db.invited_by.all().to_list() {
    if invited_by == sender_id and tx.members.get(id)?.invited == true {
      withdraw(staff, edit db, edit tx, id)
    }
  }
}

export mutation set_role(staff: Staff, edit db: State, edit tx: Tx, id: Text, role: Role) {
  give_role(staff, edit db, edit tx, id, role)
}

pub fn give_role(staff: Staff, edit db: State, edit tx: Tx, id: Str, role: Role) {
  // Only an engineer gives a role, and only a lead makes an engineer or another lead.
  spec giver = (old tx).role
  claim before members.set_role<saved_state.Database<State>>(_, _, rank, _, _) {
    giver == Role.lead.rank or (giver == Role.engineer.rank and rank < Role.engineer.rank)
  }

  check_may_give(tx, role)
  is_demotion = tx.members.get(id) is some(member) and role.rank < member.role
  members.set_role(edit tx, id, role.rank, members.as_staff(staff), database)
  if is_demotion { cancel_invitations_from(staff, edit db, edit tx, id) }
}

fn check_may_give(tx: Tx, role: Role) {
  if not roles.with_rank(tx.role).may_give(role) {
    fail calls.forbidden("Only a lead engineer can make someone an engineer.")
  }
}

// For someone who has left. They're signed out and can't sign in, and their rows stay.
export mutation set_disabled(
  staff: Staff,
  edit db: State,
  edit tx: Tx,
  id: Text,
  is_disabled: Bool,
) {
  if is_disabled {
    members.disable(edit tx, id, members.as_staff(staff), database)
    cancel_invitations_from(staff, edit db, edit tx, id)
  } else {
    members.enable(edit tx, id, members.as_staff(staff), database)
  }
}
