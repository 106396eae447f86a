// What quality leads do to people's accounts. Nobody can demote or disable themselves, so a lead is
// always left.
//
// Nothing here sets a password or an address, since whoever can do that can sign in as anyone.
// People choose their own passwords, by a link that's mailed to them.
import calls { Edit, Seen }
import fields
import server/backend { After, Staff, Tx }
import server/members
import server/password_reset
import ./account { UserName }
import ./account_mail
import ./roles { Role }
import ./state { database, State }

// If the role went to whoever joined first, a stranger could take over a new server. If no lead can
// sign in, a new ADMIN_EMAIL adds another, who can then disable the old ones.
pub fn add_first_lead() {
  members.add_admin_from_env_with(
    "ADMIN_EMAIL",
    "ADMIN_PASSWORD",
    database,
    Role.lead.rank(),
    (draft, lead) => { draft.state.name_new_lead(draft.tx.members, lead.id) },
  )
}

pub data Person {
  key id: Text,
  name: UserName,
  email: Text,
  role: Role,
  is_invited: Bool,
  is_disabled: Bool,
  may_change: Bool,  // in more than their name
}

pub Person is fields.Fields

export query list(lead: Staff) -> List<Person> {
  database.members().list().items.map(member => Person {
    id: member.id,
    name: account.name_of(database.state(), member.id),
    email: member.name,
    role: roles.with_rank(member.role),
    is_invited: member.invited,
    is_disabled: member.disabled,
    may_change: member.id != lead.id,
  })
}

// Adds a member, and mails them a link. Until they've used it, inviting them again sends a new one.
// Checking the mail settings needs a port, which a transaction can't use. So this returns `After`,
// and Invitation's `save` is the transaction.
export mutation invite(_: Staff, name: UserName, email: Text, role: Role) -> After<Invitation, ()> {
  account_mail.check_can_send()
  After(Invitation { name, email, role })
}

data Invitation { name: UserName, email: Text, role: Role }

Invitation is backend.Change {
  fn save(self, lead: Staff, edit db: State, edit tx: Tx) {
    member = password_reset.invite(edit tx, @email, members.as_staff(lead), database)
    members.set_role(edit tx, member.id, @role.rank(), members.as_staff(lead), database)
    db.set_name(edit tx, member.id, @name)
    check_if_let_in(db, tx, member)
  }
}

// Removes someone who hasn't accepted, which ends their link and frees their address.
export mutation withdraw(lead: Staff, edit db: State, edit tx: Tx, id: Text) {
  members.withdraw_invitation(edit tx, id, members.as_staff(lead), database)
  db.names.remove(id)
}

pub data PersonDetails { name: UserName }

export mutation rename(
  _: Staff,
  edit db: State,
  edit tx: Tx,
  id: Text,
  change: Edit<PersonDetails>,
) -> PersonDetails {
  if tx.members.get(id) is none { fail calls.not_found() }
  details = change.over(PersonDetails { name: account.name_of(db, id) })
  db.set_name(edit tx, id, details.name)
  details
}

// What a lead replaces.
pub data HeldRole { id: Text, role: Role }

export mutation set_role(
  lead: Staff,
  edit db: State,
  edit tx: Tx,
  seen: Seen<HeldRole>,
  role: Role,
) {
  // Nobody is let in under a name that the team has.
  claim if succeeds
      and (old tx).members.get(seen.value.id) is some(was)
      and not roles.is_on_team(was.role) {
    not db.has_namesake(tx.members, seen.value.id)
  }

  id = seen.value.id
  member = tx.members.get(id) else fail calls.not_found()
  seen.check_unchanged(HeldRole { id, role: roles.with_rank(member.role) })
  members.set_role(edit tx, id, role.rank(), members.as_staff(lead), database)
  check_if_let_in(db, tx, member)
}

// `was` is the account before its role was set. Someone who was on the team already isn't tested,
// so that a clash in older data doesn't keep them from being promoted or demoted.
fn check_if_let_in(db: State, tx: Tx, was: members.Member) {
  if not roles.is_on_team(was.role) { db.check_no_namesake(tx.members, was.id) }
}

// For someone who has left. They're signed out and can't sign in, and their rows stay.
export mutation set_disabled(
  lead: Staff,
  edit _db: State,
  edit tx: Tx,
  id: Text,
  is_disabled: Bool,
) {
  if is_disabled {
    members.disable(edit tx, id, members.as_staff(lead), database)
  } else {
    members.enable(edit tx, id, members.as_staff(lead), database)
  }
}
