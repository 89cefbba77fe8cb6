// What staff and directors do to other people's accounts. Each can change those of a lower rank,
// and directors can also demote or disable each other. Nobody can change their own, so a director
// is always left.
//
// Nothing here sets a password or an address, since whoever can do that can sign in as anyone, and
// read what's private to them. People choose their own passwords, by a link that's mailed to them.
import calls { Edit }
import fields
import server/backend { After, Staff, Tx }
import server/members
import server/password_reset
import ./access
import ./account
import ./account { UserName }
import ./account_mail
import ./roles
import ./roles { Role }
import ./state { database, State }

// If the role went to whoever came first, a stranger could take over a new server. If no director
// can sign in, a new ADMIN_EMAIL adds another, who can then disable the old ones.
pub fn add_first_director() {
  members.add_admin_from_env_with(
    "ADMIN_EMAIL",
    "ADMIN_PASSWORD",
    database,
    Role.director.rank(),
    (draft, director) => { draft.state.names.insert(director.id, "Director") },
  )
}

// What an account may see. `line` is the code of a customer's shipping line, and is none for staff.
pub data Standing { role: Role, line: Text? }

pub data Person {
  key id: Text,
  name: Text,
  email: Text,
  standing: Standing,
  company: Text,
  is_invited: Bool,
  is_disabled: Bool,
  may_change: Bool,
}

pub Person is fields.Fields

export query list(staff: Staff) -> List<Person> {
  db = database.state()
  database.members().list().items.map(member => Person {
    id: member.id,
    name: account.name_of(db, member.id),
    email: member.name,
    standing: Standing { role: roles.with_rank(member.role), line: db.employers.get(member.id) },
    company: account.company_of(db, member.id),
    is_invited: member.invited,
    is_disabled: member.disabled,
    may_change: member.role < staff.role
      or (member.role == staff.role
        and staff.role >= Role.director.rank()
        and member.id != staff.id),
  })
}

// Adds a member, and mails them a link. Until they've used it, inviting them again sends a new one.
// Checking the mail settings needs a port, which a transaction can't use. So this returns `After`,
// and Invitation's `save` is the transaction.
export mutation invite(
  _: Staff,
  name: UserName,
  email: Text,
  role: Role,
  line: Text?,
) -> After<Invitation, ()> {
  account_mail.check_can_send()
  After(Invitation { name, email, standing: Standing { role, line } })
}

data Invitation { name: UserName, email: Text, standing: Standing }

Invitation is backend.Change {
  fn save(self, staff: Staff, edit db: State, edit tx: Tx) {
    member = password_reset.invite(edit tx, @email, members.as_staff(staff), database)
    _ = give_standing(staff, edit db, edit tx, member.id, @standing)
    db.names.put(member.id, @name)
    db.inviters.put(member.id, tx.user_id)
  }
}

// Removes someone who hasn't accepted, which ends their link and frees their address.
export mutation withdraw(staff: Staff, edit db: State, edit tx: Tx, id: Text) {
  members.withdraw_invitation(edit tx, id, members.as_staff(staff), database)
  db.names.remove(id)
  db.employers.remove(id)
  db.inviters.remove(id)
}

// Otherwise they could get their standing back, by an invitation to another address of theirs.
fn withdraw_invitations_from(staff: Staff, edit db: State, edit tx: Tx, inviter_id: Str) {
  for id in db.inviters.all().keys() {
    if db.inviters.get(id) == inviter_id and tx.members.get(id)?.invited == true {
      withdraw(staff, edit db, edit tx, id)
    }
  }
}

export mutation set_standing(
  staff: Staff,
  edit db: State,
  edit tx: Tx,
  id: Text,
  change: Edit<Standing>,
) -> Standing {
  rank = tx.members.get(id)?.role else fail calls.not_found("That account has been removed.")
  saved = Standing { role: roles.with_rank(rank), line: db.employers.get(id) }
  give_standing(staff, edit db, edit tx, id, change.over(saved))
}

// Returns the standing as it's saved.
fn give_standing(
  staff: Staff,
  edit db: State,
  edit tx: Tx,
  id: Str,
  standing: Standing,
) -> Standing {
  if standing.role is :customer {
    code = standing.line else ""
    if not db.lines.has(code) {
      fail calls.invalid("Choose the shipping line that they work for.")
    }

    db.employers.put(id, code)
  } else {
    access.check_director(staff, "give out roles")
    db.employers.remove(id)
  }

  is_lowered = tx.members.get(id) is some(member) and standing.role.rank() < member.role
  raises_invitee =
    tx.members.get(id) is some(member) and member.invited and standing.role.rank() > member.role
  members.set_role(edit tx, id, standing.role.rank(), members.as_staff(staff), database)
  if is_lowered { withdraw_invitations_from(staff, edit db, edit tx, id) }
  if raises_invitee { db.inviters.put(id, tx.user_id) }
  Standing { role: standing.role, line: db.employers.get(id) }
}

// For someone who has left. They're signed out and can't sign in, and their rows stay.
export mutation set_disabled(
  staff: Staff,
  edit db: State,
  edit tx: Tx,
  id: Text,
  is_disabled: Bool,
) {
  if is_disabled {
    members.disable(edit tx, id, members.as_staff(staff), database)
    withdraw_invitations_from(staff, edit db, edit tx, id)
  } else {
    members.enable(edit tx, id, members.as_staff(staff), database)
  }
}
