// What admins do to other people's accounts, including each other's. Nobody can change their own,
// so an admin is always left. An export that takes `Staff` refuses anyone but an admin.
//
// Nothing here sets a password or an address, since whoever can do that can sign in as anyone, and
// read what's private to them. People choose their own passwords, by a link that's mailed to them.
import calls
import server/backend { After, Now, Staff, Tx }
import server/members
import server/password_reset
import ./access
import ./account
import ./account { UserName }
import ./mail_settings
import ./roles
import ./roles { Role }
import ./state { database, State }

// If the role went to whoever joined first, a stranger could take over a new server. If no admin
// can sign in, a new ADMIN_EMAIL adds another, who can then disable the old ones.
pub fn add_first_admin() {
  members.add_admin_from_env_with(
    "ADMIN_EMAIL",
    "ADMIN_PASSWORD",
    database,
    Role.admin.rank(),
    (draft, admin) => { draft.state.names.insert(admin.id, "Admin") },
  )
}

pub data Person {
  key id: Text,
  name: Text,
  email: Text,
  role: Role,
  is_invited: Bool,
  is_disabled: Bool,
  may_change: Bool,
}

export query list(staff: Staff) -> List<Person> {
  database.members().list().items.map(member => Person {
    id: member.id,
    name: account.name_of(database.state(), member.id),
    email: member.name,
    role: roles.with_rank(member.role),
    is_invited: member.invited,
    is_disabled: member.disabled,
    may_change: member.id != staff.id,
  })
}

// Adds a member, and mails them a link. Until they've used it, inviting them again sends a new one.
// Checking the mail settings needs a port, which a transaction can't use. So this returns `After`,
// and Invitation's `save` is the transaction.
export mutation invite(_: Staff, name: UserName, email: Text, role: Role) -> After<Invitation, ()> {
  mail_settings.check_can_send()
  After(Invitation { name, email, role })
}

data Invitation { name: UserName, email: Text, role: Role }

Invitation is backend.Change {
  fn save(self, staff: Staff, edit db: State, edit tx: Tx) {
    member = password_reset.invite(edit tx, @email, members.as_staff(staff), database)
    members.set_role(edit tx, member.id, @role.rank(), members.as_staff(staff), database)
    db.names.put(member.id, @name)
  }
}

// The ballots in which deleting someone's invitation would cost them their vote, oldest first.
export query votes_at_stake(_: Staff, db: State, now: Now, id: Text) -> List<Int> {
  claim succeeds and every number: Int { result.has(number) == has_place(db, id, number, now) }

  access.open_with_place(db, id, now)
}

// The claims use this, which shares nothing with the code.
spec fn has_place(db: State, id: Str, number: Int, now: Moment) -> Bool {
  db.ballots.row(number) is some(saved)
    and saved.outcome is none
    and (if saved.deadline is some(due) { now < due })
    and saved.roll is some(voters)
    and any it in voters { it.id == id }
}

// Removes someone who hasn't accepted, which ends their link and frees their address. `warned_of`
// has the ballots that the admin was asked about, since another may have opened meanwhile.
export mutation withdraw(
  staff: Staff,
  edit db: State,
  edit tx: Tx,
  id: Text,
  warned_of: List<Int>,
) {
  claim if succeeds {
    every number: Int {
      warned_of.has(number) or not has_place(old db, id, number, old tx.now)
    }
  }

  claim identical(db, State { ..old db, names: db.names })

  members.withdraw_invitation(edit tx, id, members.as_staff(staff), database)
  if access.open_with_place(db, id, tx.now).any(number => not warned_of.has(number)) {
    fail calls.invalid("A ballot has just opened with them on its roll, so nothing was deleted.")
  }

  db.names.remove(id)  // State.was_deleted goes by this.
}

export mutation set_role(staff: Staff, edit _db: State, edit tx: Tx, id: Text, role: Role) {
  members.set_role(edit tx, id, role.rank(), members.as_staff(staff), database)
}

// For someone who has left. They're signed out and can't sign in, and their rows stay.
export mutation set_disabled(
  staff: Staff,
  edit _db: State,
  edit tx: Tx,
  id: Text,
  is_disabled: Bool,
) {
  if is_disabled {
    members.disable(edit tx, id, members.as_staff(staff), database)
  } else {
    members.enable(edit tx, id, members.as_staff(staff), database)
  }
}
