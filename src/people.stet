// What leaders do: admit, invite and remove people. A leader can change those of a lower rank, and
// admins can also demote or remove each other. Nobody can change their own place, so an admin is
// always left.
//
// Nothing here sets a password or an address, since whoever can do that can sign in as anyone, and
// read their calendar. People choose their own passwords, by a link that's mailed to them.
import calls { Seen }
import server/backend { After, Staff, Tx }
import server/members
import server/password_reset
import ../share/profile { Name, Profile }
import ./access
import ./account_mail
import ./notices
import ./parting
import ./roles { Role }
import ./state { database, Parent, Standing, State }

// If the role went to whoever joined first, a stranger could take over a new server. If no admin
// can sign in, a new ADMIN_EMAIL adds another, who can then remove the old ones.
pub fn add_first_admin() {
  members.add_admin_from_env_with(
    "ADMIN_EMAIL",
    "ADMIN_PASSWORD",
    database,
    Role.admin.rank(),
    (draft, admin) => {
      draft.state.add_parent(admin.id, admin.name, Parent("Admin", :admitted))
    },
  )
}

// `was_put_out` is about an earlier account with the same address.
pub data Person {
  key id: Text,
  profile: Profile,
  email: Text,
  role: Role,
  standing: Standing,
  may_change: Bool,
  was_put_out: Bool = false,
}

fn shown(db: State, staff: Staff, member: members.Member) -> Person {
  parent = access.any_row(db, staff, member.id)
  Person {
    id: member.id,
    profile: parent.profile,
    email: member.name,
    role: roles.with_rank(member.role),
    standing: parent.standing,
    may_change: access.may_change(staff, member),
    was_put_out: access.was_put_out(db, staff, member.id),
  }
}

export query list(staff: Staff) -> List<Person> {
  (accounts, db) = (database.members().list().items, database.state())

  // An account may be deleted between those two reads.
  accounts.filter(member => db.parents.has(member.id)).map(member => shown(db, staff, member))
}

fn person_to_decide_on(staff: Staff, db: State, tx: Tx, id: Str) -> Person {
  member = tx.members.get(id) else fail calls.not_found(access.account_is_gone)
  person = shown(db, staff, member)
  if not person.may_change {
    fail calls.forbidden("Only another admin can change a leader's or an admin's place.")
  }

  if person.standing is :invited {
    fail calls.invalid("They haven't accepted their invitation yet.")
  }

  person
}

// Two leaders may be looking at the same newcomer, so a decision holds only for what was seen.
export mutation admit(staff: Staff, edit db: State, edit tx: Tx, seen: Seen<Person>) {
  person = person_to_decide_on(staff, db, tx, seen.value.id)
  seen.check_unchanged(person)
  db.admit(person.id)
  notices.tell(edit tx, person.id, :admitted)
}

// What a removal is decided on. It has nothing that its owner can edit, or they could stay in the
// group by editing it over and over.
pub data Membership { key id: Text, role: Role, standing: Standing }

// Turns a newcomer away, or removes a member. They can still sign in, to delete their account.
export mutation turn_away(staff: Staff, edit db: State, edit tx: Tx, seen: Seen<Membership>) {
  Person { id, role, standing, .. } = person_to_decide_on(staff, db, tx, seen.value.id)
  seen.check_unchanged(Membership { id, role, standing })
  _ = db.parents.update(id, parent => { parent.standing = :turned_away })
  parting.part_from_everyone(edit db, edit tx, id, :removal)
  members.set_role(edit tx, id, Role.member.rank(), members.as_staff(staff), database)
}

// Adds a member, and mails them a link. Until they've used it, inviting them again sends a new one.
// Checking the mail settings needs a port, which a transaction can't use. So this returns `After`,
// and Invitation's `save` is the transaction.
export mutation invite(_: Staff, name: Name, email: Text) -> After<Invitation, ()> {
  account_mail.check_can_send()
  After(Invitation { name, email })
}

data Invitation { name: Name, email: Text }

Invitation is backend.Change {
  fn save(self, staff: Staff, edit db: State, edit tx: Tx) {
    member = password_reset.invite(edit tx, @email, members.as_staff(staff), database)
    if not db.parents.has(member.id) {
      db.add_parent(member.id, member.name, Parent(@name, :invited))
    }
  }
}

// Removes someone who hasn't accepted, which ends their link and frees their address.
export mutation withdraw(staff: Staff, edit db: State, edit tx: Tx, id: Text) {
  if access.any_row(db, staff, id).standing is not :invited {
    fail calls.invalid("They've already accepted their invitation.")
  }

  members.withdraw_invitation(edit tx, id, members.as_staff(staff), database)
  db.remove_parent(id)
}

export mutation set_role(staff: Staff, edit db: State, edit tx: Tx, id: Text, role: Role) {
  roles.check_at_least(staff.role, :admin)
  if access.any_row(db, staff, id).standing is not :admitted {
    fail calls.invalid("Only a member of the group can be given a role.")
  }

  members.set_role(edit tx, id, role.rank(), members.as_staff(staff), database)
}
