// Who may see and do what. Queries and mutations get their rows from these functions, and don't
// test the user themselves.
import calls
import server/backend { Staff, User }
import server/members
import server/private_rows
import ../share/custody { Schedule }
import ./roles { Role }
import ./state { Calendar, Parent, State }

// ## People

pub fn own_row(db: State, user: User) -> Parent {
  db.parents.get(user.id) else fail calls.not_found("Your account has been deleted.")
}

pub const account_is_gone = "That account has been deleted."

// A leader sees everyone, whether or not they've been admitted.
pub fn any_row(db: State, _leader: Staff, id: Str) -> Parent {
  db.parents.get(id) else fail calls.not_found(account_is_gone)
}

pub fn may_change(leader: Staff, member: members.Member) -> Bool {
  member.role < leader.role or (leader.role >= Role.admin.rank() and member.id != leader.id)
}

// ## Calendars

fn calendar_of(db: State, id: Str) -> Calendar? {
  stored = try db.calendars.get(id)
  stored.read(private_rows.read_as(id))
}

pub fn own_schedule(db: State, user: User) -> Schedule? {
  claim if result is not none { db.calendars.row(user.id)?.owner == user.id }

  calendar_of(db, user.id)?.schedule
}
