// Joining, signing in, and a user's own account.
import server/backend { Password, Session, User }
import ../share/meeting_days { any_day }
import ../share/profile { Name, Profile }
import ./access
import ./account_mail
import ./notices
import ./roles { Role }
import ./state { database, Parent, Standing, State }

// What the page's frame needs to know about whoever is signed in.
pub data Me {
  name: Text,
  standing: Standing,
  is_leader: Bool,
  is_admin: Bool,
  has_profile: Bool,
  has_calendar: Bool,
  usually_meets_any_day: Bool,
  wants_mail: Bool,
  newcomers: Int,
}

export query me(user: User, db: State) -> Me {
  (parent, calendar) = (access.own_row(db, user), access.own_calendar(db, user))
  Me {
    name: parent.profile.name,
    standing: parent.standing,
    is_leader: user.role >= Role.leader.rank(),
    is_admin: user.role >= Role.admin.rank(),
    has_profile: parent.profile != Profile { name: parent.profile.name },
    has_calendar: calendar is not none,
    usually_meets_any_day: calendar?.schedule.usual_week == any_day,
    wants_mail: parent.wants_mail,
    newcomers: access.newcomer_count(db, user),
  }
}

export mutation set_wants_mail(user: User, edit db: State, wants_mail: Bool) {
  db.parents.put(user.id, Parent { ..access.own_row(db, user), wants_mail })
}

// The page calls this twice: the first call mails a code, and the second brings it. Without that, a
// stranger could take someone's address, and be admitted by a leader who recognizes it. The
// function that's passed last runs in the transaction that adds the user. It can refuse them or
// save rows.
export mutation join(
  edit session: Session,
  name: Name,
  email: Text,
  password: Password,
  code: Text?,
) by anyone {
  safe to repeat

  account_mail.check_can_send()
  backend.sign_up_with_code(edit session, email, password, code, database, (draft, user) => {
    draft.state.add_parent(user.id, user.name, Parent(name, :waiting))
    notices.tell_leaders(edit draft.tx, :newcomer)
  })
}

export mutation sign_in(edit session: Session, email: Text, password: Password) by anyone {
  safe to repeat

  backend.sign_in(edit session, email, password, database)
}

export mutation change_password(
  edit session: Session,
  user: User,
  old_password: Password,
  new_password: Password,
) {
  backend.change_password(edit session, user, old_password, new_password, database, (_, _) => {})
}
