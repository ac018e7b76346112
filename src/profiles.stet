// A parent's own profile.
import calls { Edit }
import server/backend { User }
import ../share/profile { Profile }
import ./access
import ./state { State }

export query mine(user: User, db: State) -> Profile { access.own_row(db, user).profile }

export mutation save(user: User, edit db: State, change: Edit<Profile>) -> Profile {
  var parent = access.own_row(db, user)
  parent.profile = change.over(parent.profile)
  db.parents.put(user.id, parent)
  parent.profile
}
