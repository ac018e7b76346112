// Who may see and do what. Queries and mutations get their rows from these functions, and don't
// test the user themselves.
import calls
import server/backend { User }
import ./state { Parent, State }

pub fn own_row(db: State, user: User) -> Parent {
  db.parents.get(user.id) else fail calls.not_found("Your account has been deleted.")
}
