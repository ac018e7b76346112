// The tests behind `State.rules`. Each says whether a change from `before` to `after` is allowed.
import server/saved_state { Tx }
import ./state { State }

pub fn profiles_are_own(before: State, after: State, tx: Tx) -> Bool {
  after.parents.all_changes(before.parents, (id, old_row, new_row) => {
    (some(was), some(now)) = (old_row, new_row) else return true
    id == tx.user_id or now.profile == was.profile
  })
}
