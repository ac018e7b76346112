// The tests behind `State.rules`. Each says whether a change from `before` to `after` is allowed.
import server/saved_state { Tx }
import ./roles { Role }
import ./state { State }

pub fn profiles_are_own(before: State, after: State, tx: Tx) -> Bool {
  after.parents.all_changes(before.parents, (id, old_row, new_row) => {
    (some(was), some(now)) = (old_row, new_row) else return true
    id == tx.user_id or now.profile == was.profile
  })
}

pub fn calendars_are_own(before: State, after: State, tx: Tx) -> Bool {
  after.calendars.all_changes(before.calendars, (id, _, new_row) => {
    id == tx.user_id and (new_row is none or new_row?.owner == id)
  })
}

pub fn leaders_decide_who_is_in(before: State, after: State, tx: Tx) -> Bool {
  tx.role >= Role.leader.rank()
    or after.parents.all_changes(before.parents, (id, old_row, new_row) => {
      match (old_row?.standing, new_row?.standing) {
        (none, some(:waiting)) | (some(:invited), some(:admitted)) | (_, none) => id == tx.user_id
        (was, now) => was == now
      }
    })
}
