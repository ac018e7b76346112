// The tests behind `State.rules`. Each says whether a change from `before` to `after` is allowed.
import server/saved_state { Tx }
import ./roles { Role }
import ./state { State }

pub fn profiles_are_own(before: State, after: State, tx: Tx) -> Bool {
  after.parents.all_changes(before.parents, (id, old_row, new_row) => {
    (some(was), some(now)) = (old_row, new_row) else return true
    id == tx.user_id or now.profile == was.profile
  })
}

pub fn calendars_are_own(before: State, after: State, tx: Tx) -> Bool {
  after.calendars.all_changes(before.calendars, (id, _, new_row) => {
    id == tx.user_id and (new_row is none or new_row?.owner == id)
  })
}

pub fn leaders_decide_who_is_in(before: State, after: State, tx: Tx) -> Bool {
  tx.role >= Role.leader.rank()
    or after.parents.all_changes(before.parents, (id, old_row, new_row) => {
      match (old_row?.standing, new_row?.standing) {
        (none, some(:waiting)) | (some(:invited), some(:admitted)) | (_, none) => id == tx.user_id
        (was, now) => was == now
      }
    })
}

// Someone else can only remove my row: an agreement if they're the other parent or a leader, and a
// "no" or a block if it's about an account that's gone.
pub fn stances_are_own(before: State, after: State, tx: Tx) -> Bool {
  after.ties.all_changes(before.ties, (pair, old_row, new_row) => {
    (from, to) = pair
    may_remove = if old_row?.stance is some(:agrees) {
      to == tx.user_id or tx.role >= Role.leader.rank()
    } else {
      not after.parents.has(to)
    }

    from == tx.user_id or (new_row is none and may_remove)
  })
}

pub fn only_members_connect(before: State, after: State) -> Bool {
  after.ties.all_changes(before.ties, (pair, _, new_row) => {
    (from, to) = pair
    new_row?.stance is not some(:agrees)
      or (from != to and after.is_member(from) and after.is_member(to))
  })
}
