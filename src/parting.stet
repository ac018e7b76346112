// What ends when two parents part, or when one of them leaves the group.
import server/backend { Tx }
import ./plans
import ./state { State }

// Takes back both parents' agreement, and calls off their plans. A "no" stays.
pub fn part(edit db: State, edit tx: Tx, one: Str, other: Str) {
  if db.stance(one, other) is some(:agrees) { db.ties.remove((one, other)) }
  if db.stance(other, one) is some(:agrees) { db.ties.remove((other, one)) }
  plans.call_off_plans(edit db, edit tx, one, :only(other))
}

// A "no" outlasts a removal, since they may be admitted again, but it goes with their account.
pub type Reason = removal | deletion

pub fn part_from_everyone(edit db: State, edit tx: Tx, id: Str, reason: Reason) {
  pairs = db.ties.all().keys()
  for done, pair in pairs {
    invariant every key: (Text, Text) {
      db.ties.row(key)
        == (if pairs[..done].has(key)
            and (key.0 == id or key.1 == id)
            and (reason is :deletion or (old db).ties.row(key)?.stance is some(:agrees)) {
              none
            } else {
              (old db).ties.row(key)
            })
    }

    is_theirs = pair.0 == id or pair.1 == id
    if is_theirs and (reason is :deletion or db.ties.get(pair)?.stance is some(:agrees)) {
      db.ties.remove(pair)
    }
  }

  plans.call_off_plans(edit db, edit tx, id, :anyone)
}
