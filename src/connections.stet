// Inviting, connecting and parting. Each parent's stance toward another is a row of their own, and
// two parents are connected for just as long as both rows agree.
import calls
import server/backend { Now, Tx, User }
import ../share/profile { Note }
import ./access { Viewer }
import ./facts
import ./notices
import ./plans
import ./state { Block, State, Tie }

// If the other parent has invited the user meanwhile, both have agreed, and they're connected.
export mutation invite(user: User, edit db: State, edit tx: Tx, id: Text, note: Note) {
  claim if succeeds {
    facts.says(db, user.id, :agrees, id) and db.ties.differs_only_at(old db.ties, (user.id, id))
  }

  me = access.viewer(db, user, tx.now)
  match access.relation(db, me, id) {
    :strangers => notices.tell(edit tx, id, :invited)
    :invited_me => notices.tell(edit tx, id, :connected)
    :invited_by_me => fail calls.invalid("You've already invited them.")
    :connected => fail calls.invalid("You're already connected.")
    :declined_me => fail calls.forbidden("They'd rather not connect for now.")
  }

  db.ties.put((me.id, id), Tie { stance: :agrees, note })

  // This ends their wait, if they've just unblocked the user. The user's own is already over.
  db.blocks.remove((id, me.id))
  db.blocks.remove((me.id, id))
}

export mutation accept(user: User, edit db: State, edit tx: Tx, id: Text) {
  claim if succeeds {
    facts.have_both_agreed(db, user.id, id) and db.ties.differs_only_at(old db.ties, (user.id, id))
  }

  me = access.viewer(db, user, tx.now)
  check_invited_by(db, me, id)
  db.ties.put((me.id, id), Tie { stance: :agrees })
  notices.tell(edit tx, id, :connected)
}

export mutation decline(user: User, edit db: State, edit tx: Tx, id: Text) {
  claim if succeeds { facts.says(db, user.id, :declines, id) }
  claim keeps_other_ties(old db, db, user.id, id)

  me = access.viewer(db, user, tx.now)
  check_invited_by(db, me, id)
  part(edit db, edit tx, me.id, id)
  db.ties.put((me.id, id), Tie { stance: :declines })
}

fn check_invited_by(db: State, me: Viewer, id: Str) {
  match access.relation(db, me, id) {
    :invited_me => {}
    :connected => fail calls.invalid("You're already connected.")
    else =>
      fail calls.invalid("There's no invitation from them to answer. It may have been withdrawn.")
  }
}

export mutation withdraw(user: User, edit db: State, edit tx: Tx, id: Text) {
  claim if succeeds { not facts.says(db, user.id, :agrees, id) }
  claim keeps_other_ties(old db, db, user.id, id)

  me = access.viewer(db, user, tx.now)
  match access.relation(db, me, id) {
    :invited_by_me => db.ties.remove((me.id, id))
    :connected => fail calls.invalid("They've already accepted. You can disconnect instead.")
    else => fail calls.invalid("That invitation is no longer open.")
  }
}

// This counts as a "no", so only the user can start the connection again.
export mutation disconnect(user: User, edit db: State, edit tx: Tx, id: Text) {
  claim if facts.is_valid(old db) { succeeds == facts.have_both_agreed(old db, user.id, id) }
  claim if succeeds { facts.says(db, user.id, :declines, id) }
  claim keeps_other_ties(old db, db, user.id, id)

  me = access.viewer(db, user, tx.now)
  if access.relation(db, me, id) is not :connected { fail calls.invalid("You aren't connected.") }
  part(edit db, edit tx, me.id, id)
  db.ties.put((me.id, id), Tie { stance: :declines })
}

// Someone whom the user is waiting to see can be blocked again, whatever has become of either of
// them since. A refusal would tell the user something about them.
export mutation block(user: User, edit db: State, edit tx: Tx, id: Text) {
  claim succeeds
    == (facts.is_waiting_to_see(old db, user.id, id, tx.now)
      or (facts.is_admitted(old db, user.id) and facts.is_visible_to(old db, user.id, id, tx.now)))
  claim if succeeds { facts.has_blocked(db, user.id, id) }
  claim db.blocks.differs_only_at(old db.blocks, (user.id, id))
  claim keeps_other_ties(old db, db, user.id, id)

  if access.is_waiting_to_see(db, user, id, tx.now) {
    _ = db.blocks.update((user.id, id), block => { block.wait_ends = none })
    return
  }

  me = access.viewer(db, user, tx.now)
  name = access.profile_of(db, me, id).name
  part(edit db, edit tx, me.id, id)
  db.ties.remove((me.id, id))  // The block takes the place of a "no".
  db.blocks.put((me.id, id), Block { name })
}

// This gives the other parent time to block whoever blocked them first.
const wait_after_unblocking = 168h

export mutation unblock(user: User, edit db: State, edit tx: Tx, id: Text) {
  // It starts the wait for that block, and neither invites them nor takes back a "no".
  claim db.blocks.differs_only_at(old db.blocks, (user.id, id)) and identical(db.ties, old db.ties)
  claim facts.block(db, user.id, id)
    == (if facts.has_blocked(old db, user.id, id) {
      facts.block(old db, user.id, id).map(was => Block { ..was, wait_ends: tx.now + 168h })
    } else {
      facts.block(old db, user.id, id)
    })

  if db.block(user.id, id) is some(block) and block.stands() {
    db.blocks.put((user.id, id), Block { ..block, wait_ends: tx.now + wait_after_unblocking })
  }
}

// A wait is over at its time, even if this runs late.
pub fn clear_finished_wait(edit db: State, edit tx: Tx, key: (Text, Text)) {
  if db.blocks.get(key) is some(block) and block.is_over(tx.now) { db.blocks.remove(key) }
}

// The store's rules let any call of mine change what I've said about anyone.
spec fn keeps_other_ties(before: State, after: State, one: Str, other: Str) -> Bool {
  every pair: (Text, Text) {
    is_theirs = (pair.0 == one and pair.1 == other) or (pair.0 == other and pair.1 == one)
    is_theirs or after.ties.row(pair) == before.ties.row(pair)
  }
}

export query unanswered(user: User, db: State, now: Now) -> Int {
  if access.own_row(db, user).standing is not :admitted { return 0 }
  me = access.viewer(db, user, now)
  access.fellow_members(db, me).count(id => access.relation(db, me, id) is :invited_me)
}

// `wait_ends` is none until the user unblocks them.
pub data Blocked { key id: Text, name: Text, wait_ends: Moment? }

export query blocked(user: User, db: State, now: Now) -> List<Blocked> {
  access.blocked_by(db, user, now)
    .map(((id, block)) => Blocked { id, name: block.name, wait_ends: block.wait_ends })
}

// Takes back both parents' agreement, and calls off their plans. A "no" stays.
fn part(edit db: State, edit tx: Tx, one: Str, other: Str) {
  if db.stance(one, other) is some(:agrees) { db.ties.remove((one, other)) }
  if db.stance(other, one) is some(:agrees) { db.ties.remove((other, one)) }
  plans.call_off_between(edit db, edit tx, one, other)
}

// For someone who is no longer in the group.
pub fn part_from_everyone(edit db: State, edit tx: Tx, id: Str) {
  pairs = db.ties.all().keys()
  for done, pair in pairs {
    invariant every key: (Text, Text) {
      db.ties.row(key)
        == (if pairs[..done].has(key)
            and (key.0 == id or key.1 == id)
            and (old db).ties.row(key)?.stance is some(:agrees) {
              none
            } else {
              (old db).ties.row(key)
            })
    }

    is_theirs = pair.0 == id or pair.1 == id
    if is_theirs and db.ties.get(pair)?.stance is some(:agrees) { db.ties.remove(pair) }
  }

  plans.call_off_between(edit db, edit tx, id, id)
}

// For someone whose account is being deleted.
pub fn forget(edit db: State, edit tx: Tx, id: Str) {
  pairs = db.ties.all().keys()
  for done, pair in pairs {
    invariant every key: (Text, Text) {
      db.ties.row(key)
        == (if pairs[..done].has(key) and (key.0 == id or key.1 == id) {
          none
        } else {
          (old db).ties.row(key)
        })
    }

    if pair.0 == id or pair.1 == id { db.ties.remove(pair) }
  }

  for pair in db.blocks.all().keys() {
    if pair.0 == id or pair.1 == id { db.blocks.remove(pair) }
  }

  plans.call_off_between(edit db, edit tx, id, id)
}
