// Inviting, connecting and parting. Each parent's stance toward another is a row of their own, and
// two parents are connected for just as long as both rows agree.
import calls
import server/backend { Now, Tx, User }
import ../share/profile { Note }
import ./access { Viewer }
import ./facts
import ./invariants
import ./notices
import ./parting { part }
import ./state { Block, BlockKey, State, Tie }

// If the other parent has invited the user meanwhile, both have agreed, and they're connected.
export mutation invite(user: User, edit db: State, edit tx: Tx, id: Text, note: Note) {
  claim if succeeds {
    facts.says(db, user.id, :agrees, id) and db.ties.differs_only_at(old db.ties, (user.id, id))
  }

  claim if facts.is_waiting_to_see(old db, user.id, id, tx.now) { fails }
  claim if succeeds { facts.block(db, id, user.id) is none }
  claim every key: BlockKey {
    is_ours = (key.0 == user.id and db.addresses.row(id) == key.1)
      or (key.0 == id and db.addresses.row(user.id) == key.1)
    is_ours or db.blocks.row(key) == (old db).blocks.row(key)
  }

  me = access.viewer(db, user, tx.now)
  match access.relation(db, me, id) {
    :strangers => notices.tell(edit tx, id, :invited)
    :invited_me => notices.tell(edit tx, id, :connected)
    :invited_by_me => fail calls.invalid("You've already invited them.")
    :connected => fail calls.invalid("You're already connected.")
    :declined_me => fail calls.forbidden("They'd rather not connect for now.")
  }

  db.ties.put((me.id, id), Tie { stance: :agrees, note })

  // This ends their wait, if they've just unblocked the user. The user's own is already over.
  db.blocks.remove(db.block_key(id, me.id))
  db.blocks.remove(db.block_key(me.id, id))
}

export mutation accept(user: User, edit db: State, edit tx: Tx, id: Text) {
  claim if succeeds {
    facts.have_both_agreed(db, user.id, id) and db.ties.differs_only_at(old db.ties, (user.id, id))
  }

  claim identical(db.blocks, old db.blocks)

  me = access.viewer(db, user, tx.now)
  check_invited_by(db, me, id)
  db.ties.put((me.id, id), Tie { stance: :agrees })
  notices.tell(edit tx, id, :connected)
}

export mutation decline(user: User, edit db: State, edit tx: Tx, id: Text) {
  claim if succeeds { facts.says(db, user.id, :declines, id) }
  claim keeps_other_ties(old db, db, user.id, id) and identical(db.blocks, old db.blocks)

  me = access.viewer(db, user, tx.now)
  check_invited_by(db, me, id)
  part(edit db, edit tx, me.id, id)
  db.ties.put((me.id, id), Tie { stance: :declines })
}

fn check_invited_by(db: State, me: Viewer, id: Str) {
  match access.relation(db, me, id) {
    :invited_me => {}
    :connected => fail calls.invalid("You're already connected.")
    else =>
      fail calls.invalid("There's no invitation from them to answer. It may have been withdrawn.")
  }
}

export mutation withdraw(user: User, edit db: State, edit tx: Tx, id: Text) {
  claim if succeeds { not facts.says(db, user.id, :agrees, id) }
  claim keeps_other_ties(old db, db, user.id, id) and identical(db.blocks, old db.blocks)

  me = access.viewer(db, user, tx.now)
  match access.relation(db, me, id) {
    :invited_by_me => db.ties.remove((me.id, id))
    :connected => fail calls.invalid("They've already accepted. You can disconnect instead.")
    else => fail calls.invalid("That invitation is no longer open.")
  }
}

// This counts as a "no", so only the user can start the connection again.
export mutation disconnect(user: User, edit db: State, edit tx: Tx, id: Text) {
  claim if facts.is_valid(old db) { succeeds == facts.have_both_agreed(old db, user.id, id) }
  claim if succeeds { facts.says(db, user.id, :declines, id) }
  claim keeps_other_ties(old db, db, user.id, id) and identical(db.blocks, old db.blocks)

  me = access.viewer(db, user, tx.now)
  if access.relation(db, me, id) is not :connected { fail calls.invalid("You aren't connected.") }
  part(edit db, edit tx, me.id, id)
  db.ties.put((me.id, id), Tie { stance: :declines })
}

// Someone whom the user is waiting to see can be blocked again, whatever has become of either of
// them since. A refusal would tell the user something about them.
export mutation block(user: User, edit db: State, edit tx: Tx, id: Text) {
  spec is_listed_as_waiting = any key: BlockKey {
    key.0 == user.id
      and (old db).blocks.row(key) is some(was)
      and was.id == id
      and was.wait_ends is some(end)
      and (old tx).now < end
  }

  claim succeeds
    == (is_listed_as_waiting
      or (facts.is_admitted(old db, user.id) and facts.is_visible_to(old db, user.id, id, tx.now)))
  claim if succeeds { is_listed_as_blocked(db, user.id, id) }
  claim if succeeds and not is_listed_as_waiting {
    facts.has_blocked(db, user.id, id)
      and facts.block(db, user.id, id)?.name == db.parents.row(id)?.profile.name
  }

  claim every key: BlockKey {
    db.blocks.row(key) == (old db).blocks.row(key)
      or (key.0 == user.id
        and db.blocks.row(key) is some(now)
        and now.id == id
        and now.wait_ends is none)
  }

  claim keeps_other_ties(old db, db, user.id, id)

  listed = access.own_blocks(db, user, tx.now)
  if listed.first_where(((_, it)) => it.id == id and not it.stands()) is some((key, lifted)) {
    db.blocks.put(key, Block { ..lifted, wait_ends: none })
    return
  }

  me = access.viewer(db, user, tx.now)
  name = access.profile_of(db, me, id).name
  part(edit db, edit tx, me.id, id)
  db.ties.remove((me.id, id))  // The block takes the place of a "no".
  db.blocks.put(db.block_key(me.id, id), Block { id, name })

  // No other account has their address, so parting from this one was enough.
  prove invariants.is_clear_of_agreements(db, me.id, db.block_key(me.id, id).1)
}

// This gives the other parent time to block whoever blocked them first.
const wait_after_unblocking = 168h

// `id` is as it's listed, even if that account is gone.
export mutation unblock(user: User, edit db: State, edit tx: Tx, id: Text) {
  // It starts the wait for that block, and neither invites them nor takes back a "no".
  claim if is_listed_as_blocked(old db, user.id, id) {
    any key: BlockKey { db.blocks.row(key) != (old db).blocks.row(key) }
  }

  claim every key: BlockKey {
    db.blocks.row(key) == (old db).blocks.row(key)
      or (key.0 == user.id
        and (old db).blocks.row(key) is some(was)
        and was.id == id
        and was.wait_ends is none
        and db.blocks.row(key) == Block { ..was, wait_ends: tx.now + 168h })
  }

  claim identical(db.ties, old db.ties)

  listed = access.own_blocks(db, user, tx.now)
  (key, block) = listed.first_where(((_, it)) => it.id == id and it.stands()) else return
  db.blocks.put(key, Block { ..block, wait_ends: tx.now + wait_after_unblocking })
}

spec fn is_listed_as_blocked(db: State, my_id: Str, id: Str) -> Bool {
  any key: BlockKey {
    key.0 == my_id
      and db.blocks.row(key) is some(block)
      and block.id == id
      and block.wait_ends is none
  }
}

// A wait is over at its time, even if this runs late.
pub fn clear_finished_wait(edit db: State, edit tx: Tx, key: BlockKey) {
  if db.blocks.get(key) is some(block) and block.is_over(tx.now) { db.blocks.remove(key) }
}

// The store's rules let any call of mine change what I've said about anyone.
spec fn keeps_other_ties(before: State, after: State, one: Str, other: Str) -> Bool {
  every pair: (Text, Text) {
    is_theirs = (pair.0 == one and pair.1 == other) or (pair.0 == other and pair.1 == one)
    is_theirs or after.ties.row(pair) == before.ties.row(pair)
  }
}

export query unanswered(user: User, db: State, now: Now) -> Int {
  if access.own_row(db, user).standing is not :admitted { return 0 }
  me = access.viewer(db, user, now)
  access.fellow_members(db, me).count(id => access.relation(db, me, id) is :invited_me)
}

// `wait_ends` is none until the user unblocks them.
pub data Blocked { key id: Text, name: Text, wait_ends: Moment? }

export query blocked(user: User, db: State, now: Now) -> List<Blocked> {
  // It has nothing but what I saved, so it can't follow a rename or tell of a return.
  claim succeeds and every other in result {
    any key: BlockKey { listing(db, user.id, key, now) == other }
  }

  claim succeeds and every key: BlockKey {
    if listing(db, user.id, key, now) is some(other) { result.has(other) }
  }

  rows = access.own_blocks(db, user, now)
  found =
    rows.map(((_, block)) => Blocked { id: block.id, name: block.name, wait_ends: block.wait_ends })
  prove every i in 0..rows.size { listing(db, user.id, rows[i].0, now) == found[i] }
  prove every key: BlockKey {
    if listing(db, user.id, key, now) is not none and db.blocks.row(key) is some(saved) {
      rows.has((key, saved))
    }
  }

  found.sorted_by(other => other.id[..])
}

spec fn listing(db: State, my_id: Str, key: BlockKey, now: Moment) -> Blocked? {
  Block { id, name, wait_ends } = try db.blocks.row(key)
  if key.0 != my_id or (wait_ends is some(end) and end <= now) { return none }
  Blocked { id, name, wait_ends }
}

// For someone whose account is being deleted. Blocks against them stay.
pub fn forget_blocks(edit db: State, id: Str) {
  keys = db.blocks.all().under(id).keys()
  for done, own in keys {
    invariant every key: BlockKey {
      db.blocks.row(key) == (if keys[..done].has(key) { none } else { (old db).blocks.row(key) })
    }

    db.blocks.remove(own)
  }
}
