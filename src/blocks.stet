// Blocking, unblocking and the wait that follows. connections.stet exports the three calls, and
// claims of them what the spec functions below say.
import server/backend { Now, Tx, User }
import ./access { Viewer }
import ./facts
import ./invariants
import ./parting { part }
import ./state { Block, BlockKey, State }

// `id` is a parent whom the user can see, or one whom they're waiting to see.
pub fn make(user: User, edit db: State, edit tx: Tx, id: Str) {
  listed = access.own_blocks(db, user, tx.now)
  match listed.first_where(((_, it)) => it.id == id and not it.stands()) {
    some((key, lifted)) => block_again(edit db, key, lifted)
    none => block_afresh(edit db, edit tx, access.viewer(db, user, tx.now), id)
  }
}

// This works whatever has become of either parent since, as a refusal would tell the user something
// about someone whom they can't see.
fn block_again(edit db: State, key: BlockKey, lifted: Block) {
  db.blocks.put(key, Block { ..lifted, wait_ends: none })
}

fn block_afresh(edit db: State, edit tx: Tx, me: Viewer, id: Str) {
  // No other account has their address, so parting from this one is enough.
  claim if succeeds {
    invariants.is_clear_of_agreements(db, me.id, db.block_key(me.id, id).1)
  }

  name = access.profile_of(db, me, id).name
  part(edit db, edit tx, me.id, id)
  db.ties.remove((me.id, id))  // The block takes the place of a "no".
  db.blocks.put(db.block_key(me.id, id), Block { id, name })
}

// This gives the other parent time to block whoever blocked them first.
const wait_after_unblocking = 168h

// `id` is as it's listed, even if that account is gone.
pub fn lift(user: User, edit db: State, edit tx: Tx, id: Str) {
  listed = access.own_blocks(db, user, tx.now)
  (key, block) = listed.first_where(((_, it)) => it.id == id and it.stands()) else return
  db.blocks.put(key, Block { ..block, wait_ends: tx.now + wait_after_unblocking })
}

// A wait is over at its time, even if this runs late.
pub fn clear_finished_wait(edit db: State, edit tx: Tx, key: BlockKey) {
  if db.blocks.get(key) is some(block) and block.is_over(tx.now) { db.blocks.remove(key) }
}

// `wait_ends` is none until the user unblocks them.
pub data Blocked { key id: Text, name: Text, wait_ends: Moment? }

pub fn list(user: User, db: State, now: Now) -> List<Blocked> {
  claim is_my_list(db, user.id, now, result)

  rows = access.own_blocks(db, user, now)
  found =
    rows.map(((_, block)) => Blocked { id: block.id, name: block.name, wait_ends: block.wait_ends })
  prove every i in 0..rows.size { listing(db, user.id, rows[i].0, now) == found[i] }
  prove every key: BlockKey {
    if listing(db, user.id, key, now) is not none and db.blocks.row(key) is some(saved) {
      rows.has((key, saved))
    }
  }

  found.sorted_by(other => other.id[..])
}

// For someone whose account is being deleted. Blocks against them stay.
pub fn forget(edit db: State, id: Str) {
  keys = db.blocks.all().under(id).keys()
  for done, own in keys {
    invariant every key: BlockKey {
      db.blocks.row(key) == (if keys[..done].has(key) { none } else { (old db).blocks.row(key) })
    }

    db.blocks.remove(own)
  }
}

// ## What's claimed

pub spec fn may_block(db: State, my_id: Str, id: Str, now: Moment) -> Bool {
  is_listed_as_waiting(db, my_id, id, now) or facts.can_see(db, my_id, id, now)
}

// They're listed as blocked. A new block holds against their address, and has their present name.
pub spec fn saves_a_block(before: State, after: State, my_id: Str, id: Str, now: Moment) -> Bool {
  is_listed_as_blocked(after, my_id, id)
    and (is_listed_as_waiting(before, my_id, id, now)
      or (facts.has_blocked(after, my_id, id)
        and facts.block(after, my_id, id)?.name == after.parents.row(id)?.profile.name))
}

pub spec fn blocks_nobody_else(before: State, after: State, my_id: Str, id: Str) -> Bool {
  every key: BlockKey {
    after.blocks.row(key) == before.blocks.row(key)
      or (key.0 == my_id
        and after.blocks.row(key) is some(block)
        and block.id == id
        and block.wait_ends is none)
  }
}

// It starts the wait for that block, if there is one, and lifts nothing else.
pub spec fn starts_the_wait(before: State, after: State, my_id: Str, id: Str, now: Moment) -> Bool {
  (not is_listed_as_blocked(before, my_id, id)
      or any key: BlockKey { after.blocks.row(key) != before.blocks.row(key) })
    and every key: BlockKey {
      after.blocks.row(key) == before.blocks.row(key)
        or (key.0 == my_id
          and before.blocks.row(key) is some(was)
          and was.id == id
          and was.wait_ends is none
          and after.blocks.row(key) == Block { ..was, wait_ends: now + 168h })
    }
}

// It has all that I saved and nothing else, so it can't follow a rename or tell of a return.
pub spec fn is_my_list(db: State, my_id: Str, now: Moment, listed: [Blocked]) -> Bool {
  (every other in listed {
    any key: BlockKey { listing(db, my_id, key, now) == other }
  })
    and every key: BlockKey {
      if listing(db, my_id, key, now) is some(other) { listed.has(other) }
    }
}

spec fn listing(db: State, my_id: Str, key: BlockKey, now: Moment) -> Blocked? {
  Block { id, name, wait_ends } = try db.blocks.row(key)
  if key.0 != my_id or (wait_ends is some(end) and end <= now) { return none }
  Blocked { id, name, wait_ends }
}

spec fn is_listed_as_blocked(db: State, my_id: Str, id: Str) -> Bool {
  any key: BlockKey {
    key.0 == my_id
      and db.blocks.row(key) is some(block)
      and block.id == id
      and block.wait_ends is none
  }
}

spec fn is_listed_as_waiting(db: State, my_id: Str, id: Str, now: Moment) -> Bool {
  any key: BlockKey {
    key.0 == my_id
      and db.blocks.row(key) is some(block)
      and block.id == id
      and block.wait_ends is some(end)
      and now < end
  }
}
