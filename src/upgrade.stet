// Brings up to date the rows that an earlier release saved. It goes by what each row lacks, so it
// does nothing the second time, and carries on where it left off after a crash.
import server/rules as callers
import server/saved_state { Tx }
import ./address_hash { AddressHash }
import ./old_plans
import ./state { Block, database, Plan, State }

// One change can only write so much.
const plans_at_once = 1000

// Call this before anything is served.
pub fn run() {
  database.change(callers.no_caller(), (db, tx) => hash_addresses(edit db, tx))
  database.change(callers.no_caller(), (db, _) => move_blocks(edit db))
  database.change(callers.no_caller(), (db, tx) => old_plans.delete(edit db, edit tx))
  for ids in database.state().plans.all().keys().chunks(plans_at_once) {
    database.change(callers.no_caller(), (db, _) => name_plans(edit db, ids))
  }
}

fn hash_addresses(edit db: State, tx: Tx) {
  for id in db.parents.all().keys() {
    if db.addresses.has(id) { continue }
    if db.blocks.size() > 0 {
      panic("addresses are hashed before any block is saved by one")
    }

    member = tx.members.get(id) else panic("a parent's row goes with their account")
    db.addresses.insert(id, AddressHash.of(member.name))
  }
}

fn move_blocks(edit db: State) {
  for pair in db.ties.all().keys() {
    if db.ties.get(pair)?.stance is not some(:old_block) { continue }
    name = db.name_of(pair.1) else panic("an old block went with the account that it was about")
    db.blocks.insert(db.block_key(pair.0, pair.1), Block { id: pair.1, name })
    db.ties.remove(pair)
  }
}

fn name_plans(edit db: State, ids: [Text]) {
  for id in ids {
    was = db.plans.get(id) else continue
    named = Plan {
      ..was,
      host_name: was.host_name else db.name_of(was.host_id),
      guest_name: was.guest_name else db.name_of(was.guest_id),
    }

    if named != was { db.plans.put(id, named) }
  }
}
