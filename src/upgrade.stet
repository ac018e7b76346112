// Brings up to date the rows that an earlier release saved. It goes by what each row lacks, so it
// does nothing the second time, and carries on where it left off after a crash.
import server/rules as callers
import server/saved_state { Tx }
import ./address_hash { AddressHash }
import ./state { Block, database, Plan, State }

// One change can only write so much.
const plans_at_once = 1000

// Call this before anything is served. With nothing to do it saves nothing, so that the server
// still starts on a full disk.
pub fn run() {
  database.change(callers.no_caller(), (db, tx) => hash_addresses(edit db, tx))
  saved = database.state()
  for ((from, to), _) in saved.ties.all().to_list().filter(((_, tie)) => tie.stance is :old_block) {
    database.change(callers.no_caller(), (db, _) => move_block(edit db, from, to))
  }

  unnamed = saved.plans.all()
    .keys()
    .filter(id => saved.plans.get(id) is some(plan) and named(saved, plan) != plan)
  for ids in unnamed.chunks(plans_at_once) {
    database.change(callers.no_caller(), (db, _) => name_plans(edit db, ids))
  }
}

fn hash_addresses(edit db: State, tx: Tx) {
  for id in db.parents.all().keys() {
    if db.addresses.has(id) { continue }
    if db.blocks.size() > 0 {
      panic("addresses are hashed before any block is saved by one")
    }

    member = tx.members.get(id) else panic("a parent's row goes with their account")
    db.addresses.insert(id, AddressHash.of(member.name))
  }
}

fn move_block(edit db: State, from: Str, to: Str) {
  if db.stance(from, to) is not some(:old_block) { return }
  if db.stance(to, from) is some(:agrees) { panic("no invitation stands against a block") }
  name = db.name_of(to) else panic("an old block went with the account that it was about")
  db.blocks.insert(db.block_key(from, to), Block { id: to, name })
  db.ties.remove((from, to))
}

fn name_plans(edit db: State, ids: [Text]) {
  claim every key: Text {
    db.plans.row(key)
      == (old db).plans.row(key).map(plan => if ids.has(key) { named(old db, plan) } else { plan })
  }

  for done, id in ids {
    invariant every key: Text {
      db.plans.row(key) == (old db).plans.row(key)
        .map(plan => if ids[..done].has(key) { named(old db, plan) } else { plan })
    }

    plan = db.plans.get(id) else continue
    db.plans.put(id, named(db, plan))
  }
}

fn named(db: State, plan: Plan) -> Plan {
  Plan {
    ..plan,
    host_name: plan.host_name else db.name_of(plan.host_id),
    guest_name: plan.guest_name else db.name_of(plan.guest_id),
  }
}
