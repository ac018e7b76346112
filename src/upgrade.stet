// Brings up to date the rows that an earlier release saved. It goes by what each row lacks, so it
// does nothing the second time, and carries on where it left off after a crash.
import server/rules as callers
import ./state { Block, database, State }

// Call this before anything is served.
pub fn run() {
  database.change(callers.no_caller(), (db, _) => move_blocks(edit db))
}

fn move_blocks(edit db: State) {
  for pair in db.ties.all().keys() {
    if db.ties.get(pair)?.stance is not some(:old_block) { continue }
    db.blocks.put(pair, Block {})
    db.ties.remove(pair)
  }
}
