// The harness for scenes in which the real server starts on rows that an earlier release saved.
import server/members
import server/rules as callers
import server/saved_state { Database, Stored }
import server/scenarios { start }
import ./cast { address_of }
import ./main { scene_settings }
import ./state

// Adds an account for each name, and passes their ids to `save_rows`, all in one change.
pub fn save_group<S: Stored>(database: Database<S>, names: [Str], save_rows: fn(edit S, [Text])) {
  with saved_state.Store = database.open(state.store_options) {
    password = members.hash_password("a-password", database)
    database.change(callers.no_caller(), (db, tx) => {
      var ids = List<Text>()
      for name in names {
        ids.push(members.add_account(edit tx, address_of(name), password, database).id)
      }

      save_rows(edit db, ids)
    })
  } catch e {
    panic("{e}")
  }
}

// Runs `old_build` to its end, starts the server on what it saved, and runs the scene.
pub fn play_after(old_build: concurrent fn(), has_faults: Bool = false, scene: fn()) {
  scenarios.run(() => either_build(old_build), autostart: false, settings: scene_settings(), () => {
    expect scenarios.run_command("BUILD=old DATA=data").exit_code == 0
    if has_faults { simulate(() => start([])) } else { start([]) }
    scene()
  })
}

fn either_build(old_build: fn()) -> u8 {
  if Env.get("BUILD") != "old" { return main.main() }
  old_build()
  0
}
