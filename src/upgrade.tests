// These scenes save rows as the last release did, and then start the real server on them.
import server/members
import server/private_rows { Private }
import server/saved_state
import server/scenarios { becomes_true, kill, start, stored_rows, wait }
import server/store
import ../share/profile { Name, Profile }
import ./account { signed_in }
import ./connections
import ./main { scene_settings }
import ./matches
import ./state { Calendar, Meeting, PlanStatus, Standing }

type OldStance = agrees | declines | blocks
data OldTie { stance: OldStance, note: Text = "" }
data OldParent { profile: Profile, standing: Standing, wants_mail: Bool = true }
data OldPlan { host_id: Text, guest_id: Text, status: PlanStatus, meeting: Private<Meeting> }

type OldState {
  time_zone: Text = "UTC",
  parents: store.Table<Text, OldParent> = store.Table(),
  calendars: store.Table<Text, Private<Calendar>> = store.Table(),
  ties: store.Table<(Text, Text), OldTie> = store.Table(),
  plans: store.Table<Text, OldPlan> = store.Table(),
}

OldState is store.Tables

OldState is saved_state.Stored {
  keeps_members = true
  keeps_jobs = true
  fn rules(_before: OldState, _after: OldState, edit _tx: saved_state.Tx) {}
}

const old_database = saved_state.Database<OldState>.new()

// Nia has blocked Max, and has said no to Ann.
fn save_old_rows() {
  with saved_state.Store = old_database.open(state.store_options) {
    password = members.hash_password("a-password", old_database)
    old_database.change(callers.no_caller(), (db, tx) => {
      names: List<Name> = ["nia", "max", "ann"]
      var ids = List<Text>()
      for name in names {
        email: Text = "{name}@example.com"
        id = members.add_account(edit tx, email, password, old_database).id
        db.parents.insert(id, OldParent { profile: Profile { name }, standing: :admitted })
        ids.push(id)
      }

      [nia, max, ann] = ids else never
      db.ties.put((nia, max), OldTie { stance: :blocks })
      db.ties.put((nia, ann), OldTie { stance: :declines })
    })
  }
}

fn either_build() -> u8 {
  if Env.get("BUILD") != "old" { return main.main() }
  save_old_rows() catch e { panic("{e}") }
  0
}

fn play_upgrade(scene: fn()) {
  scenarios.run(either_build, autostart: false, settings: scene_settings(), () => {
    expect scenarios.run_command("BUILD=old DATA=data").exit_code == 0
    start([])
    scene()
  })
}

test "a block and a no that the last release saved still stand" with scenarios {
  play_upgrade(() => {
    for _ in 0..2 {
      (nia, max, ann) = (signed_in("nia"), signed_in("max"), signed_in("ann"))
      expect nia.send(Server.connections.blocked()).map(it => it.name) == ["max"]
      expect max.send(Server.matches.ranked()).map(it => it.profile.name) == ["Admin", "ann"]
      expect ann.send(Server.matches.ranked()).map(it => it.relation)
        == [:strangers, :strangers, :declined_me]
      kill()
      start([])
    }
  })
}
