// This scene saves rows as the release before usual weeks did, and starts the real server on them.
import time { Date }
import server/members
import server/private_rows { Private }
import server/rules as callers
import server/saved_state
import server/scenarios { kill, start }
import server/store
import ../share/custody { day, Exception, Pattern, repeating }
import ../share/date_runs { Runs }
import ../share/meeting_days { any_day, busy, weekends_only }
import ../share/profile { Name }
import ./address_hash { AddressHash }
import ./cast { counts, parent, signed_in }
import ./main { scene_settings }
import ./state { Block, BlockKey, Parent, Plan, Tie }

data OldSchedule { pattern: Pattern, exceptions: Runs<Exception> = [] }
data OldCalendar { schedule: OldSchedule, week: Date, changes: Int }

type OldState {
  time_zone: Text = "UTC",
  parents: store.Table<Text, Parent> = store.Table(),
  addresses: store.Table<Text, AddressHash> = store.Table(),
  calendars: store.Table<Text, Private<OldCalendar>> = store.Table(),
  ties: store.Table<(Text, Text), Tie> = store.Table(),
  blocks: store.Table<BlockKey, Block> = store.Table(),
  plans: store.Table<Text, Plan> = store.Table(),
}

OldState is store.Tables

OldState is saved_state.Stored {
  keeps_members = true
  keeps_jobs = true
  fn rules(_before: OldState, _after: OldState, edit _tx: saved_state.Tx) {}
}

const old_database = saved_state.Database<OldState>.new()

const cys_cycle = "KKKKKKK-------"

fn save_old_rows() {
  with saved_state.Store = old_database.open(state.store_options) {
    password = members.hash_password("a-password", old_database)
    old_database.change(callers.no_caller(), (db, tx) => {
      group: List<(Name, Text)> = [
        ("nia", "-----KK-------"),
        ("bo", "------------KK"),
        ("cy", cys_cycle),
      ]
      for (name, cycle) in group {
        email: Text = "{name}@example.com"
        id = members.add_account(edit tx, email, password, old_database).id
        db.parents.insert(id, Parent(name, :admitted))
        db.addresses.insert(id, AddressHash.of(email))
        schedule = OldSchedule { pattern: repeating(cycle) }
        db.calendars.insert(id, Private(id, OldCalendar { schedule, week: day(3, 1), changes: 1 }))
      }
    })
  }
}

fn either_build() -> u8 {
  if Env.get("BUILD") != "old" { return main.main() }
  save_old_rows() catch e { panic("{e}") }
  0
}

test "an old calendar starts with any day, and a usual week and marks last as long as the account"
    with scenarios {
  scenarios.run(either_build, autostart: false, settings: scene_settings(), () => {
    expect scenarios.run_command("BUILD=old DATA=data").exit_code == 0
    start([])
    (nia, visit) = (signed_in("nia"), busy(day(3, 6), day(3, 14)))
    expect counts(nia) == ["bo 60", "cy 54"]
    expect nia.schedule().usual_week == any_day and nia.schedule().marks.is_empty()
    nia.set_usual_week(weekends_only)
    nia.add_mark(visit)

    kill()
    start([])
    nia.set_cycle(cys_cycle)
    expect nia.schedule().usual_week == weekends_only and nia.schedule().marks == [visit]
    expect counts(nia)[0] == "cy 20"

    nia.delete_account()
    afresh = parent("nia", "K", way: :joining).schedule()
    expect afresh.usual_week == any_day and afresh.marks.is_empty()
  })
}
