// A scene on rows that were saved before there were usual weeks or marks.
import time { Date }
import server/private_rows { Private }
import server/saved_state
import server/scenarios { kill, start }
import server/store
import ../share/custody { day, Exception, Pattern, repeating }
import ../share/date_runs { Runs }
import ../share/meeting_days { any_day, busy, weekends_only }
import ./address_hash { AddressHash }
import ./cast { address_of, counts, parent, signed_in }
import ./old_builds { play_after, save_group }
import ./state { Block, BlockKey, Parent, Plan, Tie }

data OldSchedule { pattern: Pattern, exceptions: Runs<Exception> = [] }
data OldCalendar { schedule: OldSchedule, week: Date, changes: Int }

type OldState {
  time_zone: Text = "UTC",
  parents: store.Table<Text, Parent> = store.Table(),
  addresses: store.Table<Text, AddressHash> = store.Table(),
  calendars: store.Table<Text, Private<OldCalendar>> = store.Table(),
  ties: store.Table<(Text, Text), Tie> = store.Table(),
  blocks: store.Table<BlockKey, Block> = store.Table(),
  plans: store.Table<Text, Plan> = store.Table(),
}

OldState is store.Tables

OldState is saved_state.Stored {
  keeps_members = true
  keeps_jobs = true
  fn rules(_before: OldState, _after: OldState, edit _tx: saved_state.Tx) {}
}

const cys_cycle = "KKKKKKK-------"

fn save_old_rows() {
  names: [Str] = ["nia", "bo", "cy"]
  cycles: [Str] = ["-----KK-------", "------------KK", cys_cycle]
  save_group(saved_state.Database<OldState>.new(), names, (db, ids) => {
    for i, id in ids {
      db.parents.insert(id, Parent(names[i], :admitted))
      db.addresses.insert(id, AddressHash.of(address_of(names[i])))
      schedule = OldSchedule { pattern: repeating(cycles[i]) }
      db.calendars.insert(id, Private(id, OldCalendar { schedule, week: day(3, 1), changes: 1 }))
    }
  })
}

test "an old calendar starts with any day, and a usual week and marks last as long as the account"
    with scenarios {
  play_after(save_old_rows, () => {
    (nia, visit) = (signed_in("nia"), busy(day(3, 6), day(3, 14)))
    expect counts(nia) == ["bo 60", "cy 54"]
    expect nia.schedule().usual_week == any_day and nia.schedule().marks.is_empty()
    nia.set_usual_week(weekends_only)
    nia.add_mark(visit)

    kill()
    start([])
    nia.set_cycle(cys_cycle)
    expect nia.schedule().usual_week == weekends_only and nia.schedule().marks == [visit]
    expect counts(nia)[0] == "cy 20"

    nia.delete_account()
    afresh = parent("nia", "K", way: :joining).schedule()
    expect afresh.usual_week == any_day and afresh.marks.is_empty()
  })
}
