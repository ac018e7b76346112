// Scenes on rows that were saved before blocks had a wait, and before plans kept names.
import time { Date }
import server/private_rows { Private }
import server/saved_state
import server/scenarios { kill, move_clock, set_disk_fault, start, stored_rows, wait }
import server/store
import ../share/custody { day }
import ../share/profile { Profile }
import ../share/shared_days { SharedDay }
import ./cast { parent, session, signed_in }
import ./connections
import ./matches
import ./old_builds { play_after, save_group }
import ./plans { plans_of }
import ./state { Calendar, Meeting, PlanStatus, Standing }

type OldStance = agrees | declines | blocks
data OldTie { stance: OldStance, note: Text = "" }
data OldParent { profile: Profile, standing: Standing, wants_mail: Bool = true }
data OldPlan { host_id: Text, guest_id: Text, status: PlanStatus, meeting: Private<Meeting> }

type OldState {
  time_zone: Text = "UTC",
  parents: store.Table<Text, OldParent> = store.Table(),
  calendars: store.Table<Text, Private<Calendar>> = store.Table(),
  ties: store.Table<(Text, Text), OldTie> = store.Table(),
  plans: store.Table<Text, OldPlan> = store.Table(),
}

OldState is store.Tables

OldState is saved_state.Stored {
  keeps_members = true
  keeps_jobs = true
  fn rules(_before: OldState, _after: OldState, edit _tx: saved_state.Tx) {}
}

fn old_plan(host_id: Str, guest_id: Str, status: PlanStatus, date: Date) -> OldPlan {
  meeting = Meeting { day: SharedDay { date, outing: :playdate }, time: none, place: "", note: "" }
  OldPlan { host_id, guest_id, status, meeting: Private(host_id, meeting) }
}

// Nia has blocked Max, and has said no to Ann. Max and Ann are connected.
fn save_old_rows() {
  names: [Str] = ["nia", "max", "ann"]
  save_group(saved_state.Database<OldState>.new(), names, (db, ids) => {
    for i, id in ids {
      db.parents.insert(id, OldParent { profile: Profile { name: names[i] }, standing: :admitted })
    }

    [nia, max, ann] = ids else never
    db.ties.put((nia, max), OldTie { stance: :blocks })
    db.ties.put((nia, ann), OldTie { stance: :declines })
    db.ties.put((max, ann), OldTie { stance: :agrees })
    db.ties.put((ann, max), OldTie { stance: :agrees })
    db.plans.put("last month", old_plan(nia, max, :called_off, day(2, 1)))
    db.plans.put("called off", old_plan(nia, max, :called_off, day(3, 6)))
    db.plans.put("open", old_plan(max, ann, :accepted, day(3, 7)))
    db.plans.put("orphan", old_plan("deleted", max, :called_off, day(3, 8)))
  })
}

test "a block and a no that an earlier release saved still stand" with scenarios {
  play_after(save_old_rows, () => {
    for _ in 0..2 {
      (nia, max, ann) = (signed_in("nia"), signed_in("max"), signed_in("ann"))
      expect nia.send(Server.connections.blocked()).map(it => it.name) == ["max"]
      expect max.send(Server.matches.ranked()).map(it => it.profile.name) == ["Admin", "ann"]
      expect ann.send(Server.matches.ranked()).map(it => it.relation)
        == [:strangers, :connected, :declined_me]
      kill()
      start([])
    }
  })
}

test "saved blocks and plans keep the names as they were at the upgrade" with scenarios {
  play_after(save_old_rows, () => {
    (nia, max, ann) = (signed_in("nia"), signed_in("max"), signed_in("ann"))
    wait(1h)
    expect stored_rows("plans").size == 3 and plans_of(ann).map(it => it.status) == [:accepted]
    ann.send(Server.connections.block(max.id))
    for one in [copy nia, copy max, copy ann] { one.rename("A new name") }
    kill()
    start([])
    expect nia.send(Server.connections.blocked()).map(it => it.name) == ["max"]
    expect plans_of(nia).is_empty()
    expect plans_of(max).map(it => it.other_name) == ["nia", "ann", "a former member"]
  })
}

test "a block that an earlier release saved holds against a later account" with scenarios {
  play_after(save_old_rows, () => {
    signed_in("max").delete_account()
    sam = parent("Sam", "K", way: :joining, email: "MAX@example.com")
    expect sam.send(Server.matches.ranked()).map(it => it.profile.name) == ["Admin", "ann"]
  })
}

test "a start that has nothing to upgrade works on a full disk" with scenarios {
  play_after(save_old_rows, () => {
    max = signed_in("max")
    kill()
    move_clock(14 * 24h)
    set_disk_fault(:full)
    start([])
    expect max.send(Server.matches.ranked()).map(it => it.profile.name) == ["Admin", "ann"]
  })
}

test "an upgrade that's cut short is finished at the next start" with scenarios {
  set_time_limit(5m)
  play_after(save_old_rows, has_faults: true, () => {
    // If the write that fails is the one that adds the admin, the server starts without one.
    (nia, max) = (session("nia"), session("max"))
    expect nia.send(Server.connections.blocked()).map(it => it.name) == ["max"]
    expect max.send(Server.plans.upcoming()).map(it => it.other_name)
      == ["nia", "ann", "a former member"]
  })
}
