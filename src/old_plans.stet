// Plans say where children meet, so none is kept for long after its day.
import time { Date }
import server/backend { Tx }
import server/private_rows
import ./facts
import ./state { State }

const days_kept = 7

pub fn delete(edit db: State, edit tx: Tx) {
  claim every id: Text {
    db.plans.row(id)
      == (if is_old(old db, id, db.today(tx.now)) { none } else { (old db).plans.row(id) })
  }

  (ids, today) = (db.plans.all().keys(), db.today(tx.now))
  for done, id in ids {
    invariant every key: Text {
      db.plans.row(key)
        == (if ids[..done].has(key) and is_old(old db, key, today) {
          none
        } else {
          (old db).plans.row(key)
        })
    }

    plan = db.plans.get(id) else continue
    meeting = plan.meeting.read(private_rows.read_as(plan.host_id)) else continue
    if today.day_number() - meeting.day.date.day_number() > days_kept { db.plans.remove(id) }
  }
}

spec fn is_old(db: State, id: Str, today: Date) -> Bool {
  facts.meeting(db, id) is some(meeting) and meeting.day.date.day_number() + 7 < today.day_number()
}
