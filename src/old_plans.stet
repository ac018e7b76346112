// Plans say where children meet, so none is kept for long after its day.
import server/backend { Tx }
import server/private_rows
import ./facts
import ./state { State }

const days_kept = 7

pub fn delete(edit db: State, edit tx: Tx) {
  claim every id: Text {
    is_old = facts.meeting(old db, id) is some(meeting)
      and db.today(tx.now).day_number() - meeting.day.date.day_number() > 7
    db.plans.row(id) == (if is_old { none } else { (old db).plans.row(id) })
  }

  first_kept = db.today(tx.now).day_number() - days_kept
  old_ids = db.plans.all().keys().filter(id => {
    plan = db.plans.get(id) else return false
    meeting = plan.meeting.read(private_rows.read_as(plan.host_id)) else return false
    meeting.day.date.day_number() < first_kept
  })

  for id in old_ids { db.plans.remove(id) }
}
