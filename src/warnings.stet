// Emails the other parent when a change of mine gives an accepted plan the warning. This runs
// as part of every change, so no way of saving a calendar or a profile can leave it out.
import time { Date }
import server/private_rows
import server/saved_state { Tx }
import ../share/shared_days { SharedDay }
import ./access
import ./facts
import ./notices
import ./state { State }

pub fn tell_other_parents(before: State, after: State, edit tx: Tx) {
  // Nobody else can change a parent's days, so most changes needn't look at any plan.
  if access.availability(before, tx.user_id) == access.availability(after, tx.user_id) { return }
  for id in parents_to_tell(before, after, tx.user_id, after.today(tx.now)) {
    notices.tell(edit tx, id, :plan_affected)
  }
}

fn parents_to_tell(before: State, after: State, my_id: Str, today: Date) -> List<Text> {
  claim every id: Text {
    result.has(id)
      == (any plan_id: Text { gets_the_warning(before, after, my_id, id, plan_id, today) })
  }

  ids = after.plans.all_with_key(it => it.parent, my_id).keys()
  prove every plan_id: Text { ids.has(plan_id) == facts.is_in_plan(after, my_id, plan_id) }
  ids.filter_map(plan_id => parent_to_tell(before, after, my_id, plan_id, today))
}

fn parent_to_tell(before: State, after: State, my_id: Str, plan_id: Str, today: Date) -> Text? {
  claim if facts.is_in_plan(after, my_id, plan_id) {
    every id: Text {
      (result == id) == gets_the_warning(before, after, my_id, id, plan_id, today)
    }
  }

  plan = try after.plans.get(plan_id)
  if plan.status is not :accepted { return none }
  day = try plan.meeting.read(private_rows.read_as(plan.host_id))?.day
  id = plan.other_than(my_id)
  if is_shared(after, my_id, id, today, day) or not is_shared(before, my_id, id, today, day) {
    return none
  }

  id
}

fn is_shared(db: State, my_id: Str, id: Str, today: Date, day: SharedDay) -> Bool {
  claim result == facts.is_shared(db, my_id, id, today, day)

  mine = access.availability(db, my_id) else return false
  theirs = access.availability(db, id) else return false
  shared_days.window(today).has(day.date)
    and shared_days.outing_on(day.date, mine, theirs) == day.outing
}

// It's an accepted plan of ours, and its day was shared for its kind of outing, and now isn't.
spec fn gets_the_warning(
  before: State,
  after: State,
  my_id: Str,
  id: Str,
  plan_id: Str,
  today: Date,
) -> Bool {
  plan = after.plans.row(plan_id) else return false
  meeting = facts.meeting(after, plan_id) else return false
  plan.status is :accepted
    and ((plan.host_id == my_id and plan.guest_id == id)
      or (plan.host_id == id and plan.guest_id == my_id))
    and facts.is_shared(before, my_id, id, today, meeting.day)
    and not facts.is_shared(after, my_id, id, today, meeting.day)
}
