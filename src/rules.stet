// The tests behind `State.rules`. Each says whether a change from `before` to `after` is allowed.
import server/private_rows { Private }
import server/saved_state { Tx }
import ../share/shared_days { Availability }
import ./roles { Role }
import ./state { Parent, Plan, State }

pub fn profiles_are_own(before: State, after: State, tx: Tx) -> Bool {
  after.parents.all_changes(before.parents, (id, old_row, new_row) => {
    (some(was), some(now)) = (old_row, new_row) else return true
    id == tx.user_id or now == Parent { ..was, standing: now.standing }
  })
}

pub fn calendars_are_own(before: State, after: State, tx: Tx) -> Bool {
  after.calendars.all_changes(before.calendars, (id, _, new_row) => {
    id == tx.user_id and (new_row is none or new_row?.owner == id)
  })
}

pub fn leaders_decide_who_is_in(before: State, after: State, tx: Tx) -> Bool {
  tx.role >= Role.leader.rank()
    or after.parents.all_changes(before.parents, (id, old_row, new_row) => {
      match (old_row?.standing, new_row?.standing) {
        (none, some(:waiting)) | (some(:invited), some(:admitted)) | (_, none) => id == tx.user_id
        (was, now) => was == now
      }
    })
}

// Someone else can only remove my row: an agreement if they're the other parent or a leader, and a
// "no" or a block if it's about an account that's gone.
pub fn stances_are_own(before: State, after: State, tx: Tx) -> Bool {
  after.ties.all_changes(before.ties, (pair, old_row, new_row) => {
    (from, to) = pair
    may_remove = if old_row?.stance is some(:agrees) {
      to == tx.user_id or tx.role >= Role.leader.rank()
    } else {
      not after.parents.has(to)
    }

    from == tx.user_id or (new_row is none and may_remove)
  })
}

pub fn plans_keep_their_details(before: State, after: State) -> Bool {
  after.plans.all_changes(before.plans, (_, old_row, new_row) => {
    (some(was), some(now)) = (old_row, new_row) else return true
    now == Plan { ..was, status: now.status }
  })
}

pub fn plans_are_decided_by_their_parents(before: State, after: State, tx: Tx) -> Bool {
  after.plans.all_changes(before.plans, (_, old_row, new_row) => {
    plan = new_row else old_row else return true
    match (old_row?.status, new_row?.status) {
      (none, some(:proposed)) => plan.host_id == tx.user_id
      (some(:proposed), some(:accepted | :declined)) => plan.guest_id == tx.user_id
      (some(:proposed | :accepted), some(:called_off)) =>
        plan.involves(tx.user_id) or tx.role >= Role.leader.rank()
      (some(:declined | :called_off), none) => plan.involves(tx.user_id)
      (was, now) => was == now
    }
  })
}

// This is tested as a plan is proposed and as it's accepted. A calendar may still change later.
pub fn plans_are_on_shared_days(before: State, after: State, now: Moment) -> Bool {
  after.plans.all_changes(before.plans, (_, _, new_row) => {
    plan = new_row else return true
    plan.status is :declined | :called_off or is_on_a_shared_day(after, plan, now)
  })
}

fn is_on_a_shared_day(db: State, plan: Plan, now: Moment) -> Bool {
  meeting = inside(plan.meeting) else return false
  host = availability_of(db, plan.host_id) else return false
  guest = availability_of(db, plan.guest_id) else return false
  shared_days.window(db.today(now)).has(meeting.day.date)
    and not db.has_passed(meeting, now)
    and shared_days.outing_on(meeting.day.date, host, guest) == meeting.day.outing
}

fn availability_of(db: State, id: Str) -> Availability? {
  calendar = try db.calendars.get(id)
  Availability {
    schedule: try inside(calendar)?.schedule,
    seeking: try db.parents.get(id)?.profile.seeking,
  }
}

// A claim in main.stet stops anything but `State.rules` from reaching this.
fn inside<T>(stored: Private<T>) -> read T? {
  from stored

  stored.read(private_rows.read_as(stored.owner))
}
