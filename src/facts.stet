// What's true of the saved rows, in the words of NOTES.md. The claims compare the code with these.
// They never run. So that one slip can't change both, they read the rows for themselves, and share
// only the calendar arithmetic, which has claims of its own.
import time { Date }
import server/private_rows
import ../share/custody { Exception }
import ../share/meeting_days { Mark }
import ../share/shared_days { Availability, SharedDay }
import ./state { Block, BlockKey, Calendar, Meeting, Plan, Stance, State }

pub spec fn is_admitted(db: State, id: Str) -> Bool {
  db.parents.row(id)?.standing is some(:admitted)
}

pub spec fn says(db: State, from: Str, stance: Stance, to: Str) -> Bool {
  db.ties.row((from, to))?.stance == stance
}

pub spec fn have_both_agreed(db: State, one: Str, other: Str) -> Bool {
  says(db, one, :agrees, other) and says(db, other, :agrees, one)
}

pub spec fn block(db: State, from: Str, to: Str) -> Block? {
  db.blocks.row((from, try db.addresses.row(to)))
}

pub spec fn has_blocked(db: State, from: Str, to: Str) -> Bool {
  block(db, from, to) is some(saved) and saved.wait_ends is none
}

pub spec fn is_waiting_to_see(db: State, my_id: Str, id: Str, now: Moment) -> Bool {
  block(db, my_id, id)?.wait_ends is some(end) and now < end
}

// I see every other member, unless either of us has blocked the other, or I've just unblocked them.
pub spec fn is_visible_to(db: State, my_id: Str, id: Str, now: Moment) -> Bool {
  id != my_id
    and is_admitted(db, id)
    and not has_blocked(db, my_id, id)
    and not has_blocked(db, id, my_id)
    and not is_waiting_to_see(db, my_id, id, now)
}

// Someone who isn't in the group sees nobody.
pub spec fn can_see(db: State, my_id: Str, id: Str, now: Moment) -> Bool {
  is_admitted(db, my_id) and is_visible_to(db, my_id, id, now)
}

// They stay on my list of blocks until my wait is over, even if their account is gone.
pub spec fn is_on_my_blocks(db: State, my_id: Str, id: Str, now: Moment) -> Bool {
  any key: BlockKey {
    key.0 == my_id
      and db.blocks.row(key) is some(saved)
      and saved.id == id
      and (saved.wait_ends is not some(end) or now < end)
  }
}

pub spec fn calendar(db: State, id: Str) -> Calendar? {
  stored = try db.calendars.row(id)
  stored.read(private_rows.read_as(id))
}

pub spec fn has_exception(db: State, id: Str, exception: Exception) -> Bool {
  calendar(db, id) is some(saved) and saved.schedule.exceptions.has(exception)
}

pub spec fn has_mark(db: State, id: Str, mark: Mark) -> Bool {
  calendar(db, id) is some(saved) and saved.schedule.marks.has(mark)
}

spec fn availability(db: State, id: Str) -> Availability? {
  Availability {
    schedule: try calendar(db, id)?.schedule,
    seeking: try db.parents.row(id)?.profile.seeking,
  }
}

// The days that suit two parents, by their calendars as they're saved now. It's none unless both
// have one.
pub spec fn days(db: State, one_id: Str, other_id: Str, today: Date) -> List<SharedDay>? {
  shared_days.suitable(try availability(db, one_id), try availability(db, other_id), today)
}

pub spec fn is_shared(db: State, one_id: Str, other_id: Str, today: Date, day: SharedDay) -> Bool {
  availability(db, one_id) is some(one)
    and availability(db, other_id) is some(other)
    and shared_days.window(today).has(day.date)
    and shared_days.outing_on(day.date, one, other) == day.outing
}

// It's opaque so that the proof of the store's rule needn't look inside both calendars again.
pub spec fn is_on_a_shared_day(db: State, plan: Plan, now: Moment) -> Bool {
  opaque

  plan.meeting.read(private_rows.read_as(plan.meeting.owner)) is some(planned)
    and is_shared(db, plan.host_id, plan.guest_id, db.today(now), planned.day)
    and not db.has_passed(planned, now)
}

// How many days suit them.
pub spec fn count(db: State, one_id: Str, other_id: Str, today: Date) -> Int? {
  (one, other) = (try availability(db, one_id), try availability(db, other_id))
  shared_days.window(today).count(date => shared_days.outing_on(date, one, other) is not none)
}

pub spec fn is_in_plan(db: State, id: Str, plan_id: Str) -> Bool {
  db.plans.row(plan_id) is some(plan) and (plan.host_id == id or plan.guest_id == id)
}

pub spec fn meeting(db: State, plan_id: Str) -> Meeting? {
  plan = try db.plans.row(plan_id)
  plan.meeting.read(private_rows.read_as(plan.host_id))
}

// It may be with anyone, and for either kind of outing.
pub spec fn has_open_plan_on(db: State, id: Str, date: Date) -> Bool {
  any plan_id: Text {
    is_in_plan(db, id, plan_id) and is_open_on(db, plan_id, date)
  }
}

pub spec fn is_open_on(db: State, plan_id: Str, date: Date) -> Bool {
  db.plans.row(plan_id)?.status is some(:proposed | :accepted)
    and meeting(db, plan_id)?.day.date == date
}

// ## What every saved state is like

pub spec fn is_valid(db: State) -> Bool {
  only_members_agree(db)
    and no_agreement_meets_a_no(db)
    and no_agreement_meets_a_block(db)
    and open_plans_are_between_friends(db)
    and meetings_are_the_hosts(db)
}

pub spec fn only_members_agree(db: State) -> Bool {
  every pair: (Text, Text) {
    (from, to) = pair
    if says(db, from, :agrees, to) { from != to and is_admitted(db, from) and is_admitted(db, to) }
  }
}

pub spec fn no_agreement_meets_a_no(db: State) -> Bool {
  every pair: (Text, Text) {
    (from, to) = pair
    if says(db, from, :agrees, to) {
      not says(db, to, :declines, from) and not says(db, to, :old_block, from)
    }
  }
}

pub spec fn no_agreement_meets_a_block(db: State) -> Bool {
  every pair: (Text, Text) {
    (from, to) = pair
    if says(db, from, :agrees, to) { block(db, from, to) is none and block(db, to, from) is none }
  }
}

pub spec fn open_plans_are_between_friends(db: State) -> Bool {
  every id: Text {
    if db.plans.row(id) is some(plan) and plan.status is :proposed | :accepted {
      have_both_agreed(db, plan.host_id, plan.guest_id)
    }
  }
}

pub spec fn meetings_are_the_hosts(db: State) -> Bool {
  every id: Text {
    if db.plans.row(id) is some(plan) { plan.meeting.owner == plan.host_id }
  }
}

pub proof fn a_new_server_is_valid() { claim is_valid(State {}) }
