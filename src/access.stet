// Who may see and do what. Queries and mutations get their rows from these functions, and don't
// test the user themselves.
import calls
import time { Date }
import server/backend { Staff, User }
import server/members
import server/private_rows
import ../share/custody { Schedule }
import ../share/profile { Profile }
import ../share/shared_days { Availability, SharedDay }
import ./allowance
import ./facts
import ./roles { Role }
import ./state { Block, BlockKey, Calendar, Meeting, Parent, Plan, Stance, State }

// ## People

pub fn own_row(db: State, user: User) -> Parent {
  db.parents.get(user.id) else fail calls.not_found("Your account has been deleted.")
}

pub const account_is_gone = "That account has been deleted."

// A leader sees everyone, whether or not they've been admitted.
pub fn any_row(db: State, _leader: Staff, id: Str) -> Parent {
  db.parents.get(id) else fail calls.not_found(account_is_gone)
}

// Only a leader is told that an earlier account with this one's address was out when it was
// deleted.
pub fn was_put_out(db: State, _leader: Staff, id: Str) -> Bool { db.put_out.has(db.address_of(id)) }

// Only a leader is told how many are waiting to join.
pub fn newcomer_count(db: State, user: User) -> Int {
  if user.role < Role.leader.rank() { return 0 }
  db.parents.all().values().count(parent => parent.standing is :waiting)
}

pub fn may_change(leader: Staff, member: members.Member) -> Bool {
  member.role < leader.role or (leader.role >= Role.admin.rank() and member.id != leader.id)
}

// A user who has been admitted. Only this module can make one, so no export can skip the check.
pub check Viewer { pub readonly id: Text, pub readonly now: Moment }

pub fn viewer(db: State, user: User, now: Moment) -> Viewer {
  claim succeeds == (db.parents.row(user.id)?.standing is some(:admitted))
  claim if succeeds { result.id == user.id and result.now == now }

  if not db.is_member(user.id) {
    fail calls.forbidden("A leader has to admit you to the group first.")
  }

  Viewer { id: user.id, now }
}

fn may_see(db: State, me: Viewer, id: Str) -> Bool {
  id != me.id
    and db.is_member(id)
    and (db.block(me.id, id)?.is_over(me.now) else true)
    and not (db.block(id, me.id)?.stands() else false)
}

// This is the same whether they've left, have blocked the user or never existed.
const not_available = "That parent isn't available."

// The ids of everyone whom this member may see.
pub fn fellow_members(db: State, me: Viewer) -> List<Text> {
  claim every id: Text { result.has(id) == facts.is_visible_to(db, me.id, id, me.now) }
  claim every id: Text { result.count_of(id) <= 1 }

  db.parents.all().keys().filter(id => may_see(db, me, id))
}

pub fn profile_of(db: State, me: Viewer, id: Str) -> Profile {
  if may_see(db, me, id) and db.parents.get(id) is some(parent) { return parent.profile }
  fail calls.not_found(not_available)
}

// ## Connections

pub type Relation = strangers | invited_by_me | invited_me | connected | declined_me

pub fn relation(db: State, me: Viewer, id: Str) -> Relation {
  claim succeeds == facts.is_visible_to(db, me.id, id, me.now)
  claim if succeeds {
    (result is :connected) == facts.have_both_agreed(db, me.id, id)
  }

  if not may_see(db, me, id) { fail calls.not_found(not_available) }
  relation_from(db.stance(me.id, id), db.stance(id, me.id))
}

table relation_from(mine: Stance?, theirs: Stance?) -> Relation {
  some(:agrees) | some(:agrees) => :connected
  _             | some(:agrees) => :invited_me
  _             | some(_)       => :declined_me
  some(:agrees) | _             => :invited_by_me
  _             | _             => :strangers
}

// What the other parent wrote when they invited this member.
pub fn greeting_from(db: State, me: Viewer, id: Str) -> Text {
  db.ties.get((id, me.id))?.note else ""
}

// The user's blocks, and their waits that aren't over.
pub fn own_blocks(db: State, user: User, now: Moment) -> List<(BlockKey, Block)> {
  claim every row: (BlockKey, Block) {
    (key, block) = row
    result.has(row) == (key.0 == user.id and db.blocks.row(key) == block and not block.is_over(now))
  }

  db.blocks.all().under(user.id).to_list().filter(((_, block)) => not block.is_over(now))
}

pub fn blocked_ids(db: State, user: User, now: Moment) -> Set<Text> {
  claim every id: Text {
    result.has(id) == facts.is_on_my_blocks(db, user.id, id, now)
  }

  rows = own_blocks(db, user, now)
  prove every key: BlockKey {
    if key.0 == user.id and db.blocks.row(key) is some(saved) and not saved.is_over(now) {
      rows.has((key, saved))
    }
  }

  Set.of(rows.map(((_, block)) => block.id))
}

// ## Calendars

fn calendar_of(db: State, id: Str) -> Calendar? {
  stored = try db.calendars.get(id)
  stored.read(private_rows.read_as(id))
}

pub fn own_calendar(db: State, user: User) -> Calendar? {
  claim identical(result, facts.calendar(db, user.id))
  claim if result is not none { db.calendars.row(user.id)?.owner == user.id }

  calendar_of(db, user.id)
}

// A claim in main.stet lists the functions that may reach this.
pub fn availability(db: State, id: Str) -> Availability? {
  Availability {
    schedule: try calendar_of(db, id)?.schedule,
    seeking: try db.parents.get(id)?.profile.seeking,
  }
}

// Returns none unless both parents have a calendar.
fn days_shared(db: State, me: Viewer, id: Str, today: Date) -> List<SharedDay>? {
  claim result
    == (if facts.is_visible_to(db, me.id, id, me.now) {
      facts.days(db, me.id, id, today)
    } else {
      none
    })

  claim if result is some(days) { facts.count(db, me.id, id, today) == Int(days.size) }

  if not may_see(db, me, id) { return none }
  shared_days.between(try availability(db, me.id), try availability(db, id), today)
}

// Two parents are `uncompared` until both have a calendar.
pub type Count = exactly(Size) | uncompared | held_back

// Whether a count is held back depends on nothing in the other parent's calendar.
pub spec fn is_right_count(db: State, my_id: Str, id: Str, today: Date, shown: Count) -> Bool {
  is_held_back = allowance.are_held_back(facts.calendar(db, my_id), today)
    and not facts.have_both_agreed(db, my_id, id)
  match shown {
    :exactly(count) => not is_held_back and facts.count(db, my_id, id, today) == Int(count)
    :uncompared => not is_held_back and facts.count(db, my_id, id, today) is none
    :held_back => is_held_back
  }
}

pub fn shared_count(db: State, me: Viewer, id: Str, today: Date) -> Count {
  claim if facts.is_visible_to(db, me.id, id, me.now) {
    is_right_count(db, me.id, id, today, result)
  }

  claim if result is :exactly(_) { facts.is_visible_to(db, me.id, id, me.now) }
  claim (result is :held_back)
    == (allowance.are_held_back(calendar_of(db, me.id), today) and not db.are_connected(me.id, id))

  if not db.are_connected(me.id, id) and allowance.are_held_back(calendar_of(db, me.id), today) {
    return :held_back
  }

  if days_shared(db, me, id, today) is some(days) { :exactly(days.size) } else { :uncompared }
}

// Two members who have both agreed get every day that they share, and anyone else gets none.
pub spec fn right_dates(
  db: State,
  my_id: Str,
  id: Str,
  today: Date,
  now: Moment,
) -> List<SharedDay> {
  if facts.is_visible_to(db, my_id, id, now) and facts.have_both_agreed(db, my_id, id) {
    facts.days(db, my_id, id, today) else []
  } else {
    []
  }
}

// This is the only way in which any date leaves another parent's calendar.
pub fn shared_dates(db: State, me: Viewer, id: Str, today: Date) -> List<SharedDay> {
  claim result == right_dates(db, me.id, id, today, me.now)
  claim if not result.is_empty() { db.are_connected(me.id, id) }
  claim every i in 0..result.size {
    every earlier in 0..i { result[earlier].date < result[i].date }
  }

  claim if facts.is_visible_to(db, me.id, id, me.now) and facts.have_both_agreed(db, me.id, id) {
    every day: SharedDay {
      result.has(day) == facts.is_shared(db, me.id, id, today, day)
    }
  }

  if not db.are_connected(me.id, id) { return [] }
  days_shared(db, me, id, today) else []
}

// ## Plans

pub fn plan_ids(db: State, user: User) -> List<Text> {
  claim every id: Text { result.has(id) == facts.is_in_plan(db, user.id, id) }

  db.plans.all_with_key(it => it.parent, user.id).keys()
}

pub fn own_plan(db: State, user: User, id: Str) -> (Plan, Meeting) {
  claim succeeds == (facts.is_in_plan(db, user.id, id) and facts.meeting(db, id) is not none)
  claim if succeeds {
    db.plans.row(id) == result.0 and facts.meeting(db, id) == result.1
  }

  if db.plans.get(id) is some(plan)
      and plan.involves(user.id)
      and plan.meeting.read(private_rows.read_as(plan.host_id)) is some(meeting) {
    return (copy plan, copy meeting)
  }

  fail calls.not_found("That plan is no longer there.")
}

// The days on which the user has an open plan with anyone.
pub fn planned_dates(db: State, user: User) -> Set<Date> {
  claim every date: Date {
    result.has(date) == facts.has_open_plan_on(db, user.id, date)
  }

  var dates = Set<Date>()
  ids = plan_ids(db, user)
  for done, id in ids {
    invariant every date: Date {
      dates.has(date) == (any seen in ids[..done] { facts.is_open_on(db, seen, date) })
    }

    (plan, meeting) = own_plan(db, user, id) catch _ {
      prove not facts.is_valid(db)  // So no saved state gets here.
      panic("every plan's details are its host's")
    }

    if plan.is_open() { dates.add(meeting.day.date) }
  }

  dates
}

pub fn plan_to_answer(db: State, user: User, id: Str) -> (Plan, Meeting) {
  (plan, meeting) = own_plan(db, user, id)
  if plan.guest_id != user.id { fail calls.forbidden("You can't answer your own proposal.") }
  match plan.status {
    :proposed => (plan, meeting)
    :accepted | :declined => fail calls.invalid("You've already answered.")
    :called_off => fail calls.invalid("That plan has been called off.")
  }
}

// The other parent's name and the meeting, as the user is sent them. Whatever has happened, there's
// a name, a day and a time, so that it's clear which plan was called off, and nobody turns up.
pub fn plan_as_sent(
  db: State,
  user: User,
  plan: Plan,
  meeting: Meeting,
  now: Moment,
) -> (Text, Meeting) {
  other_id = plan.other_than(user.id)
  can_see = db.is_member(user.id) and may_see(db, Viewer { id: user.id, now }, other_id)
  if can_see and db.name_of(other_id) is some(name) { return (name, meeting) }
  saved_name = if plan.host_id == user.id { plan.guest_name } else { plan.host_name }
  (saved_name else "a former member", Meeting { ..meeting, place: "", note: "" })
}
