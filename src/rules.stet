// The tests behind `State.rules`. Each says whether a change from `before` to `after` is allowed.
import time { Date }
import server/private_rows
import server/saved_state { Tx }
import ../share/custody { Schedule }
import ../share/profile { Name }
import ../share/shared_days { Availability }
import ./facts
import ./roles { Role }
import ./state { Calendar, Parent, Plan, State }

// Someone else can only delete my row if it's an invitation that I haven't accepted.
pub fn profiles_are_own(before: State, after: State, tx: Tx) -> Bool {
  after.parents.all_changes(before.parents, (id, old_row, new_row) => {
    was = old_row else return true
    now = new_row else return id == tx.user_id or was.standing is :invited
    id == tx.user_id or now == Parent { ..was, standing: now.standing }
  })
}

// An account from an earlier release gets its address at the upgrade.
pub fn accounts_keep_their_address(before: State, after: State) -> Bool {
  come_and_go_together = after.parents.all_changes(before.parents, (id, old_row, new_row) => {
    (old_row is not none and new_row is not none)
      or after.addresses.has(id) == after.parents.has(id)
  })

  come_and_go_together and after.addresses.all_changes(before.addresses, (id, old_row, new_row) => {
    if after.parents.has(id) { old_row is none } else { new_row is none }
  })
}

// Only an account that still exists can save one, so none outlives its owner's deletion.
pub fn calendars_are_own(before: State, after: State, tx: Tx) -> Bool {
  after.calendars.all_changes(before.calendars, (id, _, new_row) => {
    id == tx.user_id and (new_row is none or (new_row?.owner == id and after.parents.has(id)))
  })
}

// Each save carries the week's tally on, and adds one just when a member alters one of their next
// 84 days. A calendar only goes with its account, since a new one would start from nothing. This
// doesn't call allowance.stet, so that a slip there can't be in the rule too.
pub fn changes_are_tallied(before: State, after: State, now: Moment) -> Bool {
  after.calendars.all_changes(before.calendars, (id, _, _) => {
    calendar = calendar_of(after, id) else return not after.parents.has(id)
    is_tallied(calendar_of(before, id), calendar, before.today(now), before.is_member(id))
  })
}

pub fn is_tallied(was: Calendar?, now: Calendar, today: Date, is_member: Bool) -> Bool {
  (week, used) = tally(was, today)
  uses_one = is_member and have_different_days(was?.schedule, now.schedule, today)
  now.week == week and now.changes == used + (if uses_one { 1 } else { 0 })
}

// The Monday from which changes are being tallied, and how many have been used.
fn tally(calendar: Calendar?, today: Date) -> (Date, Int) {
  monday = today.monday()
  saved = calendar else return (monday, 0)
  days_ahead = saved.week.day_number() - monday.day_number()
  if days_ahead < 0 or days_ahead > 7 { (monday, 0) } else { (saved.week, saved.changes) }
}

fn have_different_days(was: Schedule?, now: Schedule, today: Date) -> Bool {
  claim result == (any day in shared_days.window(today) {
    now.custody_on(day) != was?.custody_on(day)
      or now.can_meet_on(day) != (was?.can_meet_on(day) else false)
  })

  not shared_days.window(today).all(day => {
    now.custody_on(day) == was?.custody_on(day)
      and now.can_meet_on(day) == (was?.can_meet_on(day) else false)
  })
}

pub fn leaders_decide_who_is_in(before: State, after: State, tx: Tx) -> Bool {
  tx.role >= Role.leader.rank()
    or after.parents.all_changes(before.parents, (id, old_row, new_row) => {
      match (old_row?.standing, new_row?.standing) {
        (none, some(:waiting)) | (some(:invited), some(:admitted)) | (_, none) => id == tx.user_id
        (was, now) => was == now
      }
    })
}

// So not even a leader can show someone to the group before they've agreed to it.
pub fn invitations_are_for_newcomers(before: State, after: State, tx: Tx) -> Bool {
  after.parents.all_changes(before.parents, (id, old_row, new_row) => {
    now = new_row?.standing else return true
    is_newcomer = old_row?.standing is none | some(:invited)
    if now is :invited { is_newcomer } else { not is_newcomer or id == tx.user_id }
  })
}

// An address is remembered just when its account is deleted while it's out of the group, and
// forgotten just when an account with that address gets in.
pub fn those_put_out_are_remembered(before: State, after: State, tx: Tx) -> Bool {
  follow_accounts = after.parents.all_changes(before.parents, (id, old_row, new_row) => {
    address = after.addresses.get(id) else before.addresses.get(id) else return true
    match (old_row?.standing, new_row?.standing) {
      (some(:turned_away), none) => after.put_out.has(address)
      (some(:admitted), _) => true
      (_, some(:admitted)) => not after.put_out.has(address)
      else => true
    }
  })

  follow_accounts and after.put_out.all_changes(before.put_out, (address, _, new_row) => {
    if new_row is none {
      return after.addresses.find(it => it.hash, address) is some((id, _)) and after.is_member(id)
    }

    before.addresses.get(tx.user_id) == address
      and before.parents.get(tx.user_id)?.standing is some(:turned_away)
      and not after.parents.has(tx.user_id)
  })
}

pub fn leaders_choose_the_time_zone(before: State, after: State, tx: Tx) -> Bool {
  after.time_zone == before.time_zone or tx.role >= Role.leader.rank()
}

// A leader has no say over two parents while both are in the group.
fn is_a_removal(after: State, tx: Tx, one: Str, other: Str) -> Bool {
  tx.role >= Role.leader.rank() and not (after.is_member(one) and after.is_member(other))
}

// Someone else can only remove my row: an agreement if they're the other parent or are removing one
// of us, a "no" if it's about an account that's gone, and an old block by moving it.
pub fn stances_are_own(before: State, after: State, tx: Tx) -> Bool {
  after.ties.all_changes(before.ties, (pair, old_row, new_row) => {
    (from, to) = pair
    may_remove = match old_row?.stance {
      some(:agrees) => to == tx.user_id or is_a_removal(after, tx, from, to)
      some(:old_block) if after.block(from, to) is not none => true
      else => not after.parents.has(to)
    }

    from == tx.user_id or (new_row is none and may_remove)
  })
}

// Someone else's change can only move an old block here, or clear away one that I've lifted.
pub fn blocks_are_own(before: State, after: State, tx: Tx) -> Bool {
  after.blocks.all_changes(before.blocks, (key, old_row, new_row) => {
    (from, address) = key
    from == tx.user_id or match (old_row, new_row) {
      (none, some(block)) => block.wait_ends is none
        and before.stance(from, block.id) is some(:old_block)
        and after.addresses.get(block.id) == address
      (some(was), none) => was.wait_ends is not none
      else => false
    }
  })
}

// While its maker's account exists, a block only goes by way of a full wait, and only the other
// parent's invitation cuts that short.
pub fn unblockers_wait(before: State, after: State, tx: Tx) -> Bool {
  after.blocks.all_changes(before.blocks, (key, old_row, new_row) => {
    (from, address) = key
    if new_row is some(block) {
      return block.wait_ends is none or block.wait_ends == tx.now + 168h
    }

    if not after.parents.has(from) { return true }
    end = old_row?.wait_ends else return false
    end <= tx.now
      or (after.addresses.get(tx.user_id) == address
        and after.stance(tx.user_id, from) is some(:agrees))
  })
}

pub fn plans_keep_their_details(before: State, after: State) -> Bool {
  after.plans.all_changes(before.plans, (_, old_row, new_row) => {
    (some(was), some(now)) = (old_row, new_row) else return true
    now == Plan { ..was, status: now.status, host_name: now.host_name, guest_name: now.guest_name }
  })
}

pub fn saved_names_stay(before: State, after: State, now: Moment) -> Bool {
  on_blocks = after.blocks.all_changes(before.blocks, (_, old_row, new_row) => {
    (some(was), some(block)) = (old_row, new_row) else return true
    (block.id == was.id and block.name == was.name) or (was.wait_ends is some(end) and end <= now)
  })

  on_plans = after.plans.all_changes(before.plans, (_, old_row, new_row) => {
    plan = new_row else return true
    (host_name, guest_name) = (after.name_of(plan.host_id), after.name_of(plan.guest_id))
    was = old_row else return plan.host_name == host_name and plan.guest_name == guest_name
    name_stays(was.host_name, plan.host_name, host_name)
      and name_stays(was.guest_name, plan.guest_name, guest_name)
  })

  on_blocks and on_plans
}

// A plan gains a name at the upgrade, and loses it with the account.
fn name_stays(was: Name?, now: Name?, current: Name?) -> Bool {
  now == was or (now == current and (was is none or current is none))
}

pub fn plans_are_decided_by_their_parents(before: State, after: State, tx: Tx) -> Bool {
  after.plans.all_changes(before.plans, (_, old_row, new_row) => {
    plan = new_row else old_row else return true
    match (old_row?.status, new_row?.status) {
      (none, some(:proposed)) => plan.host_id == tx.user_id
      (some(:proposed), some(:accepted | :declined)) => plan.guest_id == tx.user_id
      (some(:proposed | :accepted), some(:called_off)) =>
        plan.involves(tx.user_id) or is_a_removal(after, tx, plan.host_id, plan.guest_id)
      (some(_), none) if is_over_a_week_old(plan, before.today(tx.now)) => true
      (some(:declined | :called_off), none) => plan.involves(tx.user_id)
      (was, now) => was == now
    }
  })
}

fn is_over_a_week_old(plan: Plan, today: Date) -> Bool {
  meeting = plan.meeting.read(private_rows.read_as(plan.host_id)) else return false
  today.day_number() - meeting.day.date.day_number() > 7
}

// This is tested as a plan is proposed and as it's accepted. A calendar may still change later.
pub fn plans_are_on_shared_days(before: State, after: State, now: Moment) -> Bool {
  after.plans.all_changes(before.plans, (_, old_row, new_row) => {
    plan = new_row else return true
    plan.status == old_row?.status
      or plan.status is :declined | :called_off
      or is_on_a_shared_day(after, plan, now)
  })
}

fn is_on_a_shared_day(db: State, plan: Plan, now: Moment) -> Bool {
  claim result == facts.is_on_a_shared_day(db, plan, now)

  meeting = plan.meeting.read(private_rows.read_as(plan.meeting.owner)) else return false
  host = availability_of(db, plan.host_id) else return false
  guest = availability_of(db, plan.guest_id) else return false
  shared_days.window(db.today(now)).has(meeting.day.date)
    and not db.has_passed(meeting, now)
    and shared_days.outing_on(meeting.day.date, host, guest) == meeting.day.outing
}

fn availability_of(db: State, id: Str) -> Availability? {
  Availability {
    schedule: try calendar_of(db, id)?.schedule,
    seeking: try db.parents.get(id)?.profile.seeking,
  }
}

// A claim in main.stet stops anything but `State.rules` from reaching this.
fn calendar_of(db: State, id: Str) -> Calendar? {
  stored = try db.calendars.get(id)
  stored.read(private_rows.read_as(id))
}
