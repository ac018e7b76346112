// Proposing a date to a connected parent, and answering.
import calls
import json { Json }
import time { Date, TimeOfDay }
import server/backend { Now, Tx, User }
import server/private_rows { Private }
import ../share/profile { Line, Note }
import ../share/shared_days { Outing, SharedDay }
import ./access { Viewer }
import ./facts
import ./notices
import ./state { Meeting, Plan, PlanStatus, State }

// An open plan has the warning while its day isn't shared for its kind of outing, which a change to
// either parent's calendar or profile can cause. A closed plan never has it.
pub data ShownPlan {
  key id: Text,
  other_id: Text,
  other_name: Text,
  is_my_proposal: Bool,
  status: PlanStatus,
  meeting: Meeting,
  is_open_without_warning: Bool,
}

// A page that was loaded before a deploy reads the field by this name.
pub ShownPlan is Json { is_open_without_warning as "still_suits" }

// It's one of my plans as it's saved, and it has a warning just when its day is no longer shared.
// It has the other parent's present name, its place and its message only if I can see them.
spec fn is_shown_right(db: State, my_id: Str, today: Date, now: Moment, plan: ShownPlan) -> Bool {
  saved = db.plans.row(plan.id) else return false
  parents = if plan.is_my_proposal {
    (my_id, plan.other_id[..])
  } else {
    (plan.other_id[..], my_id)
  }

  can_see = facts.can_see(db, my_id, plan.other_id, now)
  name = if can_see {
    db.parents.row(plan.other_id)?.profile.name
  } else {
    if saved.host_id == my_id { saved.guest_name } else { saved.host_name }
  }

  saved.host_id == parents.0
    and saved.guest_id == parents.1
    and plan.other_name == (name else "a former member")
    and plan.status == saved.status
    and facts.meeting(db, plan.id) is some(meeting)
    and plan.meeting == (if can_see { meeting } else { Meeting { ..meeting, place: "", note: "" } })
    and plan.is_open_without_warning
      == (saved.status is :proposed | :accepted
        and plan.meeting.day.date >= today
        and access.right_dates(db, my_id, plan.other_id, today, now).has(plan.meeting.day))
}

// It's mine, it's for today or later, and the other parent isn't on my list of blocks.
spec fn is_listed(db: State, my_id: Str, id: Str, now: Moment) -> Bool {
  saved = db.plans.row(id) else return false
  other_id = if saved.host_id == my_id { saved.guest_id } else { saved.host_id }
  facts.is_in_plan(db, my_id, id)
    and facts.meeting(db, id) is some(meeting)
    and meeting.day.date >= db.today(now)
    and not facts.is_on_my_blocks(db, my_id, other_id, now)
}

// The user's plans for today and later, soonest first.
export query upcoming(user: User, db: State, now: Now) -> List<ShownPlan> {
  // Even someone who has been removed gets their list.
  claim if facts.is_valid(db) { succeeds }
  claim if succeeds {
    every plan in result { is_shown_right(db, user.id, db.today(now), now, plan) }
  }

  claim if succeeds {
    every id: Text {
      result.any(plan => plan.id == id) == is_listed(db, user.id, id, now)
    }
  }

  // Nobody whom I can't see can put words on my screen, or read where I meant to be.
  claim if succeeds {
    every plan in result {
      facts.can_see(db, user.id, plan.other_id, now)
        or (plan.meeting.place == "" and plan.meeting.note == "")
    }
  }

  today = db.today(now)
  ids = access.plan_ids(db, user)
  prove every id in ids { facts.is_in_plan(db, user.id, id) }
  var plans = ids.map(id => shown(db, user, id, today, now))
  prove plans.map(plan => plan.id) == ids
  blocked = access.blocked_ids(db, user, now)
  prove every plan in plans {
    is_listed(db, user.id, plan.id, now)
      == (plan.meeting.day.date >= today and not blocked.has(plan.other_id))
  }

  plans.retain(plan => plan.meeting.day.date >= today and not blocked.has(plan.other_id))
  plans.sort_by(plan => (plan.meeting.day.date, plan.meeting.time?.ms_since_midnight() else 0))
  plans
}

fn shown(db: State, user: User, id: Str, today: Date, now: Moment) -> ShownPlan {
  claim if facts.is_valid(db) and facts.is_in_plan(db, user.id, id) { succeeds }
  claim if succeeds {
    result.id == id and is_shown_right(db, user.id, today, now, result)
  }

  (plan, meeting) = access.own_plan(db, user, id)
  other_id = plan.other_than(user.id)
  (other_name, sent) = access.plan_as_sent(db, user, plan, meeting, now)
  ShownPlan {
    id,
    other_id,
    other_name,
    is_my_proposal: plan.host_id == user.id,
    status: plan.status,
    meeting: sent,
    // A plan is only open between members, so someone who was removed still sees the rest.
    is_open_without_warning: plan.is_open()
      and meeting.day.date >= today
      and access.shared_dates(db, access.viewer(db, user, now), other_id, today).has(meeting.day),
  }
}

// `day` has the kind of outing that the user was shown, so a playdate can't become a night out.
export mutation propose(
  user: User,
  edit db: State,
  edit tx: Tx,
  id: Text,
  day: SharedDay,
  time: TimeOfDay?,
  place: Line,
  note: Note,
) {
  claim if succeeds {
    every key: Text {
      if db.plans.row(key) is some(added) and (old db).plans.row(key) != added {
        facts.is_on_a_shared_day(db, added, tx.now)
      }
    }
  }

  me = access.viewer(db, user, tx.now)
  if access.relation(db, me, id) is not :connected {
    fail calls.forbidden("You can propose a date once you've both agreed to connect.")
  }

  meeting = Meeting { day, time, place, note }
  spec planned = meeting
  check_can_meet(db, me, id, meeting, tx.now)

  // Two parents have one plan for a day, so a new proposal replaces one that fell through.
  replaced = plan_id_on(db, user, id, day.date)
  if replaced is some(old_id) { check_fell_through(db, user, old_id, day.outing) }
  plan = Plan {
    host_id: me.id,
    guest_id: id,
    status: :proposed,
    meeting: Private(me.id, meeting),
    host_name: db.name_of(me.id),
    guest_name: db.name_of(id),
  }

  spec made = plan
  prove identical(made.meeting.read(private_rows.read_as(made.meeting.owner)), some(planned))
  prove facts.is_on_a_shared_day(db, made, tx.now) by { unfold facts.is_on_a_shared_day }
  db.plans.insert(tx.new_id(), plan)
  if replaced is some(old_id) { db.plans.remove(old_id) }
  notices.tell(edit tx, id, :proposed)
  prove facts.is_on_a_shared_day(db, made, tx.now) by { unfold facts.is_on_a_shared_day }
  prove every key: Text {
    if db.plans.row(key) is some(added) and (old db).plans.row(key) != added {
      identical(added, made)
    }
  }
}

fn check_can_meet(db: State, me: Viewer, other_id: Str, meeting: Meeting, now: Moment) {
  claim if succeeds {
    facts.is_shared(db, me.id, other_id, db.today(now), meeting.day)
      and not db.has_passed(meeting, now)
  }

  if db.has_passed(meeting, now) { fail calls.invalid("That time has already passed.") }
  if not access.shared_dates(db, me, other_id, db.today(now)).has(meeting.day) {
    fail calls.invalid(
      "That isn't one of your shared days {meeting.day.outing.for_what()}. One of your calendars may have changed."
    )
  }
}

// The user's plan with that parent for that date, whatever its status.
fn plan_id_on(db: State, user: User, other_id: Str, date: Date) -> Text? {
  access.plan_ids(db, user).first_where(id => {
    (plan, meeting) = access.own_plan(db, user, id)
    plan.involves(other_id) and meeting.day.date == date
  })
}

// The plan's day is shared for the `wanted` kind of outing, so an open plan has the warning just if
// it's for the other kind.
fn check_fell_through(db: State, user: User, id: Str, wanted: Outing) {
  (plan, meeting) = access.own_plan(db, user, id)
  if not plan.is_open() { return }
  if meeting.day.outing == wanted {
    fail calls.invalid("One of you has already proposed that day. You'll find it in your plans.")
  }

  is_mine_to_answer = plan.status is :proposed and plan.guest_id == user.id
  fail calls.invalid(advice_to_call_off(meeting.day.outing, is_mine_to_answer))
}

// Whoever has yet to answer has no button for calling a plan off.
fn advice_to_call_off(outing: Outing, is_mine_to_answer: Bool) -> Text {
  what = if outing is :playdate { "the playdate" } else { "the child-free time" }
  how = if is_mine_to_answer { ", by declining it" } else { "" }
  "That day is no longer shared {outing.for_what()}. Call off {what} first{how}. You'll find it in your plans."
}

// A plan's meeting never changes, so its id is enough to say what's being answered.
export mutation accept(user: User, edit db: State, edit tx: Tx, id: Text) {
  me = access.viewer(db, user, tx.now)
  (plan, meeting) = access.plan_to_answer(db, user, id)
  check_can_meet(db, me, plan.host_id, meeting, tx.now)
  db.plans.put(id, Plan { ..plan, status: :accepted })
  notices.tell(edit tx, plan.host_id, :answered)
}

export mutation decline(user: User, edit db: State, edit tx: Tx, id: Text) {
  (plan, _) = access.plan_to_answer(db, user, id)
  db.plans.put(id, Plan { ..plan, status: :declined })
  notices.tell(edit tx, plan.host_id, :answered)
}

export mutation call_off(user: User, edit db: State, edit tx: Tx, id: Text) {
  (plan, _) = access.own_plan(db, user, id)
  if plan.is_open() { close(edit db, edit tx, id, plan) }
}

fn close(edit db: State, edit tx: Tx, id: Str, plan: Plan) {
  db.plans.put(id, Plan { ..plan, status: :called_off })
  notices.tell_of_call_off(edit tx, plan, db.today(tx.now))
}

pub type Whom = anyone | only(Str)

// Calls off the open plans that this parent has with `whom`.
pub fn call_off_plans(edit db: State, edit tx: Tx, parent_id: Str, whom: Whom) {
  claim db.plans.has_same_origin(old db.plans)
  claim every key: Text {
    db.plans.row(key) == (old db).plans.row(key).map(plan => after_parting(plan, parent_id, whom))
  }

  ids = db.plans.all_with_key(it => it.parent, parent_id).keys()
  for done, id in ids {
    invariant db.plans.has_same_origin(old db.plans)
    invariant every key: Text {
      db.plans.row(key) == (old db).plans.row(key)
        .map(plan => if ids[..done].has(key) { after_parting(plan, parent_id, whom) } else { plan })
    }

    plan = db.plans.get(id) else continue
    if whom is :only(other_id) and not plan.involves(other_id) { continue }
    if plan.is_open() and plan.involves(parent_id) { close(edit db, edit tx, id, plan) }
  }
}

spec fn after_parting(plan: Plan, parent_id: Str, whom: Whom) -> Plan {
  is_theirs = (parent_id == plan.host_id or parent_id == plan.guest_id)
    and (whom is not :only(id) or id == plan.host_id or id == plan.guest_id)
  if is_theirs and plan.status is :proposed | :accepted {
    Plan { ..plan, status: :called_off }
  } else {
    plan
  }
}

// For someone whose account is being deleted.
pub fn forget_name(edit db: State, id: Str) {
  claim db.plans.has_same_origin(old db.plans)
  claim every key: Text {
    db.plans.row(key) == (old db).plans.row(key).map(plan => without_name(plan, id))
  }

  ids = db.plans.all_with_key(it => it.parent, id).keys()
  for done, plan_id in ids {
    invariant db.plans.has_same_origin(old db.plans)
    invariant every key: Text {
      db.plans.row(key) == (old db).plans.row(key)
        .map(plan => if ids[..done].has(key) { without_name(plan, id) } else { plan })
    }

    plan = db.plans.get(plan_id) else continue
    db.plans.put(plan_id, without_name(plan, id))
  }
}

fn without_name(plan: Plan, id: Str) -> Plan {
  Plan {
    ..plan,
    host_name: if plan.host_id == id { none } else { plan.host_name },
    guest_name: if plan.guest_id == id { none } else { plan.guest_name },
  }
}
