// These tests break each rule on purpose. The mutations never do, so nothing else would notice if
// a rule were weakened or removed.
import time { Date, TimeOfDay }
import server/private_rows { Private }
import server/saved_state
import ../share/custody { day, repeating }
import ../share/meeting_days { busy, Mark, weekends_only }
import ../share/shared_days { SharedDay }
import ./allowance
import ./state { Block, Meeting, PlanStatus, PutOut, Stance, Standing, Tie }
import ./address_hash { AddressHash }

// Ann, Bo and Cy are members, Di is waiting, and Ed has been invited. Ann is connected with Bo,
// has proposed a playdate to him, and has blocked Cy. Cy has said no to Bo. All have their children
// on alternate days.
fn sample_group() -> State {
  var db = State {}
  for id in ["ann", "bo", "cy"] { set_standing(edit db, id, :admitted) }
  set_standing(edit db, "di", :waiting)
  set_standing(edit db, "ed", :invited)
  set_stance(edit db, "ann", "bo", :agrees)
  set_stance(edit db, "bo", "ann", :agrees)
  set_stance(edit db, "cy", "bo", :declines)
  set_block(edit db, "ann", "cy")
  for id in ["ann", "bo", "cy"] { set_calendar(edit db, id, id) }
  db.plans.put("park", playdate("ann", "bo", day(3, 3)))
  db
}

fn playdate(host_id: Str, guest_id: Str, date: Date, time: TimeOfDay? = none) -> Plan {
  meeting = Meeting { day: SharedDay { date, outing: :playdate }, time, place: "", note: "" }
  Plan {
    host_id,
    guest_id,
    status: :proposed,
    meeting: Private(host_id, meeting),
    host_name: "Someone",
    guest_name: "Someone",
  }
}

fn set_stance(edit db: State, from: Str, to: Str, stance: Stance) {
  db.ties.put((from, to), Tie { stance })
}

fn set_block(edit db: State, from: Str, to: Str, name: Name = "Someone") {
  db.blocks.put(db.block_key(from, to), Block { id: to, name })
}

fn drop_block(edit db: State) { db.blocks.remove(db.block_key("ann", "cy")) }

fn set_standing(edit db: State, id: Str, standing: Standing) {
  parent = Parent("Someone", standing)
  if db.parents.has(id) {
    db.parents.put(id, parent)
  } else {
    db.add_parent(id, "{id}@example.com", parent)
  }
}

fn noon() -> Moment { day(3, 1).start_of_day() + 12h }

// Returns the name of the rule that this edit of the sample group breaks, or "" if it's allowed.
fn broken_by(
  user_id: Str,
  role: Role = :member,
  now: Moment = noon(),
  make_edit: fn(edit State),
) -> Text {
  before = sample_group()
  var after = copy before
  make_edit(edit after)
  broken_between(before, after, user_id, now, role)
}

fn broken_between(
  before: State,
  after: State,
  user_id: Str,
  now: Moment,
  role: Role = :member,
) -> Text {
  var tx = saved_state.fake_tx(user_id, now, role.rank())
  saved_state.run_rules(before, after, edit tx)
  if tx.broken_rule is some(rule) { "{rule.text()}" } else { "" }
}

fn rename_ann(edit db: State) {
  _ = db.parents.update("ann", ann => { ann.profile.name = "Annie" })
}

test "only I can change my profile" {
  expect broken_by("ann", rename_ann) == ""
  expect broken_by("bo", each(:member, :admin), rename_ann) == "only I can change my profile"
}

test "a leader can delete an invitation, but nobody's profile" {
  expect broken_by("bo", :leader, db => db.remove_parent("ed")) == ""
  expect broken_by("bo", :admin, db => db.remove_parent("di")) == "only I can change my profile"
}

test "an account has one address for as long as it lasts" {
  rule = "an account has one address for as long as it lasts"
  expect broken_by("cy", db => db.addresses.put("cy", AddressHash.of("sam@example.com"))) == rule
  expect broken_by("cy", db => db.addresses.remove("cy")) == rule
  expect broken_by("di", db => db.parents.remove("di")) == rule
  expect broken_by("flo", db => db.parents.put("flo", Parent("Flo", :waiting))) == rule
}

fn set_calendar(edit db: State, id: Str, owner: Str) {
  schedule = Schedule { pattern: repeating("K-") }
  calendar = allowance.after_change(none, schedule, day(3, 1), is_member: db.is_member(id))
  db.calendars.put(id, Private(owner, calendar))
}

test "only I can change my calendar" {
  rule = "only I can change my calendar"
  expect broken_by("di", db => set_calendar(edit db, "di", "di")) == ""
  expect broken_by("ann", db => set_calendar(edit db, "ann", "bo")) == rule
  expect broken_by("gone", db => set_calendar(edit db, "gone", "gone")) == rule
  expect broken_by("bo", :admin, db => set_calendar(edit db, "di", "di")) == rule
  expect broken_by("bo", :admin, db => db.calendars.remove("ann")) == rule
}

// Ann has used one change in the week of March 1.
fn save_anns(edit db: State, cycle: Str, changes: Int, week: Date = day(3, 1)) {
  schedule = Schedule { pattern: repeating(cycle) }
  db.calendars.put("ann", Private("ann", Calendar { schedule, week, changes }))
}

test "each change to my next 84 days is tallied" {
  rule = "each change to my next 84 days is tallied"
  expect broken_by("ann", db => save_anns(edit db, "KK-", 2)) == ""
  expect broken_by("ann", db => save_anns(edit db, "K-K-", 1)) == ""
  expect broken_by("ann", db => save_anns(edit db, "KK-", each(0, 1, 3))) == rule
  expect broken_by("ann", db => save_anns(edit db, "K-K-", each(0, 2))) == rule
}

fn mark_anns(edit db: State, mark: Mark, changes: Int) {
  schedule = Schedule { pattern: repeating("K-"), marks: [mark] }
  db.calendars.put("ann", Private("ann", Calendar { schedule, week: day(3, 1), changes }))
}

test "so is each change to whether I can meet on one" {
  rule = "each change to my next 84 days is tallied"
  (last_day, too_late) = (busy(day(5, 23), day(5, 23)), busy(day(5, 24), day(5, 24)))
  expect broken_by("ann", db => mark_anns(edit db, last_day, 2)) == ""
  expect broken_by("ann", db => mark_anns(edit db, too_late, 1)) == ""
  expect broken_by("ann", db => mark_anns(edit db, last_day, 1)) == rule
  expect broken_by("ann", db => mark_anns(edit db, too_late, 2)) == rule
}

test "a tally can't be lost by redating it, or by removing the calendar" {
  rule = "each change to my next 84 days is tallied"
  expect broken_by("ann", db => save_anns(edit db, "K-", 1, each(day(2, 22), day(3, 8)))) == rule
  expect broken_by("ann", db => db.calendars.remove("ann")) == rule
}

test "only a leader lets anyone in or puts them out" {
  rule = "only a leader lets anyone in or puts them out"
  expect broken_by("ann", :leader, db => set_standing(edit db, "di", :admitted)) == ""
  expect broken_by("ed", db => set_standing(edit db, "ed", :admitted)) == ""
  expect broken_by("flo", db => set_standing(edit db, "flo", :waiting)) == ""
  expect broken_by("flo", db => set_standing(edit db, "flo", :invited)) == rule
  expect broken_by(each("di", "bo"), db => set_standing(edit db, "di", :admitted)) == rule
  expect broken_by("bo", db => set_standing(edit db, "di", :turned_away)) == rule
  expect broken_by("bo", db => db.remove_parent("ed")) == rule
}

// A leader can delete an invitation, so turning a member back into one would be a way to delete
// them.
test "only someone new is invited, and only they can accept" {
  rule = "only someone new is invited, and only they can accept"
  expect broken_by("bo", :leader, db => set_standing(edit db, "flo", :invited)) == ""
  known = each("cy", "di")
  expect broken_by("bo", :admin, db => set_standing(edit db, known, :invited)) == rule
  (id, standing) = (each("ed", "flo"), each(Standing.waiting, :admitted, :turned_away))
  expect broken_by("bo", :admin, db => set_standing(edit db, id, standing)) == rule
}

const remembering = "whoever was put out is remembered until admitted"

fn remember(edit db: State, id: Str) {
  db.put_out.put(AddressHash.of("{id}@example.com"), PutOut {})
}

fn forget(edit db: State, id: Str) { db.put_out.remove(AddressHash.of("{id}@example.com")) }

test "a deleted account's address is remembered just if it was put out" {
  (standing, is_remembered) = (each(Standing.waiting, :admitted, :turned_away), each(true, false))
  var before = sample_group()
  set_standing(edit before, "di", standing)
  var after = copy before
  after.parents.remove("di")
  after.addresses.remove("di")
  if is_remembered { remember(edit after, "di") }
  expect broken_between(before, after, "di", noon())
    == if is_remembered == (standing is :turned_away) { "" } else { remembering }
  expect broken_by("bo", :admin, db => remember(edit db, "di")) == remembering
}

test "an address is forgotten just when it's admitted, or its invitation is accepted" {
  (id, caller) = each(("di", "bo"), ("ed", "ed"))
  (is_admitted, is_forgotten) = (each(true, false), each(true, false))
  var before = sample_group()
  remember(edit before, id)
  var after = copy before
  if is_admitted { set_standing(edit after, id, :admitted) }
  if is_forgotten { forget(edit after, id) }
  expect broken_between(before, after, caller, noon(), :leader)
    == if is_admitted == is_forgotten { "" } else { remembering }
}

test "only a leader chooses the time zone" {
  expect broken_by("bo", :leader, db => { db.time_zone = "Europe/Oslo" }) == ""
  expect broken_by("bo", db => { db.time_zone = "Europe/Oslo" })
    == "only a leader chooses the time zone"
}

fn part_ann_and_bo(edit db: State) {
  db.ties.remove(("ann", "bo"))
  db.ties.remove(("bo", "ann"))
  set_status(edit db, :called_off)
}

test "nobody agrees for me, or undoes my no" {
  rule = "nobody agrees for me, or undoes my no"
  expect broken_by("cy", db => set_stance(edit db, "cy", "bo", :agrees)) == ""
  expect broken_by("bo", part_ann_and_bo) == ""
  expect broken_by("cy", each(:member, :admin), db => db.ties.remove(("ann", "bo"))) == rule
  expect broken_by("cy", :admin, db => set_stance(edit db, "bo", "cy", :agrees)) == rule
  expect broken_by("bo", :admin, db => db.ties.remove(("cy", "bo"))) == rule
}

fn lift_block(edit db: State, wait: Duration) {
  _ = db.blocks.update(db.block_key("ann", "cy"), block => { block.wait_ends = noon() + wait })
}

test "only I can end my block" {
  rule = "only I can end my block"
  expect broken_by("ann", db => lift_block(edit db, 168h)) == ""
  expect broken_by("cy", :admin, db => lift_block(edit db, 168h)) == rule
  expect broken_by("cy", :admin, drop_block) == rule
  expect broken_by("cy", db => {
    drop_block(edit db)
    db.calendars.remove("cy")
    db.remove_parent("cy")
  }) == rule

  expect broken_by("ann", :admin, db => set_block(edit db, "bo", "cy")) == rule
}

test "whoever lifts a block waits seven days" {
  rule = "whoever lifts a block waits seven days"
  expect broken_by("ann", drop_block) == rule
  expect broken_by("ann", db => lift_block(edit db, each(0h, 167h, 169h))) == rule
}

test "a wait ends only at its time, or by the other parent's invitation" {
  var before = sample_group()
  lift_block(edit before, 168h)
  var after = copy before
  drop_block(edit after)
  (rule, caller) = ("whoever lifts a block waits seven days", each("", "ann", "cy"))
  expect broken_between(before, after, caller, noon() + 168h) == ""
  expect broken_between(before, after, caller, noon() + 168h - 1ms) == rule

  inviter = each("ann", "cy")
  set_stance(edit after, inviter, if inviter == "cy" { "ann" } else { "cy" }, :agrees)
  expect broken_between(before, after, inviter, noon()) == if inviter == "cy" { "" } else { rule }
}

test "only members connect" {
  (from, to) = each(("di", "bo"), ("bo", "di"), ("bo", "bo"))
  expect broken_by(from, db => set_stance(edit db, from, to, :agrees)) == "only members connect"
}

test "a member isn't removed with an invitation or a connection left behind" {
  (leaver, left_behind) = (each("ann", "bo"), each(false, true))
  broken = broken_by("cy", :leader, db => {
    part_ann_and_bo(edit db)
    set_standing(edit db, leaver, :turned_away)
    if left_behind { set_stance(edit db, "ann", "bo", :agrees) }
  })

  expect broken == if left_behind { "only members connect" } else { "" }
}

test "no invitation stands against a no" {
  rule = "no invitation stands against a no"
  expect broken_by("bo", db => set_stance(edit db, "bo", "cy", :agrees)) == rule
  expect broken_by("bo", db => {
    set_status(edit db, :called_off)
    set_stance(edit db, "bo", "ann", :declines)
  }) == rule
}

test "no invitation stands against a block" {
  rule = "no invitation stands against a block"
  (from, to) = each(("cy", "ann"), ("ann", "cy"))
  expect broken_by(from, db => set_stance(edit db, from, to, :agrees)) == rule
  expect broken_by("bo", db => set_block(edit db, "bo", "ann")) == rule
}

test "a plan's day, time and place never change" {
  moved = playdate("ann", "bo", day(3, 5))
  expect broken_by("ann", db => db.plans.put("park", moved))
    == "a plan's day, time and place never change"
}

test "a plan or a block doesn't follow a new name" {
  rule = "a plan or a block doesn't follow a new name"
  name: Name? = each(some("Annie"), none)
  expect broken_by("ann", db => {
    rename_ann(edit db)
    _ = db.plans.update("park", plan => { plan.host_name = name })
  }) == rule

  misnamed = Plan { ..playdate("ann", "bo", day(3, 5)), guest_name: name }
  expect broken_by("ann", db => db.plans.put("zoo", misnamed)) == rule
  expect broken_by("ann", db => set_block(edit db, "ann", "cy", "Cyril")) == rule
}

fn set_status(edit db: State, status: PlanStatus) {
  _ = db.plans.update("park", plan => { plan.status = status })
}

test "nobody proposes or answers for me" {
  rule = "nobody proposes or answers for me"
  expect broken_by("bo", db => set_status(edit db, :accepted)) == ""
  expect broken_by("ann", db => set_status(edit db, :accepted)) == rule
  expect broken_by("cy", :admin, db => set_status(edit db, :declined)) == rule
  expect broken_by("cy", each(:member, :admin), db => set_status(edit db, :called_off)) == rule
  expect broken_by("ann", db => db.plans.remove("park")) == rule
  expect broken_by("bo", db => db.plans.put("zoo", playdate("ann", "bo", day(3, 5)))) == rule
}

test "an open plan can't be deleted until its day is more than seven days past" {
  (midnight, caller) = (day(3, 11).start_of_day(), each("", "ann", "cy"))
  expect broken_by(caller, now: midnight, db => db.plans.remove("park")) == ""
  expect broken_by(caller, now: midnight - 1ms, db => db.plans.remove("park"))
    == "nobody proposes or answers for me"
}

test "only connected parents have open plans" {
  rule = "only connected parents have open plans"
  expect broken_by("bo", db => db.plans.put("zoo", playdate("bo", "cy", day(3, 5)))) == rule
  expect broken_by("bo", db => db.ties.remove(each(("ann", "bo"), ("bo", "ann")))) == rule
}

test "a plan's details belong to its host" {
  misfiled = Plan { ..playdate("bo", "ann", day(3, 5)), host_id: "ann", guest_id: "bo" }
  expect broken_by("ann", db => db.plans.put("zoo", misfiled))
    == "a plan's details belong to its host"
}

test "a plan is made for a shared day" {
  expect broken_by("ann", db => db.plans.put("zoo", playdate("ann", "bo", day(5, 22)))) == ""
  unsuitable = playdate("ann", "bo", each(day(3, 4), day(5, 24)))
  expect broken_by("ann", db => db.plans.put("zoo", unsuitable))
    == "a plan is made for a shared day"
}

test "a plan isn't made for a time that has passed" {
  (soon, missed) = (TimeOfDay.of(12, 1, 0), TimeOfDay.of(11, 59, 0))
  expect broken_by("ann", db => db.plans.put("zoo", playdate("ann", "bo", day(3, 1), soon))) == ""
  expect broken_by("ann", db => db.plans.put("zoo", playdate("ann", "bo", day(3, 1), missed)))
    == "a plan is made for a shared day"
}

test "a plan isn't accepted once its day is no longer shared" {
  broken = broken_by("bo", db => {
    _ = db.parents.update("bo", bo => { bo.profile.seeking = :company })
    set_status(edit db, :accepted)
  })

  expect broken == "a plan is made for a shared day"
}

test "a plan isn't proposed or accepted for a day on which either of us can't meet" {
  var before = sample_group()
  schedule = each(
    Schedule { pattern: repeating("K-"), usual_week: weekends_only },
    Schedule { pattern: repeating("K-"), marks: [busy(day(3, 3), day(3, 5))] },
  )
  id = each("ann", "bo")
  before.calendars.put(id, Private(id, Calendar { schedule, week: day(3, 1), changes: 1 }))
  var proposed = copy before, accepted = copy before
  proposed.plans.put("zoo", playdate("ann", "bo", day(3, 5)))
  set_status(edit accepted, :accepted)
  expect broken_between(before, proposed, "ann", noon()) == "a plan is made for a shared day"
  expect broken_between(before, accepted, "bo", noon()) == "a plan is made for a shared day"
}
