// These tests break each rule on purpose. The mutations never do, so nothing else would notice if
// a rule were weakened or removed.
import server/private_rows { Private }
import server/saved_state
import ../share/custody { repeating, Schedule }
import ./state { Calendar, Parent, Stance, Standing, Tie }

// Ann, Bo and Cy are members, Di is waiting, and Ed has been invited. Ann is connected with Bo,
// and has blocked Cy.
fn sample_group() -> State {
  var db = State {}
  for id in ["ann", "bo", "cy"] { set_standing(edit db, id, :admitted) }
  set_standing(edit db, "di", :waiting)
  set_standing(edit db, "ed", :invited)
  set_stance(edit db, "ann", "bo", :agrees)
  set_stance(edit db, "bo", "ann", :agrees)
  set_stance(edit db, "ann", "cy", :blocks)
  db
}

fn set_stance(edit db: State, from: Str, to: Str, stance: Stance) {
  db.ties.put((from, to), Tie { stance })
}

fn set_standing(edit db: State, id: Str, standing: Standing) {
  db.parents.put(id, Parent("Someone", standing))
}

// Returns the name of the rule that this edit of the sample group breaks, or "" if it's allowed.
fn broken_by(user_id: Str, role: Role = :member, make_edit: fn(edit State)) -> Text {
  before = sample_group()
  var after = copy before, tx = saved_state.fake_tx(user_id, Moment.epoch(), role.rank())
  make_edit(edit after)
  saved_state.run_rules(before, after, edit tx)
  if tx.broken_rule is some(rule) { "{rule.text()}" } else { "" }
}

fn rename_ann(edit db: State) {
  _ = db.parents.update("ann", ann => { ann.profile.name = "Annie" })
}

test "only I can change my profile" {
  expect broken_by("ann", rename_ann) == ""
  expect broken_by("bo", each(:member, :admin), rename_ann) == "only I can change my profile"
}

fn set_calendar(edit db: State, id: Str, owner: Str) {
  db.calendars.put(id, Private(owner, Calendar { schedule: Schedule { pattern: repeating("K") } }))
}

test "only I can change my calendar" {
  rule = "only I can change my calendar"
  expect broken_by("ann", db => set_calendar(edit db, "ann", "ann")) == ""
  expect broken_by("ann", db => set_calendar(edit db, "ann", "bo")) == rule
  expect broken_by("bo", :admin, db => set_calendar(edit db, "ann", "ann")) == rule
}

test "only a leader lets anyone in or puts them out" {
  rule = "only a leader lets anyone in or puts them out"
  expect broken_by("ann", :leader, db => set_standing(edit db, "di", :admitted)) == ""
  expect broken_by("ed", db => set_standing(edit db, "ed", :admitted)) == ""
  expect broken_by("flo", db => set_standing(edit db, "flo", :waiting)) == ""
  expect broken_by("flo", db => set_standing(edit db, "flo", :invited)) == rule
  expect broken_by(each("di", "bo"), db => set_standing(edit db, "di", :admitted)) == rule
  expect broken_by("bo", db => set_standing(edit db, "di", :turned_away)) == rule
  expect broken_by("bo", db => db.parents.remove("di")) == rule
}

test "nobody agrees for me, or undoes my no" {
  rule = "nobody agrees for me, or undoes my no"
  expect broken_by("bo", db => set_stance(edit db, "bo", "cy", :agrees)) == ""
  expect broken_by("bo", db => db.ties.remove(("ann", "bo"))) == ""
  expect broken_by("cy", db => db.ties.remove(("ann", "bo"))) == rule
  expect broken_by("cy", :admin, db => set_stance(edit db, "bo", "cy", :agrees)) == rule
  expect broken_by("cy", :admin, db => db.ties.remove(("ann", "cy"))) == rule
}

test "only members connect" {
  (from, to) = each(("di", "bo"), ("bo", "di"), ("bo", "bo"))
  expect broken_by(from, db => set_stance(edit db, from, to, :agrees)) == "only members connect"
}
