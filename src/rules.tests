// These tests break each rule on purpose. The mutations never do, so nothing else would notice if
// a rule were weakened or removed.
import server/saved_state
import ../share/profile { Profile }
import ./roles { Role }
import ./state { Parent }

fn sample_group() -> State {
  var db = State {}
  for id in ["ann", "bo"] {
    db.parents.put(id, Parent { profile: Profile { name: "Someone" } })
  }

  db
}

// Returns the name of the rule that this edit of the sample group breaks, or "" if it's allowed.
fn broken_by(user_id: Str, role: Role = :member, make_edit: fn(edit State)) -> Text {
  before = sample_group()
  var after = copy before, tx = saved_state.fake_tx(user_id, Moment.epoch(), role.rank())
  make_edit(edit after)
  saved_state.run_rules(before, after, edit tx)
  if tx.broken_rule is some(rule) { "{rule.text()}" } else { "" }
}

fn rename_ann(edit db: State) {
  _ = db.parents.update("ann", ann => { ann.profile.name = "Annie" })
}

test "only I can change my profile" {
  expect broken_by("ann", rename_ann) == ""
  expect broken_by("bo", each(:member, :admin), rename_ann) == "only I can change my profile"
}
