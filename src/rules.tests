// These tests break each rule on purpose. The mutations never do, so nothing else would notice if a
// rule were weakened or removed.
import server/saved_state
import ../share/week { week_of }

// Returns the rule that stops this edit, or "" if none does. "boss" is the manager.
fn broken_rule(before: State, user_id: Str, make_edit: fn(edit State)) -> Text {
  role = if user_id == "boss" { Role.manager } else { Role.grower }
  var after = copy before, tx = saved_state.fake_tx(user_id, Moment.epoch(), role.rank())
  make_edit(edit after)
  saved_state.run_rules(before, after, edit tx)
  if tx.broken_rule is some(rule) { "{rule.text()}" } else { "" }
}

test "only a manager names someone else" {
  expect broken_rule(State {}, each("ann", "boss"), db => db.names.put("ann", "Ann")) == ""
  expect broken_rule(State {}, "bo", db => db.names.put("ann", "Ann")).contains("names someone")
}

test "only a manager plans a week" {
  expect broken_rule(State {}, "boss", db => db.open_week = week_of(8)) == ""
  expect broken_rule(State {}, "ann", db => db.open_week = week_of(8)).contains("plans a week")
}
