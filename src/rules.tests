// Each rule is broken on purpose, here or in the tests beside the file that spells it out. The
// mutations never do that, so nothing else would notice if a rule were weakened or removed.
import ../share/week { week_of }
import ./helpers/states { broken_rule }

test "only a manager plans a week" {
  expect broken_rule(State {}, "boss", db => db.open_week = week_of(8)) == ""
  expect broken_rule(State {}, "ann", db => db.open_week = week_of(8)).contains("plans a week")
}
