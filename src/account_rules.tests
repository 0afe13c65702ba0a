// These tests break each rule on purpose, as rules.tests explains.
import ./helpers/states { broken_rule }

test "only a manager names someone else" {
  expect broken_rule(State {}, each("ann", "boss"), db => db.names.put("ann", "Ann")) == ""
  expect broken_rule(State {}, "bo", db => db.names.put("ann", "Ann")).contains("names someone")
}

test "nobody takes another's name" {
  var before = State {}
  for id in ["ann", "bo"] { before.names.put(id, "Upper Grove") }
  before.names.put("cy", "Cy")
  expect broken_rule(before, "bo", db => db.names.put("bo", "UPPER GROVE")) == ""
  expect broken_rule(before, "boss", db => db.names.put(each("bo", "di"), "c y"))
    == "nobody takes another's name"
}

test "nobody invites in another's name" {
  var before = State {}
  before.inviters.put("cy", "max")
  expect broken_rule(before, "boss", db => db.inviters.put("cy", "boss")) == ""
  expect broken_rule(before, "boss", db => db.inviters.remove("cy")) == ""

  rule = "nobody invites in another's name"
  expect broken_rule(before, "boss", db => db.inviters.put("di", "max")) == rule
  expect broken_rule(before, "ann", db => db.inviters.put("di", "ann")) == rule
  expect broken_rule(before, "ann", db => db.inviters.remove("cy")) == rule
}
