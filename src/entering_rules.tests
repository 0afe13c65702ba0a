// These tests break each rule on purpose, as rules.tests explains.
import server/private_rows { Private }
import ../share/entry { Ranking }
import ../share/week { week_of }
import ./helpers/states { broken_rule, put_harvest }
import ./state { Harvest, Proposal, Removal }

// The week of March 8 is open, and Ann has entered.
fn with_ann_entered() -> State {
  var db = State { open_week: week_of(8) }
  put_harvest(edit db, "ann", 200)
  db
}

test "nobody enters for someone else" {
  (before, rule) = (with_ann_entered(), "nobody enters for someone else")
  expect broken_rule(before, "ann", db => put_harvest(edit db, "ann", 250)) == ""
  expect broken_rule(before, "boss", db => remove_ann(edit db)) == ""
  expect broken_rule(before, "bo", db => db.remove_harvest("ann")) == rule

  other = each("bo", "boss")
  expect broken_rule(before, other, db => put_harvest(edit db, each("ann", "cy"), 250)) == rule
  expect broken_rule(before, other, db => db.rankings.put("ann", Private<Ranking>("ann", [
    :friday,
  ]))) == rule
}

fn remove_ann(edit db: State, kilos: Int = 200, by: Str = "boss") {
  db.remove_harvest("ann")
  db.removals.put("ann", Removal { kilos, manager_id: by })
}

fn with_ann_removed() -> State {
  var db = with_ann_entered()
  remove_ann(edit db)
  db
}

test "a harvest that's removed leaves a trace" {
  rule = "a harvest that's removed leaves a trace"
  expect broken_rule(with_ann_entered(), "ann", db => db.remove_harvest("ann")) == ""
  expect broken_rule(with_ann_entered(), "boss", db => db.remove_harvest("ann")) == rule
  expect broken_rule(with_ann_removed(), each("ann", "boss"), db => db.removals.clear()) == rule
}

test "a removal says what happened, until its grower enters again" {
  (before, rule) =
    (with_ann_entered(), "a removal says what happened, until its grower enters again")
  expect broken_rule(before, "boss", db => remove_ann(edit db, kilos: 199)) == rule
  expect broken_rule(before, "boss", db => remove_ann(edit db, by: "bo")) == rule
  expect broken_rule(before, "ann", db => remove_ann(edit db, by: each("ann", "boss"))) == rule

  removal = Removal { kilos: 200, manager_id: "boss" }
  expect broken_rule(before, "boss", db => db.removals.put(each("ann", "bo"), removal)) == rule
  expect broken_rule(with_ann_removed(), "ann", db => put_harvest(edit db, "ann", 250)) == rule
}

test "a newcomer can't enter" {
  expect broken_rule(with_ann_entered(), "mal", db => put_harvest(edit db, "mal", 250))
    == "a newcomer can't enter"
}

test "entries belong to the open week" {
  (before, rule) = (with_ann_entered(), "entries belong to the open week")
  expect broken_rule(before, "boss", db => db.close_week()) == ""
  expect broken_rule(before, "boss", db => db.open_week = each(none, some(week_of(15)))) == rule
  expect broken_rule(State {}, "ann", db => put_harvest(edit db, "ann", 250)) == rule
  expect broken_rule(with_ann_removed(), "boss", db => db.open_week = none) == rule
}

// Bo has entered too, and Ann has asked him to press with her.
fn with_bo_asked() -> State {
  var db = with_ann_entered()
  put_harvest(edit db, "bo", 150)
  db.proposals.put("ann bo", Proposal { growers: ["ann", "bo"], agreed: ["ann"] })
  db
}

fn join_ann(edit db: State, id: Str, kilos: Int) {
  db.harvests.put(id, Harvest { kilos, batch: "ann" })
}

test "nobody agrees for someone else" {
  both = Proposal { growers: ["ann", "bo"], agreed: ["ann", "bo"] }
  expect broken_rule(with_bo_asked(), "bo", db => db.proposals.put("ann bo", both)) == ""
  expect broken_rule(with_bo_asked(), each("ann", "boss"), db => db.proposals.put("ann bo", both))
    == "nobody agrees for someone else"
}

test "nobody gets a partner without agreeing" {
  (before, rule) = (with_bo_asked(), "nobody gets a partner without agreeing")
  expect broken_rule(before, "bo", db => join_ann(edit db, "bo", 150)) == ""
  expect broken_rule(before, each("ann", "boss"), db => join_ann(edit db, "bo", 150)) == rule
  expect broken_rule(before, "cy", db => join_ann(edit db, "cy", 150)) == rule
}

test "only small harvests have partners" {
  (before, rule) = (with_bo_asked(), "only small harvests have partners")
  expect broken_rule(before, "bo", db => join_ann(edit db, "bo", 300)) == rule

  var lowered = week_of(8)
  lowered.plan.smallest_batch = 100
  expect broken_rule(before, "boss", db => db.open_week = lowered) == rule
}

const drawable = "a harvest has a ranking, and nine partners at most"

test "a harvest has a ranking" {
  before = with_ann_entered()
  expect broken_rule(before, "ann", db => db.rankings.remove("ann")) == drawable
  expect broken_rule(before, "ann", db => db.harvests.remove("ann")) == drawable
  expect broken_rule(before, "bo", db => db.harvests.put("bo", Harvest { kilos: 9, batch: "bo" }))
    == drawable
}

// The sample's growers stand in for partners who have all agreed.
test "a harvest has nine partners at most" {
  (partners, rule) = each((9, ""), (10, drawable))
  var before = with_ann_entered()
  ids = List.filled_by(partners, number => "sample-{number}")
  for id in ids { put_harvest(edit before, id, 10) }
  expect broken_rule(before, "ann", db => for id in ids { join_ann(edit db, id, 10) }) == rule
}
