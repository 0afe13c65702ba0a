// These tests break each rule on purpose, as rules.tests does.
import ../share/draw { draw_of }
import ../share/entry { Entry, alone, share }
import ../share/week { march }
import ./rules { broken_rule }
import ./stretches { Stretch }

fn partners(one: Str, other: Str) -> Entry {
  Entry { shares: [share(one, 200, [:monday]), share(other, 200, [:monday])] }
}

// Ann and the partners Bo and Cy fill Monday. Di waits, and then the partners Ed and Flo.
fn drawn() -> Draw {
  draw_of([
    alone("ann", 600, [:monday]),
    partners("bo", "cy"),
    alone("di", 700, [:monday]),
    partners("ed", "flo"),
  ])
}

fn as_drawn() -> Lineup { lineup.as_drawn(drawn()) }

fn rule_against(was: Lineup, user_id: Str, make_edit: fn(edit Lineup)) -> Text {
  var before = State {}, now = copy was
  before.record(drawn())
  if was != as_drawn() { before.lineups.put(march(8), was) }
  make_edit(edit now)
  broken_rule(before, user_id, db => db.lineups.put(march(8), now))
}

const stays_put = "only a giving back or a hand-out moves anyone"

test "only a giving back or a hand-out moves anyone" {
  (was, user) = (as_drawn(), each("ann", "di", "boss"))
  tuesday = Stretch { day: :tuesday, start: 0, end: 700 }
  expect rule_against(was, user, now => now.spots[0].stretch = none) == stays_put
  expect rule_against(was, user, now => now.spots[2].stretch = tuesday) == stays_put
  expect rule_against(was, user, now => now.spots.swap(2, 3)) == stays_put
  expect rule_against(was, user, now => now.spots[2].entry.shares[0].kilos = 300) == stays_put
  expect rule_against(was, user, now => now.spots.push(was.spots[2])) == stays_put
}

test "only a drawn week has a lineup, and it's never removed" {
  var db = State {}
  expect broken_rule(db, "boss", it => it.lineups.put(march(8), as_drawn())) != ""
  db.record(drawn())
  db.lineups.put(march(8), as_drawn())
  expect broken_rule(db, "boss", it => it.lineups.remove(march(8))) != ""
}

const own_wishes = "nobody ranks or gives back for someone else"

test "nobody ranks spare days for someone else" {
  var ranked = as_drawn()
  ranked.spots[3].spare_days["ed"] = [:tuesday]
  expect rule_against(as_drawn(), "ed", now => now = copy ranked) == ""

  other = each("flo", "di", "boss")
  expect rule_against(as_drawn(), other, now => now = copy ranked) == own_wishes
  expect rule_against(ranked, other, now => now = as_drawn()) == own_wishes
}
