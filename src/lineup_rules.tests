// These tests break each rule on purpose, as rules.tests explains.
import ../share/draw { draw_of }
import ../share/entry { Entry, alone, share }
import ../share/history { Deed, HandOut, Move }
import ../share/week { Weekday, march, test_time }
import ./helpers/states { broken_rule }
import ./stretches { Stretch }

fn partners(one: Str, other: Str) -> Entry {
  Entry { shares: [share(one, 200, [:monday]), share(other, 200, [:monday])] }
}

// Ann and the partners Bo and Cy fill Monday. Di waits, and then the partners Ed and Flo.
fn drawn() -> Draw {
  draw_of([
    alone("ann", 600, [:monday]),
    partners("bo", "cy"),
    alone("di", 700, [:monday]),
    partners("ed", "flo"),
  ])
}

fn as_drawn() -> Lineup { lineup.as_drawn(drawn()) }

fn rule_against(was: Lineup, user_id: Str, make_edit: fn(edit Lineup)) -> Text {
  var before = State {}, now = copy was
  before.record(drawn())
  if was != as_drawn() { before.lineups.put(march(8), was) }
  make_edit(edit now)
  broken_rule(before, user_id, db => db.lineups.put(march(8), now))
}

const stays_put = "only a giving back or a hand-out moves anyone"

test "only a giving back or a hand-out moves anyone" {
  (was, user) = (as_drawn(), each("ann", "di", "boss"))
  tuesday = Stretch { day: :tuesday, start: 0, end: 700 }
  expect rule_against(was, user, now => now.spots[0].stretch = none) == stays_put
  expect rule_against(was, user, now => now.spots[2].stretch = tuesday) == stays_put
  expect rule_against(was, user, now => now.spots.swap(2, 3)) == stays_put
  expect rule_against(was, user, now => now.spots[2].entry.shares[0].kilos = 300) == stays_put
  expect rule_against(was, user, now => now.spots.push(was.spots[2])) == stays_put
}

test "only a drawn week has a lineup, and it's never removed" {
  var db = State {}
  expect broken_rule(db, "boss", it => it.lineups.put(march(8), as_drawn())) != ""
  db.record(drawn())
  db.lineups.put(march(8), as_drawn())
  expect broken_rule(db, "boss", it => it.lineups.remove(march(8))) != ""
}

const own_wishes = "nobody ranks or gives back for someone else"

test "nobody ranks spare days for someone else" {
  var ranked = as_drawn()
  ranked.spots[3].spare_days["ed"] = [:tuesday]
  expect rule_against(as_drawn(), "ed", now => now = copy ranked) == ""

  other = each("flo", "di", "boss")
  expect rule_against(as_drawn(), other, now => now = copy ranked) == own_wishes
  expect rule_against(ranked, other, now => now = as_drawn()) == own_wishes
}

// Tuesday can hold Di or the partners, and they all want it.
fn with_tuesday_ranked() -> Lineup {
  var was = as_drawn()
  for (at, id) in [(2, "di"), (3, "ed"), (3, "flo")] { was.spots[at].spare_days[id] = [:tuesday] }
  was
}

fn add_event(edit now: Lineup, deed: Deed) {
  now.history.push(Event { at: test_time(), on: march(1), deed })
}

// Gives one spot a stretch, and says so in the history.
fn place(edit now: Lineup, at: Int, day: Weekday = :tuesday, start: Int = 0) {
  entry = copy now.spots[at].entry
  now.spots[at] = Spot { entry, stretch: Stretch { day, start, end: start + entry.kilos() } }
  add_event(edit now, :handed_out(HandOut { by: "Boss", placed: [Move { entry, day }] }))
}

test "only a manager hands out" {
  expect rule_against(with_tuesday_ranked(), "boss", now => place(edit now, 2)) == ""
  expect rule_against(with_tuesday_ranked(), "di", now => place(edit now, 2))
    == "only a manager hands out"
}

test "a hand-out follows the list" {
  (was, rule) = (with_tuesday_ranked(), "a hand-out follows the list")
  expect rule_against(was, "boss", now => place(edit now, 3)) == rule
  expect rule_against(was, "boss", now => place(edit now, 2, start: 1)) == rule
  expect rule_against(was, "boss", now => place(edit now, 2, day: :monday)) == rule
  expect rule_against(as_drawn(), "boss", now => place(edit now, 2)) == rule

  nobody: Deed = :handed_out(HandOut { by: "Boss", placed: [] })
  expect rule_against(as_drawn(), "boss", now => add_event(edit now, nobody)) == rule
  expect rule_against(was, "boss", now => {
    place(edit now, 2)
    now.history[0].deed = :handed_out(HandOut {
      by: "Boss",
      placed: [Move { entry: was.spots[3].entry, day: :tuesday }],
    })
  }) == rule
}

test "a week's history is only added to, and each event has its own time and date" {
  var placed = with_tuesday_ranked()
  place(edit placed, 2)
  rule = "a week's history is only added to, as things happen"
  expect rule_against(placed, "boss", now => now.history.clear()) == rule
  expect rule_against(placed, "boss", now => now.history[0].on = march(2)) == rule

  var backdated = copy placed, misdated = copy placed
  backdated.history[0].at -= 1s
  misdated.history[0].on = march(3)
  expect rule_against(with_tuesday_ranked(), "boss", now => now = copy backdated) == rule
  expect rule_against(with_tuesday_ranked(), "boss", now => now = copy misdated)
    == "an event has the date that it happened"
}

test "nobody says yes to giving back for someone else, or takes their yes away" {
  var said = as_drawn()
  said.spots[1].giving_back.add("bo")
  expect rule_against(as_drawn(), "bo", now => now = copy said) == ""

  other = each("cy", "ann", "boss")
  expect rule_against(as_drawn(), other, now => now = copy said) == own_wishes
  expect rule_against(said, other, now => now = as_drawn()) == own_wishes
}

fn release(edit now: Lineup, at: Int, day: Weekday = :monday) {
  entry = now.spots.remove(at).entry
  now.spots.push(Spot { entry })
  add_event(edit now, :gave_back(Move { entry, day }))
}

const given_freely =
  "all of its growers give back a day, before it begins, and go to the end of the list"

test "a day is only given back by all of its growers" {
  var bo_said = as_drawn()
  bo_said.spots[1].giving_back.add("bo")
  expect rule_against(as_drawn(), "ann", now => release(edit now, 0)) == ""
  expect rule_against(bo_said, "cy", now => release(edit now, 1)) == ""
  expect rule_against(as_drawn(), each("bo", "boss"), now => release(edit now, 0)) == given_freely
  expect rule_against(bo_said, each("bo", "boss"), now => release(edit now, 1)) == given_freely
}

test "a giving back is of the entry's own day, and changes nothing but its place" {
  was = as_drawn()
  expect rule_against(was, "di", now => release(edit now, 2)) == given_freely
  expect rule_against(was, "ann", now => release(edit now, 0, day: :tuesday)) == given_freely
  expect rule_against(was, "ann", now => {
    release(edit now, 0)
    match each(0, 1, 2) {
      0 => now.spots.swap(2, 3)
      1 => now.spots[3].spare_days["ann"] = [:tuesday]
      else => now.spots[0].stretch = Stretch { day: :monday, start: 0, end: 400 }
    }
  }) == given_freely
}

test "a day that has begun isn't given back" {
  var now = as_drawn()
  release(edit now, 0)
  for day in [7, 8] {
    now.history[0].on = march(day)
    expect is_given_freely(drawn(), as_drawn(), now, "ann") == (day == 7)
  }
}
