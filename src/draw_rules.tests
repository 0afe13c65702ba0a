// These tests break each rule on purpose, as rules.tests explains.
import ../share/draw { RemovedHarvest, draw_of }
import ../share/entry { Entry, alone, share }
import ../share/week { march, test_time, week_of }
import ./draws
import ./helpers/states { broken_rule, put_harvest }
import ./state { Harvest, Removal }

// Ann presses alone, and Bo and Cy are partners. Monday can't hold them all.
fn before_draw() -> State {
  var db = State { open_week: week_of(8) }
  for (id, kilos) in [("ann", 700), ("bo", 200), ("cy", 200)] { put_harvest(edit db, id, kilos) }
  db.harvests.put("cy", Harvest { kilos: 200, batch: "bo" })
  db
}

fn ann() -> Entry { alone("ann", 700, [:monday]) }

fn partners() -> Entry {
  Entry { shares: ["bo", "cy"].map(id => share(id, 200, [:monday])) }
}

fn fair_draw() -> Draw { draw_of([ann(), partners()]) }

fn rule_against(drawn: Draw, by: Str = "boss") -> Text {
  broken_rule(before_draw(), by, db => {
    db.close_week()
    db.record(drawn)
  })
}

test "only a manager draws" {
  expect rule_against(fair_draw()) == ""
  expect broken_rule(before_draw(), "ann", db => db.record(fair_draw())) == "only a manager draws"
}

test "a draw never changes" {
  var drawn = State {}
  drawn.record(fair_draw())
  rerun = draw_of([partners(), ann()])
  expect broken_rule(drawn, "boss", db => db.draws.put(march(8), rerun)) == "a draw never changes"
  expect broken_rule(drawn, "boss", db => db.draws.remove(march(8))) == "a draw never changes"
}

test "no day gets more than the mill can press" {
  var drawn = fair_draw()
  drawn.turns[1].day = :monday
  expect rule_against(drawn) == "no day gets more than the mill can press"
}

test "nobody gets a day that they didn't rank" {
  var drawn = fair_draw()
  drawn.turns[1].day = :tuesday
  expect rule_against(drawn) == "nobody gets a day that they didn't rank"
}

test "nobody picks on a day that has begun" {
  on_saturday = Draw { ..fair_draw(), drawn_on: march(6) }
  expect has_no_begun_day(on_saturday) and offers_the_days_ahead(on_saturday)
  drawn = Draw {
    ..on_saturday,
    drawn_on: each(some(march(7)), some(march(8)), some(march(20)), none),
  }

  expect rule_against(drawn) == "nobody picks on a day that has begun"
}

test "a draw offers just the plan's days ahead" {
  var drawn = fair_draw()
  drawn.capacities[2] = each(0, 599, 601)
  expect rule_against(drawn) == "a draw offers just the plan's days ahead"
}

test "a draw has the time and the date that it was made" {
  backdated = Draw { ..fair_draw(), drawn_at: test_time() - 1s }
  expect rule_against(backdated) == "a draw has the time that it was made"

  dated = [-2, -1, 1, 2].map(days => Draw { ..fair_draw(), drawn_on: march(1).plus_days(days) })
  wrong_date = "a draw has the date that it was made"
  expect dated.map(drawn => rule_against(drawn)) == [wrong_date, "", "", wrong_date]
}

test "each entry takes its best remaining day" {
  // Tuesday has just enough room left for Bo.
  order = [alone("ann", 700, [:tuesday]), alone("bo", 300, [:tuesday, :monday])]
  var drawn = draw_of(order)
  expect has_best_days(drawn)
  drawn.turns[1].day = each(none, some(Weekday.monday))
  expect rule_against(drawn) == "each entry takes its best remaining day"
}

test "an entry can't take the room of one that came out before it" {
  var drawn = fair_draw()
  (drawn.turns[0].day, drawn.turns[1].day) = (none, some(:monday))
  expect rule_against(drawn) == "each entry takes its best remaining day"
}

test "the jar has just the entries that make a batch" {
  (whole, short) = (alone("ann", 300, [:monday]), alone("bo", 299, [:monday]))
  expect jar_has_the_batches(draw_of([whole], left_out: [short]))
  drawn = each(draw_of([whole, short]), draw_of([], left_out: [whole, short]))
  expect rule_against(drawn) == "the jar has just the entries that make a batch"
}

test "nobody is placed twice" {
  bo_twice = Entry { shares: ["bo", "cy", "bo"].map(id => share(id, 200, [:monday])) }
  drawn = each(
    draw_of([partners(), partners()]),
    draw_of([ann(), bo_twice]),
    draw_of([ann(), partners()], left_out: [alone("cy", 200, [:monday])]),
  )

  expect rule_against(drawn) == "nobody is placed twice"
}

test "a draw can't split partners, or give someone a partner" {
  (bo, cy) = (alone("bo", 200, [:monday]), alone("cy", 200, [:monday]))
  drawn = each(
    draw_of([ann()], left_out: [bo, cy]),
    draw_of([Entry { shares: ann().shares + bo.shares }], left_out: [cy]),
    draw_of([Entry { shares: ann().shares + partners().shares }]),
  )

  expect rule_against(drawn) == "partners are drawn as one entry, with nobody else"
}

test "a draw can't drop an entry, or alter one" {
  expect rule_against(draw_of([partners()])) == "nobody who entered is left off a draw"

  altered = each(
    alone("ann", 600, [:monday]),
    alone("ann", 700, [:tuesday]),
    alone("ann", 700, [:monday], misses: 3),
  )

  expect rule_against(draw_of([altered, partners()]))
    == "a draw has each grower's own kilos, days and olives"
}

test "a draw lists each removed harvest once" {
  var before = before_draw()
  before.removals.put("di", Removal { kilos: 600, manager_id: "boss" })
  for (id, name) in [("di", "Di"), ("boss", "Boss")] { before.names.put(id, name) }

  di = RemovedHarvest { grower_id: "di", name: "Di", kilos: 600, misses: 0, removed_by: "Boss" }
  lists: List<List<RemovedHarvest>> = [
    [di],
    [],
    [di, di],
    [di, RemovedHarvest { ..di, grower_id: "ed" }],
    [RemovedHarvest { ..di, name: "Ed" }],
    [RemovedHarvest { ..di, kilos: 60 }],
    [RemovedHarvest { ..di, misses: 1 }],
    [RemovedHarvest { ..di, removed_by: "Di" }],
  ]

  for removed in lists {
    rule = broken_rule(before, "boss", db => {
      db.close_week()
      db.record(Draw { ..fair_draw(), removed })
    })

    expect rule == if removed == [di] { "" } else { "a draw lists each removed harvest once" }
  }
}

test "a draw is of the open week, and closes it" {
  rule = "a draw is of the open week, and closes it"
  expect rule_against(Draw { ..fair_draw(), week: week_of(15) }) == rule
  expect broken_rule(before_draw(), "boss", db => db.record(fair_draw())) == rule
}

// Ann gets her best possible day, Bo and Cy miss theirs, and Di has too little for the jar. Each
// had two extra olives. Then someone's count is changed, in the same change as the draw.
fn rule_against_misses(id: Str, misses: Misses) -> Text {
  var before = before_draw(), drawn = fair_draw()
  put_harvest(edit before, "di", 50)
  for grower in ["ann", "bo", "cy", "di", "ed"] { before.misses.put(grower, 2) }
  for edit turn in drawn.turns {
    for edit share in turn.entry.shares { share.misses = 2 }
  }

  drawn.left_out.push(alone("di", 50, [:monday], misses: 2))
  broken_rule(before, "boss", db => {
    db.close_week()
    db.record(drawn)
    db.misses.put(id, misses)
  })
}

test "a draw leaves each grower the olives that they earned" {
  (id, earned) = each(("ann", 0), ("bo", 3), ("cy", 3))
  for misses in 0..=4 {
    rule = if misses == earned {
      ""
    } else {
      "a draw leaves each grower the olives that they earned"
    }

    expect rule_against_misses(id, misses) == rule
  }
}

test "a new draw goes by best possible days" {
  expect rule_against(Draw { ..fair_draw(), olive_rule: :first_choice })
    == "a new draw goes by best possible days"
}

test "olives only change for those in a draw's jar" {
  rule = "olives only change for those in a draw's jar"
  expect broken_rule(before_draw(), each("ann", "boss"), db => db.misses.put("ann", 5)) == rule
  for id in ["di", "ed"] {
    expect [0, 2, 3].map(misses => rule_against_misses(id, misses)) == [rule, "", rule]
  }
}

test "partners with no day in common have earned nothing, and lost nothing" {
  apart = Entry { shares: [share("bo", 200, [:monday]), share("cy", 200, [:tuesday])] }
  expect misses_earned(week_of(8).plan.capacities, Turn { entry: apart, day: none }, 2) == 2
}

// Wednesday holds 600 kg, and the mill is shut on Thursday.
test "a miss only counts against a day that could have held the entry" {
  (kilos, day, misses) = each(
    (601, some(Weekday.monday), 0),
    (600, some(Weekday.monday), 3),
    (601, none, 3),
    (1_001, none, 2),
  )

  turn = Turn { entry: alone("ann", kilos, [:thursday, :wednesday, :monday]), day }
  expect misses_earned(week_of(8).plan.capacities, turn, 2) == misses
}

test "only a manager loads the sample, into an unused mill, with no real grower in it" {
  made_up = draw_of([alone("sample-1", 400, [:monday])])
  expect broken_rule(State {}, "boss", db => db.record(made_up)) == ""
  expect broken_rule(State {}, "ann", db => db.record(made_up)) != ""
  expect broken_rule(State {}, "boss", db => db.record(fair_draw()))
    == "the sample has no real grower in it"
  expect rule_against(made_up) != ""
}

test "a draw for a thousand growers keeps every rule" {
  var before = State { open_week: week_of(8) }
  for number in 0..1_000 { put_harvest(edit before, "grower {number}", 300) }
  expect broken_rule(before, "boss", db => {
    draws.hold(edit db, week_of(8), march(1), test_time(), "Boss")
  }) == ""
}
