import ./entry { alone, share }
import ./week { at_hour, march, test_time, usual_plan, week_of }

pub fn draw_of(order: [Entry], left_out: List<Entry> = []) -> Draw {
  capacities = usual_plan().capacities
  turns = placing.place(capacities, order)
  Draw {
    week: week_of(8),
    drawn_at: test_time(),
    drawn_by: "Boss",
    drawn_on: march(1),
    olive_rule: :best_possible_day,
    capacities,
    turns,
    left_out,
  }
}

// Monday and Tuesday hold 1,000 kg each.
fn mixed_draw() -> Draw {
  draw_of(
    [
      alone("ann", 640, [:monday], misses: 2),
      alone("bo", 500, [:monday, :tuesday], misses: 1),
      Entry { shares: [share("cy", 200, [:monday], misses: 3), share("di", 160, [:monday])] },
      alone("ed", 600, [:tuesday, :monday]),
      Entry { shares: [share("flo", 200, [:monday], misses: 1), share("gus", 200, [:tuesday])] },
    ],
    left_out: [alone("hal", 50, [:monday], misses: 4)],
  )
}

test "a first choice clears a grower's misses, a miss adds one, and no chance leaves them" {
  ids = ["ann", "bo", "cy", "di", "ed", "flo", "gus", "hal"]
  expect ids.filter_map(id => mixed_draw().outcome_for(id)?.misses) == [0, 2, 0, 0, 1, 1, 0, 4]
}

test "each grower is told what became of their entry" {
  placing_of = Map.of(["bo", "ed", "flo", "hal"], id => (id, mixed_draw().outcome_for(id)?.placing))
  expect placing_of["bo"] == some(:placed(Slot { day: :tuesday, arrival: at_hour(8), choice: 2 }))
  expect placing_of["ed"] == some(:waiting) and placing_of["flo"] == some(:no_shared_day)
  expect placing_of["hal"] == some(:too_small) and mixed_draw().outcome_for("ivy") is none
}

test "partners arrive together, after the fruit that was drawn before theirs" {
  // Ann's 640 kg take 6 hours and 24 minutes of Monday's ten.
  arrival = at_hour(14).plus(15m)
  placing: Placing = :placed(Slot { day: :monday, arrival, choice: 1 })
  expect mixed_draw().outcome_for("di")
    == Outcome { placing, kilos: 160, partners: ["cy"], misses: 0 }
}

test "times are rounded down from when the mill opens, but the day ends when it closes" {
  var drawn = mixed_draw()
  drawn.week.plan.opens = at_hour(8).plus(10m)
  expect [0, 999, 1_000].map(kilos => drawn.time_after(:monday, kilos))
    == [at_hour(8).plus(10m), at_hour(17).plus(55m), at_hour(18)]
}
