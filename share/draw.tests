import ./entry { alone, share }
import ./week { at_hour, march, test_time, usual_plan, week_of }

pub fn draw_of(order: [Entry], left_out: List<Entry> = []) -> Draw {
  capacities = usual_plan().capacities
  turns = placing.place(capacities, order)
  Draw {
    week: week_of(8),
    drawn_at: test_time(),
    drawn_by: "Boss",
    drawn_on: march(1),
    olive_rule: :best_possible_day,
    capacities,
    turns,
    left_out,
  }
}

// Monday and Tuesday hold 1,000 kg each.
pub fn mixed_draw() -> Draw {
  draw_of(
    [
      alone("ann", 640, [:monday], misses: 2),
      alone("bo", 500, [:monday, :tuesday], misses: 1),
      Entry { shares: [share("cy", 200, [:monday], misses: 3), share("di", 160, [:monday])] },
      alone("ed", 600, [:tuesday, :monday]),
      Entry { shares: [share("flo", 200, [:monday], misses: 1), share("gus", 200, [:tuesday])] },
    ],
    left_out: [alone("hal", 50, [:monday], misses: 4)],
  )
}

test "the best possible day clears a grower's misses, a miss adds one, and no chance leaves them" {
  ids = ["ann", "bo", "cy", "di", "ed", "flo", "gus", "hal"]
  expect ids.filter_map(id => mixed_draw().outcome_for(id)?.misses) == [0, 2, 0, 0, 1, 1, 0, 4]
}

test "a partner's outcome has their own kilos, and the other's name" {
  expect mixed_draw().outcome_for("di") == Outcome { kilos: 160, partners: ["cy"], misses: 0 }
  expect mixed_draw().outcome_for("ivy") is none
}

test "times are rounded down from when the mill opens, but the day ends when it closes" {
  var drawn = mixed_draw()
  drawn.week.plan.opens = at_hour(8).plus(10m)
  expect [0, 999, 1_000].map(kilos => drawn.time_after(:monday, kilos))
    == [at_hour(8).plus(10m), at_hour(17).plus(55m), at_hour(18)]
}
