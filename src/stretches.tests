import ../share/week { usual_plan }

fn monday(start: Int, end: Int) -> Stretch { Stretch { day: :monday, start, end } }

test "a day's free stretches are what's before, between and after those that are held" {
  other_day = Stretch { day: :tuesday, start: 0, end: 1_000 }
  expect free_on(:monday, 1_000, [other_day]) == [monday(0, 1_000)]
  expect free_on(:monday, 1_000, [monday(700, 999), monday(300, 400), monday(400, 500)])
    == [monday(0, 300), monday(500, 700), monday(999, 1_000)]
  expect free_on(:tuesday, 1_000, [other_day]).is_empty() and free_on(:sunday, 0, []).is_empty()
}

test "a batch takes the start of the earliest stretch that holds all of it" {
  (capacities, held) = (usual_plan().capacities, [monday(300, 400), monday(600, 650)])
  expect [200, 300, 301, 350, 351].map(kilos => best(capacities, held, kilos, [:sunday, :monday]))
    == [
      some(monday(0, 200)), some(monday(0, 300)), some(monday(650, 951)), some(monday(650, 1_000)),
      none,
    ]
}
