pub fn share(id: Str, kilos: Kilos, ranking: Ranking, misses: Misses = 0) -> Share {
  Share { grower_id: id, name: id, kilos, misses, ranking }
}

pub fn alone(id: Str, kilos: Kilos, ranking: Ranking, misses: Misses = 0) -> Entry {
  Entry { shares: [share(id, kilos, ranking, misses)] }
}

test "a grower who presses alone keeps their own order" {
  expect alone("ann", 300, [:friday, :monday, :sunday]).choices() == [:friday, :monday, :sunday]
}

fn choices_of(rankings: [Ranking]) -> List<Weekday> {
  Entry { shares: rankings.map(ranking => share("", 100, ranking)) }.choices()
}

test "partners get the days that all can make, best liked first" {
  // The places add up to 4 for Monday, 3 for Tuesday and 7 for Wednesday.
  expect choices_of([[:monday, :tuesday, :wednesday], [:tuesday, :friday, :monday, :wednesday]])
    == [:tuesday, :monday, :wednesday]
  expect choices_of([[:friday, :monday], [:monday, :friday]]) == [:monday, :friday]
  expect choices_of([[:monday], [:friday]]).is_empty()
}

test "the days that partners are shown go by the calendar, however they were ranked" {
  expect shared_days([[:friday, :sunday, :monday], [:friday, :monday]]) == [:monday, :friday]
}

test "a ranking has at least one day, and none twice" {
  expect Ranking.of([]) is none and Ranking.of([:monday, :friday, :monday]) is none
}
