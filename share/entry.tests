pub fn share(id: Str, kilos: Kilos, ranking: Ranking, misses: Misses = 0) -> Share {
  Share { grower_id: id, name: id, kilos, misses, ranking }
}

pub fn alone(id: Str, kilos: Kilos, ranking: Ranking, misses: Misses = 0) -> Entry {
  Entry { shares: [share(id, kilos, ranking, misses)] }
}

test "a grower who presses alone keeps their own order" {
  expect alone("ann", 300, [:friday, :monday, :sunday]).choices() == [:friday, :monday, :sunday]
}

test "partners get the days that all can make, best liked first" {
  // The places add up to 4 for Monday, 3 for Tuesday and 7 for Wednesday.
  expect shared_days([[:monday, :tuesday, :wednesday], [:tuesday, :friday, :monday, :wednesday]])
    == [:tuesday, :monday, :wednesday]
  expect shared_days([[:friday, :monday], [:monday, :friday]]) == [:monday, :friday]
  expect shared_days([[:monday], [:friday]]).is_empty()
}

test "a ranking has at least one day, and none twice" {
  expect Ranking.of([]) is none and Ranking.of([:monday, :friday, :monday]) is none
}
