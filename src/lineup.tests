import ../share/entry { share }

fn spot_of(ids: [Str]) -> Spot {
  Spot { entry: Entry { shares: ids.map(id => share(id, 100, [:monday])) } }
}

test "sample growers go along with their real partners' spare days, and have none of their own" {
  var spot = spot_of(["ann", "sample-01"])
  expect spot.choices().is_empty() and spot_of(["sample-01"]).choices().is_empty()
  spot.spare_days["ann"] = [:friday, :tuesday]
  expect spot.choices() == [:friday, :tuesday]
}
