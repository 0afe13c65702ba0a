import ../share/entry { alone, share }

// Ann has one olive, Bo has three, and the partners have the average of one and two. The margins
// are over four standard deviations.
test "entries come out as often as their olives say" {
  partners = Entry { shares: [share("cy", 200, [:monday]), share("di", 200, [:monday], misses: 1)] }
  entries = [alone("ann", 300, [:monday]), alone("bo", 300, [:monday], misses: 2), partners]
  orders = List.filled_by(5_500, _ => pull_all(entries))

  for (id, expected) in [("ann", 1_000), ("bo", 3_000), ("cy", 1_500)] {
    expect (orders.count(order => order[0].has_grower(id)) - expected).abs() < 160
  }

  // Once Bo is out, Ann has one of the two and a half olives that are left.
  bo_then_ann = orders.count(order => order[0].has_grower("bo") and order[1].has_grower("ann"))
  expect (bo_then_ann - 1_200).abs() < 130
}
