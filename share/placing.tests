import ./entry { alone, share }

const capacities: Capacities = [1_000, 500, 0, 0, 0, 0, 0]

fn days_for(order: [Entry]) -> List<Weekday?> { place(capacities, order).map(turn => turn.day) }

test "a day can be filled to the kilo, and no further" {
  first = alone("ann", 600, [:monday])
  expect days_for([copy first, alone("bo", 400, [:monday, :tuesday])])[1] == some(:monday)
  expect days_for([first, alone("bo", 401, [:monday, :tuesday])])[1] == some(:tuesday)
}

test "an entry that doesn't fit waits, and a smaller one can still take the room" {
  order = [alone("ann", 600, [:monday]), alone("bo", 500, [:monday]), alone("cy", 300, [:monday])]
  expect days_for(order) == [some(:monday), none, some(:monday)]
}

test "partners wait together, even if there's room for one of them" {
  partners = Entry { shares: [share("bo", 200, [:monday]), share("cy", 200, [:monday])] }
  expect days_for([alone("ann", 700, [:monday]), partners]) == [some(:monday), none]
}

test "nobody is placed on a day when the mill is shut" {
  expect days_for([alone("ann", 300, [:wednesday, :tuesday])]) == [some(:tuesday)]
}
