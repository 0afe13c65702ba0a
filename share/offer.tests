import ./week { march, week_of }

test "the days on offer leave out tomorrow, earlier days and those when the mill is shut" {
  expect week_of(8).on_offer(march(6)).days() == [:monday, :tuesday, :wednesday]
  expect week_of(8).on_offer(march(8)).days() == [:wednesday]
  expect week_of(8).on_offer(march(9)).days().is_empty()
  expect week_of(8).on_offer(march(20)).lost_days() == [:monday, :tuesday, :wednesday]
}

test "no pressing day is lost until the last date to draw has passed" (is_open: [Bool; 7]) {
  var week = week_of(8)
  week.plan.capacities = List.filled_by(7, day => if is_open[day] { 500 } else { 0 })
  for day in 1..=20 {
    is_late = week.last_date_to_draw() is some(last) and march(day) > last
    expect week.on_offer(march(day)).lost_days().is_empty() == not is_late
  }
}

test "a day that can't take the fruit is shut, too late or too small, whichever comes first" {
  on_sunday = week_of(8).on_offer(march(7))
  expect Weekday.all[..4].map(day => on_sunday.obstacle(1_000, day))
    == [some(:too_late), none, some(:too_small), some(:shut)]
  on_friday = week_of(8).on_offer(march(12))
  expect Weekday.all[2..4].map(day => on_friday.obstacle(1_000, day))
    == [some(:too_late), some(:shut)]
}
