// Scenes start on Monday, March 1, 2027.
pub fn march(day: Int) -> Date { Date.of(2027, 3, day) else panic("no such day") }

pub fn test_time() -> Moment { march(1).start_of_day() + 9h }

pub fn at_hour(hour: Int) -> TimeOfDay { TimeOfDay.of(hour, 0, 0) else panic("no such hour") }

// The mill presses on Monday, Tuesday and Wednesday, from 8:00 to 18:00.
pub fn usual_plan() -> Plan {
  Plan {
    capacities: [1_000, 1_000, 600, 0, 0, 0, 0],
    smallest_batch: 300,
    opens: at_hour(8),
    closes: at_hour(18),
  }
}

pub fn week_of(day: Int) -> Week { Week { monday: march(day), plan: usual_plan() } }

// The week of March 8, with 2,400 kg from Monday to Friday and 300 kg on Saturday.
pub fn long_week() -> Week {
  capacities: Capacities = [2_400, 2_400, 2_400, 2_400, 2_400, 300, 0]
  Week { monday: march(8), plan: Plan { ..usual_plan(), capacities } }
}

test "the days ahead leave out tomorrow, earlier days and those when the mill is shut" {
  expect week_of(8).days_ahead(march(6)) == [:monday, :tuesday, :wednesday]
  expect week_of(8).days_ahead(march(8)) == [:wednesday]
  expect week_of(8).days_ahead(march(9)).is_empty()
  expect week_of(8).lost_days(march(20)) == [:monday, :tuesday, :wednesday]
}

test "no pressing day is lost until the last date to draw has passed" (is_open: [Bool; 7]) {
  var week = week_of(8)
  week.plan.capacities = List.filled_by(7, day => if is_open[day] { 500 } else { 0 })
  for day in 1..=20 {
    is_late = week.last_date_to_draw() is some(last) and march(day) > last
    expect week.lost_days(march(day)).is_empty() == not is_late
  }
}
