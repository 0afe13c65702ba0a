// Scenes start on Monday, March 1, 2027.
pub fn march(day: Int) -> Date { Date.of(2027, 3, day) else panic("no such day") }

pub fn test_time() -> Moment { march(1).start_of_day() + 9h }

pub fn at_hour(hour: Int) -> TimeOfDay { TimeOfDay.of(hour, 0, 0) else panic("no such hour") }

// The mill presses on Monday, Tuesday and Wednesday, from 8:00 to 18:00.
pub fn usual_plan() -> Plan {
  Plan {
    capacities: [1_000, 1_000, 600, 0, 0, 0, 0],
    smallest_batch: 300,
    opens: at_hour(8),
    closes: at_hour(18),
  }
}

pub fn week_of(day: Int) -> Week { Week { monday: march(day), plan: usual_plan() } }

// The week of March 8, with 2,400 kg from Monday to Friday and 300 kg on Saturday.
pub fn long_week() -> Week {
  capacities: Capacities = [2_400, 2_400, 2_400, 2_400, 2_400, 300, 0]
  Week { monday: march(8), plan: Plan { ..usual_plan(), capacities } }
}
