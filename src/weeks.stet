// The week that's open for entries, and how the manager plans it.
import calls
import time { Date }
import server/backend { Now, ServerZone, Staff, User }
import ../share/week { Week, Weekday }
import ./access
import ./state { State }

pub data OpenWeek { week: Week, days_ahead: List<Weekday> }

export query current(user: User, db: State, now: Now, zone: ServerZone) -> OpenWeek? {
  _ = access.grower(user)
  week = try db.open_week
  OpenWeek { week, days_ahead: week.days_ahead(zone.to_local(now).date) }
}

// allow(mass-assignment): The manager sets all of a week.
export mutation open(_: Staff, edit db: State, now: Now, zone: ServerZone, week: Week) {
  today = zone.to_local(now).date
  if db.open_week is not none {
    fail calls.invalid("A week is already open. Draw it or cancel it first.")
  }

  if not free_mondays(today).has(week.monday) {
    fail calls.invalid("Choose one of the coming weeks that hasn't been drawn.", field: "monday")
  }

  check_plan(week, today)
  db.open_week = week
}

const weeks_offered = 8

// The weeks that could be opened, starting with the one that tomorrow is in.
fn free_mondays(today: Date) -> List<Date> {
  first = today.plus_days(1)?.monday() else return []
  List.filled_by(weeks_offered, later => first.plus_days(7 * later)).filter_map(monday => monday)
}

fn check_plan(week: Week, today: Date) {
  plan = week.plan
  if plan.closes <= plan.opens { fail calls.invalid("The mill has to close after it opens.") }

  days = week.days_ahead(today)
  if days.is_empty() {
    fail calls.invalid("The mill has to press on at least one day after today.")
  }

  if days.first_where(day => plan.capacity(day) < plan.smallest_batch) is some(day) {
    fail calls.invalid("{day.label} can't hold even the smallest batch. To shut it, enter 0.")
  }
}
