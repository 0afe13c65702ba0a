// The week that's open for entries, and how the manager plans it.
import calls { Edit, Seen }
import time { Date, TimeOfDay }
import server/backend { Now, ServerZone, Staff, User }
import ../share/offer { Offer }
import ../share/week { Monday, Plan, Week }
import ./access
import ./state { State }

pub data OpenWeek { week: Week, offer: Offer }

export query current(user: User, db: State, now: Now, zone: ServerZone) -> OpenWeek? {
  _ = access.grower(user)
  week = try db.open_week
  OpenWeek { week, offer: week.on_offer(zone.to_local(now).date) }
}

// `suggestion` is what the form for a new week starts with.
pub data Calendar { mondays: List<Date>, suggestion: Week? }

export query calendar(_: Staff, db: State, now: Now, zone: ServerZone) -> Calendar {
  today = zone.to_local(now).date
  mondays = free_mondays(db, today)
  last_plan = db.draws.all().reversed().limit(1).values().first()?.week.plan else first_plan
  plan = Plan { ..last_plan, notice: "" }
  weeks = mondays.map(monday => Week { monday, plan })
  Calendar {
    mondays,
    suggestion: weeks.first_where(week => week.is_ahead(:monday, today)) else weeks.first(),
  }
}

pub const first_plan = Plan {
  capacities: [2_400, 2_400, 2_400, 2_400, 2_400, 1_200, 0],
  smallest_batch: 300,
  opens: TimeOfDay { hour: 8, minute: 0, second: 0, ms: 0 },
  closes: TimeOfDay { hour: 18, minute: 0, second: 0, ms: 0 },
}

// allow(mass-assignment): The manager sets all of a week.
export mutation open(_: Staff, edit db: State, now: Now, zone: ServerZone, week: Week) {
  today = zone.to_local(now).date
  if db.open_week is not none {
    fail calls.invalid("A week is already open. Draw it or cancel it first.")
  }

  if not free_mondays(db, today).has(week.monday) {
    fail calls.invalid("Choose one of the coming weeks that hasn't been drawn.", field: "monday")
  }

  check_plan(week, today)
  db.open_week = week
}

// allow(mass-assignment): The manager sets all of a plan.
export mutation change_plan(
  _: Staff,
  edit db: State,
  now: Now,
  zone: ServerZone,
  monday: Monday,
  change: Edit<Plan>,
) -> Plan {
  saved = still_open(db, monday).plan
  plan = change.over(saved)

  // It decides who may have partners, and growers have gone by it.
  if plan.smallest_batch != saved.smallest_batch and db.harvests.size() > 0 {
    fail calls.invalid("The smallest batch can't change once someone has entered.")
  }

  week = Week { monday, plan }
  check_plan(week, zone.to_local(now).date)
  db.open_week = week
  plan
}

// allow(mass-assignment): `seen` is only compared.
export mutation cancel(_: Staff, edit db: State, seen: Seen<Week>) {
  seen.check_unchanged(still_open(db, seen.value.monday))
  db.close_week()
}

// Each change names the week that it's for, since a screen may still be showing an earlier one.
pub fn still_open(db: State, monday: Date) -> Week {
  if db.open_week is some(week) and week.monday == monday { return week }
  if db.draws.has(monday) { fail calls.invalid("That week has already been drawn.") }
  fail calls.invalid("That week is no longer taking entries.")
}

const weeks_offered = 8

// The weeks that could be opened, starting with the one that the day after tomorrow is in.
fn free_mondays(db: State, today: Date) -> List<Date> {
  first = today.plus_days(2)?.monday() else return []
  coming = List.filled_by(weeks_offered, later => first.plus_days(7 * later))
  coming.filter_map(monday => monday).filter(monday => not db.draws.has(monday))
}

fn check_plan(week: Week, today: Date) {
  plan = week.plan
  if plan.closes <= plan.opens { fail calls.invalid("The mill has to close after it opens.") }

  offer = week.on_offer(today)
  days = offer.days()
  if days.is_empty() {
    fail calls.invalid("The mill has to press on at least one day after tomorrow.")
  }

  if days.first_where(day => not offer.can_take(plan.smallest_batch, day)) is some(day) {
    fail calls.invalid("{day.label} can't hold even the smallest batch. To shut it, enter 0.")
  }
}
