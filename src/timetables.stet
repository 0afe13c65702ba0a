// What every grower sees of a drawn week as it stands now.
import time { Date, TimeOfDay }
import server/backend { Now, ServerZone, User }
import ../share/draw { Draw }
import ../share/entry { Entry }
import ../share/history { Event }
import ../share/week { Weekday }
import ./access
import ./draws
import ./lineup { Lineup, held_by }
import ./state { State }
import ./stretches
import ./summary { Summary, summarize }

// A stretch of a day. It's free if it has no entry.
pub data Period { from: TimeOfDay, to: TimeOfDay, kilos: Int, entry: Entry? }

pub data PressingDay { key day: Weekday, capacity: Int, periods: List<Period> }
pub data Waiter { entry: Entry, spare_days: List<Weekday> }

pub data Timetable {
  summary: Summary,
  days: List<PressingDay>,
  waiting: List<Waiter>,
  history: List<Event>,
}

export query one(user: User, db: State, now: Now, zone: ServerZone, monday: Date) -> Timetable {
  grower = access.grower(user)
  drawn = draws.of_week(db, monday)
  lineup = db.lineup_of(monday, drawn)
  Timetable {
    summary: summarize(db, drawn, grower, zone.to_local(now).date),
    days: drawn.offered().days().map(day => pressing_day(drawn, lineup, day)),
    waiting: lineup.waiting().map(spot => Waiter { entry: spot.entry, spare_days: spot.choices() }),
    history: lineup.history,
  }
}

fn pressing_day(drawn: Draw, lineup: Lineup, day: Weekday) -> PressingDay {
  capacity = drawn.capacities[Int(day)]
  var parts = lineup.spots.filter_map(spot => (try spot.stretch, some(spot.entry)))
  parts.retain(((stretch, _)) => stretch.day == day)
  for free in stretches.free_on(day, capacity, held_by(lineup.spots)) { parts.push((free, none)) }

  periods = parts.sorted_by(((stretch, _)) => stretch.start).map(((stretch, entry)) => Period {
    from: stretch.arrival(drawn),
    to: drawn.time_after(day, stretch.end),
    kilos: stretch.kilos(),
    entry,
  })

  PressingDay { day, capacity, periods }
}
