// A day's hours are shared out by weight, so this counts them in kilos from opening time. Nothing
// here is rounded.
import ../share/week { Capacities, Weekday }

pub data Stretch { day: Weekday, start: Int, end: Int }

pub fn Stretch.kilos(self) -> Int { @end - @start }

// What nobody holds of a day, from the earliest stretch to the latest. Those that touch are one.
// A day that's no longer on offer has a capacity of 0, though some of it may be held.
pub fn free_on(day: Weekday, capacity: Int, held: [Stretch]) -> List<Stretch> {
  var free = List<Stretch>(), start = 0
  for next in held.filter(stretch => stretch.day == day).sorted_by(stretch => stretch.start) {
    end = min(next.start, capacity)
    if start < end { free.push(Stretch { day, start, end }) }
    start = next.end
  }

  if start < capacity { free.push(Stretch { day, start, end: capacity }) }
  free
}

// The start of the earliest free stretch that holds the fruit, on the first of `days` that has one.
pub fn best(capacities: Capacities, held: [Stretch], kilos: Int, days: [Weekday]) -> Stretch? {
  for day in days {
    free =
      free_on(day, capacities[Int(day)], held).first_where(it => kilos <= it.kilos()) else continue
    return Stretch { day, start: free.start, end: free.start + kilos }
  }

  none
}
