// A day's hours are shared out by weight, so this counts them in kilos from opening time. Only
// the time of an arrival is rounded.
import time { TimeOfDay }
import ../share/draw { Draw }
import ../share/week { Capacities, Weekday }

pub data Stretch { day: Weekday, start: Int, end: Int } where 0 <= start < end

pub fn Stretch.kilos(self) -> Int { @end - @start }

// When its holder is told to be at the mill.
pub fn Stretch.arrival(self, drawn: Draw) -> TimeOfDay { drawn.time_after(@day, @start) }

// What nobody holds of a day, from the earliest stretch to the latest. Those that touch are one.
// A day that's no longer on offer has a capacity of 0, though some of it may be held.
pub fn free_on(day: Weekday, capacity: Int, held: [Stretch]) -> List<Stretch> {
  claim every free in result {
    free.day == day and is_free(capacity, held, day, free.start, free.end)
  }

  claim every later in 0..result.size {
    every i in 0..later { result[i].end < result[later].start }
  }

  claim every from in 0..capacity {
    every to in from + 1..=capacity {
      if is_free(capacity, held, day, from, to) {
        result.any(free => free.start <= from and to <= free.end)
      }
    }
  }

  var free = List<Stretch>(), start = 0
  in_order = held.filter(stretch => stretch.day == day).sorted_by(stretch => stretch.start)
  for at, next in in_order {
    invariant start >= 0 and every passed in in_order[..at] { passed.end <= start }
    invariant every gap in free {
      gap.day == day and is_free(capacity, held, day, gap.start, gap.end)
    }

    end = min(next.start, capacity)
    if start < end { free.push(Stretch { day, start, end }) }
    start = max(start, next.end)
  }

  if start < capacity { free.push(Stretch { day, start, end: capacity }) }
  free
}

// The start of the earliest free stretch that holds the fruit, on the first of `days` that has one.
pub fn best(capacities: Capacities, held: [Stretch], kilos: Int, days: [Weekday]) -> Stretch? {
  require kilos > 0
  claim is_best(capacities, held, kilos, days, result)

  for day in days {
    free =
      free_on(day, capacities[Int(day)], held).first_where(it => kilos <= it.kilos()) else continue
    return Stretch { day, start: free.start, end: free.start + kilos }
  }

  none
}

// ## What the claims mean

pub spec fn is_free(capacity: Int, held: [Stretch], day: Weekday, start: Int, end: Int) -> Bool {
  0 <= start
    and end <= capacity
    and held.all(other => other.day != day or other.end <= start or end <= other.start)
}

pub spec fn has_room(capacities: Capacities, held: [Stretch], kilos: Int, day: Weekday) -> Bool {
  any start in 0..capacities[Int(day)] {
    is_free(capacities[Int(day)], held, day, start, start + kilos)
  }
}

// The fruit fits there in one piece, and nowhere earlier that day, and on no day that comes before
// it in `days`. It's only none if the fruit fits on none of them.
pub spec fn is_best(
  capacities: Capacities,
  held: [Stretch],
  kilos: Int,
  days: [Weekday],
  taken: Stretch?,
) -> Bool {
  stretch = taken else return days.all(day => not has_room(capacities, held, kilos, day))
  capacity = capacities[Int(stretch.day)]
  stretch.end == stretch.start + kilos
    and is_free(capacity, held, stretch.day, stretch.start, stretch.end)
    and every start in 0..stretch.start {
      not is_free(capacity, held, stretch.day, start, start + kilos)
    }
    and any at in 0..days.size {
      days[at] == stretch.day
        and days[..at].all(better => not has_room(capacities, held, kilos, better))
    }
}
