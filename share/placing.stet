// How entries take their days, once the jar has put them in order. The page replays a draw with the
// same functions.
import ./entry { Entry }
import ./week { Capacities, Weekday }

// What happened when an entry's olive came out. It waits if `day` is none. An entry has just one
// day, so partners can't be split.
pub data Turn { entry: Entry, day: Weekday? }

pub fn place(capacities: Capacities, order: [Entry]) -> List<Turn> {
  // Each entry has one turn, in which it takes its best remaining day.
  claim result.map(turn => turn.entry) == order
  claim every at, turn in result { is_best(capacities, result[..at], turn.entry, turn.day) }

  // No day gets more than the mill can press, and nobody gets one that's shut or that they didn't
  // rank.
  claim every day: Weekday { fruit_on(result, day) <= capacities[Int(day)] }
  claim every turn in result {
    if turn.day is some(day) {
      capacities[Int(day)] > 0 and every share in turn.entry.shares { share.ranking.has(day) }
    }
  }

  var turns = List<Turn>()
  for entry in order {
    invariant every day: Weekday { fruit_on(turns, day) <= capacities[Int(day)] }

    turns.push(Turn { entry, day: best_day(capacities, turns, entry) })
  }

  turns
}

pub fn best_day(capacities: Capacities, earlier: [Turn], entry: Entry) -> Weekday? {
  claim is_best(capacities, earlier, entry, result)
  claim if result is some(day) {
    capacities[Int(day)] > 0 and every share in entry.shares { share.ranking.has(day) }
  }

  entry.choices().first_where(day => entry.kilos() <= room_left(capacities, earlier, day))
}

pub fn room_left(capacities: Capacities, turns: [Turn], day: Weekday) -> Int {
  capacities[Int(day)] - load(turns, day)
}

// The kilos that these turns bring to a day.
pub fn load(turns: [Turn], day: Weekday) -> Int {
  claim result == fruit_on(turns, day)

  turns.sum(turn => if turn.day == some(day) { turn.entry.kilos() } else { 0 })
}

// ## What the claims mean

pub spec fn fruit_of(entry: Entry) -> Int { entry.shares.sum(share => Int(share.kilos)) }

pub spec fn fruit_on(turns: [Turn], day: Weekday) -> Int {
  turns.sum(turn => if turn.day == some(day) { fruit_of(turn.entry) } else { 0 })
}

spec fn fits(capacities: Capacities, earlier: [Turn], entry: Entry, day: Weekday) -> Bool {
  fruit_on(earlier, day) + fruit_of(entry) <= capacities[Int(day)]
}

// The entry fits on its day and on none that it likes better. It only waits if it fits on none.
pub spec fn is_best(
  capacities: Capacities,
  earlier: [Turn],
  entry: Entry,
  taken: Weekday?,
) -> Bool {
  choices = entry.choices()
  day = taken else return choices.all(choice => not fits(capacities, earlier, entry, choice))
  fits(capacities, earlier, entry, day) and any at in 0..choices.size {
    choices[at] == day and choices[..at].all(better => not fits(capacities, earlier, entry, better))
  }
}
