// How entries take their days, once the jar has put them in order. The page replays a draw with the
// same functions.
import ./entry { Entry }
import ./week { Capacities, Weekday }

// What happened when an entry's olive came out. It waits if `day` is none. An entry has just one
// day, so partners can't be split.
pub data Turn { entry: Entry, day: Weekday? }

// The kilos that these turns bring to a day.
pub fn load(turns: [Turn], day: Weekday) -> Int {
  turns.sum(turn => if turn.day == some(day) { turn.entry.kilos() } else { 0 })
}

pub fn room_left(capacities: Capacities, turns: [Turn], day: Weekday) -> Int {
  capacities[Int(day)] - load(turns, day)
}

pub fn best_day(capacities: Capacities, earlier: [Turn], entry: Entry) -> Weekday? {
  spec choices = entry.choices()
  claim (result is none) == choices.all(day => room_left(capacities, earlier, day) < entry.kilos())
  claim if result is some(day) {
    entry.kilos() <= room_left(capacities, earlier, day) and any at in 0..choices.size {
      choices[at] == day
        and choices[..at].all(better => room_left(capacities, earlier, better) < entry.kilos())
    }
  }

  entry.choices().first_where(day => entry.kilos() <= room_left(capacities, earlier, day))
}

pub fn place(capacities: Capacities, order: [Entry]) -> List<Turn> {
  // Each entry has one turn, in which it takes its best remaining day.
  claim result.map(turn => turn.entry) == order
  claim every at, turn in result { turn.day == best_day(capacities, result[..at], turn.entry) }

  // No day gets more than the mill can press, and nobody gets a day that they didn't rank.
  claim every day: Weekday { load(result, day) <= capacities[Int(day)] }
  claim every turn in result {
    if turn.day is some(day) {
      every share in turn.entry.shares { share.ranking.has(day) }
    }
  }

  var turns = List<Turn>()
  for entry in order {
    invariant every day: Weekday { load(turns, day) <= capacities[Int(day)] }

    turns.push(Turn { entry, day: best_day(capacities, turns, entry) })
  }

  turns
}
