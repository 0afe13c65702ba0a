// A drawn week as it stands now. The draw's own record never changes, so this is kept beside it.
import ../share/draw { Draw }
import ../share/entry { Entry }
import ./stretches { Stretch }

// An entry that was in the jar. It's on the waiting list if it has no stretch.
pub data Spot { entry: Entry, stretch: Stretch? = none }

// The spots that wait are in the order of the list.
pub data Lineup { spots: List<Spot> }

// Each day is shared out in the order of the draw, with no gaps.
pub fn as_drawn(drawn: Draw) -> Lineup {
  var spots = List<Spot>(), loads = [0; 7]
  for turn in drawn.turns {
    var spot = Spot { entry: turn.entry }
    if turn.day is some(day) {
      start = loads[Int(day)]
      loads[Int(day)] += turn.entry.kilos()
      spot.stretch = Stretch { day, start, end: loads[Int(day)] }
    }

    spots.push(spot)
  }

  Lineup { spots }
}

pub fn Lineup.held(self) -> List<Stretch> { @spots.filter_map(spot => spot.stretch) }
pub fn Lineup.waiting(self) -> List<Spot> { @spots.filter(spot => spot.stretch is none) }
