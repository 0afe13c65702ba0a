// A drawn week as it stands now. The draw's own record never changes, so this is kept beside it.
import ../share/draw { Draw }
import ../share/entry { Entry, Ranking, Share }
import ../share/history { Event, Move }
import ../share/week { Capacities, Weekday }
import ./sample { is_sample }
import ./stretches
import ./stretches { Stretch }

// An entry that was in the jar. It's on the waiting list if it has no stretch.
pub data Spot {
  entry: Entry,
  stretch: Stretch? = none,
  spare_days: Map<Text, Ranking> = Map(),  // by grower
  giving_back: Set<Text> = Set(),          // the partners who have said so
}

// Those who have a say, since sample growers go along with them.
pub fn Spot.deciders(self) -> List<Share> {
  @entry.shares.filter(share => not is_sample(share.grower_id))
}

// The entry's spare days, best first. Partners' days combine as they do in the draw.
pub fn Spot.choices(self) -> List<Weekday> {
  shares = @deciders().filter_map(share => {
    Share { ..share, ranking: try @spare_days.get(share.grower_id) }
  })

  if shares.is_empty() or shares.size < @deciders().size { return [] }
  Entry { shares }.choices()
}

// The spots that wait are in the order of the list.
pub data Lineup { spots: List<Spot>, history: List<Event> = [] }

// Each day is shared out in the order of the draw, with no gaps.
pub fn as_drawn(drawn: Draw) -> Lineup {
  var spots = List<Spot>(), loads = [0; 7]
  for turn in drawn.turns {
    var spot = Spot { entry: turn.entry }
    if turn.day is some(day) {
      start = loads[Int(day)]
      loads[Int(day)] += turn.entry.kilos()
      spot.stretch = Stretch { day, start, end: loads[Int(day)] }
    }

    spots.push(spot)
  }

  Lineup { spots }
}

pub fn Lineup.held(self) -> List<Stretch> { @spots.filter_map(spot => spot.stretch) }
pub fn Lineup.waiting(self) -> List<Spot> { @spots.filter(spot => spot.stretch is none) }

// The position of a grower's spot. It's none if they weren't in the jar.
pub fn Lineup.find(self, grower_id: Str) -> Int? {
  @spots.find_where(spot => spot.entry.has_grower(grower_id))
}

// This is none for a grower who is still where the draw left them.
pub fn Lineup.last_move(self, grower_id: Str) -> Move? {
  @history
    .flat_map(event => event.deed.moves())
    .last_where(move => move.entry.has_grower(grower_id))
}

// Goes down the list once, and returns the spots as that leaves them.
pub fn Lineup.after_hand_out(self, capacities: Capacities) -> List<Spot> {
  var held = @held(), spots = List<Spot>()
  for spot in @spots {
    if spot.stretch is none
        and stretches.best(capacities, held, spot.entry.kilos(), spot.choices()) is some(stretch) {
      held.push(stretch)
      spots.push(Spot { entry: spot.entry, stretch })
    } else {
      spots.push(spot)
    }
  }

  spots
}

// The entries that wait here and have a day in `later`, in the order of the list.
pub fn Lineup.placed_in(self, later: [Spot]) -> List<Move> {
  require later.size == @spots.size

  var placed = List<Move>()
  for at, spot in @spots {
    if spot.stretch is none and later[at].stretch is some(stretch) {
      placed.push(Move { entry: spot.entry, day: stretch.day })
    }
  }

  placed
}
