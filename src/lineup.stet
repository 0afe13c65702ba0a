// A drawn week as it stands now. The draw's own record never changes, so this is kept beside it.
import ../share/draw { Draw }
import ../share/entry { Entry, Ranking, Share }
import ../share/history { Event, Move }
import ../share/placing { fruit_of, fruit_on }
import ../share/week { Capacities, Weekday }
import ./sample { is_sample }
import ./stretches
import ./stretches { Stretch }

// An entry that was in the jar. It's on the waiting list if it has no stretch.
pub data Spot {
  entry: Entry,
  stretch: Stretch? = none,
  spare_days: Map<Text, Ranking> = Map(),  // by grower
  giving_back: Set<Text> = Set(),          // the partners who have said so
}

// Those who have a say, since sample growers go along with them.
pub fn Spot.deciders(self) -> List<Share> {
  @entry.shares.filter(share => not is_sample(share.grower_id))
}

// The entry's spare days, best first. Partners' days combine as they do in the draw.
pub fn Spot.choices(self) -> List<Weekday> {
  claim every day: Weekday { result.has(day) == has_asked_for(self, day) }
  claim if @entry.shares.size == 1 and not result.is_empty() {
    @spare_days.get(@entry.shares[0].grower_id) == result
  }

  deciders = @deciders()
  if deciders.is_empty() or deciders.any(share => not @spare_days.has(share.grower_id)) {
    return []
  }

  shares = deciders.map(share => Share { ..share, ranking: @spare_days[share.grower_id] })
  Entry { shares }.choices()
}

// The spots that wait are in the order of the list.
pub data Lineup { spots: List<Spot>, history: List<Event> = [] }

// Each day is shared out in the order of the draw, with no gaps.
pub fn as_drawn(drawn: Draw) -> Lineup {
  claim result.history.is_empty() and result.spots.size == drawn.turns.size
  claim every at, turn in drawn.turns {
    spec spot = result.spots[at]
    spot.entry == turn.entry
      and spot.stretch?.day == turn.day
      and spot.spare_days.is_empty()
      and spot.giving_back.is_empty()
      and if spot.stretch is some(stretch) {
        stretch.start == fruit_on(drawn.turns[..at], stretch.day)
          and stretch.end == stretch.start + fruit_of(turn.entry)
      }
  }

  var spots = List<Spot>(), loads = [0; 7]
  for at, turn in drawn.turns {
    invariant every day: Weekday { loads[Int(day)] == fruit_on(drawn.turns[..at], day) }

    var spot = Spot { entry: turn.entry }
    if turn.day is some(day) {
      start = loads[Int(day)]
      loads[Int(day)] += turn.entry.kilos()
      spot.stretch = Stretch { day, start, end: loads[Int(day)] }
    }

    spots.push(spot)
  }

  Lineup { spots }
}

pub fn held_by(spots: [Spot]) -> List<Stretch> { spots.filter_map(spot => spot.stretch) }

pub fn Lineup.waiting(self) -> List<Spot> { @spots.filter(spot => spot.stretch is none) }

// The position of a grower's spot. It's none if they weren't in the jar.
pub fn Lineup.find(self, grower_id: Str) -> Int? {
  @spots.find_where(spot => spot.entry.has_grower(grower_id))
}

// The position in the history of the last event that moved a grower. It's none if they're still
// where the draw left them.
pub fn Lineup.last_move_at(self, grower_id: Str) -> Int? {
  @history.find_last_where(
    event => event.deed.moves().any(move => move.entry.has_grower(grower_id))
  )
}

// Goes down the list once, and returns the spots as that leaves them.
pub fn Lineup.after_hand_out(self, capacities: Capacities) -> List<Spot> {
  claim result.size == @spots.size
  claim every at, spot in @spots {
    had_its_turn(capacities, result[..at] + @spots[at..], spot, result[at])
  }

  var spots = copy @spots
  for at, spot in @spots {
    invariant spots.size == @spots.size and identical(spots[at..], @spots[at..])
    invariant every i in 0..at {
      had_its_turn(capacities, spots[..i] + @spots[i..], @spots[i], spots[i])
    }

    if spot.stretch is not none { continue }
    stretch =
      stretches.best(capacities, held_by(spots), spot.entry.kilos(), spot.choices()) else continue
    spots[at] = Spot { entry: spot.entry, stretch }
  }

  spots
}

// The entries that wait here and have a day in `later`, in the order of the list.
pub fn Lineup.placed_in(self, later: [Spot]) -> List<Move> {
  require later.size == @spots.size

  claim every move: Move {
    result.has(move) == any at in 0..later.size {
      @spots[at].stretch is none
        and later[at].stretch?.day == move.day
        and @spots[at].entry == move.entry
    }
  }

  var placed = List<Move>()
  for at, spot in @spots {
    if spot.stretch is none and later[at].stretch is some(stretch) {
      placed.push(Move { entry: spot.entry, day: stretch.day })
    }
  }

  placed
}

// ## What the claims mean

// The entry has a real grower, and each of those has ranked the day as a spare one.
pub spec fn has_asked_for(spot: Spot, day: Weekday) -> Bool {
  spot.entry.shares.any(share => not is_sample(share.grower_id))
    and spot.entry.shares.all(share => {
      is_sample(share.grower_id)
        or (spot.spare_days.get(share.grower_id) is some(days) and days.has(day))
    })
}

// `everyone` is the week as it stood when the hand-out reached this spot. One that waits takes the
// best that it can have, and any other is left alone.
pub spec fn had_its_turn(
  capacities: Capacities,
  everyone: [Spot],
  spot: Spot,
  later: Spot,
) -> Bool {
  if spot.stretch is not none { return identical(later, spot) }
  stretches.is_best(
    capacities,
    everyone.filter_map(it => it.stretch),
    fruit_of(spot.entry),
    spot.choices(),
    later.stretch,
  )
    and identical(
      later,
      if later.stretch is none { spot } else { Spot { entry: spot.entry, stretch: later.stretch } },
    )
}
