// The rules about how a week may change after its draw, which `State.rules` tests after every
// change.
import ../share/draw { Draw }
import ./lineup { Lineup, Spot }
import ./state { State }

// The rule is given the week's draw, and its lineup before and after. None is ever removed.
pub fn all_changed(before: State, after: State, rule: fn(Draw, Lineup, Lineup) -> Bool) -> Bool {
  after.lineups.all_changes(before.lineups, (monday, _, now) => {
    drawn = before.draws.get(monday) else return false
    rule(drawn, before.lineup_of(monday, drawn), now else return false)
  })
}

pub fn nobody_moves(was: Lineup, now: Lineup) -> Bool {
  all_spots(was, now, (spot, later) => later.entry == spot.entry and later.stretch == spot.stretch)
}

pub fn only_own_wishes(was: Lineup, now: Lineup, user_id: Str) -> Bool {
  all_spots(was, now, (spot, later) => spot.entry.shares.all(share => {
    id = share.grower_id
    id == user_id or later.spare_days.get(id) == spot.spare_days.get(id)
  }))
}

fn all_spots(was: Lineup, now: Lineup, rule: fn(Spot, Spot) -> Bool) -> Bool {
  if now.spots.size != was.spots.size { return false }
  for at, spot in was.spots {
    if not rule(spot, now.spots[at]) { return false }
  }

  true
}
