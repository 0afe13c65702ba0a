// The rules about how a week may change after its draw, which rules.stet tests after every change.
import time
import ../share/draw { Draw }
import ../share/history { Event }
import ./lineup { Lineup, Spot }
import ./sample { is_sample }
import ./state { State }

// The rule is given the week's draw, and its lineup before and after. None is ever removed.
pub fn all_changed(before: State, after: State, rule: fn(Draw, Lineup, Lineup) -> Bool) -> Bool {
  after.lineups.all_changes(before.lineups, (monday, _, now) => {
    drawn = before.draws.get(monday) else return false
    rule(drawn, before.lineup_of(monday, drawn), now else return false)
  })
}

// ## The history

pub fn keeps_history(was: Lineup, now: Lineup, at: Moment) -> Bool {
  event = new_event(was, now) else return now.history == was.history
  now.history == was.history + [event] and event.at == at
}

// A time zone's date is never more than a day from UTC's.
pub fn is_dated_today_somewhere(was: Lineup, now: Lineup) -> Bool {
  event = new_event(was, now) else return true
  -1 <= time.days_between(time.date(event.at), event.on) <= 1
}

fn new_event(was: Lineup, now: Lineup) -> Event? { now.history.get(was.history.size) }

// ## A change that adds nothing to the history

pub fn nobody_moves(was: Lineup, now: Lineup) -> Bool {
  new_event(was, now) is not none
    or all_spots(
      was,
      now,
      (spot, later) => later.entry == spot.entry and later.stretch == spot.stretch,
    )
}

pub fn only_own_wishes(was: Lineup, now: Lineup, user_id: Str) -> Bool {
  new_event(was, now) is not none
    or all_spots(was, now, (spot, later) => spot.entry.shares.all(share => {
      id = share.grower_id
      id == user_id
        or (later.spare_days.get(id) == spot.spare_days.get(id)
          and later.giving_back.has(id) == spot.giving_back.has(id))
    }))
}

fn all_spots(was: Lineup, now: Lineup, rule: fn(Spot, Spot) -> Bool) -> Bool {
  if now.spots.size != was.spots.size { return false }
  for at, spot in was.spots {
    if not rule(spot, now.spots[at]) { return false }
  }

  true
}

// ## A giving back

// The user is the last of the entry's growers to say so.
pub fn is_given_freely(drawn: Draw, was: Lineup, now: Lineup, user_id: Str) -> Bool {
  event = new_event(was, now) else return true
  :gave_back(move) = event.deed else return true
  at = was.find(user_id) else return false
  spot = was.spots[at]
  have_all_said = spot.entry.shares.all(share => {
    share.grower_id == user_id
      or spot.giving_back.has(share.grower_id)
      or is_sample(share.grower_id)
  })

  have_all_said
    and move.entry == spot.entry
    and spot.stretch?.day == move.day
    and time.days_between(event.on, drawn.week.monday) + Int(move.day) > 0
    and now.spots == was.spots[..at] + was.spots[at + 1..] + [Spot { entry: spot.entry }]
}

// ## A hand-out

pub fn is_hand_out(was: Lineup, now: Lineup) -> Bool {
  new_event(was, now)?.deed is some(:handed_out(_))
}

// This shares `after_hand_out` with the mutation, since its claims pin it down.
pub fn follows_the_list(drawn: Draw, was: Lineup, now: Lineup) -> Bool {
  event = new_event(was, now) else return true
  :handed_out(hand_out) = event.deed else return true
  now.spots == was.after_hand_out(drawn.on_offer(event.on).capacities)
    and hand_out.placed == was.placed_in(now.spots)
    and not hand_out.placed.is_empty()
}
