// Proves that the rules in lineup_rules.stet keep the promises that growers rely on, however many
// changes follow a draw. Nothing runs this code.
import time
import ../share/draw { Draw }
import ../share/history { Move }
import ../share/placing { Turn, fruit_of, fruit_on }
import ../share/week { Capacities, Weekday }
import ./late_day
import ./late_day { is_about, is_last_move, moves_grower }
import ./lineup
import ./lineup { Lineup, Spot, has_asked_for }
import ./lineup_rules
import ./sample { is_sample }
import ./stretches
import ./stretches { Stretch }

spec fn is_allowed(drawn: Draw, was: Lineup, now: Lineup, user_id: Str) -> Bool {
  lineup_rules.nobody_moves(was, now)
    and lineup_rules.is_given_freely(drawn, was, now, user_id)
    and lineup_rules.follows_the_list(drawn, was, now)
}

// ## The timetable

// Each of the jar's entries is there once, with its partners and its kilos. One that has a day has
// room for all of its fruit within that day's hours, which nobody else has.
spec fn is_sound(drawn: Draw, spots: [Spot]) -> Bool {
  is_permutation(spots.map(spot => spot.entry), drawn.turns.map(turn => turn.entry))
    and have_room(drawn, spots)
    and are_all_apart(spots)
}

spec fn have_room(drawn: Draw, spots: [Spot]) -> Bool {
  every spot in spots {
    if spot.stretch is some(stretch) {
      stretch.end == stretch.start + fruit_of(spot.entry)
        and stretch.end <= drawn.capacities[Int(stretch.day)]
    }
  }
}

spec fn are_all_apart(spots: [Spot]) -> Bool {
  every later in 0..spots.size {
    every at in 0..later { are_apart(spots[at].stretch, spots[later].stretch) }
  }
}

spec fn are_apart(one: Stretch?, other: Stretch?) -> Bool {
  if one is some(a) and other is some(b) { a.day != b.day or a.end <= b.start or b.end <= a.start }
}

// `placing.place` claims what this requires.
pub proof fn starts_sound(drawn: Draw) {
  require every day: Weekday { fruit_on(drawn.turns, day) <= drawn.capacities[Int(day)] }
  claim is_sound(drawn, lineup.as_drawn(drawn).spots)

  spots = lineup.as_drawn(drawn).spots
  prove identical(spots.map(spot => spot.entry), drawn.turns.map(turn => turn.entry))
  prove every at in 0..spots.size {
    every later in at + 1..=spots.size {
      if spots[at].stretch is some(stretch) {
        stretch.end <= fruit_on(drawn.turns[..later], stretch.day)
      }
    }
  } by {
    days_only_fill(drawn.turns, at, later)
  }
}

pub proof fn stays_sound(drawn: Draw, was: Lineup, now: Lineup, user_id: Str) {
  require is_allowed(drawn, was, now, user_id) and is_sound(drawn, was.spots)
  claim is_sound(drawn, now.spots)

  match now.history.get(was.history.size) {
    none => same_places(drawn, was.spots, now.spots)
    some(event) => if event.deed is :gave_back(_) {
      at = was.find(user_id) else return
      giving_back_is_sound(drawn, was.spots, at)
      same_places(
        drawn,
        was.spots[..at] + was.spots[at + 1..] + [Spot { entry: was.spots[at].entry }],
        now.spots,
      )
    } else {
      hand_out_is_sound(drawn, was, drawn.on_offer(event.on).capacities)
      same_places(drawn, was.after_hand_out(drawn.on_offer(event.on).capacities), now.spots)
    }
  }
}

pub proof fn no_day_is_overfilled(drawn: Draw, spots: [Spot], day: Weekday) {
  require is_sound(drawn, spots)

  spec capacity = drawn.capacities[Int(day)]
  claim spots.sum(spot => if spot.stretch?.day == day { fruit_of(spot.entry) } else { 0 })
    <= capacity

  held_fits(spots, day, capacity)
}

// Any day that an entry didn't have before is one that it asked for, and that it can still pick
// for.
pub proof fn new_days_are_wanted(drawn: Draw, was: Lineup, now: Lineup, user_id: Str) {
  require is_allowed(drawn, was, now, user_id)
  claim every later in now.spots {
    if later.stretch is some(stretch) {
      any spot in was.spots {
        spot.entry == later.entry
          and (spot.stretch == later.stretch
            or (spot.stretch is none
              and has_asked_for(spot, stretch.day)
              and now.history.get(was.history.size) is some(event)
              and time.days_between(event.on, drawn.week.monday) + Int(stretch.day) > 1))
      }
    }
  }
}

// ## What a grower can count on

pub proof fn nobody_loses_a_day(drawn: Draw, was: Lineup, now: Lineup, user_id: Str) {
  require is_allowed(drawn, was, now, user_id)
  claim every spot in was.spots {
    spot.stretch is none
      or now.spots.any(later => later.entry == spot.entry and later.stretch == spot.stretch)
      or (spot.entry.has_grower(user_id) and spot.entry.shares.all(share => {
        share.grower_id == user_id
          or spot.giving_back.has(share.grower_id)
          or is_sample(share.grower_id)
      }))
  }
}

// An entry that a hand-out leaves waiting couldn't have had any day that it asked for, even if
// nobody behind it on the list had been given anything.
pub proof fn nobody_is_passed_over(drawn: Draw, was: Lineup, now: Lineup) {
  require lineup_rules.is_hand_out(was, now) and lineup_rules.follows_the_list(drawn, was, now)
  claim every at, spot in was.spots {
    spec offered = drawn.on_offer(now.history[was.history.size].on).capacities
    spec held = (now.spots[..at] + was.spots[at..]).filter_map(it => it.stretch)
    if now.spots[at].stretch is none {
      every day: Weekday {
        not (has_asked_for(spot, day)
          and stretches.has_room(offered, held, fruit_of(spot.entry), day))
      }
    }
  }

  planned = was.after_hand_out(drawn.on_offer(now.history[was.history.size].on).capacities)
  prove every at in 0..planned.size {
    identical(
      (now.spots[..at] + was.spots[at..]).filter_map(it => it.stretch),
      (planned[..at] + was.spots[at..]).filter_map(it => it.stretch),
    )
  } by {
    same_stretches(now.spots[..at] + was.spots[at..], planned[..at] + was.spots[at..])
  }
}

// ## Mail

// Straight after a change, a grower only has news of it if it was a hand-out, and the news is of
// the day and time that it gave their entry, which had none.
pub proof fn news_is_from_a_hand_out(
  drawn: Draw,
  was: Lineup,
  now: Lineup,
  user_id: Str,
  grower_id: Str,
) {
  require is_allowed(drawn, was, now, user_id) and has_one_spot(was.spots, grower_id)
  claim if late_day.given(drawn, now, was.history.size, grower_id) is some(news) {
    lineup_rules.is_hand_out(was, now) and any at in 0..was.spots.size {
      was.spots[at].entry.has_grower(grower_id)
        and was.spots[at].stretch is none
        and is_about(news, drawn, now.spots[at])
    }
  }
}

// However late a mail goes out, no change in between can alter its news. It can only end it.
pub proof fn news_never_changes(
  drawn: Draw,
  was: Lineup,
  now: Lineup,
  user_id: Str,
  at: Moment,
  event_at: Int,
  grower_id: Str,
) {
  require is_allowed(drawn, was, now, user_id) and lineup_rules.keeps_history(was, now, at)
  require event_at < was.history.size
  claim if late_day.given(drawn, now, event_at, grower_id) is some(news) {
    late_day.given(drawn, was, event_at, grower_id) == news
  }

  if is_last_move(now, event_at, grower_id) {
    prove every i in 0..was.history.size {
      moves_grower(now.history[i], grower_id) == moves_grower(was.history[i], grower_id)
    }

    prove is_last_move(was, event_at, grower_id)
    prove if now.history.get(was.history.size) is some(event) { not moves_grower(event, grower_id) }
    others_leave_a_spot_alone(drawn, was, now, user_id, grower_id)
  }
}

// The rules see to it that nobody is in a draw twice.
spec fn has_one_spot(spots: [Spot], grower_id: Str) -> Bool {
  every later in 0..spots.size {
    every at in 0..later {
      not (spots[at].entry.has_grower(grower_id) and spots[later].entry.has_grower(grower_id))
    }
  }
}

// ## Lemmas

proof fn others_leave_a_spot_alone(
  drawn: Draw,
  was: Lineup,
  now: Lineup,
  user_id: Str,
  grower_id: Str,
) {
  require is_allowed(drawn, was, now, user_id)
  require if now.history.get(was.history.size) is some(event) { not moves_grower(event, grower_id) }
  claim if now.find(grower_id) is some(later) {
    was.find(grower_id) is some(at)
      and was.spots[at].entry == now.spots[later].entry
      and was.spots[at].stretch == now.spots[later].stretch
  }

  later = now.find(grower_id) else return
  if now.history.get(was.history.size)?.deed is some(:gave_back(_)) {
    gone = was.find(user_id) else return
    prove not was.spots[gone].entry.has_grower(grower_id)
    prove later < was.spots.size - 1
    prove every i in 0..was.spots.size - 1 {
      now.spots[i] == was.spots[if i < gone { i } else { i + 1 }]
    }

    prove every i in gone + 1..was.spots.size { now.spots[i - 1] == was.spots[i] }
    prove was.find(grower_id) == if later < gone { later } else { later + 1 }
  } else {
    prove now.spots.size == was.spots.size
      and every i, spot in was.spots { now.spots[i].entry == spot.entry }
    prove was.find(grower_id) == later
    event = now.history.get(was.history.size) else return
    :handed_out(hand_out) = event.deed else return
    planned = was.after_hand_out(drawn.on_offer(event.on).capacities)
    prove planned[later].stretch == now.spots[later].stretch
    if was.spots[later].stretch is none and now.spots[later].stretch is some(stretch) {
      move = Move { entry: was.spots[later].entry, day: stretch.day }
      prove was.placed_in(now.spots).has(move)
      prove hand_out.placed.has(move)
      prove moves_grower(event, grower_id)
    }
  }
}

proof fn days_only_fill(turns: [Turn], at: Int, later: Int) {
  require 0 <= at < later <= turns.size
  claim if turns[at].day is some(day) {
    fruit_on(turns[..at], day) + fruit_of(turns[at].entry) <= fruit_on(turns[..later], day)
  }

  if at + 1 < later { days_only_fill(turns, at, later - 1) }
}

proof fn same_places(drawn: Draw, spots: [Spot], others: [Spot]) {
  require is_sound(drawn, spots) and others.size == spots.size
  require every at, spot in spots {
    others[at].entry == spot.entry and others[at].stretch == spot.stretch
  }

  claim is_sound(drawn, others)

  prove identical(others.map(spot => spot.entry), spots.map(spot => spot.entry))
}

proof fn giving_back_is_sound(drawn: Draw, spots: [Spot], at: Int) {
  require is_sound(drawn, spots) and 0 <= at < spots.size

  spec later = spots[..at] + spots[at + 1..] + [Spot { entry: spots[at].entry }]
  claim is_sound(drawn, later)

  entries = spots.map(spot => spot.entry)
  prove identical(later.map(spot => spot.entry), entries[..at] + entries[at + 1..] + [entries[at]])
  prove is_permutation(entries[..at] + entries[at + 1..] + [entries[at]], entries)
}

proof fn hand_out_is_sound(drawn: Draw, was: Lineup, offered: Capacities) {
  require is_sound(drawn, was.spots)
  require every day: Weekday { offered[Int(day)] <= drawn.capacities[Int(day)] }

  spec later = was.after_hand_out(offered)
  claim is_sound(drawn, later)

  prove identical(later.map(spot => spot.entry), was.spots.map(spot => spot.entry))
  prove every at in 0..later.size {
    every other in 0..later.size {
      if was.spots[at].stretch is none and other != at {
        are_apart(later[at].stretch, (later[..at] + was.spots[at..])[other].stretch)
      }
    }
  }
}

proof fn same_stretches(spots: [Spot], others: [Spot]) {
  require others.size == spots.size
    and every at, spot in spots { others[at].stretch == spot.stretch }
  claim identical(spots.filter_map(it => it.stretch), others.filter_map(it => it.stretch))

  if spots.size > 0 {
    same_stretches(spots[..spots.size - 1], others[..spots.size - 1])
  }
}

// How much of the start of a day is held, counting twice any that two spots have.
spec fn held_of_first(spots: [Spot], day: Weekday, kilos: Int) -> Int {
  spots.sum(spot => if spot.stretch is some(it) and it.day == day {
    min(it.end, kilos) - min(it.start, kilos)
  } else {
    0
  })
}

proof fn held_fits(spots: [Spot], day: Weekday, kilos: Int) {
  require are_all_apart(spots) and kilos >= 0
  claim held_of_first(spots, day, kilos) <= kilos

  if kilos > 0 {
    held_fits(spots, day, kilos - 1)
    one_holder(spots, day, kilos - 1)
  }
}

proof fn one_holder(spots: [Spot], day: Weekday, kilo: Int) {
  require are_all_apart(spots)

  spec is_held =
    spots.any(spot => spot.stretch is some(it) and it.day == day and it.start <= kilo < it.end)
  claim held_of_first(spots, day, kilo + 1)
    == held_of_first(spots, day, kilo) + if is_held { 1 } else { 0 }

  if spots.size > 0 { one_holder(spots[..spots.size - 1], day, kilo) }
}
