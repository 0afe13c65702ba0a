// The rules about draws, which rules.stet tests after every change. They work out their own
// answers, so that a bug in the draw can't be here too. All that they share with it is an entry's
// kilos and choices, which claims pin down.
import time
import ../share/draw { Draw }
import ../share/olives { Misses }
import ../share/placing { Turn, fruit_of, fruit_on, is_best }
import ../share/week { Capacities, Weekday }
import ./state { State }

pub fn all_new_draws(before: State, after: State, rule: fn(Draw) -> Bool) -> Bool {
  after.draws.all_changes(before.draws, (_, _, now) => {
    if now is some(drawn) { rule(drawn) } else { true }
  })
}

pub fn fits_the_mill(drawn: Draw) -> Bool {
  claim result == every day: Weekday {
    fruit_on(drawn.turns, day) <= drawn.week.plan.capacities[Int(day)]
  }

  Weekday.all.all(day => kilos_brought(drawn.turns, day) <= drawn.week.plan.capacities[Int(day)])
}

fn kilos_brought(turns: [Turn], day: Weekday) -> i128 {
  claim result == fruit_on(turns, day)

  var total: i128 = 0
  for at, turn in turns {
    invariant total == fruit_on(turns[..at], day)

    if turn.day == some(day) { total += turn.entry.kilos() }
  }

  total
}

pub fn has_ranked_days(drawn: Draw) -> Bool {
  drawn.turns.all(turn => {
    day = turn.day else return true
    turn.entry.shares.all(share => share.ranking.has(day))
  })
}

pub fn has_no_begun_day(drawn: Draw) -> Bool {
  drawn.turns.all(turn => is_ahead(drawn, turn.day else return true))
}

// Nor is any room held back, which would make an entry miss a day that it should have had.
pub fn offers_the_days_ahead(drawn: Draw) -> Bool {
  Weekday.all.all(day => {
    planned = drawn.week.plan.capacities[Int(day)]
    drawn.capacities[Int(day)] == if is_ahead(drawn, day) { planned } else { 0 }
  })
}

// This goes by the day before, which `Week.picking_date` claims is when a grower is told to pick.
fn is_ahead(drawn: Draw, day: Weekday) -> Bool {
  drawn.drawn_on is some(today) and time.days_between(today, drawn.week.monday) + Int(day) - 1 > 0
}

// A time zone's date is never more than a day from UTC's.
pub fn is_dated_today_somewhere(drawn: Draw) -> Bool {
  today = drawn.drawn_on else return false
  -1 <= time.days_between(time.date(drawn.drawn_at), today) <= 1
}

pub fn has_best_days(drawn: Draw) -> Bool {
  claim result == every at, turn in drawn.turns {
    is_best(drawn.capacities, drawn.turns[..at], turn.entry, turn.day)
  }

  var brought: [i128; 7] = [0; 7]
  for at, turn in drawn.turns {
    invariant every day: Weekday { brought[Int(day)] == fruit_on(drawn.turns[..at], day) }
    invariant every i in 0..at {
      is_best(drawn.capacities, drawn.turns[..i], drawn.turns[i].entry, drawn.turns[i].day)
    }

    kilos = turn.entry.kilos()
    best = turn.entry.choices()
      .first_where(day => { brought[Int(day)] + kilos <= drawn.capacities[Int(day)] })

    if turn.day != best { return false }
    if best is some(day) { brought[Int(day)] += kilos }
  }

  true
}

pub fn jar_has_the_batches(drawn: Draw) -> Bool {
  claim result
    == (drawn.turns.all(turn => fruit_of(turn.entry) >= drawn.week.plan.smallest_batch)
      and drawn.left_out.all(entry => fruit_of(entry) < drawn.week.plan.smallest_batch))

  smallest = drawn.week.plan.smallest_batch
  drawn.turns.all(turn => turn.entry.kilos() >= smallest)
    and drawn.left_out.all(entry => entry.kilos() < smallest)
}

pub fn closes_the_week(before: State, after: State) -> Bool {
  after.draws.all_changes(before.draws, (monday, _, now) => {
    drawn = now else return true
    drawn.week.monday == monday and before.open_week == drawn.week and after.open_week is none
  })
}

// ## Olives

pub fn gives_earned_olives(before: State, after: State, drawn: Draw) -> Bool {
  claim result == every turn in drawn.turns {
    every share in turn.entry.shares {
      (after.misses.row(share.grower_id) else 0)
        == misses_earned(drawn.capacities, turn, before.misses.row(share.grower_id) else 0)
    }
  }

  drawn.turns.all(turn => turn.entry.shares.all(share => {
    id = share.grower_id
    (after.misses.get(id) else 0)
      == misses_earned(drawn.capacities, turn, before.misses.get(id) else 0)
  }))
}

// A miss is counted against the day that the entry would have taken had it come out first.
pub fn misses_earned(capacities: Capacities, turn: Turn, earlier: Misses) -> Int {
  match turn.entry.choices().first_where(day => turn.entry.kilos() <= capacities[Int(day)]) {
    none => earlier
    some(best) if turn.day == best => 0
    some(_) => earlier + 1
  }
}

// So olives can't be had for nothing. Whoever gains one was kept from a day that they wanted, and
// that could have held them, by an entry that came out before theirs.
pub proof fn an_olive_takes_a_loss(
  capacities: Capacities,
  rivals: [Turn],
  turn: Turn,
  misses: Misses,
) {
  require is_best(capacities, rivals, turn.entry, turn.day)
  claim if misses_earned(capacities, turn, misses) > misses {
    any day in turn.entry.choices() {
      turn.day != some(day)
        and fruit_of(turn.entry) <= capacities[Int(day)]
        and rivals.any(rival => rival.day == some(day))
    }
  }
}

pub fn only_jar_changes_olives(before: State, after: State) -> Bool {
  in_jar = growers_just_drawn(before, after)
  after.misses.all_changes(before.misses, (id, _, _) => in_jar.has(id))
}

// Another rule says that a new draw can only be of the week that was open.
fn growers_just_drawn(before: State, after: State) -> Set<Text> {
  claim every id: Text {
    result.has(id)
      == (before.open_week is some(open)
        and before.draws.row(open.monday) is none
        and after.draws.row(open.monday) is some(saved)
        and saved.turns.any(turn => turn.entry.has_grower(id)))
  }

  week = before.open_week else return Set()
  if before.draws.has(week.monday) { return Set() }
  drawn = after.draws.get(week.monday) else return Set()
  Set.of(drawn.turns.flat_map(turn => turn.entry.shares.map(share => share.grower_id)))
}
