// Making the draw, and looking back at it.
import calls { Seen }
import time { Date }
import server/backend { Now, ServerZone, Staff, User }
import ../share/draw { Draw, RemovedHarvest }
import ../share/entry { Entry }
import ../share/placing
import ../share/week { Week, Weekday }
import ./access
import ./draw_rules
import ./entries { party }
import ./jar
import ./names
import ./roll_call
import ./state { State }
import ./summary { Summary, summarize }
import ./weeks

// Closing the entries, drawing and saving the result are one change. So nobody can see how a draw
// came out unless it stands. `known_lost` has the days that the manager was told it's too late for.
// allow(mass-assignment): `seen` is only compared.
export mutation make(
  manager: Staff,
  edit db: State,
  now: Now,
  zone: ServerZone,
  seen: Seen<Week>,
  known_lost: List<Weekday> = [],
) {
  // The rules go by this date, but can only tell that it's today somewhere.
  claim if succeeds {
    db.draws.row(seen.value.monday)?.drawn_on == zone.to_local(now).date
  }

  // A refusal leaves the week open, so it comes before any ranking is read or any olive is pulled.
  claim if fails { week_to_draw failed _ and hold never called }

  today = zone.to_local(now).date
  week = week_to_draw(db, seen, known_lost, today)
  hold(edit db, week, today, now, db.name_of(manager.id))
}

pub fn week_to_draw(db: State, seen: Seen<Week>, known_lost: [Weekday], today: Date) -> Week {
  week = weeks.still_open(db, seen.value.monday)
  seen.check_unchanged(week)
  offer = week.on_offer(today)
  if offer.days().is_empty() {
    fail calls.invalid("This week has no pressing days left, so it can only be canceled.")
  }

  if not db.batches().map(ids => party(db, ids)).any(entered => entered.is_in_jar(week.plan)) {
    fail calls.invalid("The jar is empty, so there's nothing to draw.")
  }

  // Midnight may have passed while she was being asked.
  if offer.lost_days().first_where(day => not known_lost.has(day)) is some(day) {
    fail calls.invalid(
      "It's now too late to pick for {day.label}, so nothing was drawn. Draw again to go ahead without it."
    )
  }

  week
}

pub fn hold(edit db: State, week: Week, today: Date, drawn_at: Moment, drawn_by: Str) {
  claim db.draws.row(week.monday) is some(saved)
    and draw_rules.gives_earned_olives(old db, db, saved)

  removed = removed_harvests(db)
  entries = access.close_and_unseal(edit db)
  drawn = draw_from(entries, removed, week, today, drawn_at, drawn_by)
  proof roll_call.order_is_ignored(old db, drawn.entries(), entries)
  prove every at, turn in drawn.turns { identical(drawn.entries()[at], turn.entry) }
  prove every turn in drawn.turns {
    every share in turn.entry.shares {
      ((old db).misses.row(share.grower_id) else 0) == share.misses
    }
  }

  db.record(drawn)
}

fn removed_harvests(db: State) -> List<RemovedHarvest> {
  claim roll_call.lists_the_removals(db, result)

  db.removals.all().keys().map(id => {
    removal = db.removals.get(id) else panic("that's one of its keys")
    RemovedHarvest {
      grower_id: id,
      name: db.name_of(id),
      kilos: removal.kilos,
      misses: db.misses_of(id),
      removed_by: db.name_of(removal.manager_id),
    }
  })
}

fn draw_from(
  entries: [Entry],
  removed: [RemovedHarvest],
  week: Week,
  today: Date,
  drawn_at: Moment,
  drawn_by: Str,
) -> Draw {
  // The proofs of `State.rules` rest on these.
  claim is_permutation(result.entries(), entries)
  claim result.week == week and result.drawn_at == drawn_at and result.drawn_on == today
  claim result.olive_rule is :best_possible_day and result.removed == removed
  claim draw_rules.offers_the_days_ahead(result) and draw_rules.has_no_begun_day(result)
  claim draw_rules.fits_the_mill(result) and draw_rules.has_ranked_days(result)
  claim draw_rules.has_best_days(result) and draw_rules.jar_has_the_batches(result)

  in_jar = entries.filter(entry => week.plan.is_a_batch(entry.kilos()))
  capacities = week.on_offer(today).capacities
  Draw {
    week,
    drawn_at,
    drawn_by,
    drawn_on: today,
    olive_rule: :best_possible_day,
    capacities,
    turns: placing.place(capacities, jar.pull_all(in_jar)),
    left_out: entries.filter(entry => not week.plan.is_a_batch(entry.kilos())),
    removed,
  }
}

export query one(user: User, db: State, monday: Date) -> Draw {
  _ = access.grower(user)
  of_week(db, monday)
}

pub fn of_week(db: State, monday: Date) -> Draw {
  db.draws.get(monday) else fail calls.not_found("That week hasn't been drawn.")
}

// The latest week is first.
export query list(user: User, db: State, now: Now, zone: ServerZone) -> List<Summary> {
  grower = access.grower(user)
  today = zone.to_local(now).date
  db.draws.all().reversed().map(row => summarize(db, row.value(), grower, today))
}

// The draws whose news is still of use: the grower's day is yet to pass, or else the week is.
export query current(user: User, db: State, now: Now, zone: ServerZone) -> List<Summary> {
  grower = access.grower(user)
  today = zone.to_local(now).date
  summaries =
    db.draws.all().from(today.monday()).map(row => summarize(db, row.value(), grower, today))
  summaries.filter(summary => match summary.mine?.standing {
    some(:pressing(slot, _)) => summary.week.date_of(slot.day) >= today
    else => true
  })
}
