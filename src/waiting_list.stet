// What happens to a week after its draw.
import calls { Edit, Seen }
import time { Date }
import server/backend { Now, ServerZone, Staff, Tx, User }
import ../share/entry { Ranking }
import ../share/history { Event, HandOut, Move }
import ../share/slot { Slot }
import ../share/week { Weekday }
import ./access
import ./access { Grower }
import ./draws
import ./late_mail
import ./lineup { Lineup, Spot }
import ./lineup_rules
import ./mail_settings
import ./names
import ./standing
import ./state { State }

pub data SpareDays { days: Ranking }

// Ranks, changes or clears the user's own spare days. They're none until the user has ranked some.
export mutation rank(
  user: User,
  edit db: State,
  now: Now,
  zone: ServerZone,
  monday: Date,
  change: Edit<SpareDays?>,
) -> SpareDays? {
  grower = access.grower(user)
  drawn = draws.of_week(db, monday)
  var lineup = db.lineup_of(monday, drawn)
  at = own_spot(lineup, grower)
  edit spot = lineup.spots[at]
  if spot.stretch is not none {
    fail calls.invalid("You have a day, so you can't ask for another.")
  }

  spare = change.over(spot.spare_days.get(grower.id).map(days => SpareDays { days }))
  if spare is some(SpareDays { days }) {
    offer = drawn.on_offer(zone.to_local(now).date)
    offer.check_days(spot.entry.kilos(), days, may_bring_less: false)
    spot.spare_days[grower.id] = days
  } else {
    _ = spot.spare_days.swap_remove(grower.id)
  }

  db.lineups.put(monday, lineup)
  spare
}

fn own_spot(lineup: Lineup, grower: Grower) -> Int {
  lineup.find(grower.id) else fail calls.invalid("You weren't in that week's jar.")
}

// ## Giving back

// Says that the user wants to give back their day. It goes once all of their partners have said so.
export mutation give_back(
  user: User,
  edit db: State,
  now: Now,
  zone: ServerZone,
  monday: Date,
  seen: Seen<Slot>,
) {
  claim if succeeds { is_dated(old db, db, monday, zone.to_local(now).date) }

  // The proof of the rule about giving back rests on this.
  claim if succeeds {
    (old db).draws.row(monday) is some(record)
      and db.lineups.row(monday) is some(saved)
      and lineup_rules.is_given_freely(record, (old db).lineup_of(monday, record), saved, user.id)
  }

  grower = access.grower(user)
  (drawn, today) = (draws.of_week(db, monday), zone.to_local(now).date)
  var lineup = db.lineup_of(monday, drawn)
  at = own_spot(lineup, grower)
  day = day_of(lineup.spots[at])
  some(:pressing(slot, _)) =
    standing.of_grower(drawn, lineup, grower.id, today) else panic("they have a day")
  seen.check_unchanged(slot)
  if drawn.week.has_begun(day, today) {
    fail calls.invalid("{day.label} has begun, so it's too late to give it back.")
  }

  edit spot = lineup.spots[at]
  spot.giving_back.add(grower.id)
  if spot.deciders().all(share => spot.giving_back.has(share.grower_id)) {
    entry = lineup.spots.remove(at).entry
    lineup.spots.push(Spot { entry })
    lineup.history.push(Event { at: now, on: today, deed: :gave_back(Move { entry, day }) })
  }

  db.lineups.put(monday, lineup)
}

// For a partner who changes their mind.
export mutation keep_day(user: User, edit db: State, monday: Date) {
  grower = access.grower(user)
  var lineup = db.lineup_of(monday, draws.of_week(db, monday))
  at = own_spot(lineup, grower)
  _ = day_of(lineup.spots[at])
  _ = lineup.spots[at].giving_back.swap_remove(grower.id)
  db.lineups.put(monday, lineup)
}

fn day_of(spot: Spot) -> Weekday {
  spot.stretch?.day else fail calls.invalid("You have no day in that week now.")
}

// ## Handing out

pub data Prospect { key monday: Date, waiting: Int, would_place: Int }

// What a hand-out would do now, in each drawn week that still has a day on offer.
export query prospects(_: Staff, db: State, now: Now, zone: ServerZone) -> List<Prospect> {
  today = zone.to_local(now).date
  db.draws.all().from(today.monday()).values().filter_map(drawn => {
    (monday, offer) = (drawn.week.monday, drawn.on_offer(today))
    if offer.days().is_empty() { return none }
    lineup = db.lineup_of(monday, drawn)
    would_place = lineup.placed_in(lineup.after_hand_out(offer.capacities)).size
    Prospect { monday, waiting: lineup.waiting().size, would_place }
  })
}

export query is_mail_set_up(_: Staff) -> Bool { mail_settings.is_set_up() }

// The manager only chooses when, so this goes by the list as it is now, whatever her screen showed.
// It returns how many entries it placed.
export mutation hand_out(
  manager: Staff,
  edit db: State,
  edit tx: Tx,
  now: Now,
  zone: ServerZone,
  monday: Date,
) -> Int {
  claim if succeeds { is_dated(old db, db, monday, zone.to_local(now).date) }

  // Its mail is only queued, so it can't wait for the relay, or tell whether there is one.
  claim never uses network
  claim never uses settings

  (drawn, today) = (draws.of_week(db, monday), zone.to_local(now).date)
  lineup = db.lineup_of(monday, drawn)
  spots = lineup.after_hand_out(drawn.on_offer(today).capacities)
  placed = lineup.placed_in(spots)
  if placed.is_empty() { fail calls.invalid("A hand-out would place nobody now.") }

  late_mail.queue(edit tx, monday, event_at: lineup.history.size, placed)
  by = db.name_of(manager.id)
  event = Event { at: now, on: today, deed: :handed_out(HandOut { by, placed }) }
  db.lineups.put(monday, Lineup { spots, history: lineup.history + [event] })
  placed.size
}

// The rules go by a new event's date, but can only tell that it's today somewhere.
spec fn is_dated(before: State, after: State, monday: Date, today: Date) -> Bool {
  earlier = before.lineups.row(monday)?.history.size else 0
  after.lineups.row(monday) is some(saved)
    and saved.history[earlier..].all(event => event.on == today)
}
