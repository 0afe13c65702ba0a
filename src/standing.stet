// Where a grower stands in a drawn week now. What the draw meant for them is its Outcome, which
// never changes.
import time { Date }
import ../share/draw { Draw, choice_taken }
import ../share/slot { Origin, Slot }
import ../share/week { Weekday }
import ./lineup { Lineup, Spot, held_by }
import ./stretches
import ./waiting_list { SpareDays }

pub type Standing =
  | pressing(Slot, GivingBack?)  // There's no GivingBack once the day has begun.
  | on_the_list(Setback, WaitingPlace)
  | waits_for_another_week(Setback)  // No day that could hold the entry is still on offer.
  | too_small
  | removed(by: Text)

// Why an entry that was in the jar has no day.
pub type Setback = no_room | no_shared_day | gave_back(Weekday)

pub data WaitingPlace {
  number: Int,  // counting from 1
  offered: List<Weekday>,
  largest_free: List<Int>,  // the kilos of each day's largest free stretch, starting on Monday
  own_days: SpareDays?,
  entry_days: List<Weekday>,
  yet_to_rank: List<Text>,  // partners' names
}

// Who has said yes to giving back the reader's day. The names are those of their partners.
pub data GivingBack { has_said: Bool, agreed: List<Text>, undecided: List<Text> }

// This is none for a grower who didn't enter.
pub fn of_grower(drawn: Draw, lineup: Lineup, grower_id: Str, today: Date) -> Standing? {
  if drawn.removal_of(grower_id) is some(harvest) { return :removed(harvest.removed_by) }
  if drawn.left_out.any(entry => entry.has_grower(grower_id)) { return :too_small }

  at = try lineup.find(grower_id)
  spot = lineup.spots[at]
  if spot.stretch is some(stretch) {
    slot = Slot {
      day: stretch.day,
      arrival: stretch.arrival(drawn),
      origin: origin(drawn, lineup, grower_id),
    }

    if drawn.week.has_begun(slot.day, today) { return :pressing(slot, none) }
    return :pressing(slot, who_has_said(spot, grower_id))
  }

  why = setback(lineup, spot, grower_id)
  place =
    waiting_place(drawn, lineup, at, grower_id, today) else return :waits_for_another_week(why)
  :on_the_list(why, place)
}

fn origin(drawn: Draw, lineup: Lineup, grower_id: Str) -> Origin {
  if lineup.last_move_at(grower_id) is not none { return :waiting_list }
  turn = drawn.turn_of(grower_id) else panic("a lineup only has the jar's entries")
  :draw(choice_taken(turn) else panic("only a hand-out gives a day that the draw didn't"))
}

fn setback(lineup: Lineup, spot: Spot, grower_id: Str) -> Setback {
  if lineup.last_move_at(grower_id) is some(event_at)
      and lineup.history[event_at].deed is :gave_back(move) {
    return :gave_back(move.day)
  }

  if spot.entry.choices().is_empty() { :no_shared_day } else { :no_room }
}

// This is none unless a day that could hold the entry is still on offer.
fn waiting_place(
  drawn: Draw,
  lineup: Lineup,
  at: Int,
  grower_id: Str,
  today: Date,
) -> WaitingPlace? {
  spot = lineup.spots[at]
  offer = drawn.on_offer(today)
  offered = Weekday.all.filter(day => offer.can_take(spot.entry.kilos(), day))
  if offered.is_empty() { return none }

  silent = spot.deciders().filter(share => {
    share.grower_id != grower_id and not spot.spare_days.has(share.grower_id)
  })

  held = held_by(lineup.spots)
  WaitingPlace {
    number: lineup.spots[..at].count(ahead => ahead.stretch is none) + 1,
    offered,
    largest_free: Weekday.all.map(day => {
      free = stretches.free_on(day, drawn.capacities[Int(day)], held)
      free.map(stretch => stretch.kilos()).max() else 0
    }),
    own_days: spot.spare_days.get(grower_id).map(days => SpareDays { days }),
    entry_days: spot.choices(),
    yet_to_rank: silent.map(share => share.name),
  }
}

fn who_has_said(spot: Spot, grower_id: Str) -> GivingBack {
  partners = spot.deciders().filter(share => share.grower_id != grower_id)
  GivingBack {
    has_said: spot.giving_back.has(grower_id),
    agreed: partners.filter(it => spot.giving_back.has(it.grower_id)).map(it => it.name),
    undecided: partners.filter(it => not spot.giving_back.has(it.grower_id)).map(it => it.name),
  }
}
