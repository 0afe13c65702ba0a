// A drawn week as it stands now, in brief, with the reader's own part in it.
import time { Date }
import ../share/draw { Draw, Outcome, Slot }
import ../share/week { Week, Weekday }
import ./access { Grower }
import ./lineup { Lineup, held_by }
import ./state { State }
import ./stretches
import ./waiting_list { SpareDays }

pub data Summary {
  week: Week,
  placed: Int,
  waiting: Int,
  kilos: Int,
  mine: Outcome?,
  waiting_place: WaitingPlace?,
  giving_back: GivingBack?,

  // The reader has a day to come from the waiting list, and has entered the open week too.
  may_be_same_fruit: Bool,
}

pub data WaitingPlace {
  number: Int,  // counting from 1
  offered: List<Weekday>,
  largest_free: List<Int>,  // the kilos of each day's largest free stretch, starting on Monday
  own_days: SpareDays?,
  entry_days: List<Weekday>,
  yet_to_rank: List<Text>,  // partners' names
}

// Who has said yes to giving back the reader's day. The names are those of their partners.
pub data GivingBack { has_said: Bool, agreed: List<Text>, undecided: List<Text> }

pub fn summarize(db: State, drawn: Draw, grower: Grower, today: Date) -> Summary {
  lineup = db.lineup_of(drawn.week.monday, drawn)
  held = held_by(lineup.spots)
  mine = outcome(drawn, lineup, grower)
  has_late_day = mine?.placing is some(:placed(slot))
    and slot.choice is none
    and drawn.week.date_of(slot.day) >= today
  Summary {
    week: drawn.week,
    placed: held.size,
    waiting: lineup.spots.size - held.size,
    kilos: held.sum(stretch => stretch.kilos()),
    mine,
    waiting_place: waiting_place(drawn, lineup, grower, today),
    giving_back: giving_back(drawn, lineup, grower, today),
    may_be_same_fruit: has_late_day and db.harvests.has(grower.id),
  }
}

// What the draw meant for the grower, with their day as it is now.
pub fn outcome(drawn: Draw, lineup: Lineup, grower: Grower) -> Outcome? {
  as_drawn = try drawn.outcome_for(grower.id)
  last_move = lineup.last_move(grower.id) else return as_drawn
  at = lineup.find(grower.id) else panic("only those in the jar are moved")
  stretch = lineup.spots[at].stretch
    else return Outcome { ..as_drawn, placing: :gave_back(last_move.day) }
  arrival = drawn.time_after(stretch.day, stretch.start)
  Outcome { ..as_drawn, placing: :placed(Slot { day: stretch.day, arrival, choice: none }) }
}

// This is none unless the grower waits, and a day that could hold their entry is still on offer.
fn waiting_place(drawn: Draw, lineup: Lineup, grower: Grower, today: Date) -> WaitingPlace? {
  at = try lineup.find(grower.id)
  spot = lineup.spots[at]
  offer = drawn.on_offer(today)
  offered = Weekday.all.filter(day => offer.can_take(spot.entry.kilos(), day))
  if spot.stretch is not none or offered.is_empty() { return none }

  silent = spot.deciders().filter(share => {
    share.grower_id != grower.id and not spot.spare_days.has(share.grower_id)
  })

  held = held_by(lineup.spots)
  WaitingPlace {
    number: lineup.spots[..at].count(ahead => ahead.stretch is none) + 1,
    offered,
    largest_free: Weekday.all.map(day => {
      free = stretches.free_on(day, drawn.capacities[Int(day)], held)
      free.map(stretch => stretch.kilos()).max() else 0
    }),
    own_days: spot.spare_days.get(grower.id).map(days => SpareDays { days }),
    entry_days: spot.choices(),
    yet_to_rank: silent.map(share => share.name),
  }
}

// This is none unless the grower has a day that's yet to begin.
fn giving_back(drawn: Draw, lineup: Lineup, grower: Grower, today: Date) -> GivingBack? {
  spot = lineup.spots[try lineup.find(grower.id)]
  if drawn.week.has_begun(try spot.stretch?.day, today) { return none }

  partners = spot.deciders().filter(share => share.grower_id != grower.id)
  GivingBack {
    has_said: spot.giving_back.has(grower.id),
    agreed: partners.filter(it => spot.giving_back.has(it.grower_id)).map(it => it.name),
    undecided: partners.filter(it => not spot.giving_back.has(it.grower_id)).map(it => it.name),
  }
}
