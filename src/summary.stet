// A drawn week as it stands now, in brief, with the reader's own part in it.
import time { Date }
import ../share/draw { Draw, Outcome }
import ../share/week { Week, Weekday }
import ./access { Grower }
import ./lineup { Lineup }
import ./state { State }
import ./waiting_list { SpareDays }

pub data Summary {
  week: Week,
  placed: Int,
  waiting: Int,
  kilos: Int,
  mine: Outcome?,
  waiting_place: WaitingPlace?,
}

pub data WaitingPlace {
  number: Int,  // counting from 1
  offered: List<Weekday>,
  own_days: SpareDays?,
  entry_days: List<Weekday>,
  yet_to_rank: List<Text>,  // partners' names
}

pub fn summarize(db: State, drawn: Draw, grower: Grower, today: Date) -> Summary {
  standing = db.lineup_of(drawn.week.monday, drawn)
  held = standing.held()
  Summary {
    week: drawn.week,
    placed: held.size,
    waiting: standing.spots.size - held.size,
    kilos: held.sum(stretch => stretch.kilos()),
    mine: drawn.outcome_for(grower.id),
    waiting_place: waiting_place(drawn, standing, grower, today),
  }
}

// This is none unless the grower waits, and a day that could hold their entry is still on offer.
fn waiting_place(drawn: Draw, standing: Lineup, grower: Grower, today: Date) -> WaitingPlace? {
  at = try standing.find(grower.id)
  spot = standing.spots[at]
  offered = Weekday.all.filter(day => spot.entry.kilos() <= drawn.on_offer(today)[Int(day)])
  if spot.stretch is not none or offered.is_empty() { return none }

  silent = spot.deciders().filter(share => {
    share.grower_id != grower.id and not spot.spare_days.has(share.grower_id)
  })

  WaitingPlace {
    number: standing.spots[..at].count(ahead => ahead.stretch is none) + 1,
    offered,
    own_days: spot.spare_days.get(grower.id).map(days => SpareDays { days }),
    entry_days: spot.choices(),
    yet_to_rank: silent.map(share => share.name),
  }
}
