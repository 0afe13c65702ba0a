// A drawn week as it stands now, in brief, with the reader's own part in it.
import time { Date }
import ../share/draw { Draw, Outcome }
import ../share/week { Week }
import ./access { Grower }
import ./lineup { Lineup, held_by }
import ./standing
import ./standing { Standing }
import ./state { State }

// `mine` is none if the reader didn't enter.
pub data Summary { week: Week, placed: Int, waiting: Int, kilos: Int, mine: OwnPart? }

pub data OwnPart {
  outcome: Outcome,
  standing: Standing,

  // The reader has a day to come from the waiting list, and has entered the open week too.
  may_be_same_fruit: Bool,
}

pub fn summarize(db: State, drawn: Draw, grower: Grower, today: Date) -> Summary {
  lineup = db.lineup_of(drawn.week.monday, drawn)
  held = held_by(lineup.spots)
  Summary {
    week: drawn.week,
    placed: held.size,
    waiting: lineup.spots.size - held.size,
    kilos: held.sum(stretch => stretch.kilos()),
    mine: own_part(db, drawn, lineup, grower, today),
  }
}

fn own_part(db: State, drawn: Draw, lineup: Lineup, grower: Grower, today: Date) -> OwnPart? {
  now = try standing.of_grower(drawn, lineup, grower.id, today)
  has_late_day = now is :pressing(slot, _)
    and slot.origin is :waiting_list
    and drawn.week.date_of(slot.day) >= today
  OwnPart {
    outcome: drawn.outcome_for(grower.id) else panic("whoever has a standing is on the record"),
    standing: now,
    may_be_same_fruit: has_late_day and db.harvests.has(grower.id),
  }
}
