// The record of a draw. It never changes, and every grower may see all of it.
import json { Json }
import time { Date, TimeOfDay }
import ./entry { Entry, Share }
import ./olives { Misses }
import ./placing
import ./placing { Turn }
import ./week { Capacities, Week, Weekday }

pub data Draw {
  week: Week,
  drawn_at: Moment,
  drawn_by: Text,

  // The date at the mill, since the rules can't read its time zone. Older draws don't have it.
  drawn_on: Date? = none,

  // These are the plan's, with 0 for each day that had already begun.
  capacities: Capacities,

  // In the order that the olives came out.
  turns: List<Turn>,

  // The entries that had too little for a batch, and so weren't in the jar.
  left_out: List<Entry>,
}

pub Draw is Json

pub fn Draw.entries(self) -> List<Entry> { @turns.map(turn => turn.entry) + @left_out }

// Counts from 1, and is none for an entry that waits.
pub fn choice_taken(turn: Turn) -> Int? { try turn.entry.choices().find(try turn.day) + 1 }

pub fn misses_after(turn: Turn, share: Share) -> Misses {
  claim if turn.entry.choices().is_empty() { result == share.misses }
  claim if turn.entry.choices().first() is some(best) {
    result == if turn.day == some(best) { 0 } else { share.misses + 1 }
  }

  // Partners with no day in common had no first choice to miss, or that would earn free olives.
  first = turn.entry.choices().first() else return share.misses
  if turn.day == first { 0 } else { share.misses + 1 }
}

// The day's hours are shared out by weight, in the order of the draw, to the quarter of an hour.
pub fn Draw.arrival(self, at: Int) -> TimeOfDay? {
  day = try @turns[at].day
  plan = @week.plan
  opening_ms = plan.closes.ms_since_midnight() - plan.opens.ms_since_midnight()
  queue_ms = opening_ms * placing.load(@turns[..at], day) / @capacities[Int(day)]
  plan.opens.plus(Duration.from_ms(queue_ms - queue_ms % 15m.ms()))
}

pub data Slot { day: Weekday, arrival: TimeOfDay, choice: Int }
pub type Placing = placed(Slot) | waiting | no_shared_day | too_small

// What a draw meant for one grower.
pub data Outcome { placing: Placing, kilos: Int, partners: List<Text>, misses: Misses }

// This is none for a grower who didn't enter.
pub fn Draw.outcome_for(self, grower_id: Str) -> Outcome? {
  entry = try @entries().first_where(entry => entry.has_grower(grower_id))
  share = try entry.shares.first_where(share => share.grower_id == grower_id)
  partners = entry.shares.filter(other => other.grower_id != grower_id).map(other => other.name)

  at = @turns.find_where(turn => turn.entry.has_grower(grower_id))
    else return Outcome { placing: :too_small, kilos: share.kilos, partners, misses: share.misses }
  misses = misses_after(@turns[at], share)
  Outcome { placing: @placing_at(at), kilos: share.kilos, partners, misses }
}

fn Draw.placing_at(self, at: Int) -> Placing {
  turn = @turns[at]
  match (turn.day, @arrival(at), choice_taken(turn)) {
    (some(day), some(arrival), some(choice)) => :placed(Slot { day, arrival, choice })
    _ if turn.entry.choices().is_empty() => :no_shared_day
    else => :waiting
  }
}
