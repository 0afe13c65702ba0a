// The record of a draw. It never changes, and every grower may see all of it.
import json { Json }
import time
import time { Date, TimeOfDay }
import ./entry { Entry, Share }
import ./offer
import ./offer { Obstacle, Offer }
import ./olives { Misses }
import ./placing
import ./placing { Turn }
import ./week { Capacities, Kilos, Week, Weekday }

// The day that an entry has to get, or else it gains an olive.
pub type OliveRule = first_choice | best_possible_day

// A harvest that a manager removed, and that its grower didn't enter again. Its ranking is gone.
pub data RemovedHarvest {
  key grower_id: Text,
  name: Text,
  kilos: Kilos,
  misses: Misses,
  removed_by: Text,
}

pub data Draw {
  week: Week,
  drawn_at: Moment,
  drawn_by: Text,

  // The date at the mill, since the rules can't read its time zone. Older draws don't have it.
  drawn_on: Date? = none,

  // Older draws went by first choices, and have to keep showing what happened.
  olive_rule: OliveRule = :first_choice,

  // These are the plan's, with 0 for each day that was no longer on offer.
  capacities: Capacities,

  // In the order that the olives came out.
  turns: List<Turn>,

  // The entries that had too little for a batch, and so weren't in the jar.
  left_out: List<Entry>,

  removed: List<RemovedHarvest> = [],
}

pub Draw is Json

pub fn Draw.entries(self) -> List<Entry> { @turns.map(turn => turn.entry) + @left_out }

pub fn Draw.turn_of(self, grower_id: Str) -> read Turn? {
  @turns.first_where(turn => turn.entry.has_grower(grower_id))
}

pub fn Draw.removal_of(self, grower_id: Str) -> read RemovedHarvest? {
  @removed.first_where(harvest => harvest.grower_id == grower_id)
}

// What the draw had to give out.
pub fn Draw.offered(self) -> Offer {
  Offer { planned: @week.plan.capacities, capacities: @capacities }
}

// What's still on offer of that, to those who wait.
pub fn Draw.on_offer(self, today: Date) -> Offer {
  claim every day: Weekday {
    is_ahead = time.days_between(today, @week.monday) + Int(day) > 1
    result.capacities[Int(day)] == if is_ahead { @capacities[Int(day)] } else { 0 }
  }

  offer.as_of(today, @week, @capacities)
}

// Counts from 1, and is none for an entry that waits.
pub fn choice_taken(turn: Turn) -> Int? { try turn.entry.choices().find(try turn.day) + 1 }

// The choices after the one that was taken were never looked at.
pub fn choices_tried(turn: Turn) -> List<Weekday> {
  choices = turn.entry.choices()
  choices[..choice_taken(turn) else choices.size]
}

pub type OliveChange = back_to_one | one_more | unchanged

pub fn Draw.olive_change(self, turn: Turn) -> OliveChange {
  day_to_get = match @olive_rule {
    :first_choice => turn.entry.choices().first()
    :best_possible_day => placing.best_day(@capacities, [], turn.entry)
  }

  if day_to_get is none { return :unchanged }
  if turn.day == day_to_get { :back_to_one } else { :one_more }
}

pub fn Draw.misses_after(self, turn: Turn, share: Share) -> Misses {
  // An older draw still says what it always did.
  claim if @olive_rule is :first_choice {
    result == match turn.entry.choices().first() {
      none => share.misses
      some(first) => if turn.day == some(first) { 0 } else { share.misses + 1 }
    }
  }

  match @olive_change(turn) {
    :back_to_one => 0
    :one_more => share.misses + 1
    :unchanged => share.misses
  }
}

// This is none for a day that was possible, and in older draws, where it made no difference.
pub fn Draw.obstacle(self, entry: Entry, day: Weekday) -> Obstacle? {
  if @olive_rule is :first_choice { return none }
  @offered().obstacle(entry.kilos(), day)
}

// When the mill has had time to press so many kilos. A day's hours are shared out by weight, and
// each time but closing time is rounded down to a quarter of an hour.
pub fn Draw.time_after(self, day: Weekday, kilos: Int) -> TimeOfDay {
  plan = @week.plan
  if kilos == @capacities[Int(day)] { return plan.closes }
  opening_ms = plan.closes.ms_since_midnight() - plan.opens.ms_since_midnight()
  queue_ms = opening_ms * kilos / @capacities[Int(day)]
  plan.opens.plus(Duration.from_ms(queue_ms - queue_ms % 15m.ms()))
}

pub data ImpossibleDay { day: Weekday, obstacle: Obstacle }

// What a draw meant for one grower, whatever has become of their day since.
pub data Outcome {
  kilos: Int,
  partners: List<Text>,
  misses: Misses,

  // The better choices that were never possible.
  impossible_days: List<ImpossibleDay> = [],
}

// This is none for a grower who didn't enter.
pub fn Draw.outcome_for(self, grower_id: Str) -> Outcome? {
  if @removal_of(grower_id) is some(harvest) {
    return Outcome { kilos: harvest.kilos, partners: [], misses: harvest.misses }
  }

  entry = try @entries().first_where(entry => entry.has_grower(grower_id))
  share = try entry.shares.first_where(share => share.grower_id == grower_id)
  partners = entry.shares.filter(other => other.grower_id != grower_id).map(other => other.name)

  turn = @turn_of(grower_id)
    else return Outcome { kilos: share.kilos, partners, misses: share.misses }
  impossible_days = choices_tried(turn)
    .filter_map(day => { ImpossibleDay { day, obstacle: try @obstacle(entry, day) } })
  Outcome { kilos: share.kilos, partners, misses: @misses_after(turn, share), impossible_days }
}
