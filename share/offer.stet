// Whether a day can take some fruit. Entering, the draw, the waiting list and the page all ask an
// Offer, which comes from `Week.on_offer` before the draw, and from the Draw after it.
import calls
import time { Date }
import ./week { Capacities, Capacity, Week, Weekday }

// All that the mill can press on each day, however much of that has been given out. `capacities`
// are the planned ones, with 0 for each day that's no longer on offer.
pub data Offer { planned: Capacities, capacities: Capacities }

// What's still on offer today, of the `capacities` that were at first.
pub fn as_of(today: Date, week: Week, capacities: Capacities) -> Offer {
  Offer {
    planned: week.plan.capacities,
    capacities: Weekday.all.map(day => if week.is_ahead(day, today) {
      capacities[Int(day)]
    } else {
      0
    }),
  }
}

pub fn Offer.capacity(self, day: Weekday) -> Capacity { @capacities[Int(day)] }
pub fn Offer.kilos(self) -> Int { @capacities.sum(kilos => Int(kilos)) }
pub fn Offer.days(self) -> List<Weekday> { Weekday.all.filter(day => @capacity(day) > 0) }

// Why a day couldn't take some fruit even if it were empty. The first that applies is given.
pub type Obstacle = shut | too_late | too_small

pub fn Offer.obstacle(self, kilos: Int, day: Weekday) -> Obstacle? {
  if kilos <= @capacity(day) { return none }
  if @planned[Int(day)] == 0 { return :shut }
  if @capacity(day) == 0 { :too_late } else { :too_small }
}

pub fn Offer.can_take(self, kilos: Int, day: Weekday) -> Bool { @obstacle(kilos, day) is none }

// The pressing days that it's too late to give out.
pub fn Offer.lost_days(self) -> List<Weekday> {
  Weekday.all.filter(day => @obstacle(1, day) is some(:too_late))
}

// Refuses a ranking for the first of its days that can't take the fruit.
pub fn Offer.check_days(self, kilos: Int, days: [Weekday], may_bring_less: Bool) {
  for day in days {
    obstacle = @obstacle(kilos, day) else continue
    match obstacle {
      :shut | :too_late =>
        fail calls.invalid("{day.label} isn't on offer, so take it off your list.")
      :too_small => {
        limit = "The mill can only press {@capacity(day).with_commas()} kg on {day.label}"
        fail calls.invalid(
          if may_bring_less {
            "{limit}. Bring less, or take that day off your list."
          } else {
            "{limit}, so take it off your list."
          }
        )
      }
    }
  }
}
