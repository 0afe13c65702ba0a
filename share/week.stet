// A week at the mill: its days, and how much fruit each can take.
import json { Json }
import time
import time { Date, TimeOfDay }
import ./offer
import ./offer { Offer }

pub table Weekday | label: Str {
  monday          | "Monday"
  tuesday         | "Tuesday"
  wednesday       | "Wednesday"
  thursday        | "Thursday"
  friday          | "Friday"
  saturday        | "Saturday"
  sunday          | "Sunday"
}

// A form shows the message that follows each `where`.
pub type Kilos = Int where 1 <= it <= 1_000_000, "Enter whole kilos, from 1 to 1,000,000."
pub type Capacity = Int where 0 <= it <= 1_000_000, "Enter whole kilos, or 0 if the mill is shut."
pub type Notice = Text where it.char_count() <= 300, "Keep the notice to 300 characters."

// One for each day, starting on Monday.
pub type Capacities = List<Capacity> where it.size == 7, "A week has seven days."

// What the manager decides about a week.
pub data Plan {
  capacities: Capacities,
  smallest_batch: Kilos,
  opens: TimeOfDay,
  closes: TimeOfDay,
  notice: Notice = "",
}

pub Plan is Json

pub fn Plan.capacity(self, day: Weekday) -> Capacity { @capacities[Int(day)] }
pub fn Plan.largest_day(self) -> Int { @capacities.max() else 0 }
pub fn Plan.is_a_batch(self, kilos: Int) -> Bool { kilos >= @smallest_batch }

pub fn Plan.pressing_days(self) -> List<Weekday> { Weekday.all.filter(day => @capacity(day) > 0) }

// A week is known by its Monday, so no day can be in two of them.
pub type Monday = Date where it.weekday() == 1, "A week starts on a Monday."

pub data Week { monday: Monday, plan: Plan }

// Growers may see all of a week, and the manager sets all of it.
pub Week is Json

pub fn Week.date_of(self, day: Weekday) -> Date {
  claim time.days_between(@monday, result) == Int(day)

  @monday.plus_days(Int(day)) else panic("no week is opened in the year 9999")
}

// Olives spoil once they're off the tree, so they're picked on the day before they're pressed.
pub fn Week.picking_date(self, day: Weekday) -> Date {
  claim time.days_between(@monday, result) == Int(day) - 1

  @date_of(day).plus_days(-1) else panic("no week is opened in the year 0")
}

// A day is only on offer until its picking day begins.
pub fn Week.is_ahead(self, day: Weekday, today: Date) -> Bool { @picking_date(day) > today }

pub fn Week.has_begun(self, day: Weekday, today: Date) -> Bool { @date_of(day) <= today }

// The last date on which a draw can give out every pressing day.
pub fn Week.last_date_to_draw(self) -> Date? {
  @picking_date(try @plan.pressing_days().first()).plus_days(-1)
}

// What a draw made today could give out.
pub fn Week.on_offer(self, today: Date) -> Offer {
  claim every day: Weekday {
    is_ahead = time.days_between(today, @monday) + Int(day) > 1
    result.capacities[Int(day)] == if is_ahead { @plan.capacities[Int(day)] } else { 0 }
  }

  offer.as_of(today, self, @plan.capacities)
}
