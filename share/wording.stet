// How weights and dates are written, so that every screen and mail says them alike.
import locale
import time { Date }
import ./draw { Obstacle, Slot }
import ./entrant { Party }
import ./entry { Entry }
import ./olives { one_olive }
import ./week { Week, Weekday }

pub fn kilos(amount: Int) -> Text { "{amount.with_commas()} kg" }

pub fn olive_count(parts: Int) -> Text {
  locale.number(F64(parts) / F64(one_olive), max_decimals: 2)
}

pub fn olives(parts: Int) -> Text {
  if parts == one_olive { "1 olive" } else { "{olive_count(parts)} olives" }
}

const digits = ascii_set("0123456789")

pub fn chance(parts: Int, total: Int) -> Text {
  percent = locale.percent(F64(parts) / F64(total), max_decimals: 1)

  // This goes by the digits that are shown, since 7.96 is rounded to 8.
  whole = percent[..percent.bytes.skip(0, digits)].to_int()
  article = if whole is some(8 | 11 | 18 | 80..=89) { "an" } else { "a" }
  "{article} {percent} chance"
}

pub fn party(entered: Party) -> Text { locale.list(entered.growers.map(grower => grower.name)) }

pub fn entry(drawn: Entry) -> Text { locale.list(drawn.shares.map(share => share.name)) }

pub fn week(monday: Date) -> Text { "Week of {locale.month_name(monday.month)} {monday.day}" }

pub fn long_date(date: Date) -> Text {
  "{Weekday.all[date.weekday() - 1].label}, {locale.date(date, :month_and_day)}"
}

pub fn day(of_week: Week, weekday: Weekday) -> Text { long_date(of_week.date_of(weekday)) }

pub fn days(ranking: [Weekday]) -> Text { ranking.map(weekday => weekday.label[..3]).join(", ") }

pub fn any_of(weekdays: [Weekday]) -> Text {
  locale.list(weekdays.map(weekday => Text(weekday.label)), :disjunction)
}

// This follows a day's name. `whose` is "your" or "their".
pub fn never_possible(obstacle: Obstacle, whose: Str) -> Text {
  match obstacle {
    :shut => "was never possible, since the mill was shut"
    :too_late => "was never possible, since the draw came too late to pick for it"
    :too_small => "could never have held {whose} batch"
  }
}

pub fn how_got(slot: Slot) -> Text {
  choice = slot.choice else return "from the waiting list"
  "{ordinal(choice)} choice"
}

pub fn ordinal(number: Int) -> Text {
  suffix = match number % 10 {
    _ if 11 <= number % 100 <= 13 => "th"
    1 => "st"
    2 => "nd"
    3 => "rd"
    else => "th"
  }

  "{number}{suffix}"
}

expect [1, 2, 3, 4, 11, 13, 21, 112].map(ordinal).join(" ")
  == "1st 2nd 3rd 4th 11th 13th 21st 112th"
