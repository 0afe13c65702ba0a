// How weights and dates are written, so that every screen says them alike.
import locale
import time { Date }
import ../../share/week { Week, Weekday }

pub fn kilos(amount: Int) -> Text { "{amount.with_commas()} kg" }

pub fn week(monday: Date) -> Text { "Week of {locale.month_name(monday.month)} {monday.day}" }

pub fn short_date(date: Date) -> Text { locale.date(date, :month_and_day) }

pub fn day(of_week: Week, weekday: Weekday) -> Text {
  "{weekday.label}, {short_date(of_week.date_of(weekday))}"
}
