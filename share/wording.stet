// How names, weights and dates are written, so that every screen and mail says them alike.
import locale
import time { Date }
import unicode
import ./entrant { Party }
import ./entry { Entry }
import ./offer { Obstacle }
import ./olives { one_olive }
import ./slot { Origin }
import ./week { Week, Weekday }

pub fn kilos(amount: Int) -> Text { "{amount.with_commas()} kg" }

pub fn olive_count(parts: Int) -> Text {
  locale.number(F64(parts) / F64(one_olive), max_decimals: 2)
}

pub fn olives(parts: Int) -> Text {
  if parts == one_olive { "1 olive" } else { "{olive_count(parts)} olives" }
}

const digits = ascii_set("0123456789")

pub fn chance(parts: Int, total: Int) -> Text {
  percent = locale.percent(F64(parts) / F64(total), max_decimals: 1)

  // This goes by the digits that are shown, since 7.96 is rounded to 8.
  whole = percent[..percent.bytes.skip(0, digits)].to_int()
  article = if whole is some(8 | 11 | 18 | 80..=89) { "an" } else { "a" }
  "{article} {percent} chance"
}

// A name as it's shown, which reads in its own direction and can't reorder the text around it. One
// that may run right to left goes between Unicode's marks for an isolate, which also work in a
// mail, a tooltip or a question. Its own marks and line breaks could end that early, so they go.
// That also keeps a name from adding a line that reads as the mill's.
pub fn name(typed: Str) -> Text {
  var shown = "", needs_isolate = false
  for c in typed.chars {
    match c {
      '\u{202a}'..='\u{202e}' | '\u{2066}'..='\u{2069}' => continue
      '\u{0}'..='\u{1f}' | '\u{85}' | '\u{2028}' | '\u{2029}' => shown.push(' ')
      else => shown.push_char(c)
    }

    if may_run_right_to_left(c) { needs_isolate = true }
  }

  if needs_isolate { "\u{2068}{shown}\u{2069}" } else { shown }
}

// These are the right-to-left mark, and the blocks that Unicode keeps for such scripts.
fn may_run_right_to_left(c: Char) -> Bool {
  c is '\u{200f}' | '\u{590}'..='\u{8ff}' | '\u{fb1d}'..='\u{fdff}' | '\u{fe70}'..='\u{fefe}'
    or c is '\u{10800}'..='\u{10fff}' | '\u{1e800}'..='\u{1efff}'
}

pub fn names(typed: [Text]) -> Text { locale.list(typed.map(one => name(one))) }

// A mail is plain text, so it needs two things that `name` leaves to a browser. Runs of spaces are
// closed up, and no control character is left, since some mailboxes refuse those.
pub fn names_in_mail(typed: [Text]) -> Text { names(typed.map(one => single_spaced(one))) }

fn single_spaced(typed: Str) -> Text {
  var plain = ""
  for c in typed.chars {
    plain.push_char(if "{c}".has_controls() { ' ' } else { c })
  }

  unicode.words(plain).join(" ")
}

pub fn party(entered: Party) -> Text { names(entered.growers.map(grower => grower.name)) }

pub fn entry(drawn: Entry) -> Text { names(drawn.shares.map(share => share.name)) }

pub fn week(monday: Date) -> Text { "Week of {locale.month_name(monday.month)} {monday.day}" }

pub fn long_date(date: Date) -> Text {
  "{Weekday.all[date.weekday() - 1].label}, {locale.date(date, :month_and_day)}"
}

pub fn day(of_week: Week, weekday: Weekday) -> Text { long_date(of_week.date_of(weekday)) }

pub fn days(ranking: [Weekday]) -> Text { ranking.map(weekday => weekday.label[..3]).join(", ") }

pub fn any_of(weekdays: [Weekday]) -> Text {
  locale.list(weekdays.map(weekday => Text(weekday.label)), :disjunction)
}

// This follows a day's name. `whose` is "your" or "their".
pub fn never_possible(obstacle: Obstacle, whose: Str) -> Text {
  match obstacle {
    :shut => "was never possible, since the mill was shut"
    :too_late => "was never possible, since the draw came too late to pick for it"
    :too_small => "could never have held {whose} batch"
  }
}

pub fn how_got(origin: Origin) -> Text {
  match origin {
    :draw(choice) => "{ordinal(choice)} choice"
    :waiting_list => "from the waiting list"
  }
}

pub fn ordinal(number: Int) -> Text {
  suffix = match number % 10 {
    _ if 11 <= number % 100 <= 13 => "th"
    1 => "st"
    2 => "nd"
    3 => "rd"
    else => "th"
  }

  "{number}{suffix}"
}

expect [1, 2, 3, 4, 11, 13, 21, 112].map(ordinal).join(" ")
  == "1st 2nd 3rd 4th 11th 13th 21st 112th"
