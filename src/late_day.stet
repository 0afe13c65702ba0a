// What the growers of an entry are told when a hand-out gives it a day.
import locale
import time { TimeOfDay }
import ../share/draw { Draw }
import ../share/entry { Entry }
import ../share/history { Event }
import ../share/week { Week, Weekday }
import ../share/wording
import ./lineup { Lineup, Spot }

pub data LateDay { week: Week, entry: Entry, day: Weekday, arrival: TimeOfDay }

// What the hand-out at `event_at` in the history gave the grower. It's none once they've given that
// back, even if a later one has placed them again.
pub fn given(drawn: Draw, lineup: Lineup, event_at: Int, grower_id: Str) -> LateDay? {
  claim (result is not none)
    == (is_last_move(lineup, event_at, grower_id)
      and lineup.find(grower_id) is some(at)
      and lineup.spots[at].stretch is not none)
  claim if result is some(news) {
    lineup.find(grower_id) is some(at) and is_about(news, drawn, lineup.spots[at])
  }

  if lineup.last_move_at(grower_id) != event_at { return none }
  spot = lineup.spots[lineup.find(grower_id) else panic("only those in the jar are moved")]
  stretch = try spot.stretch
  LateDay { week: drawn.week, entry: spot.entry, day: stretch.day, arrival: stretch.arrival(drawn) }
}

pub fn LateDay.subject(self) -> Text { "You press on {wording.day(@week, @day)}" }

// `mailed` has the ids of the growers that it goes to.
pub fn LateDay.text(self, mailed: [Text], first_screen: Href) -> Text {
  has_partners = @entry.shares.size > 1
  lines: List<Text> = [
    "{@subject()}. This day is from the waiting list.",
    "",
    "Pick on: {wording.long_date(@week.picking_date(@day))}",
    "Be at the mill: {@day.label} at {locale.time(@arrival)}",
    "Bring up to: {wording.kilos(@entry.kilos())}{if has_partners { " between you" } else { "" }}",
    "",
    "To see your day, or to give it back: {first_screen}",
  ]

  closing = if has_partners { "\nThis message goes to {names(@entry, mailed)}.\n" } else { "" }
  "{lines.join("\n")}\n{closing}"
}

fn names(entry: Entry, mailed: [Text]) -> Text {
  shares = entry.shares.filter(share => mailed.has(share.grower_id))
  wording.names_in_mail(shares.map(share => share.name))
}

// ## What the claims mean

pub spec fn moves_grower(event: Event, grower_id: Str) -> Bool {
  match event.deed {
    :gave_back(move) => move.entry.has_grower(grower_id)
    :handed_out(hand_out) => hand_out.placed.any(move => move.entry.has_grower(grower_id))
  }
}

pub spec fn is_last_move(lineup: Lineup, event_at: Int, grower_id: Str) -> Bool {
  0 <= event_at < lineup.history.size
    and moves_grower(lineup.history[event_at], grower_id)
    and every later in event_at + 1..lineup.history.size {
      not moves_grower(lineup.history[later], grower_id)
    }
}

// It has the spot's entry, its day and the time at which its stretch starts.
pub spec fn is_about(news: LateDay, drawn: Draw, spot: Spot) -> Bool {
  spot.stretch is some(stretch)
    and news.week == drawn.week
    and news.entry == spot.entry
    and news.day == stretch.day
    and news.arrival == drawn.time_after(stretch.day, stretch.start)
}
