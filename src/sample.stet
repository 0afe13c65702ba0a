// A made-up cooperative for trying the app, with two finished draws and a week that's open.
import calls
import time { Date }
import server/backend { Now, ServerZone, Staff }
import server/private_rows { Private }
import ../share/entry { Ranking }
import ../share/week { Kilos, Plan, Week }
import ./draws
import ./names { UserName }
import ./state { Harvest, State }
import ./weeks

// Sample growers have no accounts, and no account's id looks like theirs. They say yes to anyone
// who asks to be their partner.
pub fn is_sample(grower_id: Str) -> Bool { grower_id.starts_with("sample-") }

// A mill that's in use can't load the sample, whose entries would take real growers' room.
pub fn is_unused(db: State) -> Bool { db.open_week is none and db.draws.size() == 0 }

export query may_load(_: Staff, db: State) -> Bool { is_unused(db) }

export mutation load(_: Staff, edit db: State, now: Now, zone: ServerZone) {
  if not is_unused(db) {
    fail calls.invalid("The sample only goes in a mill that has no weeks yet.")
  }

  this_monday = zone.to_local(now).date.monday()
  for weeks_ago in [2, 1] {
    week = open_and_fill(edit db, days_after(this_monday, -7 * weeks_ago), turn: weeks_ago)
    friday_before = days_after(week.monday, -3)
    draws.hold(edit db, week, friday_before, friday_before.start_of_day() + 18h, "A sample manager")
  }

  _ = open_and_fill(edit db, days_after(this_monday, 7), turn: 0)
}

fn days_after(date: Date, days: Int) -> Date { date.plus_days(days) else panic("that's a date") }

// `turn` gives everyone different days each week.
fn open_and_fill(edit db: State, monday: Date, turn: Int = 0) -> Week {
  notice = "These growers are a sample. Enter your own olives beside theirs, and then try the draw."
  week = Week { monday, plan: Plan { ..weeks.first_plan, notice } }
  db.open_week = week

  for number, (name, kilos, partners) in growers {
    id = "sample-{number.zero_pad(2)}"
    ranking = rankings[((partners else number) + turn) % rankings.size]
    db.names.put(id, name)
    db.harvests.put(id, Harvest { kilos, batch: "sample-{partners else number}" })
    db.rankings.put(id, Private(id, ranking))
  }

  week
}

// Those who have the same number are partners.
const growers: List<(UserName, Kilos, Int?)> = [
  ("Amalia Ferro", 1_150, none),
  ("Beppe Lanza", 780, none),
  ("Carmen Ortega", 1_400, none),
  ("Dimitris Vlachos", 620, none),
  ("Elif Aydın", 950, none),
  ("Fratelli Russo", 1_800, none),
  ("Giulia Santoro", 540, none),
  ("Hassan Mansour", 1_050, none),
  ("Inês Carvalho", 460, none),
  ("Josep Puig", 860, none),
  ("Katerina Lambrou", 700, none),
  ("Luka Marić", 1_200, none),
  ("Maryam Haddad", 380, none),
  ("Nino Esposito", 900, none),
  ("Odile Roux", 180, 100),
  ("Paolo Greco", 210, 100),
  ("Rosa Medina", 120, 101),
  ("Samir Trabelsi", 150, 101),
  ("Teresa Bianchi", 90, 101),
  ("Ugo Pellegrini", 220, none),
  ("Vera Kovač", 70, none),
]

// Most people would like the start of the week.
const rankings: List<Ranking> = [
  [:monday, :tuesday, :wednesday],
  [:tuesday, :monday, :thursday, :friday],
  [:monday, :wednesday, :friday],
  [:wednesday, :tuesday, :thursday],
  [:monday, :tuesday, :friday, :thursday],
  [:tuesday, :wednesday, :friday],
  [:friday, :thursday, :monday],
]
