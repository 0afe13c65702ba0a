// How a scene opens a week, enters it and draws it.
import calls { Edit, ExportCall, Seen }
import server/scenarios { TestClient }
import ../../share/draw { Draw }
import ../../share/entrant { Party }
import ../../share/entry { Ranking }
import ../../share/week { Kilos, Weekday, march, week_of }
import ../draws
import ../entries
import ../harvests { Estimate }
import ../partners
import ../weeks
import ./accounts { invited, name_of, signed_in }

// Opens the week of March 8, and returns the manager.
pub fn open_usual_week() -> TestClient {
  manager = signed_in("manager")
  manager.send(Server.weeks.open(week_of(8)))
  manager
}

// ## Harvests

// The call with which someone enters the week of March 8 for the first time.
pub fn entering(kilos: Kilos, days: Ranking) -> ExportCall<Estimate?> {
  Server.harvests.save(march(8), Edit.of(none, some(Estimate { kilos, days })))
}

// Enters or changes someone's harvest, in whichever week is open.
pub fn enter(grower: TestClient, kilos: Kilos, days: Ranking) {
  monday = grower.send(Server.weeks.current())?.week.monday else panic("no week is open")
  change = Edit.of(grower.send(Server.harvests.mine()), some(Estimate { kilos, days }))
  _ = grower.send(Server.harvests.save(monday, change))
}

// Returns a new grower, who has entered.
pub fn entered(name: Str, kilos: Int, days: List<Weekday> = [:monday]) -> TestClient {
  (grower, _) = invited(name)
  enter(grower, kilos, days)
  grower
}

// ## Partners

pub fn party_of(viewer: TestClient, name: Str) -> Party {
  parties = viewer.send(Server.entries.list())
  parties.first_where(party => party.growers.any(it => it.name == name)) else panic("not entered")
}

pub fn agreeing(grower: TestClient, name: Str) -> ExportCall<()> {
  monday = grower.send(Server.weeks.current())?.week.monday else panic("no week is open")
  Server.partners.agree(monday, Seen.of(party_of(grower, name)))
}

pub fn agree_with(grower: TestClient, name: Str) { grower.send(agreeing(grower, name)) }

// Each of the two says yes to the other.
pub fn team_up(one: TestClient, other: TestClient) {
  agree_with(one, name_of(other))
  agree_with(other, name_of(one))
}

// Returns two new growers, who have entered 200 kg each and teamed up.
pub fn new_partners(
  name: Str,
  days: Ranking,
  other_name: Str,
  other_days: Ranking,
) -> (TestClient, TestClient) {
  (one, other) = (entered(name, 200, days), entered(other_name, 200, other_days))
  team_up(one, other)
  (one, other)
}

// ## The draw, and its olives

// `day` is the date in March of the week's Monday. The week has to have the usual plan.
pub fn draw_week(manager: TestClient, day: Int = 8) -> Draw {
  lost = manager.send(Server.weeks.current())?.offer.lost_days() else []
  manager.send(Server.draws.make(Seen.of(week_of(day)), lost))
  manager.send(Server.draws.one(march(day)))
}

pub fn day_of(drawn: Draw, name: Str) -> Weekday? {
  try drawn.turns.first_where(turn => turn.entry.shares.any(share => share.name == name))?.day
}

pub fn olives_of(grower: TestClient) -> Int { grower.send(Server.entries.my_misses()) + 1 }

// Returns growers who have earned that many olives each, in draws for the weeks after March 8's.
// Only chance gives out an olive, so spare growers compete for Monday, and each winner drops out.
pub fn with_olives(olives: Int, count: Int = 1) -> List<TestClient> {
  manager = signed_in("manager")
  var growers = List.filled_by(count + olives - 1, number => invited("grower{number}").0)
  for round in 1..olives {
    manager.send(Server.weeks.open(week_of(8 + 7 * round)))
    for grower in growers { enter(grower, 600, [:monday]) }
    _ = draw_week(manager, 8 + 7 * round)
    growers.retain(grower => olives_of(grower) == round + 1)
  }

  expect growers.size == count
  growers
}
