// A draw that always comes out the same, for the scenes about what follows one.
import calls { Seen }
import server/scenarios { TestClient }
import ../../share/week { Plan, Week, march, usual_plan }
import ../draws
import ../main { play_in_known_order }
import ../timetables
import ../weeks
import ./accounts { signed_in }
import ./drawn_week { hand_out, list_seen_by, nobody_to_place, rank_spare, would_place }
import ./entering { entered, olives_of, team_up }
import ./screens { card }

pub data Cast {
  manager: TestClient,
  ann: TestClient,
  bo: TestClient,
  cy: TestClient,
  di: TestClient,
  ed: TestClient,
  flo: TestClient,
  gus: TestClient,
}

// Monday and Tuesday hold 1,000 kg and Wednesday 500, from 8:00 to 18:00. Everyone ranks Monday.
// Ann and Bo get it. Cy, Di and the partners Ed and Flo wait, in that order, and Gus is left out.
pub fn after_the_draw(scene: fn(Cast)) {
  play_in_known_order(() => {
    plan = Plan { ..usual_plan(), capacities: [1_000, 1_000, 500, 0, 0, 0, 0] }
    (manager, week) = (signed_in("manager"), Week { monday: march(8), plan })
    manager.send(Server.weeks.open(week))
    cast = Cast {
      manager,
      ann: entered("ann", 400),
      bo: entered("bo", 300),
      cy: entered("cy", 600),
      di: entered("di", 480),
      ed: entered("ed", 200),
      flo: entered("flo", 200),
      gus: entered("gus", 100),
    }

    team_up(cast.ed, cast.flo)
    manager.send(Server.draws.make(Seen.of(week)))
    scene(cast)
  })
}

// Cy gets Tuesday and Di Wednesday, both at 8:00. This checks that hand-out as it goes.
pub fn place_cy_and_di(cast: Cast) {
  drawn = cast.gus.send(Server.draws.one(march(8)))
  rank_spare(cast.di, [:tuesday, :wednesday])
  rank_spare(cast.cy, [:tuesday])
  expect would_place(cast.manager) == [2] and list_seen_by(cast.gus).size == 3

  expect hand_out(cast.manager) == 2
  expect card(cast.gus, "Tuesday") == ["8:00 AM|cy|600 kg", "2:00 PM|Free until 6:00 PM|400 kg"]
  expect card(cast.gus, "Wednesday") == ["8:00 AM|di|480 kg", "5:30 PM|Free until 6:00 PM|20 kg"]
  expect list_seen_by(cast.gus) == ["ed flo:"]
  expect olives_of(cast.cy) == 2 and olives_of(cast.di) == 2
  expect cast.gus.send(Server.draws.one(march(8))) == drawn

  expect would_place(cast.manager) == [0]
  expect hand_out(cast.manager) fails e and e.message == nobody_to_place
  expect cast.gus.send(Server.timetables.one(march(8))).history.size == 1
}

// Ed and Flo get Tuesday at 14:00, after Cy.
pub fn place_the_partners(cast: Cast) {
  place_cy_and_di(cast)
  rank_spare(cast.ed, [:monday, :tuesday])
  rank_spare(cast.flo, [:tuesday])
  _ = hand_out(cast.manager)
}

// Ed and Flo both rank Tuesday as a spare day.
pub fn rank_for_partners(cast: Cast) {
  for partner in [copy cast.ed, copy cast.flo] { rank_spare(partner, [:tuesday]) }
}
