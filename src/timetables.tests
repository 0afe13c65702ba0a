// The draw that the waiting list's scenes start from, and how they read its timetable.
import calls { Seen }
import test_tabs { css }
import server/scenarios { TestClient }
import ../share/week { Plan, Week, march, usual_plan }
import ./helpers/accounts { joined, signed_in }
import ./helpers/entering { entered, team_up }
import ./main { play_in_known_order }
import ./weeks

with scenarios, test_tabs

// These are the ticket's A to G.
pub data Cast {
  manager: TestClient,
  ann: TestClient,
  bo: TestClient,
  cy: TestClient,
  di: TestClient,
  ed: TestClient,
  flo: TestClient,
  gus: TestClient,
}

// Monday and Tuesday hold 1,000 kg and Wednesday 500, from 8:00 to 18:00. Everyone ranks Monday.
// Ann and Bo get it. Cy, Di and the partners Ed and Flo wait, in that order, and Gus is left out.
pub fn after_the_draw(scene: fn(Cast)) {
  play_in_known_order(() => {
    plan = Plan { ..usual_plan(), capacities: [1_000, 1_000, 500, 0, 0, 0, 0] }
    (manager, week) = (signed_in("manager"), Week { monday: march(8), plan })
    manager.send(Server.weeks.open(week))
    cast = Cast {
      manager,
      ann: entered("ann", 400),
      bo: entered("bo", 300),
      cy: entered("cy", 600),
      di: entered("di", 480),
      ed: entered("ed", 200),
      flo: entered("flo", 200),
      gus: entered("gus", 100),
    }

    team_up(cast.ed, cast.flo)
    manager.send(Server.draws.make(Seen.of(week)))
    scene(cast)
  })
}

// The lines on one of the timetable's cards, with a bar between each line's parts.
pub fn card(viewer: TestClient, label: Str) -> List<Text> {
  tab = viewer.open_tab("/draws/2027-03-08?show=timetable")
  line = "section[aria-label='{label}'] li"
  lines = List.filled_by(tab.count(css(line)), at => {
    tab.texts(css("{line}:nth-child({at + 1}) > *")).join("|").replace("\u{202f}", " ")
  })

  tab.close()
  lines
}

test "the timetable shows each day's free stretches, and who waits in the order of the draw" {
  after_the_draw(cast => {
    expect card(cast.gus, "Monday")
      == ["8:00 AM|ann|400 kg", "12:00 PM|bo|300 kg", "3:00 PM|Free until 6:00 PM|300 kg"]
    expect card(cast.gus, "Wednesday") == ["8:00 AM|Free until 6:00 PM|500 kg"]
    expect card(cast.gus, "Waiting list") == [
      "1st|cy|600 kg|No spare days",
      "2nd|di|480 kg|No spare days",
      "3rd|ed and flo|400 kg|No spare days",
    ]
    expect joined("mal").send(Server.timetables.one(march(8))) fails e and e.kind is :forbidden
  })
}
