import calls
import test_tabs
import server/scenarios
import ../share/week { march }
import ./helpers/accounts { joined }
import ./helpers/cast { after_the_draw }
import ./helpers/screens { card }

with scenarios, test_tabs

test "the timetable shows each day's free stretches, and who waits in the order of the draw" {
  after_the_draw(cast => {
    expect card(cast.gus, "Monday")
      == ["8:00 AM|ann|400 kg", "12:00 PM|bo|300 kg", "3:00 PM|Free until 6:00 PM|300 kg"]
    expect card(cast.gus, "Wednesday") == ["8:00 AM|Free until 6:00 PM|500 kg"]
    expect card(cast.gus, "Waiting list") == [
      "1st|cy|600 kg|No spare days",
      "2nd|di|480 kg|No spare days",
      "3rd|ed and flo|400 kg|No spare days",
    ]
    expect joined("mal").send(Server.timetables.one(march(8))) fails e and e.kind is :forbidden
  })
}
