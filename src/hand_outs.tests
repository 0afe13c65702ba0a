// Handing free room to those who wait.
import test_tabs
import server/scenarios { wait }
import ../share/week { march }
import ./earning { olives_of }
import ./timetables { Cast, after_the_draw, card }
import ./waiting_list { list_seen_by, rank_spare }
import ./draws

with scenarios, test_tabs

pub fn hand_out(cast: Cast) -> Int { cast.manager.send(Server.waiting_list.hand_out(march(8))) }

fn would_place(cast: Cast) -> List<Int> {
  cast.manager.send(Server.waiting_list.prospects()).map(prospect => prospect.would_place)
}

pub const nobody_to_place = "A hand-out would place nobody now."

// The ticket's first case, which other scenes go on from.
pub fn place_cy_and_di(cast: Cast) {
  drawn = cast.gus.send(Server.draws.one(march(8)))
  rank_spare(cast.di, [:tuesday, :wednesday])
  rank_spare(cast.cy, [:tuesday])
  expect would_place(cast) == [2] and list_seen_by(cast.gus).size == 3

  expect hand_out(cast) == 2
  expect card(cast.gus, "Tuesday") == ["8:00 AM|cy|600 kg", "2:00 PM|Free until 6:00 PM|400 kg"]
  expect card(cast.gus, "Wednesday") == ["8:00 AM|di|480 kg", "5:30 PM|Free until 6:00 PM|20 kg"]
  expect list_seen_by(cast.gus) == ["ed flo:"]
  expect olives_of(cast.cy) == 2 and olives_of(cast.di) == 2
  expect cast.gus.send(Server.draws.one(march(8))) == drawn

  expect would_place(cast) == [0]
  expect hand_out(cast) fails e and e.message == nobody_to_place
  expect cast.gus.send(Server.timetables.one(march(8))).history.size == 1
}

test "a hand-out goes by the list, and not by who ranked first" {
  after_the_draw(cast => {
    place_cy_and_di(cast)
    expect rank_spare(cast.cy, [:monday]) fails e and e.message.starts_with("You have a day")
  })
}

test "partners are only placed on a day that both have ranked" {
  after_the_draw(cast => {
    place_cy_and_di(cast)
    rank_spare(cast.ed, [:monday, :tuesday])
    expect hand_out(cast) fails e and e.message == nobody_to_place
    rank_spare(cast.flo, [:tuesday])
    expect hand_out(cast) == 1
    expect card(cast.gus, "Tuesday") == ["8:00 AM|cy|600 kg", "2:00 PM|ed and flo|400 kg"]
  })
}

test "only a manager hands out, and only for a week that has been drawn" {
  after_the_draw(cast => {
    rank_spare(cast.cy, [:tuesday])
    expect cast.cy.send(Server.waiting_list.hand_out(march(8))) fails e and e.kind is :forbidden
    expect cast.manager.send(Server.waiting_list.hand_out(march(15))) fails e
      and e.kind is :not_found
    expect list_seen_by(cast.gus)[0] == "cy: Tue"
  })
}

test "a hand-out skips a day whose picking day has begun, and ends with the last day on offer" {
  after_the_draw(cast => {
    rank_spare(cast.cy, [:tuesday])
    rank_spare(cast.di, [:tuesday, :wednesday])
    wait(7 * 24h)
    expect hand_out(cast) == 1 and card(cast.gus, "Wednesday")[0] == "8:00 AM|di|480 kg"
    expect list_seen_by(cast.gus) == ["cy: Tue", "ed flo:"]
    wait(24h)
    expect would_place(cast).is_empty()
  })
}
