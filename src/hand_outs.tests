// Handing free room to those who wait.
import test_tabs { css }
import server/scenarios { TestClient, becomes_true, wait }
import ../share/week { march, week_of }
import ./draws
import ./earning { replay_of, result_of }
import ./harvests
import ./helpers/entering { enter, olives_of }
import ./timetables { Cast, after_the_draw, card }
import ./waiting_list { list_seen_by, rank_spare }
import ./weeks

with scenarios, test_tabs

pub fn hand_out(cast: Cast) -> Int { cast.manager.send(Server.waiting_list.hand_out(march(8))) }

fn would_place(cast: Cast) -> List<Int> {
  cast.manager.send(Server.waiting_list.prospects()).map(prospect => prospect.would_place)
}

pub const nobody_to_place = "A hand-out would place nobody now."

// The ticket's first case, which other scenes go on from.
pub fn place_cy_and_di(cast: Cast) {
  drawn = cast.gus.send(Server.draws.one(march(8)))
  rank_spare(cast.di, [:tuesday, :wednesday])
  rank_spare(cast.cy, [:tuesday])
  expect would_place(cast) == [2] and list_seen_by(cast.gus).size == 3

  expect hand_out(cast) == 2
  expect card(cast.gus, "Tuesday") == ["8:00 AM|cy|600 kg", "2:00 PM|Free until 6:00 PM|400 kg"]
  expect card(cast.gus, "Wednesday") == ["8:00 AM|di|480 kg", "5:30 PM|Free until 6:00 PM|20 kg"]
  expect list_seen_by(cast.gus) == ["ed flo:"]
  expect olives_of(cast.cy) == 2 and olives_of(cast.di) == 2
  expect cast.gus.send(Server.draws.one(march(8))) == drawn

  expect would_place(cast) == [0]
  expect hand_out(cast) fails e and e.message == nobody_to_place
  expect cast.gus.send(Server.timetables.one(march(8))).history.size == 1
}

test "a hand-out goes by the list, and not by who ranked first" {
  after_the_draw(cast => {
    place_cy_and_di(cast)
    expect rank_spare(cast.cy, [:monday]) fails e and e.message.starts_with("You have a day")
  })
}

test "partners are only placed on a day that both have ranked" {
  after_the_draw(cast => {
    place_cy_and_di(cast)
    rank_spare(cast.ed, [:monday, :tuesday])
    expect hand_out(cast) fails e and e.message == nobody_to_place
    rank_spare(cast.flo, [:tuesday])
    expect hand_out(cast) == 1
    expect card(cast.gus, "Tuesday") == ["8:00 AM|cy|600 kg", "2:00 PM|ed and flo|400 kg"]
  })
}

test "only a manager hands out, and only for a week that has been drawn" {
  after_the_draw(cast => {
    rank_spare(cast.cy, [:tuesday])
    expect cast.cy.send(Server.waiting_list.hand_out(march(8))) fails e and e.kind is :forbidden
    expect cast.manager.send(Server.waiting_list.hand_out(march(15))) fails e
      and e.kind is :not_found
    expect list_seen_by(cast.gus)[0] == "cy: Tue"
  })
}

test "a hand-out skips a day whose picking day has begun, and ends with the last day on offer" {
  after_the_draw(cast => {
    rank_spare(cast.cy, [:tuesday])
    rank_spare(cast.di, [:tuesday, :wednesday])
    wait(7 * 24h)
    expect hand_out(cast) == 1 and card(cast.gus, "Wednesday")[0] == "8:00 AM|di|480 kg"
    expect list_seen_by(cast.gus) == ["cy: Tue", "ed flo:"]
    wait(24h)
    expect would_place(cast).is_empty()
  })
}

// The timetable's history, without its times.
pub fn history_seen_by(viewer: TestClient) -> List<Text> {
  tab = viewer.open_tab("/draws/2027-03-08?show=timetable")
  lines = tab.texts(css("section[aria-label='History'] :is(b, span)"))
  tab.close()
  lines
}

const button = "Hand out free room: Week of March 8"

test "the manager's screen says how many would be placed, and every screen then shows the new days" {
  after_the_draw(cast => {
    (office, tab) = (cast.manager.open_tab("/mill"), cast.cy.open_tab("/"))
    expect office.is_visible("3 entries are waiting. A hand-out would place nobody.")
    expect office.is_disabled(button) and history_seen_by(cast.gus).is_empty()
    rank_spare(cast.di, [:tuesday, :wednesday])
    rank_spare(cast.cy, [:tuesday])
    expect becomes_true(
      15s,
      () => office.is_visible("3 entries are waiting. A hand-out would place 2 entries."),
    )

    office.click(button)
    expect office.is_visible("The hand-out placed 2 entries.") and office.is_disabled(button)
    expect becomes_true(
      15s,
      () => tab.is_visible("You press on Tuesday, Mar 9, from the waiting list"),
    )
    expect result_of(cast.cy)[1..] == [
      "Monday, Mar 8",
      "Tuesday at 8:00 AM",
      "600 kg",
      "The draw left you with 2 olives for your next draw.",
    ]
    expect replay_of(cast.cy).last() == "Waits, and gets an extra olive next time."
    tab.click("Draws")
    expect tab.texts(css("main li :is(p, span)"))
      == ["4 entries placed with 1,780 kg, and 1 waiting", "You: Tuesday, from the waiting list"]
    expect history_seen_by(cast.gus) == [
      "Mill manager handed out free room.",
      "cy got Tuesday, Mar 9.",
      "di got Wednesday, Mar 10.",
    ]
    tab.click("Timetable for Week of March 8")
    expect tab.has_text(css("section[aria-label='History'] time"), "Mar 1, 2027, 9:0")
  })
}

const reminder =
  "You've also entered the week that's open. If that's the same fruit, withdraw it there."

test "a late entry that has entered the open week stays in it, and is reminded to withdraw" {
  after_the_draw(cast => {
    cast.manager.send(Server.weeks.open(week_of(15)))
    for grower in [copy cast.ann, copy cast.cy, copy cast.di] { enter(grower, 480, [:monday]) }
    for grower in [copy cast.di, copy cast.ed, copy cast.flo] { rank_spare(grower, [:tuesday]) }
    cast.manager.open_tab("/mill").click(button)
    expect card(cast.gus, "Tuesday")[..2] == ["8:00 AM|di|480 kg", "12:45 PM|ed and flo|400 kg"]
    expect result_of(cast.flo)[2..5] == ["Tuesday at 12:45 PM", "200 kg", "ed"]

    expect cast.di.send(Server.harvests.mine())?.kilos == 480
    expect cast.di.open_tab("/").is_visible(reminder)
    for grower in [copy cast.ann, copy cast.cy, copy cast.ed, copy cast.flo] {
      expect not grower.open_tab("/").is_visible(reminder)
    }
  })
}

test "a late day is news until it has passed, and so is its reminder" {
  after_the_draw(cast => {
    cast.manager.send(Server.weeks.open(week_of(15)))
    enter(cast.di, 480, [:monday])
    rank_spare(cast.di, [:tuesday])
    _ = hand_out(cast)
    wait(8 * 24h)
    expect cast.di.send(Server.draws.current()).map(it => it.may_be_same_fruit) == [true]
    wait(24h)
    expect cast.di.send(Server.draws.current()).is_empty() and not result_of(cast.di).has(reminder)
  })
}
