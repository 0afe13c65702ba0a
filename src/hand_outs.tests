// Handing free room to those who wait.
import test_tabs { css }
import server/scenarios { becomes_true, wait }
import ../share/week { march, week_of }
import ./draws
import ./harvests
import ./helpers/cast { after_the_draw, place_cy_and_di }
import ./helpers/drawn_week { hand_out, list_seen_by, nobody_to_place, rank_spare, would_place }
import ./helpers/entering { enter }
import ./helpers/screens { card, history_seen_by, replay_of, result_of }
import ./waiting_list
import ./weeks

with scenarios, test_tabs

test "a hand-out goes by the list, and not by who ranked first" {
  after_the_draw(cast => {
    place_cy_and_di(cast)
    expect rank_spare(cast.cy, [:monday]) fails e and e.message.starts_with("You have a day")
  })
}

test "partners are only placed on a day that both have ranked" {
  after_the_draw(cast => {
    place_cy_and_di(cast)
    rank_spare(cast.ed, [:monday, :tuesday])
    expect hand_out(cast.manager) fails e and e.message == nobody_to_place
    rank_spare(cast.flo, [:tuesday])
    expect hand_out(cast.manager) == 1
    expect card(cast.gus, "Tuesday") == ["8:00 AM|cy|600 kg", "2:00 PM|ed and flo|400 kg"]
  })
}

test "only a manager hands out, and only for a week that has been drawn" {
  after_the_draw(cast => {
    rank_spare(cast.cy, [:tuesday])
    expect hand_out(cast.cy) fails e and e.kind is :forbidden
    expect cast.manager.send(Server.waiting_list.hand_out(march(15))) fails e
      and e.kind is :not_found
    expect list_seen_by(cast.gus)[0] == "cy: Tue"
  })
}

test "a hand-out skips a day whose picking day has begun, and ends with the last day on offer" {
  after_the_draw(cast => {
    rank_spare(cast.cy, [:tuesday])
    rank_spare(cast.di, [:tuesday, :wednesday])
    wait(7 * 24h)
    expect hand_out(cast.manager) == 1 and card(cast.gus, "Wednesday")[0] == "8:00 AM|di|480 kg"
    expect list_seen_by(cast.gus) == ["cy: Tue", "ed flo:"]
    wait(24h)
    expect would_place(cast.manager).is_empty()
  })
}

const button = "Hand out free room: Week of March 8"

test "the manager's screen says how many would be placed, and every screen then shows the new days" {
  after_the_draw(cast => {
    (office, tab) = (cast.manager.open_tab("/mill"), cast.cy.open_tab("/"))
    expect office.is_visible("3 entries are waiting. A hand-out would place nobody.")
    expect office.is_disabled(button) and history_seen_by(cast.gus).is_empty()
    rank_spare(cast.di, [:tuesday, :wednesday])
    rank_spare(cast.cy, [:tuesday])
    expect becomes_true(
      15s,
      () => office.is_visible("3 entries are waiting. A hand-out would place 2 entries."),
    )

    office.click(button)
    expect office.is_visible("The hand-out placed 2 entries.") and office.is_disabled(button)
    expect becomes_true(
      15s,
      () => tab.is_visible("You press on Tuesday, Mar 9, from the waiting list"),
    )
    expect result_of(cast.cy)[1..] == [
      "Monday, Mar 8",
      "Tuesday at 8:00 AM",
      "600 kg",
      "The draw left you with 2 olives for your next draw.",
    ]
    expect replay_of(cast.cy).last() == "Waits, and gets an extra olive next time."
    tab.click("Draws")
    expect tab.texts(css("main li :is(p, span)"))
      == ["4 entries placed with 1,780 kg, and 1 waiting", "You: Tuesday, from the waiting list"]
    expect history_seen_by(cast.gus) == [
      "Mill manager handed out free room.",
      "cy got Tuesday, Mar 9.",
      "di got Wednesday, Mar 10.",
    ]
    tab.click("Timetable for Week of March 8")
    expect tab.has_text(css("section[aria-label='History'] time"), "Mar 1, 2027, 9:0")
  })
}

const reminder =
  "You've also entered the week that's open. If that's the same fruit, withdraw it there."

test "a late entry that has entered the open week stays in it, and is reminded to withdraw" {
  after_the_draw(cast => {
    cast.manager.send(Server.weeks.open(week_of(15)))
    for grower in [copy cast.ann, copy cast.cy, copy cast.di] { enter(grower, 480, [:monday]) }
    for grower in [copy cast.di, copy cast.ed, copy cast.flo] { rank_spare(grower, [:tuesday]) }
    cast.manager.open_tab("/mill").click(button)
    expect card(cast.gus, "Tuesday")[..2] == ["8:00 AM|di|480 kg", "12:45 PM|ed and flo|400 kg"]
    expect result_of(cast.flo)[2..5] == ["Tuesday at 12:45 PM", "200 kg", "ed"]

    expect cast.di.send(Server.harvests.mine())?.kilos == 480
    expect cast.di.open_tab("/").is_visible(reminder)
    for grower in [copy cast.ann, copy cast.cy, copy cast.ed, copy cast.flo] {
      expect not grower.open_tab("/").is_visible(reminder)
    }
  })
}

test "a late day is news until it has passed, and so is its reminder" {
  after_the_draw(cast => {
    cast.manager.send(Server.weeks.open(week_of(15)))
    enter(cast.di, 480, [:monday])
    rank_spare(cast.di, [:tuesday])
    _ = hand_out(cast.manager)
    wait(8 * 24h)
    expect cast.di.send(Server.draws.current()).map(it => it.mine?.may_be_same_fruit)
      == [some(true)]
    wait(24h)
    expect cast.di.send(Server.draws.current()).is_empty() and not result_of(cast.di).has(reminder)
  })
}
