// What happens as the week draws near, and its days stop being on offer.
import calls
import test_tabs { BrowserTab, css }
import server/scenarios { TestClient, wait }
import ../share/week { long_week, march }
import ./draws
import ./helpers/accounts { invited, signed_in }
import ./helpers/entering { day_of, entered, entering, olives_of }
import ./helpers/screens { replay_of, result_of }
import ./main { play }
import ./weeks

with scenarios, test_tabs

// Cy enters on March 1. Returns him, and the manager's screen at 23:50 on Saturday, March 6.
fn on_the_last_evening() -> (TestClient, BrowserTab) {
  manager = signed_in("manager")
  manager.send(Server.weeks.open(long_week()))
  cy = entered("cy", 600, [:monday, :tuesday])
  wait(5 * 24h + 14h + 50m)
  (cy, manager.open_tab("/mill"))
}

const last_date = "Saturday, Mar 6 is the last date for giving out every pressing day."
const monday_is_lost = "It's too late to pick for Monday, so this draw won't give that out."

test "a draw late on the last date gives out every day" {
  play(() => {
    (cy, office) = on_the_last_evening()
    expect office.is_visible(last_date)
    office.click("Close entries and draw")
    expect not office.has_text(css("dialog"), "too late")
    office.click("Draw now")
    expect result_of(cy)[..3]
      == ["You press on Monday, Mar 8, your 1st choice", "Sunday, Mar 7", "Monday at 8:00 AM"]
  })
}

test "once its picking day has begun, a day can't be ranked or drawn, and costs no olive" {
  play(() => {
    (cy, office) = on_the_last_evening()
    wait(20m)
    (ann, _) = invited("ann")
    expect ann.send(entering(400, [:monday])) fails e
      and e.message == "Monday isn't on offer, so take it off your list."
    tab = ann.open_tab("/")
    expect tab.is_visible("Add Tuesday") and not tab.is_visible("Add Monday")

    office.click("Close entries and draw")
    office.click("Draw now")
    expect olives_of(cy) == 1
    expect result_of(cy) == [
      "You press on Tuesday, Mar 9, your 2nd choice",
      "Monday, Mar 8",
      "Tuesday at 8:00 AM",
      "600 kg",
      "Monday was never possible, since the draw came too late to pick for it.",
      "That left you with 1 olive for your next draw.",
    ]
    expect replay_of(cy)[0]
      == "1st choice, Monday: was never possible, since the draw came too late to pick for it"
  })
}

test "the confirmation names a lost day, even on a screen that was opened before midnight" {
  play(() => {
    (_, office) = on_the_last_evening()
    wait(20m)
    if each(true, false) { office.reload() }
    office.click("Close entries and draw")
    expect office.has_text(css("dialog"), monday_is_lost)
  })
}

test "after the last date, the manager is told of every day that's lost" {
  play(() => {
    manager = signed_in("manager")
    manager.send(Server.weeks.open(long_week()))
    _ = entered("cy", 600, [:friday])
    wait(7 * 24h)
    office = manager.open_tab("/mill")
    expect office.is_visible(last_date.replace(" is ", " was "))
    office.click("Close entries and draw")
    expect office.has_text(
      css("dialog"),
      "pick for Monday or Tuesday, so this draw won't give those",
    )
  })
}

test "a day that's lost while the manager is being asked stops the draw, until she's told" {
  play(() => {
    (cy, office) = on_the_last_evening()
    office.click("Close entries and draw")
    wait(20m)
    office.click("Draw now")
    expect cy.send(Server.draws.list()).is_empty()
    expect office.has_text(
      css("body"),
      "It's now too late to pick for Monday, so nothing was drawn.",
    )

    office.click("Close entries and draw")
    expect office.has_text(css("dialog"), monday_is_lost)
    office.click("Draw now")
    expect day_of(cy.send(Server.draws.one(march(8))), "cy") == some(:tuesday)
  })
}

test "a week can't be planned around a day whose picking day has begun" {
  play(() => {
    var week = long_week()
    week.plan.capacities = [2_400, 0, 0, 0, 0, 0, 0]
    wait(6 * 24h)
    manager = signed_in("manager")
    expect manager.send(Server.weeks.open(week)) fails e
      and e.message == "The mill has to press on at least one day after tomorrow."
    expect manager.send(Server.weeks.calendar()).suggestion?.monday == march(15)
  })
}

test "a week can be opened until its Sunday's picking day begins" {
  play(() => {
    (days, first_monday) = each((4, 1), (5, 8))
    wait(days * 24h)
    expect signed_in("manager").send(Server.weeks.calendar()).mondays[0] == march(first_monday)
  })
}
