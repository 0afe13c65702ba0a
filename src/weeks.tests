import test_tabs { css }
import server/scenarios { anonymous }
import ../share/week { Plan, at_hour, march, usual_plan, week_of }
import ./helpers/accounts { invited, joined, signed_in }
import ./helpers/entering { open_usual_week }
import ./main { play }

with scenarios

test "growers see the open week, and nobody else does" {
  play(() => {
    (ann, _) = invited("ann")
    expect ann.send(Server.weeks.current()) is none
    _ = open_usual_week()
    expect ann.send(Server.weeks.current())?.week == week_of(8)
    expect joined("mal").send(Server.weeks.current()) fails e and e.kind is :forbidden
    expect anonymous().send(Server.weeks.current()) fails e and e.kind is :signed_out
  })
}

test "only a manager opens a week, and only one at a time" {
  play(() => {
    expect invited("ann").0.send(Server.weeks.open(week_of(8))) fails e and e.kind is :forbidden
    expect open_usual_week().send(Server.weeks.open(week_of(15))) fails e
      and e.message == "A week is already open. Draw it or cancel it first."
  })
}

test "a week that has passed, or is far off, can't be opened" {
  play(() => {
    monday = march(1).plus_days(each(-7, 56)) else panic("that's a date")
    expect signed_in("manager").send(Server.weeks.open(Week { monday, plan: usual_plan() })) fails e
      and e.message == "Choose one of the coming weeks that hasn't been drawn."
  })
}

test "a plan that the mill couldn't follow is refused" {
  play(() => {
    manager = signed_in("manager")
    for (plan, reason) in [
      (Plan { ..usual_plan(), closes: at_hour(8) }, "close after it opens"),
      (Plan { ..usual_plan(), capacities: [900, 0, 0, 0, 0, 0, 0] }, "one day after tomorrow"),
      (Plan { ..usual_plan(), smallest_batch: 601 }, "Wednesday can't hold"),
    ] {
      expect manager.send(Server.weeks.open(Week { monday: march(1), plan })) fails e
        and e.message.contains(reason)
    }
  })
}

test "a screen that's out of date can't change or cancel a different week" {
  play(() => {
    manager = open_usual_week()
    manager.send(Server.weeks.cancel(Seen.of(week_of(8))))
    manager.send(Server.weeks.open(week_of(15)))

    change = Edit.of(usual_plan(), Plan { ..usual_plan(), notice: "Bring crates" })
    expect manager.send(Server.weeks.change_plan(march(8), change)) fails e
      and e.message == "That week is no longer taking entries."
    expect manager.send(Server.weeks.cancel(Seen.of(week_of(8)))) fails _
    expect manager.send(Server.weeks.current())?.week == week_of(15)
  })
}

// ## Through the page

test "the manager opens a week, changes its plan and cancels it" with test_tabs {
  play(() => {
    manager = signed_in("manager")
    tab = manager.open_tab("/mill")
    expect tab.value("Week") == "2027-03-08"
    tab.type("Week", "2027-03-15")
    tab.type("Tuesday, Mar 16", "1500")
    expect tab.is_visible("12,300 kg in all")
    tab.click("Open entries")
    expect tab.texts(css("h1")) == ["Week of March 15"]

    tab.type("Sunday, Mar 21", "100")
    tab.click("Save the plan")
    expect tab.is_visible("Sunday can't hold even the smallest batch. To shut it, enter 0.")
    tab.type("Sunday, Mar 21", "400")
    tab.click("Save the plan")
    expect manager.send(Server.weeks.current())?.week.plan.capacities
      == some([2_400, 1_500, 2_400, 2_400, 2_400, 1_200, 400])

    tab.click("Cancel this week")
    tab.click("Cancel the week")
    expect tab.is_visible("Open entries")
  })
}
