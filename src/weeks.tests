import server/scenarios { TestClient, anonymous }
import ../share/week { Plan, at_hour, march, usual_plan, week_of }
import ./account { joined, signed_in }
import ./main { play }
import ./people { invited }

with scenarios

// Opens the week of March 8, and returns the manager.
pub fn open_usual_week() -> TestClient {
  manager = signed_in("manager")
  manager.send(Server.weeks.open(week_of(8)))
  manager
}

test "growers see the open week, and nobody else does" {
  play(() => {
    (ann, _) = invited("ann")
    expect ann.send(Server.weeks.current()) is none
    _ = open_usual_week()
    expect ann.send(Server.weeks.current())?.week == week_of(8)
    expect joined("mal").send(Server.weeks.current()) fails e and e.kind is :forbidden
    expect anonymous().send(Server.weeks.current()) fails e and e.kind is :signed_out
  })
}

test "only a manager opens a week, and only one at a time" {
  play(() => {
    expect invited("ann").0.send(Server.weeks.open(week_of(8))) fails e and e.kind is :forbidden
    expect open_usual_week().send(Server.weeks.open(week_of(15))) fails e
      and e.message == "A week is already open. Draw it or cancel it first."
  })
}

test "a week that has passed, or is far off, can't be opened" {
  play(() => {
    monday = march(1).plus_days(each(-7, 56)) else panic("that's a date")
    expect signed_in("manager").send(Server.weeks.open(Week { monday, plan: usual_plan() })) fails e
      and e.message == "Choose one of the coming weeks that hasn't been drawn."
  })
}

test "a plan that the mill couldn't follow is refused" {
  play(() => {
    manager = signed_in("manager")
    for (plan, reason) in [
      (Plan { ..usual_plan(), closes: at_hour(8) }, "close after it opens"),
      (Plan { ..usual_plan(), capacities: [900, 0, 0, 0, 0, 0, 0] }, "one day after today"),
      (Plan { ..usual_plan(), smallest_batch: 601 }, "Wednesday can't hold"),
    ] {
      expect manager.send(Server.weeks.open(Week { monday: march(1), plan })) fails e
        and e.message.contains(reason)
    }
  })
}
