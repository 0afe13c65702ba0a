// Each test plays a scene twice, changing only Ann's ranking, and fails if an outsider is sent
// anything different. Unlike the proofs, they cover whole scenes, and find new routes by
// themselves.
import calls { ExportCall }
import server/scenarios { TestClient }
import server/two_worlds
import ../share/week { march, usual_plan, week_of }
import ./draws
import ./draws
import ./harvests
import ./helpers/accounts { disable, invited, signed_in }
import ./helpers/entering {
  agree_with, draw_week, enter, entered, entering, new_partners, open_usual_week, team_up,
}
import ./main { play }
import ./partners

with scenarios

fn play_with_open_week(scene: fn()) {
  play(() => {
    // One week has been drawn already.
    manager = signed_in("manager")
    manager.send(Server.weeks.open(week_of(15)))
    _ = entered("early", 400)
    manager.send(Server.draws.make(Seen.of(week_of(15))))

    _ = open_usual_week()
    scene()
  })
}

test "neither a grower nor the manager can tell how someone has ranked the days" {
  set_time_limit(5m)
  two_worlds.run(play_with_open_week, worlds => {
    ((ann, _), (bo, _)) = (invited("ann"), invited("bo"))
    enter(bo, 200, [:monday])
    _ = worlds.secretly_either(
      owner: ann,
      outsiders: [bo, signed_in("manager")],
      () => ann.post_call(entering(200, [:monday, :tuesday])),
      () => ann.post_call(entering(200, [:wednesday])),
    )

    // Asking to be her partner doesn't tell him whether they have a day in common.
    agree_with(bo, "ann")
    try_other_plans()
  })
}

test "a partner can't tell the order of someone's days, however he ranks his own" {
  set_time_limit(5m)
  two_worlds.run(play_with_open_week, worlds => {
    ((ann, _), (bo, _)) = (invited("ann"), invited("bo"))
    enter(bo, 200, [:monday])
    _ = worlds.secretly_either(
      owner: ann,
      outsiders: [bo, signed_in("manager")],
      () => ann.post_call(entering(200, [:monday, :tuesday, :wednesday])),
      () => ann.post_call(entering(200, [:wednesday, :monday, :tuesday])),
    )

    team_up(bo, ann)
    try_other_days(bo)
  })
}

test "someone who has left a batch can't tell how his old partner ranks her days now" {
  set_time_limit(5m)
  withdraws = each(false, true)
  two_worlds.run(play_with_open_week, worlds => {
    (ann, bo) = new_partners("ann", [:monday], "bo", [:monday])
    estimate = Estimate { kilos: 200, days: [:monday] }
    if withdraws {
      bo.send(Server.harvests.withdraw(march(8), Seen.of(estimate)))
    } else {
      bo.send(Server.partners.leave(march(8)))
    }

    _ = worlds.secretly_either(
      owner: ann,
      outsiders: [bo],
      () => ann.post_call(changing_days(estimate, [:monday, :tuesday])),
      () => ann.post_call(changing_days(estimate, [:wednesday])),
    )

    try_other_days(bo)
    agree_with(bo, "ann")
  })
}

test "the draw doesn't give away the ranking of a harvest that was removed" {
  set_time_limit(5m)
  two_worlds.run(play_with_open_week, worlds => {
    (manager, (ann, ann_id), bo) = (signed_in("manager"), invited("ann"), entered("bo", 400))
    _ = worlds.secretly_either(
      owner: ann,
      outsiders: [bo, manager],
      () => ann.post_call(entering(600, [:monday, :tuesday])),
      () => ann.post_call(entering(600, [:wednesday])),
    )

    expect ann.send(Server.harvests.mine())?.kilos == 600
    disable(manager, ann_id)
    expect draw_week(manager).removed.size == 1
  })
}

fn changing_days(saved: Estimate, days: Ranking) -> ExportCall<Estimate?> {
  Server.harvests.save(march(8), Edit.of(some(saved), some(Estimate { ..saved, days })))
}

// The manager leaves just one day open at a time, and tries to draw from a jar that's empty.
fn try_other_plans() {
  manager = signed_in("manager")
  for open in 0..3 {
    plan = Plan {
      ..usual_plan(),
      capacities: List.filled_by(7, day => if day == open { 300 } else { 0 }),
    }

    _ = manager.send(Server.weeks.change_plan(march(8), Edit.of(usual_plan(), plan)))
    drawing = Server.draws.make(Seen.of(Week { monday: march(8), plan }))
    expect manager.send(drawing) fails e and e.message.starts_with("The jar is empty")
    _ = manager.send(Server.weeks.change_plan(march(8), Edit.of(plan, usual_plan())))
  }
}

// The grower ranks each pair of days both ways, and looks at what their partners share each time.
fn try_other_days(grower: TestClient) {
  days: List<Weekday> = [:monday, :tuesday, :wednesday]
  for first in days {
    for second in days.filter(day => day != first) {
      enter(grower, 200, [first, second])
      _ = grower.send(Server.partners.mine())
    }
  }
}
