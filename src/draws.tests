import calls { Edit }
import tasks
import server/scenarios { anonymous, kill, start, wait }
import ../share/olives { one_olive }
import ../share/week { Plan, Weekday, march, usual_plan, week_of }
import ./entries
import ./helpers/accounts { invited, joined, signed_in }
import ./helpers/entering {
  day_of, draw_week, enter, entered, entering, olives_of, open_usual_week, team_up, with_olives,
}
import ./helpers/states { put_harvest }
import ./main { play }
import ./weeks

with scenarios

test "a draw places partners as one, and leaves out a harvest that found none" {
  play(() => {
    manager = open_usual_week()
    (ann, bo) = (entered("ann", 200, [:monday, :tuesday]), entered("bo", 100, [:tuesday]))
    team_up(ann, bo)
    _ = (entered("cy", 1_000, [:monday]), entered("di", 299, [:wednesday]))

    drawn = draw_week(manager)
    expect ["ann", "bo", "cy", "di"].map(name => day_of(drawn, name))
      == [some(:tuesday), some(:tuesday), some(:monday), none]
    expect drawn.turns.size == 2 and drawn.left_out.map(entry => entry.kilos()) == [299]
    expect ann.send(Server.draws.one(march(8))) == drawn
    expect joined("mal").send(Server.draws.one(march(8))) fails e and e.kind is :forbidden
    expect anonymous().send(Server.draws.list()) fails e and e.kind is :signed_out
  })
}

test "misses add up from draw to draw, last through a week off, and end at a best possible day" {
  play(() => {
    (manager, ann, (bo, _)) = (signed_in("manager"), with_olives(3)[0], invited("bo"))
    expect olives_of(ann) == 3

    manager.send(Server.weeks.open(week_of(8)))
    enter(bo, 400, [:monday])
    _ = draw_week(manager, 8)

    manager.send(Server.weeks.open(week_of(29)))
    enter(ann, 400, [:monday])
    expect draw_week(manager, 29).turns[0].entry.olives() == 3 * one_olive
    expect ann.send(Server.entries.my_misses()) == 0
  })
}

test "a drawn week can't be redrawn, reopened, canceled or entered, even after a restart" {
  play(() => {
    (manager, ann) = (open_usual_week(), entered("ann", 400))
    drawn = draw_week(manager)
    kill()
    start([])

    too_late = "That week has already been drawn."
    expect draw_week(manager) fails e and e.message == too_late
    expect manager.send(Server.weeks.cancel(Seen.of(week_of(8)))) fails e and e.message == too_late
    expect ann.send(entering(500, [:monday])) fails e and e.message == too_late
    expect manager.send(Server.weeks.open(week_of(8))) fails e
      and e.message.contains("hasn't been drawn")
    expect manager.send(Server.draws.one(march(8))) == drawn
  })
}

test "only a manager draws, with the plan that she saw, and not from an empty jar" {
  play(() => {
    (manager, ann) = (open_usual_week(), entered("ann", 100))
    expect draw_week(manager) fails e
      and e.message == "The jar is empty, so there's nothing to draw."
    enter(ann, 400, [:monday])
    expect draw_week(ann) fails e and e.kind is :forbidden

    changed = Edit.of(usual_plan(), Plan { ..usual_plan(), notice: "Bring crates" })
    _ = manager.send(Server.weeks.change_plan(march(8), changed))
    expect draw_week(manager) fails e and e.code == "changed_elsewhere"
  })
}

test "a late draw doesn't give out a day whose picking day has begun" {
  play(() => {
    (manager, _) = (open_usual_week(), entered("ann", 400, [:monday, :tuesday]))
    if each(true, false) {
      wait(6 * 24h)
      expect day_of(draw_week(manager), "ann") == some(:tuesday)
    } else {
      wait(8 * 24h)
      expect draw_week(manager) fails e and e.message.contains("no pressing days left")
    }
  })
}

test "a day begins at the mill's midnight, and not at UTC's" {
  play(() => {
    // The draw is at 22:00 UTC on Saturday for a mill in the east, and 03:00 on Sunday in the west.
    (zone, hours, day) = each(("EEE-3", 13, Weekday.tuesday), ("WWW+5", 18, Weekday.monday))
    kill()
    start(["TZ={zone}"])
    (manager, _) = (open_usual_week(), entered("ann", 400, [:monday, :tuesday]))
    wait((5 * 24 + hours) * 1h)
    expect day_of(draw_week(manager), "ann") == day
  })
}

test "two managers who draw at once make one draw, and a last-second entry is in it or refused" {
  play(() => {
    simulate(only: [], () => {
      managers = [open_usual_week(), invited("second", :manager).0]
      (_, (bo, _)) = (entered("ann", 400), invited("bo"))
      statuses = tasks.map_index(3, i => match managers.get(i) {
        some(manager) => manager.post_call(Server.draws.make(Seen.of(week_of(8)))).status()
        none => bo.post_call(entering(400, [:tuesday])).status()
      })

      expect statuses[..2].count(status => status == 200) == 1
      drawn = bo.send(Server.draws.one(march(8)))
      expect (statuses[2] == 200) == (day_of(drawn, "bo") is not none)
    })
  })
}

test "a draw is saved whole and once, even if the server crashes or its disk fails" {
  play(() => {
    (manager, growers) = (open_usual_week(), [entered("ann", 600), entered("bo", 600)])
    same_call = manager.with_header("idempotency-key", "the-draw")
    _ = simulate(() => same_call.post_call(Server.draws.make(Seen.of(week_of(8)))))
    same_call.send(Server.draws.make(Seen.of(week_of(8))))

    expect manager.send(Server.draws.list()).map(it => (it.placed, it.waiting)) == [(1, 1)]
    expect growers.map(grower => grower.send(Server.entries.my_misses())).sorted() == [0, 1]
  })
}

test "a grower's result is news until their day has passed" {
  play(() => {
    (manager, ann) = (open_usual_week(), entered("ann", 400, [:tuesday]))
    _ = draw_week(manager)
    wait(8 * 24h)
    expect ann.send(Server.draws.current()).size == 1
    wait(24h)
    expect ann.send(Server.draws.current()).is_empty()
    expect manager.send(Server.draws.current()).size == 1
    wait(5 * 24h)
    expect manager.send(Server.draws.current()).is_empty()
  })
}

// Ann has one olive and Bo has three. The margin is over four standard deviations.
test "a draw goes by the olives that growers have earned, and not by who entered first" {
  var entered_week = State { open_week: week_of(8) }
  for id in ["ann", "bo"] { put_harvest(edit entered_week, id, 600) }
  entered_week.misses.put("bo", 2)

  var bo_won = 0
  for _ in 0..1_000 {
    var db = copy entered_week
    hold(edit db, week_of(8), march(1), Moment.epoch(), "Boss")
    if db.misses_of("bo") == 0 { bo_won += 1 }
  }

  expect 685 < bo_won < 815
}

test "the form for the next week starts from the last plan, without its notice" {
  play(() => {
    manager = signed_in("manager")
    week = Week { monday: march(8), plan: Plan { ..usual_plan(), notice: "Bring crates" } }
    manager.send(Server.weeks.open(week))
    _ = entered("ann", 400)
    manager.send(Server.draws.make(Seen.of(week)))

    calendar = manager.send(Server.weeks.calendar())
    expect calendar.suggestion == week_of(15) and not calendar.mondays.has(march(8))
  })
}
