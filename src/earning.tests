// Who earns an olive, and what they're told about it.
import calls { Edit, Seen }
import test_tabs { css }
import server/scenarios
import ../share/entry { Ranking }
import ../share/week { long_week, march }
import ./draws
import ./helpers/accounts { invited, name_of, signed_in }
import ./helpers/entering { day_of, enter, entered, new_partners, olives_of, team_up, with_olives }
import ./helpers/screens { replay_of, result_of }
import ./main { play }
import ./weeks

with scenarios, test_tabs

test "partners earn nothing by putting first a day that's too small for them" {
  play(() => {
    (manager, growers) = (signed_in("manager"), with_olives(3, count: 2))
    manager.send(Server.weeks.open(long_week()))
    for grower in growers { enter(grower, 200, [:saturday, :monday]) }
    team_up(growers[0], growers[1])
    manager.send(Server.draws.make(Seen.of(long_week())))

    expect growers.map(grower => olives_of(grower)) == [1, 1]
    expect result_of(growers[0]) == [
      "You press on Monday, Mar 8, your 2nd choice",
      "Sunday, Mar 7",
      "Monday at 8:00 AM",
      "200 kg",
      name_of(growers[1]),
      "Saturday could never have held your batch.",
      "That left you with 1 olive for your next draw.",
    ]
    expect replay_of(growers[1]) == [
      "1st choice, Saturday: could never have held their batch",
      "2nd choice, Monday: fits in the 2,400 kg left",
      "Presses on Monday, Mar 8, its best possible day, and has one olive next time.",
    ]
  })
}

test "of two entries with the same best possible day, only the one that misses it earns an olive" {
  play(() => {
    simulate(only: [], () => {
      var week = long_week()
      week.plan.capacities[0] = 400
      manager = signed_in("manager")
      manager.send(Server.weeks.open(week))
      days: Ranking = [:saturday, :monday, :tuesday]
      (ann, bo) = new_partners("ann", days, "bo", days)
      cy = entered("cy", 400, [:monday, :tuesday])
      manager.send(Server.draws.make(Seen.of(week)))

      drawn = manager.send(Server.draws.one(march(8)))
      expect drawn.turns.map(turn => turn.day) == [some(:monday), some(:tuesday)]
      expect [ann, bo, cy].map(grower => olives_of(grower))
        == if day_of(drawn, "cy") == some(:monday) { [2, 2, 1] } else { [1, 1, 2] }
    })
  })
}

test "a grower whose only day was shut keeps their olives, and isn't promised another" {
  play(() => {
    (manager, cy) = (signed_in("manager"), with_olives(2)[0])
    manager.send(Server.weeks.open(long_week()))
    enter(cy, 600, [:wednesday])
    var shut = long_week()
    shut.plan.capacities[2] = 0
    _ = manager.send(Server.weeks.change_plan(march(8), Edit.of(long_week().plan, shut.plan)))
    manager.send(Server.draws.make(Seen.of(shut)))

    expect olives_of(cy) == 2
    expect result_of(cy) == [
      "You're 1st on the waiting list",
      "None of your days had room for your fruit when your olive came out.",
      "Wednesday was never possible, since the mill was shut.",
      "That left you with 2 olives for your next draw.",
    ]
    expect replay_of(cy) == [
      "1st choice, Wednesday: was never possible, since the mill was shut",
      "Waits with the same olives, since none of its days was possible.",
    ]
  })
}

test "the first screen gives the rule" {
  play(() => {
    tab = invited("ann").0.open_tab("/")
    tab.click("How the draw works")
    expect tab.has_text(
      css("details"),
      "best possible day is the one that it would have taken had its olive come out first",
    )
  })
}
