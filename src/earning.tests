// Who earns an olive, and what they're told about it.
import calls { Edit, Seen }
import test_tabs { css }
import server/scenarios { TestClient }
import ../share/entry { Ranking }
import ../share/week { long_week, march, week_of }
import ./draw_screens { texts_in }
import ./draws { day_of, draw_week }
import ./entries
import ./harvests { enter }
import ./helpers/accounts { invited, name_of, signed_in }
import ./main { play }
import ./partners { agree_with, entered }
import ./weeks

with scenarios, test_tabs

pub fn olives_of(grower: TestClient) -> Int { grower.send(Server.entries.my_misses()) + 1 }

// Returns growers who have earned that many olives each, in draws for the weeks after March 8's.
// Only chance gives out an olive, so spare growers compete for Monday, and each winner drops out.
pub fn with_olives(olives: Int, count: Int = 1) -> List<TestClient> {
  manager = signed_in("manager")
  var growers = List.filled_by(count + olives - 1, number => invited("grower{number}").0)
  for round in 1..olives {
    manager.send(Server.weeks.open(week_of(8 + 7 * round)))
    for grower in growers { enter(grower, 600, [:monday]) }
    _ = draw_week(manager, 8 + 7 * round)
    growers.retain(grower => olives_of(grower) == round + 1)
  }

  expect growers.size == count
  growers
}

fn enter_together(one: TestClient, other: TestClient, days: Ranking) {
  for grower in [copy one, copy other] { enter(grower, 200, days) }
  agree_with(one, name_of(other))
  agree_with(other, name_of(one))
}

// What the draw for the week of March 8 tells a grower.
pub fn result_of(grower: TestClient) -> List<Text> {
  tab = grower.open_tab("/draws/2027-03-08?show=timetable")
  texts_in(tab, "Your result", "h2, p, dd").split('|').list()[1..].map(line => Text(line))
}

// What its replay says about their choices.
pub fn replay_of(grower: TestClient) -> List<Text> {
  tab = grower.open_tab("/draws/2027-03-08")
  tab.click("Go to my olive")
  tab.texts(css(".story :is(ol li, .verdict)"))
}

test "partners earn nothing by putting first a day that's too small for them" {
  play(() => {
    (manager, growers) = (signed_in("manager"), with_olives(3, count: 2))
    manager.send(Server.weeks.open(long_week()))
    enter_together(growers[0], growers[1], [:saturday, :monday])
    manager.send(Server.draws.make(Seen.of(long_week())))

    expect growers.map(grower => olives_of(grower)) == [1, 1]
    expect result_of(growers[0]) == [
      "You press on Monday, Mar 8, your 2nd choice",
      "Sunday, Mar 7",
      "Monday at 8:00 AM",
      "200 kg",
      name_of(growers[1]),
      "Saturday could never have held your batch.",
      "That left you with 1 olive for your next draw.",
    ]
    expect replay_of(growers[1]) == [
      "1st choice, Saturday: could never have held their batch",
      "2nd choice, Monday: fits in the 2,400 kg left",
      "Presses on Monday, Mar 8, its best possible day, and has one olive next time.",
    ]
  })
}

test "of two entries with the same best possible day, only the one that misses it earns an olive" {
  play(() => {
    simulate(only: [], () => {
      var week = long_week()
      week.plan.capacities[0] = 400
      (manager, ann, bo) = (signed_in("manager"), invited("ann").0, invited("bo").0)
      manager.send(Server.weeks.open(week))
      enter_together(ann, bo, [:saturday, :monday, :tuesday])
      cy = entered("cy", 400, [:monday, :tuesday])
      manager.send(Server.draws.make(Seen.of(week)))

      drawn = manager.send(Server.draws.one(march(8)))
      expect drawn.turns.map(turn => turn.day) == [some(:monday), some(:tuesday)]
      expect [ann, bo, cy].map(grower => olives_of(grower))
        == if day_of(drawn, "cy") == some(:monday) { [2, 2, 1] } else { [1, 1, 2] }
    })
  })
}

test "a grower whose only day was shut keeps their olives, and isn't promised another" {
  play(() => {
    (manager, cy) = (signed_in("manager"), with_olives(2)[0])
    manager.send(Server.weeks.open(long_week()))
    enter(cy, 600, [:wednesday])
    var shut = long_week()
    shut.plan.capacities[2] = 0
    _ = manager.send(Server.weeks.change_plan(march(8), Edit.of(long_week().plan, shut.plan)))
    manager.send(Server.draws.make(Seen.of(shut)))

    expect olives_of(cy) == 2
    expect result_of(cy) == [
      "You're 1st on the waiting list",
      "None of your days had room for your fruit when your olive came out.",
      "Wednesday was never possible, since the mill was shut.",
      "That left you with 2 olives for your next draw.",
    ]
    expect replay_of(cy) == [
      "1st choice, Wednesday: was never possible, since the mill was shut",
      "Waits with the same olives, since none of its days was possible.",
    ]
  })
}

test "the first screen gives the rule" {
  play(() => {
    tab = invited("ann").0.open_tab("/")
    tab.click("How the draw works")
    expect tab.has_text(
      css("details"),
      "best possible day is the one that it would have taken had its olive come out first",
    )
  })
}
