// What the page shows of a draw. The order is random, so each test reads it from the record, and
// works out the rest by hand.
import calls { Edit, Seen }
import test_tabs { css }
import server/scenarios { TestClient, becomes_true, wait }
import ../share/week { Plan, Week, Weekday, march, usual_plan, week_of }
import ./draws
import ./helpers/accounts { name_of }
import ./helpers/entering { day_of, draw_week, enter, entered, open_usual_week, team_up }
import ./helpers/screens { texts_in }
import ./main { play }
import ./weeks

with scenarios, test_tabs

// Ann and Bo both want only Monday, which has room for one of them. Returns the winner and the
// loser.
fn rivals_after_draw(manager: TestClient) -> (TestClient, TestClient) {
  (ann, bo) = (entered("ann", 600), entered("bo", 600))
  if day_of(draw_week(manager), "ann") is none { (bo, ann) } else { (ann, bo) }
}

test "the manager draws, and a partner's open page says when to pick" {
  play(() => {
    office = open_usual_week().open_tab("/mill")
    expect office.is_disabled("Close entries and draw")
    (ann, bo) = (entered("ann", 200, [:tuesday]), entered("bo", 150, [:monday, :tuesday]))
    team_up(ann, bo)
    (tab, cy) = (ann.open_tab("/"), entered("cy", 50))

    expect becomes_true(
      15s,
      () => office.is_visible("Short of a batch, and left out if you draw now: cy."),
    )
    expect office.is_visible("1 entry is ready")
    office.click("Close entries and draw")
    office.click("Draw now")
    expect office.address().starts_with("/draws/2027-03-08")

    expect becomes_true(15s, () => tab.is_visible("You press on Tuesday, Mar 9, your 1st choice"))
    expect texts_in(tab, "Your result", "dd") == "Monday, Mar 8|Tuesday at 8:00 AM|200 kg|bo"
    expect cy.open_tab("/").is_visible("You had too little for a batch, so you weren't in the jar.")
  })
}

test "the manager can't draw until she has saved or discarded her change to the plan" {
  play(() => {
    (manager, _) = (open_usual_week(), entered("ann", 900, [:monday, :tuesday]))
    office = manager.open_tab("/mill")
    office.type("Monday, Mar 8", "400")
    expect office.is_disabled("Close entries and draw")
    expect office.is_visible("Save or discard your changes to the plan before you draw.")

    (button, day) = each(("Save the plan", Weekday.tuesday), ("Discard changes", Weekday.monday))
    office.click(button)
    office.click("Close entries and draw")
    office.click("Draw now")
    expect day_of(manager.send(Server.draws.one(march(8))), "ann") == day
  })
}

// The mill can't follow the plan after `too_small`, so saving that one is refused.
table PlanChange | field: Str          | text: Str {
  smaller        | "Monday, Mar 8"     | "400"
  as_it_was      | "Monday, Mar 8"     | "1000"
  too_small      | "Tuesday, Mar 9"    | "100"
  unreadable     | "Wednesday, Mar 10" | "none"
  earlier        | "Mill closes"       | "13:00"
  notice         | "Notice to growers" | "Bring crates"
}

type PlanStep = change(PlanChange) | save | discard | reload
type PlanSteps = List<PlanStep> where it.size <= 5

test "a draw goes ahead just when the manager's screen shows the plan that it will follow" (
  steps: PlanSteps,
  is_still_saving: Bool,
) {
  set_time_limit(5m)
  play(() => {
    (manager, _) = (open_usual_week(), entered("ann", 400))
    office = manager.open_tab("/mill")
    for step in steps {
      match step {
        :change(change) => office.type(change.field, change.text)
        :save => office.click("Save the plan")
        :discard => if office.is_visible("Discard changes") { office.click("Discard changes") }
        :reload => office.reload()
      }
    }

    // This comes last, since a form can't be typed in while it's being sent.
    if is_still_saving {
      office.set_network(:late_request(20s))
      office.click("Save the plan")
      office.set_network(:ok)
    }

    shown = PlanChange.all.map(change => office.value(change.field))
    saved = manager.send(Server.weeks.current())?.week.plan else panic("the week is open")
    may_draw = not office.is_disabled("Close entries and draw")
    expect may_draw == (shown == as_typed(saved))
    if may_draw {
      office.click("Close entries and draw")
      office.click("Draw now")
    }

    wait(2m)  // The page sends a draw after any save that's still on its way.
    followed = manager.send(Server.draws.list()).first().map(drawn => as_typed(drawn.week.plan))
    expect followed == if may_draw { some(shown) } else { none }
  })
}

// What each PlanChange's field holds for this plan.
fn as_typed(plan: Plan) -> List<Text> {
  PlanChange.all.map(change => match change {
    :smaller | :as_it_was => "{plan.capacities[0]}"
    :too_small => "{plan.capacities[1]}"
    :unreadable => "{plan.capacities[2]}"
    :earlier => "{plan.closes.hour}:00"
    :notice => "{plan.notice}"
  })
}

test "a grower who misses out is told so, and has two olives in the next jar" {
  play(() => {
    manager = open_usual_week()
    (winner, loser) = rivals_after_draw(manager)
    manager.send(Server.weeks.open(week_of(15)))
    for grower in [copy winner, copy loser] { enter(grower, 400, [:monday]) }

    tab = loser.open_tab("/")
    expect tab.is_visible("You're 1st on the waiting list")
    expect tab.is_visible("That left you with 2 olives for your next draw.")
    expect tab.is_visible("You have 2 olives, in purple: a 66.7% chance of coming out first.")
    expect tab.count(css(".fruit")) == 3 and tab.count(css(".fruit.mine")) == 2

    tab.click("Draws")
    expect tab.texts(css("main li :is(h2, p, span)")) == [
      "Week of March 8, 2027",
      "1 entry placed with 600 kg, and 1 waiting",
      "You're on the waiting list",
    ]
    tab.click("Timetable for Week of March 8")
    expect tab.is_visible("Waiting list")
    expect winner.open_tab("/draws").is_visible("You: Monday, 1st choice")
  })
}

test "the timetable gives each day's load and arrivals" {
  play(() => {
    manager = open_usual_week()
    _ = (
      entered("ann", 400),
      entered("bo", 400),
      entered("cy", 500, [:wednesday]),
      entered("di", 9),
    )
    mondays = draw_week(manager).turns.filter(turn => turn.day == some(:monday))
    names = mondays.map(turn => turn.entry.shares[0].name)

    tab = manager.open_tab("/draws/2027-03-08")
    tab.click("Timetable")
    parts = "small, time, span, p"
    expect texts_in(tab, "Monday", parts)
      == "800 of 1,000 kg|8:00 AM|{names[0]}|400 kg|12:00 PM|{names[1]}|400 kg|4:00 PM|Free until 6:00 PM|200 kg"
    expect texts_in(tab, "Tuesday", parts)
      == "0 of 1,000 kg|8:00 AM|Free until 6:00 PM|1,000 kg|Nobody presses."
    expect texts_in(tab, "Wednesday", parts)
      == "500 of 600 kg|8:00 AM|cy|500 kg|4:15 PM|Free until 6:00 PM|100 kg"
    expect texts_in(tab, "Too little for a batch", parts) == "di|9 kg"
    expect tab.count(css(".timetable section")) == 4

    tab.visit("/draws/2027-03-15")
    expect tab.is_visible("That week hasn't been drawn.")
  })
}

const story = ".story :is(h2, p, li)"

test "the replay explains each olive in turn, and fills the days as it goes" {
  play(() => {
    manager = open_usual_week()
    (_, loser) = rivals_after_draw(manager)

    // The loser has two olives now, and everyone wants a Monday that only one of them can have.
    manager.send(Server.weeks.open(week_of(15)))
    enter(loser, 700, [:monday, :tuesday])
    _ = entered("cy", 700, [:monday, :tuesday])
    names = draw_week(manager, 15).turns.map(turn => turn.entry.shares[0].name)
    is_cy_first = names[0] == "cy"

    tab = loser.open_tab("/draws/2027-03-15")
    expect tab.is_visible("3 olives for 2 entries") and tab.count(css(".inside")) == 3
    tab.click("Next olive")
    expect tab.texts(css(story)) == [
      "Olive 1 of 2",
      "{names[0]}, 700 kg",
      if is_cy_first {
        "Had 1 of the 3 olives left, a 33.3% chance."
      } else {
        "Had 2 of the 3 olives left, a 66.7% chance."
      },
      "1st choice, Monday: fits in the 1,000 kg left",
      "Presses on Monday, Mar 15.",
    ]
    expect tab.count(css(".inside")) == if is_cy_first { 2 } else { 1 }
    expect tab.texts(css(".day small")) == ["300 kg left", "1,000 kg left", "600 kg left"]
    expect tab.attribute(css(".batch"), "style")?.contains("width: 70%") == true

    tab.click("Next olive")
    expect tab.texts(css(story))[2..] == [
      "The last entry in the jar, with {if is_cy_first { "2 olives" } else { "1 olive" }}.",
      "1st choice, Monday: only 300 kg left",
      "2nd choice, Tuesday: fits in the 1,000 kg left",
      "Presses on Tuesday, Mar 16, and gets an extra olive next time.",
    ]
    expect tab.texts(css(".batch")) == names and tab.is_disabled("Next olive")

    tab.type("Olives drawn", "0")
    tab.click("Go to my olive")
    expect tab.is_visible(if is_cy_first { "Olive 2 of 2" } else { "Olive 1 of 2" })

    tab.click("Order of the draw")
    olives = if is_cy_first { [1, 2] } else { [2, 1] }
    expect tab.texts(css("tbody td")).join("|")
      == [
        "{names[0]}|1st|700|{olives[0]}|Mon, Tue|Monday, 1st choice",
        "{names[1]}|2nd|700|{olives[1]}|Mon, Tue|Tuesday, 2nd choice",
      ].join("|")
  })
}

test "one olive in twelve is an 8.3% chance, in the jar and in the replay" {
  play(() => {
    manager = open_usual_week()
    tab = List.filled_by(12, number => entered("grower{number}", 300))[0].open_tab("/")
    expect tab.is_visible("You have 1 olive, in purple: an 8.3% chance of coming out first.")

    _ = draw_week(manager)
    tab.visit("/draws/2027-03-08")
    tab.click("Next olive")
    expect tab.is_visible("Had 1 of the 12 olives left, an 8.3% chance.")
  })
}

test "the replay plays by itself, pauses, and stops at the end" {
  play(() => {
    (_, loser) = rivals_after_draw(open_usual_week())
    tab = loser.open_tab("/")
    tab.click("Watch the draw")
    wait(1s)
    tab.click("Pause")
    wait(10s)
    expect tab.is_visible("Olive 1 of 2")

    tab.click("Play")
    wait(10s)
    expect tab.is_visible("Waits, and gets an extra olive next time.")
      and tab.is_visible("Play again")
    expect tab.texts(css(".waiting span")) == [name_of(loser)]
  })
}

test "partners have their average, and the replay shows where it came from" {
  play(() => {
    manager = open_usual_week()
    (_, loser) = rivals_after_draw(manager)
    name = name_of(loser)
    manager.send(Server.weeks.open(week_of(15)))
    enter(loser, 200, [:monday, :tuesday])
    team_up(entered("cy", 150, [:monday, :wednesday, :tuesday]), loser)

    tab = loser.open_tab("/")
    expect tab.is_visible("You've earned 1 extra olive by missing your best possible day.")
    expect tab.is_visible("1.5 olives in the jar") and tab.count(css(".fruit.mine")) == 2

    shut = Plan { ..usual_plan(), capacities: [0, 1_000, 600, 0, 0, 0, 0] }
    _ = manager.send(Server.weeks.change_plan(march(15), Edit.of(usual_plan(), shut)))
    manager.send(Server.draws.make(Seen.of(Week { monday: march(15), plan: shut })))
    tab.visit("/draws/2027-03-15")
    tab.click("Go to my olive")
    expect tab.texts(css(story))[2..6] == [
      "The last entry in the jar, with 1.5 olives.",
      "1st choice, Monday: was never possible, since the mill was shut",
      "2nd choice, Tuesday: fits in the 1,000 kg left",
      "Presses on Tuesday, Mar 16, its best possible day, and has one olive next time.",
    ]
    expect tab.is_visible("{name} had 2 olives, and ranked Mon, Tue.")
    expect tab.is_visible("cy had 1 olive, and ranked Mon, Wed, Tue.")

    tab.click("Timetable")
    expect tab.is_visible("That left you with 1 olive for your next draw.")
  })
}

test "a grower isn't offered the manager's screens, and can't open them" {
  play(() => {
    _ = open_usual_week()
    tab = entered("ann", 400).open_tab("/draws")
    expect tab.is_visible("No week has been drawn yet.") and not tab.is_visible("Run the mill")
    tab.visit(each("/mill", "/people"))
    expect tab.is_visible("Go to this week") and tab.count(css("form")) == 0
  })
}
