import calls { Edit }
import tasks
import test_tabs { BrowserTab, css }
import server/scenarios { TestClient, anonymous, becomes_true, kill, start, wait }
import ../share/olives { one_olive }
import ../share/week { Plan, Weekday, march, usual_plan, week_of }
import ./account { joined, signed_in }
import ./harvests { enter, entering }
import ./main { play }
import ./partners { agree_with, entered }
import ./people { invited }
import ./weeks { open_usual_week }
import ./entries

with scenarios

pub fn draw_week(manager: TestClient, day: Int = 8) -> Draw {
  manager.send(Server.draws.make(Seen.of(week_of(day))))
  manager.send(Server.draws.one(march(day)))
}

fn day_of(drawn: Draw, name: Str) -> Weekday? {
  try drawn.turns.first_where(turn => turn.entry.shares.any(share => share.name == name))?.day
}

test "a draw places partners as one, and leaves out a harvest that found none" {
  play(() => {
    manager = open_usual_week()
    (ann, bo) = (entered("ann", 200, [:monday, :tuesday]), entered("bo", 100, [:tuesday]))
    agree_with(ann, "bo")
    agree_with(bo, "ann")
    _ = (entered("cy", 1_000, [:monday]), entered("di", 299, [:wednesday]))

    drawn = draw_week(manager)
    expect ["ann", "bo", "cy", "di"].map(name => day_of(drawn, name))
      == [some(:tuesday), some(:tuesday), some(:monday), none]
    expect drawn.turns.size == 2 and drawn.left_out.map(entry => entry.kilos()) == [299]
    expect ann.send(Server.draws.one(march(8))) == drawn
    expect joined("mal").send(Server.draws.one(march(8))) fails e and e.kind is :forbidden
    expect anonymous().send(Server.draws.list()) fails e and e.kind is :signed_out
  })
}

test "misses add up from draw to draw, last through a week off, and end at a first choice" {
  play(() => {
    (manager, (ann, _), (bo, _)) = (signed_in("manager"), invited("ann"), invited("bo"))
    for (day, olives_after) in [(8, 2), (15, 3)] {
      manager.send(Server.weeks.open(week_of(day)))
      enter(ann, 400, [:monday, :tuesday])
      shut = Plan { ..usual_plan(), capacities: [0, 1_000, 600, 0, 0, 0, 0] }
      _ = manager.send(Server.weeks.change_plan(march(day), Edit.of(usual_plan(), shut)))
      manager.send(Server.draws.make(Seen.of(Week { monday: march(day), plan: shut })))
      expect ann.send(Server.entries.my_misses()) + 1 == olives_after
    }

    manager.send(Server.weeks.open(week_of(22)))
    enter(bo, 400, [:monday])
    _ = draw_week(manager, 22)

    manager.send(Server.weeks.open(week_of(29)))
    enter(ann, 400, [:monday])
    expect draw_week(manager, 29).turns[0].entry.olives() == 3 * one_olive
    expect ann.send(Server.entries.my_misses()) == 0
  })
}

test "a drawn week can't be redrawn, reopened, canceled or entered, even after a restart" {
  play(() => {
    (manager, ann) = (open_usual_week(), entered("ann", 400))
    drawn = draw_week(manager)
    kill()
    start([])

    too_late = "That week has already been drawn."
    expect draw_week(manager) fails e and e.message == too_late
    expect manager.send(Server.weeks.cancel(Seen.of(week_of(8)))) fails e and e.message == too_late
    expect ann.send(entering(500, [:monday])) fails e and e.message == too_late
    expect manager.send(Server.weeks.open(week_of(8))) fails e
      and e.message.contains("hasn't been drawn")
    expect manager.send(Server.draws.one(march(8))) == drawn
  })
}

test "only a manager draws, with the plan that she saw, and not from an empty jar" {
  play(() => {
    (manager, ann) = (open_usual_week(), entered("ann", 100))
    expect draw_week(manager) fails e
      and e.message == "The jar is empty, so there's nothing to draw."
    enter(ann, 400, [:monday])
    expect draw_week(ann) fails e and e.kind is :forbidden

    changed = Edit.of(usual_plan(), Plan { ..usual_plan(), notice: "Bring crates" })
    _ = manager.send(Server.weeks.change_plan(march(8), changed))
    expect draw_week(manager) fails e and e.code == "changed_elsewhere"
  })
}

test "a late draw doesn't give out a day that has begun" {
  play(() => {
    (manager, _) = (open_usual_week(), entered("ann", 400, [:monday, :tuesday]))
    if each(true, false) {
      wait(7 * 24h)
      expect day_of(draw_week(manager), "ann") == some(:tuesday)
    } else {
      wait(9 * 24h)
      expect draw_week(manager) fails e and e.message.contains("no pressing days left")
    }
  })
}

test "two managers who draw at once make one draw, and a last-second entry is in it or refused" {
  play(() => {
    simulate(only: [], () => {
      managers = [open_usual_week(), invited("second", :manager).0]
      (_, (bo, _)) = (entered("ann", 400), invited("bo"))
      statuses = tasks.map_index(3, i => match managers.get(i) {
        some(manager) => manager.post_call(Server.draws.make(Seen.of(week_of(8)))).status()
        none => bo.post_call(entering(400, [:tuesday])).status()
      })

      expect statuses[..2].count(status => status == 200) == 1
      drawn = bo.send(Server.draws.one(march(8)))
      expect (statuses[2] == 200) == (day_of(drawn, "bo") is not none)
    })
  })
}

test "a draw is saved whole and once, even if the server crashes or its disk fails" {
  play(() => {
    (manager, growers) = (open_usual_week(), [entered("ann", 600), entered("bo", 600)])
    same_call = manager.with_header("idempotency-key", "the-draw")
    _ = simulate(() => same_call.post_call(Server.draws.make(Seen.of(week_of(8)))))
    same_call.send(Server.draws.make(Seen.of(week_of(8))))

    expect manager.send(Server.draws.list()).map(it => (it.placed, it.waiting)) == [(1, 1)]
    expect growers.map(grower => grower.send(Server.entries.my_misses())).sorted() == [0, 1]
  })
}

test "a grower's result is news until their day has passed" {
  play(() => {
    (manager, ann) = (open_usual_week(), entered("ann", 400, [:tuesday]))
    _ = draw_week(manager)
    wait(8 * 24h)
    expect ann.send(Server.draws.current()).size == 1
    wait(24h)
    expect ann.send(Server.draws.current()).is_empty()
    expect manager.send(Server.draws.current()).size == 1
    wait(5 * 24h)
    expect manager.send(Server.draws.current()).is_empty()
  })
}

// ## Through the page

// Ann and Bo both want only Monday, which has room for one of them. Returns the winner and the
// loser.
pub fn rivals_after_draw(manager: TestClient) -> (TestClient, TestClient) {
  (ann, bo) = (entered("ann", 600), entered("bo", 600))
  if day_of(draw_week(manager), "ann") is none { (bo, ann) } else { (ann, bo) }
}

fn texts_in(tab: BrowserTab, label: Str, parts: Str) -> Text {
  tab.texts(css("section[aria-label='{label}'] :is({parts})")).join("|").replace("\u{202f}", " ")
}

test "the manager draws, and a partner's open page says when to pick" with test_tabs {
  play(() => {
    office = open_usual_week().open_tab("/mill")
    expect office.is_disabled("Close entries and draw")
    (ann, bo) = (entered("ann", 200, [:tuesday]), entered("bo", 150, [:monday, :tuesday]))
    agree_with(ann, "bo")
    agree_with(bo, "ann")
    (tab, cy) = (ann.open_tab("/"), entered("cy", 50))

    expect becomes_true(
      15s,
      () => office.is_visible("Short of a batch, and left out if you draw now: cy."),
    )
    expect office.is_visible("1 entry is ready")
    office.click("Close entries and draw")
    office.click("Draw now")
    expect office.address().starts_with("/draws/2027-03-08")

    expect becomes_true(15s, () => tab.is_visible("You press on Tuesday, Mar 9, your 1st choice"))
    expect texts_in(tab, "Your result", "dd") == "Monday, Mar 8|Tuesday at 8:00 AM|200 kg|bo"
    expect cy.open_tab("/").is_visible("You had too little for a batch, so you weren't in the jar.")
  })
}

test "a grower who misses out is told so, and has two olives in the next jar" with test_tabs {
  play(() => {
    manager = open_usual_week()
    (winner, loser) = rivals_after_draw(manager)
    manager.send(Server.weeks.open(week_of(15)))
    for grower in [copy winner, copy loser] { enter(grower, 400, [:monday]) }

    tab = loser.open_tab("/")
    expect tab.is_visible("You wait for another week")
    expect tab.is_visible("That left you with 2 olives for your next draw.")
    expect tab.is_visible("You have 2 olives, in purple: a 66.7% chance of coming out first.")
    expect tab.count(css(".fruit")) == 3 and tab.count(css(".fruit.mine")) == 2

    tab.click("Draws")
    expect tab.texts(css("main li :is(h2, p, span)"))
      == ["Week of March 8, 2027", "1 entry placed with 600 kg, and 1 waiting", "You waited"]
    tab.click("Timetable for Week of March 8")
    expect tab.is_visible("Waiting for another week")
    expect winner.open_tab("/draws").is_visible("You: Monday, 1st choice")
  })
}

test "the timetable gives each day's load and arrivals" with test_tabs {
  play(() => {
    manager = open_usual_week()
    _ = (
      entered("ann", 400),
      entered("bo", 400),
      entered("cy", 500, [:wednesday]),
      entered("di", 9),
    )
    mondays = draw_week(manager).turns.filter(turn => turn.day == some(:monday))
    names = mondays.map(turn => turn.entry.shares[0].name)

    tab = manager.open_tab("/draws/2027-03-08")
    tab.click("Timetable")
    parts = "small, time, span, p"
    expect texts_in(tab, "Monday", parts)
      == "800 of 1,000 kg|8:00 AM|{names[0]}|400 kg|12:00 PM|{names[1]}|400 kg"
    expect texts_in(tab, "Tuesday", parts) == "0 of 1,000 kg|Nobody presses."
    expect texts_in(tab, "Wednesday", parts) == "500 of 600 kg|8:00 AM|cy|500 kg"
    expect texts_in(tab, "Too little for a batch", parts) == "di|9 kg"
    expect tab.count(css(".timetable section")) == 4

    tab.visit("/draws/2027-03-15")
    expect tab.is_visible("That week hasn't been drawn.")
  })
}

const story = ".story :is(h2, p, li)"

test "the replay explains each olive in turn, and fills the days as it goes" with test_tabs {
  play(() => {
    manager = open_usual_week()
    (_, loser) = rivals_after_draw(manager)

    // The loser has two olives now, and everyone wants a Monday that only one of them can have.
    manager.send(Server.weeks.open(week_of(15)))
    enter(loser, 700, [:monday, :tuesday])
    _ = entered("cy", 700, [:monday, :tuesday])
    names = draw_week(manager, 15).turns.map(turn => turn.entry.shares[0].name)
    is_cy_first = names[0] == "cy"

    tab = loser.open_tab("/draws/2027-03-15")
    expect tab.is_visible("3 olives for 2 entries") and tab.count(css(".inside")) == 3
    tab.click("Next olive")
    expect tab.texts(css(story)) == [
      "Olive 1 of 2",
      "{names[0]}, 700 kg",
      if is_cy_first {
        "Had 1 of the 3 olives left, a 33.3% chance."
      } else {
        "Had 2 of the 3 olives left, a 66.7% chance."
      },
      "1st choice, Monday: fits in the 1,000 kg left",
      "Presses on Monday, Mar 15.",
    ]
    expect tab.count(css(".inside")) == if is_cy_first { 2 } else { 1 }
    expect tab.texts(css(".day small")) == ["300 kg left", "1,000 kg left", "600 kg left"]
    expect tab.attribute(css(".batch"), "style")?.contains("width: 70%") == true

    tab.click("Next olive")
    expect tab.texts(css(story))[3..] == [
      "1st choice, Monday: only 300 kg left",
      "2nd choice, Tuesday: fits in the 1,000 kg left",
      "Presses on Tuesday, Mar 16, and gets an extra olive next time.",
    ]
    expect tab.texts(css(".batch")) == names and tab.is_disabled("Next olive")

    tab.type("Olives drawn", "0")
    tab.click("Go to my olive")
    expect tab.is_visible(if is_cy_first { "Olive 2 of 2" } else { "Olive 1 of 2" })

    tab.click("Order of the draw")
    olives = if is_cy_first { [1, 2] } else { [2, 1] }
    expect tab.texts(css("tbody td")).join("|")
      == [
        "{names[0]}|1st|700|{olives[0]}|Mon, Tue|Monday, 1st choice",
        "{names[1]}|2nd|700|{olives[1]}|Mon, Tue|Tuesday, 2nd choice",
      ].join("|")
  })
}

test "the replay plays by itself, pauses, and stops at the end" with test_tabs {
  play(() => {
    (_, loser) = rivals_after_draw(open_usual_week())
    tab = loser.open_tab("/")
    tab.click("Watch the draw")
    wait(1s)
    tab.click("Pause")
    wait(10s)
    expect tab.is_visible("Olive 1 of 2")

    tab.click("Play")
    wait(10s)
    expect tab.is_visible("Waits, and gets an extra olive next time.")
      and tab.is_visible("Play again")
    expect tab.texts(css(".waiting span")) == [loser.send(Server.account.me()).name]
  })
}
