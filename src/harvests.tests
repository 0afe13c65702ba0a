import calls
import test_tabs { css }
import server/scenarios { kill, start, wait }
import ../share/week { Plan, march, usual_plan, week_of }
import ./helpers/accounts { disabled_and_enabled, invited, joined }
import ./helpers/entering { enter, entering, open_usual_week }
import ./main { play }
import ./weeks

with scenarios

test "a harvest is saved, changed and withdrawn, and lasts through a restart" {
  play(() => {
    (_, (ann, _)) = (open_usual_week(), invited("ann"))
    enter(ann, 400, [:tuesday, :monday])
    enter(ann, 450, [:wednesday, :tuesday])
    kill()
    start([])
    saved = Estimate { kilos: 450, days: [:wednesday, :tuesday] }
    expect ann.send(Server.harvests.mine()) == saved

    ann.send(Server.harvests.withdraw(march(8), Seen.of(saved)))
    expect ann.send(Server.harvests.mine()) is none
  })
}

test "a day that's shut, too small or too late to pick for can't be ranked" {
  play(() => {
    (_, (ann, _)) = (open_usual_week(), invited("ann"))
    expect ann.send(entering(400, [:monday, :sunday])) fails e
      and e.message == "Sunday isn't on offer, so take it off your list."
    expect ann.send(entering(601, [:monday, :wednesday])) fails e
      and e.message.starts_with("The mill can only press 600 kg on Wednesday.")

    wait(6 * 24h)
    expect ann.send(entering(400, [:monday])) fails e and e.message.starts_with("Monday isn't")
    _ = ann.send(entering(600, [:wednesday]))
  })
}

test "a newcomer can't enter, and nobody can enter a week that isn't open" {
  play(() => {
    (ann, _) = invited("ann")
    expect ann.send(entering(400, [:monday])) fails e
      and e.message == "That week is no longer taking entries."
    _ = open_usual_week()
    expect joined("mal").send(entering(400, [:monday])) fails e and e.kind is :forbidden
  })
}

test "an entry from a screen that's behind doesn't overwrite a newer one" {
  play(() => {
    (_, (ann, _)) = (open_usual_week(), invited("ann"))
    enter(ann, 400, [:monday])
    expect ann.send(entering(500, [:tuesday])) fails e and e.code == "changed_elsewhere"
  })
}

test "canceling a week, or disabling a grower, removes their harvest" {
  play(() => {
    (manager, (ann, _), (bo, _)) = (open_usual_week(), invited("ann"), invited("bo"))
    enter(ann, 400, [:monday])
    enter(bo, 400, [:monday])
    expect disabled_and_enabled(manager, ann).send(Server.harvests.mine()) is none

    manager.send(Server.weeks.cancel(Seen.of(week_of(8))))
    manager.send(Server.weeks.open(week_of(8)))
    expect bo.send(Server.harvests.mine()) is none
  })
}

test "the smallest batch is fixed once someone has entered" {
  play(() => {
    manager = open_usual_week()
    enter(invited("ann").0, 400, [:monday])
    change = Edit.of(usual_plan(), Plan { ..usual_plan(), smallest_batch: 500 })
    expect manager.send(Server.weeks.change_plan(march(8), change)) fails e
      and e.message == "The smallest batch can't change once someone has entered."
  })
}

// ## Through the page

const my_days = `ol[aria-label="Your days"] li`

test "a grower enters, reorders their days, and withdraws" with test_tabs {
  play(() => {
    (_, (ann, _)) = (open_usual_week(), invited("ann"))
    tab = ann.open_tab("/")
    expect not tab.is_visible("Add Sunday")
    tab.type("Kilos you expect to pick", "450")
    for day in ["Tuesday", "Wednesday", "Monday"] { tab.click("Add {day}") }
    tab.click("Remove Wednesday")
    tab.click("Enter the draw")
    expect tab.is_visible("You're bringing 450 kg")
    expect tab.texts(css(my_days)) == ["1st Tuesday, Mar 9", "2nd Monday, Mar 8"]

    tab.click("Change")
    tab.focus("Move Monday")
    for key in ["space", "arrowup", "space"] { tab.press(key) }
    tab.click("Save")
    expect ann.send(Server.harvests.mine()) == Estimate { kilos: 450, days: [:monday, :tuesday] }

    tab.click("Withdraw")
    tab.click("Withdraw my harvest")
    expect tab.is_visible("Enter your harvest") and tab.value("Kilos you expect to pick") == ""
  })
}

test "a mistake in an entry is explained, and what was typed stays" with test_tabs {
  play(() => {
    _ = open_usual_week()
    tab = invited("ann").0.open_tab("/")
    tab.type("Kilos you expect to pick", "700")
    tab.click("Enter the draw")
    expect tab.is_visible("Choose at least one day, each only once.")
    tab.click("Add Wednesday")
    tab.click("Enter the draw")
    expect tab.has_text(css("form"), "The mill can only press 600 kg on Wednesday.")
    expect tab.value("Kilos you expect to pick") == "700"
  })
}

test "an entry is saved once, whatever the network does" with test_tabs {
  play(() => {
    _ = open_usual_week()
    tab = invited("ann").0.open_tab("/")
    tab.type("Kilos you expect to pick", "450")
    tab.click("Add Monday")
    tab.set_network(each(:lost_request(1), :lost_reply(1), :repeat(5s)))
    tab.click("Enter the draw")
    wait(45s)
    expect tab.is_visible("You're bringing 450 kg") and not tab.has_text(css("body"), "changed")
  })
}

test "a grower is warned when the plan takes away one of their days" with test_tabs {
  play(() => {
    (manager, (ann, _)) = (open_usual_week(), invited("ann"))
    enter(ann, 500, [:monday, :tuesday, :wednesday])
    smaller = Plan { ..usual_plan(), capacities: [0, 500, 499, 0, 0, 0, 0] }
    _ = manager.send(Server.weeks.change_plan(march(8), Edit.of(usual_plan(), smaller)))

    tab = ann.open_tab("/")
    expect tab.texts(css(".alert"))
      == ["The mill can no longer take your fruit on Monday or Wednesday, so check your days."]
    tab.click("Change")
    expect tab.count(css(".badge", text: "No longer on offer")) == 1
  })
}
