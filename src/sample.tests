import test_tabs { css, open_tab }
import server/scenarios { wait }
import ./entries
import ./helpers/accounts { sign_in_by_form, signed_in }
import ./helpers/entering { agree_with, entered, open_usual_week }
import ./main { play }
import ./partners

with scenarios

test "the manager loads the sample, whose growers have earned olives and welcome a partner"
    with test_tabs {
  play(() => {
    manager = signed_in("manager")
    tab = manager.open_tab("/mill")
    tab.click("Try it with sample growers")
    tab.click("Load the sample")
    expect tab.is_visible("Week of March 8") and tab.count(css(".parties li")) == 18
    expect manager.send(Server.draws.list()).size == 2
    expect manager.send(Server.entries.list()).any(party => party.growers[0].misses > 0)

    ann = entered("ann", 100)
    agree_with(ann, "Ugo Pellegrini")
    expect ann.send(Server.partners.mine())?.party.kilos() == 320
  })
}

test "the sample can't be loaded into a mill that's in use" {
  play(() => {
    manager = open_usual_week()
    expect not manager.send(Server.sample.may_load())
    expect manager.send(Server.sample.load()) fails e and e.message.contains("has no weeks yet")
  })
}

test "README.md's steps lead to a timetable, on any day of the week" with test_tabs {
  play(() => {
    wait(each(0..7) * 24h)
    tab = open_tab("/")
    sign_in_by_form(tab, "manager", "a-password")
    for button in ["Run the mill", "Try it with sample growers", "Load the sample"] {
      tab.click(button)
    }

    tab.type("Kilos you expect to pick", "400")
    for button in [
      "Add Tuesday",
      "Add Wednesday",
      "Enter the draw",
      "Run the mill",
      "Close entries and draw",
      "Draw now",
      "Timetable",
    ] {
      tab.click(button)
    }

    expect tab.count(css(`[aria-label="Your result"]`)) == 1
    expect tab.texts(css(".timetable .mine .names")) == ["Mill manager"]
  })
}
