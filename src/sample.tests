import test_tabs { css }
import server/scenarios
import ./entries
import ./helpers/accounts { signed_in }
import ./helpers/entering { agree_with, entered, open_usual_week }
import ./main { play }
import ./partners

with scenarios

test "the manager loads the sample, whose growers have earned olives and welcome a partner"
    with test_tabs {
  play(() => {
    manager = signed_in("manager")
    tab = manager.open_tab("/mill")
    tab.click("Try it with sample growers")
    tab.click("Load the sample")
    expect tab.is_visible("Week of March 8") and tab.count(css(".parties li")) == 18
    expect manager.send(Server.draws.list()).size == 2
    expect manager.send(Server.entries.list()).any(party => party.growers[0].misses > 0)

    ann = entered("ann", 100)
    agree_with(ann, "Ugo Pellegrini")
    expect ann.send(Server.partners.mine())?.party.kilos() == 320
  })
}

test "the sample can't be loaded into a mill that's in use" {
  play(() => {
    manager = open_usual_week()
    expect not manager.send(Server.sample.may_load())
    expect manager.send(Server.sample.load()) fails e and e.message.contains("has no weeks yet")
  })
}
