// What partners are told about the days that they have in common.
import calls { Edit }
import test_tabs { BrowserTab, css }
import server/scenarios { TestClient, wait }
import ../share/week { Capacities, Plan, Weekday, march, usual_plan }
import ./account { signed_in }
import ./draws { draw_week }
import ./earning { result_of }
import ./harvests { enter }
import ./main { play }
import ./partners { agree_with, entered }
import ./timetables { after_the_draw }
import ./waiting_list { rank_spare }
import ./weeks { open_usual_week }

with scenarios, test_tabs

// Ed and Flo have 200 kg each in the usual week.
fn partners(eds_days: List<Weekday>, flos_days: List<Weekday>) -> (TestClient, TestClient) {
  _ = open_usual_week()
  (ed, flo) = (entered("ed", 200, eds_days), entered("flo", 200, flos_days))
  agree_with(ed, "flo")
  agree_with(flo, "ed")
  (ed, flo)
}

fn change_capacities(capacities: Capacities) {
  change = Edit.of(usual_plan(), Plan { ..usual_plan(), capacities })
  _ = signed_in("manager").send(Server.weeks.change_plan(march(8), change))
}

fn days_on(tab: BrowserTab) -> List<Text> { tab.texts(css(`[aria-label="Shared days"] li`)) }
fn warnings_on(tab: BrowserTab) -> List<Text> { tab.texts(css(`[aria-label="Partners"] .alert`)) }

const monday_is_lost = "It's too late to pick for Monday."
const none_is_left = "You have no other day in common, so you can't be placed. Talk it over, and add a day that suits you all."

test "partners are warned once their only shared day is lost, and can add another" {
  play(() => {
    (ed, flo) = partners([:monday, :tuesday], [:monday, :wednesday])
    wait(5 * 24h + 14h + 59m)
    tabs = [ed.open_tab("/"), flo.open_tab("/")]
    for tab in tabs {
      expect days_on(tab) == ["Monday, Mar 8"] and warnings_on(tab).is_empty()
    }

    wait(2m)
    for tab in tabs {
      expect days_on(tab).is_empty() and warnings_on(tab) == [monday_is_lost, none_is_left]
      expect not tab.has_text(css(`[aria-label="Partners"]`), "The draw tries")
    }

    enter(flo, 200, [:wednesday, :tuesday])
    wait(5s)
    for tab in tabs {
      expect days_on(tab) == ["Tuesday, Mar 9"] and warnings_on(tab).is_empty()
    }

    _ = draw_week(signed_in("manager"))
    expect result_of(ed)[2] == "Tuesday at 8:00 AM"
  })
}

test "partners are told why each shared day is out, and only warned when none is left" {
  play(() => {
    (ed, _) = partners([:monday, :tuesday], [:monday, :tuesday])
    wait(6 * 24h)
    tab = ed.open_tab("/")
    expect days_on(tab) == ["Tuesday, Mar 9"] and warnings_on(tab) == [monday_is_lost]

    (kilos, reason) =
      each((0, "The mill is shut on Tuesday."), (300, "Your batch won't fit on Tuesday."))
    change_capacities([1_000, kilos, 600, 0, 0, 0, 0])
    wait(5s)
    expect days_on(tab).is_empty() and warnings_on(tab) == [monday_is_lost, reason, none_is_left]
  })
}

test "partners on the waiting list aren't promised a spare day that's lost" {
  after_the_draw(cast => {
    rank_spare(cast.ed, [:monday, :tuesday, :wednesday])
    rank_spare(cast.flo, [:monday, :tuesday])
    wait(6 * 24h)
    tab = cast.ed.open_tab("/")
    expect tab.is_visible("Together, your spare days are Tue.")

    wait(24h)
    expect tab.texts(css(`[aria-label="Spare days"] .alert`)) == [
      "It's too late to pick for Monday or Tuesday.",
      "You and your partners have no spare day in common that's still on offer, so you can't be given one.",
    ]
  })
}
