// These need a layout, so they run in Chromium.
import test_tabs { BrowserTab, css }
import server/scenarios
import ./helpers/accounts { disabled_and_enabled, name_of, rename }
import ./helpers/drawn_week { give_back, hand_out, rank_spare }
import ./helpers/entering { agree_with, draw_week, entered, open_usual_week, team_up }
import ./main { play }

with scenarios, test_tabs

test "the longest name stays inside the manager's warning" {
  play(() => {
    manager = open_usual_week()
    rename(entered("ann", 100), "W".repeat(100))
    office = manager.open_tab("/mill")
    office.resize(each(390, 1_280), 800)
    expect office.has_text(css(".alert"), "Short of a batch")
    expect not office.overflows_horizontally(css(".alert"))
    expect not office.overflows_horizontally(css("html"))
  })
}

fn longest(letter: Str) -> Text { letter.repeat(100) }

// A data table scrolls sideways by design, so this looks at the page and the boxes on it.
fn expect_to_fit(tab: BrowserTab) {
  for width in [390, 1_280] {
    tab.resize(width, 800)
    expect not tab.overflows_horizontally(css("html, .card, .alert, .outcome, .parties li, dialog"))
  }
}

test "every screen fits a phone and a desktop when everyone has the longest name" {
  set_time_limit(5m)
  play(() => {
    manager = open_usual_week()
    (ann, bo, cy, di) =
      (entered("ann", 200), entered("bo", 200), entered("cy", 50), entered("di", 50))
    (ed, flo) = (entered("ed", 700), disabled_and_enabled(manager, entered("flo", 400)))
    for at, user in [copy manager, copy ann, copy bo, copy cy, di, ed, copy flo] {
      rename(user, longest("MWABCDE"[at..at + 1]))
    }

    team_up(ann, bo)
    agree_with(ann, name_of(cy))

    (office, tab) = (manager.open_tab("/mill"), ann.open_tab("/"))
    for open in [copy office, copy tab, cy.open_tab("/")] { expect_to_fit(open) }
    office.visit("/people")
    office.click("Disable ann@example.com")
    expect_to_fit(office)

    _ = draw_week(manager)
    expect_to_fit(flo.open_tab("/"))
    for path in [
      "/", "/account", "/draws", "/draws/2027-03-08?show=timetable", "/draws/2027-03-08?show=order",
      "/draws/2027-03-08",
    ] {
      tab.visit(path)
      expect_to_fit(tab)
    }

    for _ in 0..2 {
      tab.click("Next olive")
      expect_to_fit(tab)
    }
  })
}

test "the waiting list and the history fit too" {
  set_time_limit(5m)
  play(() => {
    manager = open_usual_week()
    (ann, bo) = (entered("ann", 200), entered("bo", 200))
    for at, user in [copy manager, copy ann, copy bo] { rename(user, longest("MWA"[at..at + 1])) }
    team_up(ann, bo)
    _ = draw_week(manager)

    give_back(ann)
    tab = bo.open_tab("/")
    tab.click("Give back Monday, Mar 8")
    expect_to_fit(tab)
    tab.click("Give it back")
    rank_spare(bo, [:monday, :tuesday, :wednesday])
    for path in ["/", "/draws/2027-03-08?show=timetable"] {
      tab.visit(path)
      expect_to_fit(tab)
    }

    rank_spare(ann, [:tuesday])
    expect_to_fit(manager.open_tab("/mill"))
    expect hand_out(manager) == 1
    tab.reload()
    expect_to_fit(tab)
  })
}
