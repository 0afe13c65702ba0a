// These need a layout, so they run in Chromium.
import test_tabs { css }
import server/scenarios
import ./main { play }
import ./names { rename }
import ./partners { entered }
import ./weeks { open_usual_week }

with scenarios, test_tabs

test "the longest name stays inside the manager's warning" {
  play(() => {
    manager = open_usual_week()
    rename(entered("ann", 100), "W".repeat(100))
    office = manager.open_tab("/mill")
    office.resize(each(390, 1_280), 800)
    expect office.has_text(css(".alert"), "Short of a batch")
    expect not office.overflows_horizontally(css(".alert"))
    expect not office.overflows_horizontally(css("html"))
  })
}
