// How a scene reads what the page shows of the draw for the week of March 8. Those that open a
// tab close it again, or it would keep asking the server for changes while the scene waits.
import test_tabs { BrowserTab, css }
import server/scenarios { TestClient }
import ../../share/wording { bracketed }

// The texts of a section's parts, with a bar between them.
pub fn texts_in(tab: BrowserTab, label: Str, parts: Str) -> Text {
  tab.texts(css("section[aria-label='{label}'] :is({parts})")).join("|").replace("\u{202f}", " ")
}

// The lines of a grower's result.
pub fn result_of(grower: TestClient) -> List<Text> {
  tab = grower.open_tab("/draws/2027-03-08?show=timetable")
  lines = texts_in(tab, "Your result", "h2, p, dd").split('|').list()[1..].map(line => Text(line))
  tab.close()
  lines
}

// What the replay says about their choices.
pub fn replay_of(grower: TestClient) -> List<Text> {
  tab = grower.open_tab("/draws/2027-03-08")
  tab.click("Go to my olive")
  lines = tab.texts(css(".story :is(ol li, .verdict)"))
  tab.close()
  lines
}

// The lines on one of the timetable's cards, with a bar between each line's parts.
pub fn card(viewer: TestClient, label: Str) -> List<Text> {
  tab = viewer.open_tab("/draws/2027-03-08?show=timetable")
  line = "section[aria-label='{label}'] li"
  lines = List.filled_by(tab.count(css(line)), at => {
    tab.texts(css("{line}:nth-child({at + 1}) > *")).join("|").replace("\u{202f}", " ")
  })

  tab.close()
  lines
}

// The timetable's history, without its times.
pub fn history_seen_by(viewer: TestClient) -> List<Text> {
  tab = viewer.open_tab("/draws/2027-03-08?show=timetable")
  lines = tab.texts(css("section[aria-label='History'] :is(b, span)"))
  tab.close()
  lines
}

// A name that runs from right to left.
pub const hassan = "حسن منصور"

// In the draw for March 8, Hassan came out before Bo, who has since given back his day.
pub fn expect_a_readable_record(viewer: TestClient) {
  tab = viewer.open_tab("/draws/2027-03-08")
  for heading in ["⟦{hassan}⟧, 400 kg", "Bo, 350 kg"] {
    tab.click("Next olive")
    expect tab.texts(css(".story h2")).map(text => bracketed(text)) == [heading]
  }

  tab.click("Timetable")
  expect tab.texts(css(`[aria-label="History"] b`)) == ["Bo gave back Monday, Mar 8."]
  tab.close()
}
