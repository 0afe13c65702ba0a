// Names that run right to left, or that have Unicode's marks for changing direction. A scene can't
// tell where a letter is drawn, so these read which parts of a text are set apart.
import test_tabs { BrowserTab, css }
import server/scenarios { checkpoint, wait }
import ../share/wording { bracketed, keeps_its_order }
import ./helpers/accounts { disabled_and_enabled, name_of, rename }
import ./helpers/drawn_week { give_back, hand_out, rank_spare }
import ./helpers/entering { agree_with, draw_week, entered, new_partners, open_usual_week, team_up }
import ./helpers/mailboxes { mail_to }
import ./helpers/screens { expect_a_readable_record, hassan }
import ./main { play, play_in_known_order }

with scenarios, test_tabs

test "the replay and the history read in order beside any name, which a search still finds" {
  play_in_known_order(() => {
    manager = open_usual_week()
    (ann, bo) = (entered("ann", 400), entered("bo", 350))
    bos_name = each("Bo\u{202e}", "Bo\u{2069}\u{202e}")
    rename(ann, hassan)
    rename(bo, bos_name)
    drawn = draw_week(manager)
    give_back(bo)
    expect_a_readable_record(ann)
    expect drawn.turns.map(turn => turn.entry.shares[0].name) == [hassan, bos_name]

    for path in ["/people", "/draws/2027-03-08?show=order"] {
      tab = manager.open_tab(path)
      for (typed, found) in [
        (hassan, "⟦{hassan}⟧"),
        ("\u{2068}{hassan}\u{2069}", "⟦{hassan}⟧"),
        ("Bo", "Bo"),
        (bos_name, "Bo"),
      ] {
        tab.type(css("input[type=search]"), typed)
        wait(1s)
        expect tab.texts(css("tbody td:first-child")).map(text => bracketed(text)) == [found]
      }
    }
  })
}

test "a partner's name reads forwards beside any other, on the page and in the mail" {
  (name, shown) = each(("Bo\u{202e}", "Bo"), ("Bo\u{2069}\u{202e}", "Bo"), (hassan, "⟦حسن منصور⟧"))
  play(() => {
    manager = open_usual_week()
    (bo, cy) = new_partners("bo", [:monday], "cy", [:tuesday])
    rename(bo, name)
    expect cy.open_tab("/").texts(css(".parties b")).map(text => bracketed(text))
      == ["{shown} and cy"]

    _ = draw_week(manager)
    for grower in [copy bo, copy cy] { rank_spare(grower, [:tuesday]) }
    since = checkpoint()
    expect hand_out(manager) == 1
    expect bracketed(mail_to("cy", since)[9]) == "This message goes to {shown} and cy."
  })
}

// Each has a Hebrew letter, and the marks that would undo a careless isolate and then reverse the
// line. The first letter keeps them out of an avatar, which is a box of its own.
fn unruly(initial: Str) -> Text { "{initial}ח\u{2069}\u{202e}\u{2067}" }

// This covers buttons' labels and questions too, and fails unless it finds a name.
fn expect_in_order(tab: BrowserTab) {
  expect tab.has_text(css("main, dialog"), "ח")
  expect tab.screen().lines().filter(line => not keeps_its_order(line)) == []
}

test "no screen lets anyone's name reorder other text, from entering to a hand-out" {
  set_time_limit(2m)
  play_in_known_order(() => {
    manager = open_usual_week()
    (ann, bo, cy) = (entered("ann", 200), entered("bo", 200), entered("cy", 50))
    (di, ed) = (entered("di", 700), disabled_and_enabled(manager, entered("ed", 400)))
    for at, user in [copy manager, copy ann, copy bo, copy cy, di, copy ed] {
      rename(user, unruly("MABCDE"[at..at + 1]))
    }

    team_up(ann, bo)
    agree_with(ann, name_of(cy))
    for user in [copy ann, copy bo, copy cy] { expect_in_order(user.open_tab("/")) }
    office = manager.open_tab("/mill")
    expect_in_order(office)
    office.visit("/people")
    for button in ["Disable ann@example.com", "Make ann@example.com a manager"] {
      expect_in_order(office)
      office.click(button)
      expect_in_order(office)
      office.click("Cancel")
    }

    _ = draw_week(manager)
    expect_in_order(ed.open_tab("/"))
    tab = ann.open_tab("/draws/2027-03-08")
    for _ in 0..2 {
      tab.click("Next olive")
      expect_in_order(tab)
    }

    expect keeps_its_order(tab.attribute(css(".batch"), "data-tip") else panic("it has a tooltip"))
    tab.visit("/")
    tab.click("Give back Monday, Mar 8")
    expect_in_order(tab)
    tab.click("Give it back")
    for user in [copy ann, copy bo] { expect_in_order(user.open_tab("/")) }
    give_back(bo)
    rank_spare(ann, [:tuesday])
    expect_in_order(ann.open_tab("/"))
    rank_spare(bo, [:tuesday])
    expect hand_out(manager) == 1
    for part in ["timetable", "order"] {
      tab.visit("/draws/2027-03-08?show={part}")
      expect_in_order(tab)
    }

    // The field has the name as it was typed.
    tab.visit("/account")
    expect tab.texts(css("h1")).all(text => keeps_its_order(text))
  })
}
