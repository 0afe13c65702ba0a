// Ranking spare days.
import test_tabs { css }
import server/scenarios { becomes_true, wait }
import ../share/week { week_of }
import ./helpers/accounts { disabled_and_enabled }
import ./helpers/cast { after_the_draw }
import ./helpers/drawn_week { give_back, hand_out, list_seen_by, rank_spare }
import ./helpers/screens { card }
import ./weeks

with scenarios, test_tabs

test "every grower sees spare days as they're ranked, changed and cleared, and nobody is placed" {
  after_the_draw(cast => {
    rank_spare(cast.di, [:tuesday, :wednesday])
    rank_spare(cast.cy, [:tuesday])
    rank_spare(cast.cy, [:monday, :tuesday])
    expect card(cast.gus, "Waiting list") == [
      "1st|cy|600 kg|Spare days: Mon, Tue",
      "2nd|di|480 kg|Spare days: Tue, Wed",
      "3rd|ed and flo|400 kg|No spare days",
    ]

    rank_spare(cast.di, none)
    expect list_seen_by(cast.ann) == ["cy: Mon, Tue", "di:", "ed flo:"]
  })
}

test "partners have the spare days that both have ranked, by the sum of their places" {
  after_the_draw(cast => {
    rank_spare(cast.ed, [:monday, :wednesday, :tuesday])
    expect list_seen_by(cast.ed)[2] == "ed flo:"
    rank_spare(cast.flo, [:wednesday, :tuesday, :monday])
    expect list_seen_by(cast.ed)[2] == "ed flo: Wed, Mon, Tue"
    rank_spare(cast.ed, [:monday, :tuesday])
    rank_spare(cast.flo, [:tuesday, :monday])
    expect list_seen_by(cast.ed)[2] == "ed flo: Mon, Tue"
  })
}

test "only those on the list rank spare days, which have to be on offer and big enough" {
  after_the_draw(cast => {
    expect rank_spare(cast.ann, [:tuesday]) fails e and e.message.starts_with("You have a day")
    expect rank_spare(cast.gus, [:tuesday]) fails e and e.message.starts_with("You weren't in")
    expect rank_spare(cast.manager, [:tuesday]) fails e and e.message.starts_with("You weren't in")
    expect rank_spare(cast.cy, [:tuesday, :wednesday]) fails e
      and e.message == "The mill can only press 500 kg on Wednesday, so take it off your list."
    expect rank_spare(cast.cy, [:thursday]) fails e and e.message.starts_with("Thursday isn't on")

    wait(6 * 24h)
    expect rank_spare(cast.cy, [:monday]) fails e and e.message.starts_with("Monday isn't on")
    expect list_seen_by(cast.gus) == ["cy:", "di:", "ed flo:"]
  })
}

test "disabling an account changes nothing in a drawn week" {
  after_the_draw(cast => {
    rank_spare(cast.cy, [:tuesday])
    (ann, cy) =
      (disabled_and_enabled(cast.manager, cast.ann), disabled_and_enabled(cast.manager, cast.cy))
    expect card(ann, "Monday")[0] == "8:00 AM|ann|400 kg"
    expect list_seen_by(cy) == ["cy: Tue", "di:", "ed flo:"]
  })
}

test "a grower ranks, changes and clears spare days on the first screen" {
  after_the_draw(cast => {
    expect not cast.ann.open_tab("/").is_visible("Rank spare days")
    tab = cast.cy.open_tab("/")
    expect tab.is_visible("You're 1st on the waiting list")
    tab.click("Rank spare days")
    expect not tab.is_visible("Add Wednesday")
    for button in ["Add Tuesday", "Add Monday", "Save spare days"] { tab.click(button) }
    expect tab.texts(css(".ranked li")) == ["1st Tuesday, Mar 9", "2nd Monday, Mar 8"]
    expect list_seen_by(cast.gus)[0] == "cy: Tue, Mon"

    for button in ["Change spare days", "Remove Tuesday", "Save spare days"] { tab.click(button) }
    expect list_seen_by(cast.gus)[0] == "cy: Mon"
    tab.click("Clear spare days")
    expect list_seen_by(cast.gus)[0] == "cy:" and tab.is_visible("Rank spare days")
  })
}

const room = ".offers small"

test "while ranking, each day gives its largest free stretch, and not all that's free" {
  after_the_draw(cast => {
    give_back(cast.ann)
    tab = cast.di.open_tab("/")
    tab.click("Rank spare days")
    expect tab.texts(css(room)) == [
      "Largest free stretch: 400 kg",
      "Largest free stretch: 1,000 kg",
      "Largest free stretch: 500 kg",
    ]
  })
}

test "a day that's full says so, and can still be ranked" {
  after_the_draw(cast => {
    give_back(cast.bo)
    rank_spare(cast.cy, [:monday])
    expect hand_out(cast.manager) == 1
    tab = cast.di.open_tab("/")
    tab.click("Rank spare days")
    expect tab.texts(css(room))[0] == "Full"
    for button in ["Add Monday", "Save spare days"] { tab.click(button) }
    expect list_seen_by(cast.gus)[0] == "di: Mon"
  })
}

test "the open week's days still say what the mill takes" {
  after_the_draw(cast => {
    cast.manager.send(Server.weeks.open(week_of(15)))
    expect cast.di.open_tab("/").texts(css(room))
      == ["The mill takes 1,000 kg", "The mill takes 1,000 kg", "The mill takes 600 kg"]
  })
}

test "a partner is told who has yet to rank, and which days they have together" {
  after_the_draw(cast => {
    rank_spare(cast.ed, [:monday, :tuesday])
    tab = cast.ed.open_tab("/")
    expect tab.is_visible("You're 3rd on the waiting list")
    expect tab.has_text(css(".alert"), "Waiting for flo to rank too.")
    rank_spare(cast.flo, [:wednesday])
    expect becomes_true(15s, () => tab.has_text(css(".alert"), "no spare day in common"))
    rank_spare(cast.flo, [:tuesday])
    expect becomes_true(15s, () => tab.is_visible("Together, your spare days are Tue."))
  })
}

test "once no day that could hold an entry is on offer, it waits for another week" {
  after_the_draw(cast => {
    rank_spare(cast.di, [:tuesday, :wednesday])
    wait(7 * 24h)
    expect cast.di.open_tab("/").is_visible("It's too late to pick for Tuesday.")
    tab = cast.cy.open_tab("/")
    expect tab.is_visible("You wait for another week") and not tab.is_visible("Rank spare days")
    expect cast.cy.open_tab("/draws").is_visible("You waited")
  })
}
