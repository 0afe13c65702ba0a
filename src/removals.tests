// What's left of a harvest when a manager disables its grower.
import calls { Seen }
import test_tabs { css }
import server/scenarios { TestClient, kill, start }
import ../share/week { march, week_of }
import ./draws
import ./harvests { Estimate }
import ./helpers/accounts { disable, disabled_and_enabled, id_of, name_of }
import ./helpers/entering { draw_week, enter, entered, olives_of, open_usual_week, with_olives }
import ./helpers/screens { result_of }
import ./main { play }
import ./weeks

with scenarios, test_tabs

const notice = "A manager removed your harvest of 600 kg. You can enter again until the draw."

fn removals_seen_by(grower: TestClient) -> List<Text> {
  grower.open_tab("/draws/2027-03-08").texts(css(`[aria-label="Removed harvests"] li`))
}

test "a removed harvest is on its grower's screen and the draw's record, and costs no olive" {
  play(() => {
    grower = with_olives(2)[0]
    (name, manager, cy) = (name_of(grower), open_usual_week(), entered("cy", 500))
    enter(grower, 600, [:wednesday, :tuesday])
    ann = disabled_and_enabled(manager, grower)
    kill()
    start([])
    expect ann.open_tab("/").is_visible(notice) and not cy.open_tab("/").is_visible(notice)

    expect draw_week(manager).turns.size == 1
    expect removals_seen_by(cy) == ["{name}'s 600 kg were removed by Mill manager."]
    record = cy.post_call(Server.draws.one(march(8)))
    expect record.contains(`"monday"]`) and not record.contains("wednesday")

    expect olives_of(ann) == 2
    expect result_of(ann) == [
      "Your harvest was removed",
      "Mill manager removed your 600 kg before the draw, so you weren't in the jar.",
      "That left you with 2 olives for your next draw.",
    ]
    expect ann.open_tab("/").is_visible("Your harvest was removed")
    expect ann.open_tab("/draws").is_visible("Your harvest was removed")
  })
}

test "a grower who is still disabled is on the record once, however often they were disabled" {
  play(() => {
    (manager, ann, cy) = (open_usual_week(), entered("ann", 600), entered("cy", 500))
    _ = disabled_and_enabled(manager, ann)
    disable(manager, id_of(manager, "ann"))
    _ = draw_week(manager)
    expect removals_seen_by(cy) == ["ann's 600 kg were removed by Mill manager."]
  })
}

test "a grower who enters again isn't listed as removed, even if they then withdraw" {
  play(() => {
    (manager, cy) = (open_usual_week(), entered("cy", 500))
    ann = disabled_and_enabled(manager, entered("ann", 600))
    tab = ann.open_tab("/")
    expect tab.is_visible(notice)
    tab.type("Kilos you expect to pick", "400")
    tab.click("Add Monday")
    tab.click("Enter the draw")
    expect not tab.is_visible(notice)

    withdraws = each(false, true)
    estimate = Estimate { kilos: 400, days: [:monday] }
    if withdraws {
      ann.send(Server.harvests.withdraw(march(8), Seen.of(estimate)))
    }

    expect draw_week(manager).entries().map(entry => entry.kilos()).sorted()
      == if withdraws { [500] } else { [400, 500] }
    expect removals_seen_by(cy).is_empty()
  })
}

test "canceling a week forgets its removals" {
  play(() => {
    manager = open_usual_week()
    ann = disabled_and_enabled(manager, entered("ann", 600))
    manager.send(Server.weeks.cancel(Seen.of(week_of(8))))
    manager.send(Server.weeks.open(week_of(8)))
    expect not ann.open_tab("/").is_visible(notice)

    cy = entered("cy", 500)
    _ = draw_week(manager)
    expect removals_seen_by(cy).is_empty() and ann.open_tab("/draws").is_visible("You didn't enter")
  })
}
