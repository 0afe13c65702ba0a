import calls { Edit }
import tasks
import test_tabs { css }
import server/scenarios { TestClient, becomes_true }
import ../share/entrant { Entrant }
import ../share/week { march, usual_plan, week_of }
import ./harvests { Estimate }
import ./helpers/accounts { invited, name_of, signed_in }
import ./helpers/entering {
  agree_with, agreeing, enter, entered, open_usual_week, party_of, team_up,
}
import ./main { play }
import ./weeks

with scenarios

fn team_up_three(one: TestClient, other: TestClient, third: TestClient) {
  team_up(one, other)
  agree_with(one, name_of(third))
  team_up(other, third)
}

// Gives the parties' names, as in ["ann bo", "cy"].
fn parties(viewer: TestClient) -> List<Text> {
  listed = viewer.send(Server.entries.list())
  listed.map(party => party.growers.map(grower => grower.name).sorted().join(" ")).sorted()
}

test "partners are joined once they've all agreed, and any of them can leave" {
  play(() => {
    _ = open_usual_week()
    (ann, bo, cy) = (entered("ann", 100), entered("bo", 100), entered("cy", 100))
    for _ in 0..2 { agree_with(ann, "bo") }
    expect parties(ann) == ["ann", "bo", "cy"]
    agree_with(bo, "ann")
    expect parties(ann) == ["ann bo", "cy"]

    agree_with(cy, "ann")
    agree_with(ann, "cy")
    expect parties(ann) == ["ann bo", "cy"]
    agree_with(bo, "cy")
    expect parties(ann) == ["ann bo cy"]

    ann.send(Server.partners.leave(march(8)))
    expect parties(ann) == ["ann", "bo cy"]
  })
}

test "a yes doesn't count after a no, or for a party that has changed" {
  play(() => {
    _ = open_usual_week()
    (ann, bo, cy) = (entered("ann", 100), entered("bo", 100), entered("cy", 100))
    agree_with(ann, "bo")
    cy.send(Server.partners.decline(march(8), party_of(bo, "ann").id()))
    expect bo.send(Server.partners.mine())?.candidates.count(it => not it.agreed.is_empty()) == 1
    bo.send(Server.partners.decline(march(8), party_of(bo, "ann").id()))
    agree_with(bo, "ann")
    expect parties(ann) == ["ann", "bo", "cy"]

    // Bo joins Cy and leaves again, and his old yes to Ann has lapsed.
    as_ann_saw_it = agreeing(ann, "bo")
    team_up(bo, cy)
    expect ann.send(as_ann_saw_it) fails e and e.code == "changed_elsewhere"
    bo.send(Server.partners.leave(march(8)))
    agree_with(ann, "bo")
    expect parties(ann) == ["ann", "bo", "cy"]
  })
}

test "a yes lapses when its grower withdraws, or has enough for a batch" {
  play(() => {
    _ = open_usual_week()
    (ann, bo) = (entered("ann", 100), entered("bo", 100))
    agree_with(ann, "bo")
    if each(true, false) {
      ann.send(
        Server.harvests.withdraw(march(8), Seen.of(Estimate { kilos: 100, days: [:monday] }))
      )
    } else {
      enter(ann, 300, [:monday])
    }

    enter(ann, 100, [:monday])
    agree_with(bo, "ann")
    expect parties(ann) == ["ann", "bo"]
  })
}

test "of two growers who accept the same request at once, only one becomes a partner" {
  play(() => {
    simulate(only: [], () => {
      _ = open_usual_week()
      (ann, others) = (entered("ann", 100), [entered("bo", 100), entered("cy", 100)])
      for name in ["bo", "cy"] { agree_with(ann, name) }
      accepting = agreeing(ann, "ann")
      replies = tasks.map_index(2, i => others[i].post_call(accepting))
      expect replies.count(reply => reply.status() == 200) == 1
      expect parties(ann) == ["ann bo", "cy"] or parties(ann) == ["ann cy", "bo"]
    })
  })
}

test "a whole batch can't have partners, and a partner can't grow into one" {
  play(() => {
    _ = open_usual_week()
    (ann, bo, cy) = (entered("ann", 299), entered("bo", 100), entered("cy", 300))
    expect cy.send(Server.partners.mine()) is none
    expect ann.send(Server.partners.mine())?.candidates.map(it => it.party.kilos()) == some([100])
    expect agree_with(ann, "cy") fails e
      and e.message.starts_with("Only harvests that are too small")
    expect agree_with(cy, "ann") fails e
      and e.message.starts_with("Only harvests that are too small")
    expect agree_with(ann, "ann") fails e and e.message == "You're already pressing together."
    expect agree_with(invited("di").0, "ann") fails e
      and e.message == "Enter your own harvest first."

    team_up(ann, bo)
    expect enter(ann, 300, [:monday]) fails e and e.message.contains("leave your partners first")
    enter(ann, 250, [:tuesday])
    expect parties(ann) == ["ann bo", "cy"]
  })
}

test "partners can't add up to more than the largest day" {
  play(() => {
    var week = week_of(8)
    week.plan.capacities = [500, 400, 0, 0, 0, 0, 0]
    signed_in("manager").send(Server.weeks.open(week))
    (ann, bo, cy) = (entered("ann", 250), entered("bo", 250), entered("cy", 1))
    team_up(ann, bo)
    expect agree_with(cy, "ann") fails e and e.message.starts_with("Together you'd have more")
    expect enter(bo, 251, [:monday]) fails e and e.message.starts_with("With your partners")
  })
}

test "partners can bring less, one at a time, after the plan has become too small for them" {
  play(() => {
    manager = open_usual_week()
    (ann, bo, cy) = (entered("ann", 290), entered("bo", 290), entered("cy", 290))
    team_up_three(ann, bo, cy)
    smaller = Plan { ..usual_plan(), capacities: [500, 500, 500, 0, 0, 0, 0] }
    _ = manager.send(Server.weeks.change_plan(march(8), Edit.of(usual_plan(), smaller)))
    expect enter(ann, 291, [:monday]) fails e and e.message.starts_with("With your partners")
    enter(ann, 290, [:monday, :tuesday])
    for grower in [copy ann, copy bo, copy cy] { enter(grower, 160, [:monday]) }
    expect party_of(ann, "ann").kilos() == 480
  })
}

test "an eleventh partner is one too many" {
  growers = List.filled_by(11, at => Entrant { id: "{at}", name: "", kilos: 10, misses: 0 })
  five = Party { growers: growers[..5] }
  expect why_not(usual_plan(), five, Party { growers: growers[5..10] }) is none
  expect why_not(usual_plan(), five, Party { growers: growers[5..] }) is not none
}

// ## Through the page

test "two growers become partners, see the days that they share, and part again" with test_tabs {
  play(() => {
    _ = open_usual_week()
    ann = entered("ann", 180, [:monday, :wednesday, :tuesday]).open_tab("/")
    expect ann.is_visible("You're 120 kg short of a batch, so you aren't in the jar yet.")
    bo = entered("bo", 150, [:wednesday, :tuesday]).open_tab("/")
    expect bo.is_visible("180 kg. Together you'd have 330 kg and 1 olive.")
    bo.click("Ask ann")
    expect bo.is_visible("Waiting for ann") and bo.is_visible("The jar is empty")

    expect becomes_true(15s, () => ann.is_visible("Your answer is needed"))
    ann.click("Agree to press with bo")
    expect ann.is_visible("Pressing with bo") and ann.is_visible("1 olive in the jar")
    expect ann.texts(css(`ul[aria-label="Shared days"] li`))
      == ["Tuesday, Mar 9", "Wednesday, Mar 10"]

    ann.click("Leave")
    ann.click("Leave the batch")
    expect becomes_true(15s, () => bo.is_visible("Find partners"))
  })
}

test "a grower who asks or agrees is told what partners can learn" with test_tabs {
  play(() => {
    _ = open_usual_week()
    (ann, bo) = (entered("ann", 180), entered("bo", 150))
    agree_with(bo, "ann")
    (grower, button) = each((ann, "Agree to press with bo"), (entered("cy", 100), "Ask bo"))

    tab = grower.open_tab("/")
    expect tab.is_visible(button)
    expect tab.texts(css(`section[aria-label="Partners"] .note`)) == [
      "Partners enter as one, so they can learn which days the others chose, but never their order before the draw.",
    ]
  })
}

test "a request can be turned down" with test_tabs {
  play(() => {
    _ = open_usual_week()
    (ann, bo) = (entered("ann", 180), entered("bo", 150))
    agree_with(bo, "ann")
    tab = ann.open_tab("/")
    tab.click("Don't press with bo")
    expect tab.is_visible("Ask bo") and bo.open_tab("/").is_visible("Ask ann")
  })
}

test "a request can still be taken back while the two harvests are too heavy to join"
    with test_tabs {
  play(() => {
    var week = week_of(8)
    week.plan.capacities = [500, 400, 0, 0, 0, 0, 0]
    signed_in("manager").send(Server.weeks.open(week))
    (ann, bo) = (entered("ann", 250), entered("bo", 100))
    agree_with(ann, "bo")
    enter(bo, 299, [:monday])

    tab = ann.open_tab("/")
    expect tab.is_visible("Waiting for bo")
    expect agree_with(bo, "ann") fails e and e.message.starts_with("Together you'd have more")
    tab.click("Don't press with bo")
    expect not tab.is_visible("Ask bo")

    enter(bo, 100, [:monday])
    agree_with(bo, "ann")
    expect parties(ann) == ["ann", "bo"]
  })
}

test "partners are warned when they have no day in common, or one that's too small" with test_tabs {
  play(() => {
    _ = open_usual_week()
    (ann, bo) = (entered("ann", 290, [:wednesday]), entered("bo", 290, [:wednesday]))
    cy = entered("cy", 50, [:monday])
    team_up_three(ann, bo, cy)
    tab = ann.open_tab("/")
    expect tab.has_text(css(".alert"), "You have no day in common")
    enter(cy, 50, [:wednesday])
    expect becomes_true(15s, () => tab.is_visible("Your batch won't fit on Wednesday."))
  })
}
