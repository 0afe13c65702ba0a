// Giving back a day, which partners only do together.
import calls
import widgets/dialog
import ../../share/slot { Slot }
import ../../share/week { Week }
import ../../share/wording
import ../../src/standing { GivingBack }
import ../../src/waiting_list

pub view WhoHasSaid(giving_back: GivingBack) {
  names = if giving_back.has_said { ["You"] + giving_back.agreed } else { giving_back.agreed }

  if names.is_empty() { return }

  verb = if names.size == 1 and not giving_back.has_said { "wants" } else { "want" }
  awaited = if giving_back.has_said {
    giving_back.undecided
  } else {
    ["you"] + giving_back.undecided
  }

  <p class="alert warning">
    "{wording.names(names)} {verb} to give this day back. It only goes once there's a yes from {wording.names(awaited)}."
  </p>
}

pub view GiveBackButton(week: Week, slot: Slot, giving_back: GivingBack) {
  live decision = calls.deciding_on(slot)
  live day = wording.day(week, slot.day)

  if giving_back.has_said {
    <button on.click={await Server.waiting_list.keep_day(week.monday)}>"Keep {@day}"</button>
  } else {
    <button
      on.click={
        detail = warning(giving_back.undecided)
        if await dialog.confirm(
          "Give back {@day}?",
          detail,
          "Give it back",
          "Not now",
          is_destructive: true,
        ) {
          await Server.waiting_list.give_back(week.monday, @decision.seen)
        }
      }
    >
      "Give back {@day}"
    </button>
  }
}

fn warning(undecided: [Text]) -> Text {
  after = "You'll join the end of the waiting list, and your olives won't change."
  if undecided.is_empty() { return "This can't be undone. {after}" }
  "It goes as soon as there's a yes from {wording.names(undecided)} too, and until then you can change your mind. {after}"
}
