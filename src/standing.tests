// Where a grower stands after the draw, which changes while the draw's record doesn't.
import test_tabs { css }
import server/scenarios { TestClient, checkpoint, wait }
import ../share/draw { mixed_draw }
import ../share/week { at_hour, march }
import ./helpers/drawn_week { give_back, giving_back, hand_out, rank_spare }
import ./helpers/entering { draw_week, entered, new_partners, olives_of, open_usual_week }
import ./helpers/mailboxes { mails }
import ./helpers/screens { card, replay_of, result_of }
import ./main { play, play_in_known_order }

with scenarios, test_tabs

fn as_drawn(grower_id: Str) -> Standing? {
  of_grower(mixed_draw(), lineup.as_drawn(mixed_draw()), grower_id, march(1))
}

test "each grower is told what became of their entry" {
  tuesday = Slot { day: :tuesday, arrival: at_hour(8), origin: :draw(2) }
  expect as_drawn("bo") is some(:pressing(slot, _)) and slot == tuesday
  expect as_drawn("ed") is some(:on_the_list(:no_room, _))
  expect as_drawn("flo") is some(:on_the_list(:no_shared_day, _))
  expect as_drawn("hal") is some(:too_small) and as_drawn("ivy") is none
}

test "partners arrive together, after the fruit that was drawn before theirs" {
  // Ann's 640 kg take 6 hours and 24 minutes of Monday's ten.
  monday = Slot { day: :monday, arrival: at_hour(14).plus(15m), origin: :draw(1) }
  expect as_drawn(each("cy", "di")) is some(:pressing(slot, _)) and slot == monday
}

// ## Through the page

fn badge_of(grower: TestClient) -> List<Text> {
  grower.open_tab("/draws").texts(css("main .badge"))
}

test "a day that's given back and had again is from the waiting list, even at the same time" {
  play(() => {
    (manager, ann) = (open_usual_week(), entered("ann", 400))
    _ = draw_week(manager)
    expect result_of(ann)[2] == "Monday at 8:00 AM"
    (from_old_screen, since) = (giving_back(ann), checkpoint())
    give_back(ann)
    rank_spare(ann, [:monday])
    expect hand_out(manager) == 1 and mails(since) == ["ann: Monday, Mar 8 at 8:00 AM"]

    expect result_of(ann) == [
      "You press on Monday, Mar 8, from the waiting list",
      "Sunday, Mar 7",
      "Monday at 8:00 AM",
      "400 kg",
      "The draw left you with 1 olive for your next draw.",
    ]
    expect badge_of(ann) == ["You: Monday, from the waiting list"]
    expect replay_of(ann)[0] == "1st choice, Monday: fits in the 1,000 kg left"
    expect ann.send(from_old_screen) fails e and e.code == "changed_elsewhere"
  })
}

test "partners with no day in common are on the list, until no day is on offer" {
  play(() => {
    manager = open_usual_week()
    (ann, _) = new_partners("ann", [:monday], "bo", [:tuesday])
    _ = draw_week(manager)
    details: List<Text> = [
      "You and your partners had no day in common.",
      "That left you with 1 olive for your next draw.",
    ]
    expect result_of(ann) == ["You're 1st on the waiting list"] + details
    expect replay_of(ann) == ["Waits, since the partners had no day in common."]

    wait(7 * 24h)
    expect result_of(ann) == ["You're 1st on the waiting list"] + details
    wait(24h)
    expect result_of(ann) == ["You wait for another week"] + details
    expect badge_of(ann) == ["You waited"]
  })
}

test "a day that's given back changes nothing for someone who missed it in the draw" {
  play_in_known_order(() => {
    manager = open_usual_week()
    (ann, bo) = (entered("ann", 1_000), entered("bo", 400, [:monday, :tuesday]))
    _ = draw_week(manager)
    give_back(ann)
    expect card(bo, "Monday") == ["8:00 AM|Free until 6:00 PM|1,000 kg"]
    expect replay_of(bo)[0] == "1st choice, Monday: full"
    expect result_of(bo)[..3]
      == ["You press on Tuesday, Mar 9, your 2nd choice", "Monday, Mar 8", "Tuesday at 8:00 AM"]
    expect olives_of(bo) == 2
  })
}
