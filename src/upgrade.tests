// Runs this version on the data in test/old_data, which a scene saved with the last version that
// went by first choices. Ann and Bo were partners with 200 kg each, and ranked a 300 kg Saturday
// and then Monday. They were the only entry in three draws, and the last was for March 8's week.
import test_tabs
import server/scenarios
import ./account { signed_in }
import ./earning { olives_of, replay_of, result_of }
import ./main { play_on }

with scenarios, test_tabs

const header: [u8] = embed "../test/old_data/state.0"
const log: [u8] = embed "../test/old_data/state.1"
const end: [u8] = embed "../test/old_data/state.end"

fn play_on_old_data(scene: fn()) {
  play_on([("data/state.0", header), ("data/state.1", log), ("data/state.end", end)], scene)
}

test "an older draw still says what it did, and everyone keeps their olives" {
  play_on_old_data(() => {
    (ann, bo) = (signed_in("ann"), signed_in("bo"))
    expect olives_of(ann) == 4 and olives_of(bo) == 4
    expect result_of(ann) == [
      "You press on Monday, Mar 8, your 2nd choice",
      "Sunday, Mar 7",
      "Monday at 8:00 AM",
      "200 kg",
      "bo",
      "That left you with 4 olives for your next draw.",
    ]
    expect replay_of(bo) == [
      "1st choice, Saturday: only 300 kg left",
      "2nd choice, Monday: fits in the 2,400 kg left",
      "Presses on Monday, Mar 8, and gets an extra olive next time.",
    ]
  })
}
