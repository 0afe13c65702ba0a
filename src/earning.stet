// Saving the olives that each grower has earned in a draw.
import server/store
import ../share/draw { Draw }
import ../share/entry { Share }
import ../share/olives { Misses }
import ../share/placing { Turn }
import ./draw_rules
import ./roll_call

pub fn update_misses(edit misses: store.Table<Text, Misses>, drawn: Draw) {
  spec entries = drawn.turns.map(turn => turn.entry)
  claim if roll_call.is_nobody_twice(entries) {
    every turn in drawn.turns { has_misses_after(misses, drawn, turn, turn.entry.shares) }
  }

  claim every id: Text {
    drawn.turns.any(turn => turn.entry.has_grower(id)) or misses.row(id) == (old misses).row(id)
  }

  for at, turn in drawn.turns {
    invariant if roll_call.is_nobody_twice(entries) {
      every done in drawn.turns[..at] { has_misses_after(misses, drawn, done, done.entry.shares) }
    }

    for place, share in turn.entry.shares {
      invariant if roll_call.is_nobody_twice(entries) {
        has_misses_after(misses, drawn, turn, turn.entry.shares[..place])
          and every done in drawn.turns[..at] {
            has_misses_after(misses, drawn, done, done.entry.shares)
          }
      }

      misses.put(share.grower_id, drawn.misses_after(turn, share))
    }
  }
}

// ## What the claims mean

// Each of these growers has the misses that their turn earned them.
pub spec fn has_misses_after(
  misses: store.Table<Text, Misses>,
  drawn: Draw,
  turn: Turn,
  shares: [Share],
) -> Bool {
  every share in shares {
    misses.row(share.grower_id) is some(count)
      and if drawn.olive_rule is :best_possible_day {
        count == draw_rules.misses_earned(drawn.capacities, turn, share.misses)
      }
  }
}
