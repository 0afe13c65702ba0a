// The rules about draws, which `State.rules` tests after every change. They work out their own
// answers, and don't call the code that makes a draw, so that a bug there can't be here too.
import server/private_rows { Private }
import server/saved_state { Tx }
import ../share/draw { Draw }
import ../share/entry { Entry }
import ../share/week { Weekday }
import ./roles { Role }
import ./state { State }

pub fn keep_sound(before: State, after: State, edit tx: Tx) {
  tx.guard_rule("a draw never changes", after.draws.all_old_rows(before.draws, _ => false))

  is_manager = tx.role >= Role.manager.rank()
  tx.guard_rule("only a manager draws", all_new_draws(before, after, _ => is_manager))
  tx.guard_rule(
    "no day gets more than the mill can press",
    all_new_draws(before, after, fits_the_mill),
  )
  tx.guard_rule(
    "nobody gets a day that they didn't rank",
    all_new_draws(before, after, has_ranked_days),
  )
  tx.guard_rule("nobody is placed twice", all_new_draws(before, after, has_nobody_twice))
}

pub fn keep_as_entered(before: State, after: State, edit tx: Tx) {
  as_entered = after.draws.all_changes(before.draws, (monday, _, now) => {
    drawn = now else return true
    drawn.week.monday == monday and after.open_week is none and is_as_entered(before, drawn)
  })

  tx.guard_rule("a draw closes the open week, and has just what was entered", as_entered)

  has_new_draw = after.draws.size() > before.draws.size()
  tx.guard_rule(
    "only a draw changes anyone's olives",
    after.misses.all_changes(before.misses, (id, _, _) => has_new_draw and before.harvests.has(id)),
  )
}

fn all_new_draws(before: State, after: State, rule: fn(Draw) -> Bool) -> Bool {
  after.draws.all_changes(
    before.draws,
    (_, _, now) => now is none or (now is some(drawn) and rule(drawn)),
  )
}

fn fits_the_mill(drawn: Draw) -> Bool {
  Weekday.all.all(day => {
    brought = drawn.turns.sum(turn => if turn.day == some(day) { turn.entry.kilos() } else { 0 })
    brought <= drawn.week.plan.capacity(day)
  })
}

fn has_ranked_days(drawn: Draw) -> Bool {
  drawn.turns.all(turn => {
    day = turn.day else return true
    turn.entry.shares.all(share => share.ranking.has(day))
  })
}

fn has_nobody_twice(drawn: Draw) -> Bool {
  ids = drawn.entries().flat_map(entry => entry.shares.map(share => share.grower_id))
  Set.of(ids).size == ids.size
}

// With nobody there twice, the count shows that nobody is missing.
fn is_as_entered(before: State, drawn: Draw) -> Bool {
  before.open_week == drawn.week
    and drawn.entries().sum(entry => Int(entry.shares.size)) == before.harvests.size()
    and drawn.entries().all(entry => is_whole_batch(before, entry))
}

// An entry has all of a batch's partners and nobody else, each with their own kilos, days and
// olives.
fn is_whole_batch(before: State, entry: Entry) -> Bool {
  ids = entry.shares.map(share => share.grower_id).sorted()
  entry.shares.all(share => {
    id = share.grower_id
    before.batch_of(id).sorted() == ids
      and before.harvests.get(id)?.kilos == share.kilos
      and before.rankings.get(id) == Private(id, share.ranking)
      and (before.misses.get(id) else 0) == share.misses
  })
}
