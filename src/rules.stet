// The rules about saved data, which `State.rules` tests after every change. Mutations refuse first,
// in their own words, so these are for the day that one of them has a bug.
import server/saved_state { Tx }
import ./roles { Role }
import ./sample
import ./sample { is_sample }
import ./state { State, proposal_key }

pub fn keep_roles(before: State, after: State, edit tx: Tx) {
  is_manager = tx.role >= Role.manager.rank()

  only_own_name = after.names.all_changes(before.names, (id, _, _) => id == tx.user_id)
  tx.guard_rule("only a manager names someone else", is_manager or only_own_name)

  tx.guard_rule("only a manager plans a week", is_manager or after.open_week == before.open_week)
}

// A manager may remove someone's harvest, by closing the week or disabling their account.
pub fn keep_harvests(before: State, after: State, edit tx: Tx) {
  is_manager = tx.role >= Role.manager.rank()

  only_own_kilos = after.harvests.all_changes(before.harvests, (id, was, now) => {
    id == tx.user_id or was?.kilos == now?.kilos or (is_manager and now is none)
  })

  only_own_days = after.rankings.all_changes(before.rankings, (id, _, now) => {
    if now is some(row) {
      id == tx.user_id and row.owner == id
    } else {
      id == tx.user_id or is_manager
    }
  })

  tx.guard_rule("nobody enters for someone else", only_own_kilos and only_own_days)

  is_let_in = tx.role >= Role.grower.rank()
  tx.guard_rule(
    "a newcomer can't enter",
    after.harvests.all_changes(before.harvests, (_, _, _) => is_let_in),
  )

  is_same_week = before.open_week is some(was) and after.open_week?.monday == was.monday
  tx.guard_rule(
    "entries belong to the open week",
    is_same_week or after.harvests.size() + after.rankings.size() + after.proposals.size() == 0,
  )
}

pub fn keep_partners(before: State, after: State, edit tx: Tx) {
  only_own_yes = after.proposals.all_changes(before.proposals, (_, was, now) => {
    (now?.agreed else []).all(
      id => id == tx.user_id or is_sample(id) or (was?.agreed else []).has(id)
    )
  })

  tx.guard_rule("nobody agrees for someone else", only_own_yes)

  all_agreed = after.harvests.all_changes(before.harvests, (id, was, now) => {
    if now is none or was?.batch == now?.batch { return true }
    growers = after.batch_of(id)
    agreed = before.proposals.get(proposal_key(growers))?.agreed else []
    growers.all(grower => grower == tx.user_id or is_sample(grower) or agreed.has(grower))
  })

  tx.guard_rule("nobody gets a partner without agreeing", all_agreed)

  smallest = after.open_week?.plan.smallest_batch else 0
  only_small = after.harvests.all_changes(before.harvests, (id, _, _) => {
    growers = after.batch_of(id)
    growers.size <= 1
      or growers.all(grower => (after.harvests.get(grower)?.kilos else 0) < smallest)
  })

  is_fixed = before.harvests.size() == 0
    or after.harvests.size() == 0
    or before.open_week?.plan.smallest_batch == smallest
  tx.guard_rule("only small harvests have partners", only_small and is_fixed)
}

// Loading the sample enters and draws for made-up growers, and touches no real one.
pub fn is_loading_sample(before: State, after: State, tx: Tx) -> Bool {
  tx.role >= Role.manager.rank()
    and sample.is_unused(before)
    and after.draws.size() > 0
    and after.proposals.size() == 0
    and after.harvests.all().keys().all(id => is_sample(id))
    and after.rankings.all().keys().all(id => is_sample(id))
    and after.misses.all().keys().all(id => is_sample(id))
    and after.draws.all().values().all(drawn => {
      drawn.entries().all(entry => entry.shares.all(share => is_sample(share.grower_id)))
    })
}
