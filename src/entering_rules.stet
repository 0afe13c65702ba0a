// The rules about entering, which rules.stet tests after every change.
import server/saved_state { Tx }
import ../share/olives { max_partners }
import ./roles { Role }
import ./rules { is_manager }
import ./sample { is_sample }
import ./state { State, proposal_key }

// ## Harvests

// A manager may remove someone's harvest, by closing the week or disabling their account.
pub fn only_own_harvest(before: State, after: State, tx: Tx) -> Bool {
  only_own_kilos = after.harvests.all_changes(before.harvests, (id, was, now) => {
    id == tx.user_id or was?.kilos == now?.kilos or (is_manager(tx) and now is none)
  })

  only_own_days = after.rankings.all_changes(before.rankings, (id, _, now) => {
    row = now else return id == tx.user_id or is_manager(tx)
    id == tx.user_id and row.owner == id
  })

  only_own_kilos and only_own_days
}

pub fn only_growers_enter(before: State, after: State, tx: Tx) -> Bool {
  after.harvests.all_changes(before.harvests, (_, _, _) => tx.role >= Role.grower.rank())
}

// While the week is open, a harvest is only forgotten if its own grower withdraws it.
pub fn only_withdrawals_vanish(before: State, after: State, tx: Tx) -> Bool {
  after.open_week is none
    or (after.harvests.all_changes(before.harvests, (id, _, now) => {
      now is not none or id == tx.user_id or after.removals.has(id)
    })
      and after.removals.all_changes(before.removals, (id, _, now) => {
        now is not none or after.harvests.has(id)
      }))
}

// Nobody is ever both entered and removed, or they would be on a draw's record twice.
pub fn removals_are_true(before: State, after: State, tx: Tx) -> Bool {
  after.removals.all_changes(before.removals, (id, _, now) => {
    removal = now else return true
    is_manager(tx)
      and removal.manager_id == tx.user_id
      and before.harvests.get(id)?.kilos == removal.kilos
      and not after.harvests.has(id)
  })
    and after.harvests.all_changes(before.harvests, (id, was, now) => {
      was is not none or now is none or not after.removals.has(id)
    })
}

pub fn entries_go_with_week(before: State, after: State) -> Bool {
  is_same_week = before.open_week is some(was) and after.open_week?.monday == was.monday
  is_same_week
    or after.harvests.size()
        + after.rankings.size()
        + after.removals.size()
        + after.proposals.size()
      == 0
}

// ## Partners

pub fn only_own_yes(before: State, after: State, tx: Tx) -> Bool {
  after.proposals.all_changes(before.proposals, (_, was, now) => {
    (now?.agreed else []).all(id => has_agreed(id, was?.agreed else [], tx))
  })
}

pub fn partners_agreed(before: State, after: State, tx: Tx) -> Bool {
  after.harvests.all_changes(before.harvests, (id, was, now) => {
    if now is none or was?.batch == now?.batch { return true }
    growers = after.batch_of(id)
    agreed = before.proposals.get(proposal_key(growers))?.agreed else []
    growers.all(grower => has_agreed(grower, agreed, tx))
  })
}

fn has_agreed(grower_id: Text, agreed_before: [Text], tx: Tx) -> Bool {
  grower_id == tx.user_id or agreed_before.has(grower_id) or is_sample(grower_id)
}

pub fn partners_are_small(before: State, after: State) -> Bool {
  smallest = after.open_week?.plan.smallest_batch else 0
  is_same_limit = before.harvests.size() == 0
    or after.harvests.size() == 0
    or before.open_week?.plan.smallest_batch == smallest

  is_same_limit and after.harvests.all_changes(before.harvests, (id, _, _) => {
    growers = after.batch_of(id)
    growers.size <= 1
      or growers.all(grower => (after.harvests.get(grower)?.kilos else 0) < smallest)
  })
}

// A single harvest that broke this would make the draw panic, and hold up the whole week.
pub fn can_be_drawn(before: State, after: State) -> Bool {
  after.harvests.all_changes(before.harvests, (id, _, _) => {
    after.rankings.has(id) == after.harvests.has(id) and after.batch_of(id).size <= max_partners
  })
    and after.rankings.all_changes(
      before.rankings,
      (id, _, _) => after.rankings.has(id) == after.harvests.has(id),
    )
}
