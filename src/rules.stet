// The rules about saved data, which `State.rules` tests after every change. Mutations refuse first,
// in their own words, so these are for the day that one of them has a bug.
import server/saved_state { Tx }
import ./roles { Role }
import ./state { State }

pub fn keep_roles(before: State, after: State, edit tx: Tx) {
  is_manager = tx.role >= Role.manager.rank()

  only_own_name = after.names.all_changes(before.names, (id, _, _) => id == tx.user_id)
  tx.guard_rule("only a manager names someone else", is_manager or only_own_name)

  tx.guard_rule("only a manager plans a week", is_manager or after.open_week == before.open_week)
}
