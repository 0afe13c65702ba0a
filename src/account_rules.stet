// The rules about names and invitations, which rules.stet tests after every change.
import server/saved_state { Tx }
import ./names { name_key }
import ./rules { is_manager }
import ./state { State }

pub fn only_own_name(before: State, after: State, tx: Tx) -> Bool {
  is_manager(tx) or after.names.all_changes(before.names, (id, _, _) => id == tx.user_id)
}

pub fn new_names_are_free(before: State, after: State) -> Bool {
  after.names.all_changes(before.names, (id, was, now) => {
    key = name_key(now else return true)
    (was is some(old_name) and name_key(old_name) == key)
      or after.names.all_with_key(it => it.name_key, key).keys().all(holder => holder == id)
  })
}

pub fn only_own_invitations(before: State, after: State, tx: Tx) -> Bool {
  after.inviters.all_changes(before.inviters, (_, _, now) => {
    is_manager(tx) and (now is none or now == tx.user_id)
  })
}
