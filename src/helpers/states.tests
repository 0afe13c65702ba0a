// How a test edits the State by hand, with no server, and asks the rules about it.
import server/private_rows { Private }
import server/saved_state
import ../../share/entry { Ranking }
import ../../share/week { test_time }
import ../roles { Role }
import ../state { Harvest, State }

// Returns the rule that stops this edit, or "" if none does. "boss" is the manager, and "mal"
// hasn't been let in.
pub fn broken_rule(before: State, user_id: Str, make_edit: fn(edit State)) -> Text {
  role = match user_id {
    "boss" => Role.manager
    "mal" => Role.newcomer
    else => Role.grower
  }

  var after = copy before, tx = saved_state.fake_tx(user_id, test_time(), role.rank())
  make_edit(edit after)
  saved_state.run_rules(before, after, edit tx)
  if tx.broken_rule is some(rule) { "{rule.text()}" } else { "" }
}

// The grower has no partners, and has only ranked Monday.
pub fn put_harvest(edit db: State, id: Str, kilos: Int) {
  db.harvests.put(id, Harvest { kilos, batch: id })
  db.rankings.put(id, Private<Ranking>(id, [:monday]))
}
