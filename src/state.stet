// What the server saves. The rules that every change to it has to follow are in rules.stet.
import time { Date }
import server/members
import server/private_rows { Private }
import server/saved_state
import server/store
import ../share/draw { Draw }
import ../share/entry { Ranking }
import ../share/olives { Misses }
import ../share/week { Kilos, Week }
import ./earning
import ./lineup
import ./lineup { Lineup }
import ./names { NameIndexes, UserName }
import ./roll_call
import ./roles { Role }
import ./rules

// What a grower has entered in the open week. Harvests that have the same `batch` are partners.
pub data Harvest { kilos: Kilos, batch: Text }

pub data HarvestIndexes { batch: store.Index<Text> }

pub HarvestIndexes is store.Indexes<Text, Harvest> {
  fn add_keys(edit self, _grower_id: Text, harvest: Harvest) { @batch.add(harvest.batch) }
}

// What's kept of a harvest that a manager removed, until its grower enters again.
pub data Removal { kilos: Kilos, manager_id: Text }

// Growers who would press together, and those of them who have said yes.
pub data Proposal { growers: List<Text>, agreed: List<Text> }

pub fn proposal_key(grower_ids: [Text]) -> Text { grower_ids.sorted().join(" ") }

pub type State {
  // By user id. Show these to others, and not email addresses.
  pub names: store.Table<Text, UserName, store.InMemory, NameIndexes> = store.Table(),

  // By user id, the manager who last invited them. Older invitations have no row.
  pub inviters: store.Table<Text, Text> = store.Table(),

  // The week that's taking entries.
  pub open_week: Week? = none,

  // These are for the open week. They're by grower, so nobody can be entered twice.
  pub harvests: store.Table<Text, Harvest, store.InMemory, HarvestIndexes> = store.Table(),
  pub rankings: store.Table<Text, Private<Ranking>> = store.Table(),
  pub removals: store.Table<Text, Removal> = store.Table(),

  // By `proposal_key`.
  pub proposals: store.Table<Text, Proposal> = store.Table(),

  // By the week's Monday.
  pub draws: store.Table<Date, Draw> = store.Table(),

  // By the week's Monday. A week has none until something happens after its draw.
  pub lineups: store.Table<Date, Lineup> = store.Table(),

  // By grower. Each miss is an extra olive.
  pub misses: store.Table<Text, Misses> = store.Table(),
}

pub State is store.Tables

pub const database = saved_state.Database<State>.new()

// Users sign in with an email address that they've shown is theirs. Their session is in a cookie.
pub const store_options: saved_state.Options = saved_state.Options {
  members: members.Options {
    token_transport: :cookie,
    names: :confirmed_emails,
    top_role: Role.manager.rank(),  // so that a manager who leaves can be removed by another
  },
}

pub State is saved_state.Stored {
  keeps_members = true
  keeps_jobs = true
  staff_role = Role.manager.rank()

  // This runs after every change, and nothing is saved if a rule is broken.
  fn rules(before: State, after: State, edit tx: saved_state.Tx) {
    // A new table won't compile until it's listed here, as a reminder to give it a rule.
    State {
      names: _,
      inviters: _,
      open_week: _,
      harvests: _,
      rankings: _,
      removals: _,
      proposals: _,
      draws,
      lineups: _,
      misses: _,
    } = after

    // One rule has to be written here. Without a `proved require` of its own, this function would
    // have to prove those in rules.stet itself, and couldn't leave them to each mutation.
    kept_draws = tx.keeps_rule("a draw never changes", draws.all_old_rows(before.draws, _ => false))
    proved require kept_draws

    rules.check_accounts(before, after, edit tx)
    rules.check_draws(before, after, edit tx)
    rules.check_lineups(before, after, edit tx)

    // The sample's growers, entries and dates are made up, so it's excused from the other rules.
    if rules.loads_the_sample(before, after, tx) {
      rules.check_sample(after, edit tx)
    } else {
      rules.check_new_names(before, after, edit tx)
      rules.check_entering(before, after, edit tx)
      rules.check_unproved(before, after, edit tx)
      rules.check_draws_against_entries(before, after, edit tx)
    }
  }
}

pub fn State.lineup_of(self, monday: Date, drawn: Draw) -> Lineup {
  @lineups.get(monday) else lineup.as_drawn(drawn)
}

pub fn State.name_of(self, user_id: Str) -> Text { @names.get(user_id) else "" }

pub fn State.misses_of(self, grower_id: Str) -> Misses { @misses.get(grower_id) else 0 }

// Both have entered, in the same batch. A grower who has entered counts as their own partner.
pub spec fn State.are_partners(self, a: Str, b: Str) -> Bool {
  @harvests.row(a) is some(one) and @harvests.row(b) is some(other) and one.batch == other.batch
}

// The growers who have entered, grouped with their partners.
pub fn State.batches(self) -> List<List<Text>> {
  claim every ids in result { ids.size > 0 and ids.all_distinct(id => id) }
  claim every ids in result {
    every id in ids {
      every other: Text { ids.has(other) == @are_partners(id, other) }
    }
  }

  claim every j in 0..result.size {
    every i in 0..j {
      every id in result[i] { not result[j].has(id) }
    }
  }

  claim every id: Text {
    if @harvests.row(id) is not none { result.any(ids => ids.has(id)) }
  }

  rows = @harvests.all().to_list()
  prove rows.all_distinct(row => row.0)
  prove every id: Text {
    if @harvests.row(id) is not none { rows.any(row => row.0 == id) }
  }

  var by_batch = Map<Text, List<Text>>()
  for at, (grower_id, harvest) in rows {
    invariant every _, ids in by_batch { ids.size > 0 and ids.all_distinct(id => id) }
    invariant every batch, ids in by_batch {
      every id in ids {
        @harvests.row(id)?.batch == batch and any i in 0..at { rows[i].0 == id }
      }
    }

    invariant every i in 0..at {
      by_batch.get(rows[i].1.batch) is some(ids) and ids.has(rows[i].0)
    }

    by_batch.get_or_insert(harvest.batch, []).push(grower_id)
  }

  by_batch.values()
}

// A grower and their partners. It's empty if they haven't entered.
pub fn State.batch_of(self, grower_id: Str) -> List<Text> {
  claim every id: Text { result.has(id) == @are_partners(grower_id, id) }

  harvest = @harvests.get(grower_id) else return []
  @harvests.all_with_key(it => it.batch, harvest.batch).keys()
}

pub fn State.end_proposals(edit self, should_end: fn(Proposal) -> Bool) {
  claim every key: Text {
    @proposals.row(key) is none or identical(@proposals.row(key), (old @proposals).row(key))
  }

  for key, proposal in @proposals.all().to_map() {
    if should_end(proposal) { @proposals.remove(key) }
  }
}

pub fn State.remove_harvest(edit self, grower_id: Str) {
  @harvests.remove(grower_id)
  @rankings.remove(grower_id)
  @end_proposals(proposal => proposal.growers.has(grower_id))
}

pub fn State.close_week(edit self) {
  claim every id: Text {
    @harvests.row(id) is none and @rankings.row(id) is none and @removals.row(id) is none
  }

  claim every key: Text { @proposals.row(key) is none }

  @harvests.clear()
  @rankings.clear()
  @removals.clear()
  @proposals.clear()
  @open_week = none
}

// Saves a draw, and the olives that it leaves everyone.
pub fn State.record(edit self, take drawn: Draw) {
  claim identical(@draws.row((old drawn).week.monday), some(old drawn))
  claim if roll_call.is_nobody_twice((old drawn).entries()) {
    every turn in (old drawn).turns {
      earning.has_misses_after(@misses, old drawn, turn, turn.entry.shares)
    }
  }

  earning.update_misses(edit @misses, drawn)
  @draws.insert(drawn.week.monday, drawn)
}
