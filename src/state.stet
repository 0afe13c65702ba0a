// What the server saves, and the rules that every change has to follow. The longer ones are spelled
// out in rules.stet, draw_rules.stet, roll_call.stet and lineup_rules.stet.
import time { Date }
import server/members
import server/private_rows { Private }
import server/saved_state
import server/store
import ../share/draw { Draw }
import ../share/entry { Ranking }
import ../share/olives { Misses }
import ../share/week { Kilos, Week }
import ./draw_rules
import ./draw_rules { all_new_draws }
import ./earning
import ./lineup
import ./lineup { Lineup }
import ./lineup_rules
import ./lineup_rules { all_changed }
import ./names { NameIndexes, UserName }
import ./roll_call
import ./roles { Role }
import ./rules
import ./sample

// What a grower has entered in the open week. Harvests that have the same `batch` are partners.
pub data Harvest { kilos: Kilos, batch: Text }

pub data HarvestIndexes { batch: store.Index<Text> }

pub HarvestIndexes is store.Indexes<Text, Harvest> {
  fn add_keys(edit self, _grower_id: Text, harvest: Harvest) { @batch.add(harvest.batch) }
}

// What's kept of a harvest that a manager removed, until its grower enters again.
pub data Removal { kilos: Kilos, manager_id: Text }

// Growers who would press together, and those of them who have said yes.
pub data Proposal { growers: List<Text>, agreed: List<Text> }

pub fn proposal_key(grower_ids: [Text]) -> Text { grower_ids.sorted().join(" ") }

pub type State {
  // By user id. Show these to others, and not email addresses.
  pub names: store.Table<Text, UserName, store.InMemory, NameIndexes> = store.Table(),

  // By user id, the manager who last invited them. Older invitations have no row.
  pub inviters: store.Table<Text, Text> = store.Table(),

  // The week that's taking entries.
  pub open_week: Week? = none,

  // These are for the open week. They're by grower, so nobody can be entered twice.
  pub harvests: store.Table<Text, Harvest, store.InMemory, HarvestIndexes> = store.Table(),
  pub rankings: store.Table<Text, Private<Ranking>> = store.Table(),
  pub removals: store.Table<Text, Removal> = store.Table(),

  // By `proposal_key`.
  pub proposals: store.Table<Text, Proposal> = store.Table(),

  // By the week's Monday.
  pub draws: store.Table<Date, Draw> = store.Table(),

  // By the week's Monday. A week has none until something happens after its draw.
  pub lineups: store.Table<Date, Lineup> = store.Table(),

  // By grower. Each miss is an extra olive.
  pub misses: store.Table<Text, Misses> = store.Table(),
}

pub State is store.Tables

pub const database = saved_state.Database<State>.new()

// Users sign in with an email address that they've shown is theirs. Their session is in a cookie.
pub const store_options: saved_state.Options = saved_state.Options {
  members: members.Options {
    token_transport: :cookie,
    names: :confirmed_emails,
    top_role: Role.manager.rank(),  // so that a manager who leaves can be removed by another
  },
}

pub State is saved_state.Stored {
  keeps_members = true
  keeps_jobs = true
  staff_role = Role.manager.rank()

  // This runs after every change, and nothing is saved if a rule is broken. Mutations refuse first,
  // in their own words, so these are for the day that one has a bug. A `proved require` has
  // `stet prove` show that no mutation can break the rule above it.
  fn rules(before: State, after: State, edit tx: saved_state.Tx) {
    // A new table won't compile until it's listed here, as a reminder to give it a rule.
    State {
      names: _,
      inviters: _,
      open_week,
      harvests: _,
      rankings: _,
      removals: _,
      proposals: _,
      draws,
      lineups: _,
      misses: _,
    } = after

    own_name = rules.only_own_name(before, after, tx)
    kept_names = tx.keeps_rule("only a manager names someone else", own_name)
    proved require kept_names

    own_invitations = rules.only_own_invitations(before, after, tx)
    kept_inviters = tx.keeps_rule("nobody invites in another's name", own_invitations)
    proved require kept_inviters

    is_manager = rules.is_manager(tx)
    kept_plans =
      tx.keeps_rule("only a manager plans a week", is_manager or open_week == before.open_week)
    proved require kept_plans

    kept_draws = tx.keeps_rule("a draw never changes", draws.all_old_rows(before.draws, _ => false))
    proved require kept_draws

    by_manager = draws.all_changes(before.draws, (_, _, _) => is_manager)
    kept_by_manager = tx.keeps_rule("only a manager draws", by_manager)
    proved require kept_by_manager

    fits = all_new_draws(before, after, draw_rules.fits_the_mill)
    kept_capacity = tx.keeps_rule("no day gets more than the mill can press", fits)
    proved require kept_capacity

    is_ranked = all_new_draws(before, after, draw_rules.has_ranked_days)
    kept_rankings = tx.keeps_rule("nobody gets a day that they didn't rank", is_ranked)
    proved require kept_rankings

    is_in_time = all_new_draws(before, after, draw_rules.has_no_begun_day)
    kept_in_time = tx.keeps_rule("nobody picks on a day that has begun", is_in_time)
    proved require kept_in_time

    is_all_offered = all_new_draws(before, after, draw_rules.offers_the_days_ahead)
    kept_offer = tx.keeps_rule("a draw offers just the plan's days ahead", is_all_offered)
    proved require kept_offer

    is_best = all_new_draws(before, after, draw_rules.has_best_days)
    kept_best_days = tx.keeps_rule("each entry takes its best remaining day", is_best)
    proved require kept_best_days

    has_batches = all_new_draws(before, after, draw_rules.jar_has_the_batches)
    kept_batches = tx.keeps_rule("the jar has just the entries that make a batch", has_batches)
    proved require kept_batches

    is_once = all_new_draws(before, after, drawn => roll_call.has_nobody_twice(drawn.entries()))
    kept_once = tx.keeps_rule("nobody is placed twice", is_once)
    proved require kept_once

    is_current = all_new_draws(before, after, drawn => drawn.olive_rule is :best_possible_day)
    kept_olive_rule = tx.keeps_rule("a new draw goes by best possible days", is_current)
    proved require kept_olive_rule

    // These are about a week after its draw. promises.stet proves what they add up to.
    is_added =
      all_changed(before, after, (_, was, now) => lineup_rules.keeps_history(was, now, tx.now))
    kept_history = tx.keeps_rule("a week's history is only added to, as things happen", is_added)
    proved require kept_history

    is_dated =
      all_changed(before, after, (_, was, now) => lineup_rules.is_dated_today_somewhere(was, now))
    tx.guard_rule("an event has the date that it happened", is_dated)

    stays_put = all_changed(before, after, (_, was, now) => lineup_rules.nobody_moves(was, now))
    kept_places = tx.keeps_rule("only a giving back or a hand-out moves anyone", stays_put)
    proved require kept_places

    own_wishes = all_changed(
      before,
      after,
      (_, was, now) => lineup_rules.only_own_wishes(was, now, tx.user_id),
    )
    kept_wishes = tx.keeps_rule("nobody ranks or gives back for someone else", own_wishes)
    proved require kept_wishes

    is_given = all_changed(
      before,
      after,
      (drawn, was, now) => lineup_rules.is_given_freely(drawn, was, now, tx.user_id),
    )
    kept_giving = tx.keeps_rule(
      "all of its growers give back a day, before it begins, and go to the end of the list",
      is_given,
    )
    proved require kept_giving

    may_hand_out = all_changed(
      before,
      after,
      (_, was, now) => is_manager or not lineup_rules.is_hand_out(was, now),
    )
    kept_hand_outs = tx.keeps_rule("only a manager hands out", may_hand_out)
    proved require kept_hand_outs

    is_in_turn = all_changed(before, after, lineup_rules.follows_the_list)
    kept_list = tx.keeps_rule("a hand-out follows the list", is_in_turn)
    proved require kept_list

    // An unused mill has no entries, so a draw there has to be the sample's. The other rules are
    // about who did what, which nobody has done for the sample.
    if is_manager and sample.is_unused(before) and draws.size() > 0 {
      tx.guard_rule("the sample has no real grower in it", rules.is_all_sample(after))
      return
    }

    kept_names_apart =
      tx.keeps_rule("nobody takes another's name", rules.new_names_are_free(before, after))
    proved require kept_names_apart

    is_now = all_new_draws(before, after, drawn => drawn.drawn_at == tx.now)
    kept_time = tx.keeps_rule("a draw has the time that it was made", is_now)
    proved require kept_time

    is_today = all_new_draws(before, after, draw_rules.is_dated_today_somewhere)
    tx.guard_rule("a draw has the date that it was made", is_today)

    own_harvest = rules.only_own_harvest(before, after, tx)
    kept_own_harvest = tx.keeps_rule("nobody enters for someone else", own_harvest)
    proved require kept_own_harvest

    kept_growers =
      tx.keeps_rule("a newcomer can't enter", rules.only_growers_enter(before, after, tx))
    proved require kept_growers

    kept_own_yes =
      tx.keeps_rule("nobody agrees for someone else", rules.only_own_yes(before, after, tx))
    proved require kept_own_yes

    is_traced = rules.only_withdrawals_vanish(before, after, tx)
    kept_trace = tx.keeps_rule("a harvest that's removed leaves a trace", is_traced)
    proved require kept_trace

    is_true = rules.removals_are_true(before, after, tx)
    kept_removals =
      tx.keeps_rule("a removal says what happened, until its grower enters again", is_true)
    proved require kept_removals

    // These four aren't proved. The first rests on how the stored rows agree with each other, and
    // the others on a new batch's id being new.
    tx.guard_rule("entries belong to the open week", rules.entries_go_with_week(before, after))
    tx.guard_rule(
      "nobody gets a partner without agreeing",
      rules.partners_agreed(before, after, tx),
    )
    tx.guard_rule("only small harvests have partners", rules.partners_are_small(before, after))
    tx.guard_rule(
      "a harvest has a ranking, and nine partners at most",
      rules.can_be_drawn(before, after),
    )

    is_closed = draw_rules.closes_the_week(before, after)
    kept_closed = tx.keeps_rule("a draw is of the open week, and closes it", is_closed)
    proved require kept_closed

    are_together = all_new_draws(
      before,
      after,
      drawn => roll_call.keeps_partners_together(before, drawn.entries()),
    )
    kept_together = tx.keeps_rule("partners are drawn as one entry, with nobody else", are_together)
    proved require kept_together

    has_everyone =
      all_new_draws(before, after, drawn => roll_call.has_everyone(before, drawn.entries()))
    kept_everyone = tx.keeps_rule("nobody who entered is left off a draw", has_everyone)
    proved require kept_everyone

    has_removals =
      all_new_draws(before, after, drawn => roll_call.lists_the_removals(before, drawn.removed))
    kept_listed = tx.keeps_rule("a draw lists each removed harvest once", has_removals)
    proved require kept_listed

    is_as_entered =
      all_new_draws(before, after, drawn => roll_call.is_as_entered(before, drawn.entries()))
    kept_as_entered =
      tx.keeps_rule("a draw has each grower's own kilos, days and olives", is_as_entered)
    proved require kept_as_entered

    is_earned =
      all_new_draws(before, after, drawn => draw_rules.gives_earned_olives(before, after, drawn))
    kept_earned = tx.keeps_rule("a draw leaves each grower the olives that they earned", is_earned)
    proved require kept_earned

    only_jar = draw_rules.only_jar_changes_olives(before, after)
    kept_olives = tx.keeps_rule("olives only change for those in a draw's jar", only_jar)
    proved require kept_olives
  }
}

pub fn State.lineup_of(self, monday: Date, drawn: Draw) -> Lineup {
  @lineups.get(monday) else lineup.as_drawn(drawn)
}

pub fn State.name_of(self, user_id: Str) -> Text { @names.get(user_id) else "" }

pub fn State.misses_of(self, grower_id: Str) -> Misses { @misses.get(grower_id) else 0 }

// Both have entered, in the same batch. A grower who has entered counts as their own partner.
pub spec fn State.are_partners(self, a: Str, b: Str) -> Bool {
  @harvests.row(a) is some(one) and @harvests.row(b) is some(other) and one.batch == other.batch
}

// The growers who have entered, grouped with their partners.
pub fn State.batches(self) -> List<List<Text>> {
  claim every ids in result { ids.size > 0 and ids.all_distinct(id => id) }
  claim every ids in result {
    every id in ids {
      every other: Text { ids.has(other) == @are_partners(id, other) }
    }
  }

  claim every j in 0..result.size {
    every i in 0..j {
      every id in result[i] { not result[j].has(id) }
    }
  }

  claim every id: Text {
    if @harvests.row(id) is not none { result.any(ids => ids.has(id)) }
  }

  rows = @harvests.all().to_list()
  prove rows.all_distinct(row => row.0)
  prove every id: Text {
    if @harvests.row(id) is not none { rows.any(row => row.0 == id) }
  }

  var by_batch = Map<Text, List<Text>>()
  for at, (grower_id, harvest) in rows {
    invariant every _, ids in by_batch { ids.size > 0 and ids.all_distinct(id => id) }
    invariant every batch, ids in by_batch {
      every id in ids {
        @harvests.row(id)?.batch == batch and any i in 0..at { rows[i].0 == id }
      }
    }

    invariant every i in 0..at {
      by_batch.get(rows[i].1.batch) is some(ids) and ids.has(rows[i].0)
    }

    by_batch.get_or_insert(harvest.batch, []).push(grower_id)
  }

  by_batch.values()
}

// A grower and their partners. It's empty if they haven't entered.
pub fn State.batch_of(self, grower_id: Str) -> List<Text> {
  claim every id: Text { result.has(id) == @are_partners(grower_id, id) }

  harvest = @harvests.get(grower_id) else return []
  @harvests.all_with_key(it => it.batch, harvest.batch).keys()
}

pub fn State.end_proposals(edit self, should_end: fn(Proposal) -> Bool) {
  claim every key: Text {
    @proposals.row(key) is none or identical(@proposals.row(key), (old @proposals).row(key))
  }

  for key, proposal in @proposals.all().to_map() {
    if should_end(proposal) { @proposals.remove(key) }
  }
}

pub fn State.remove_harvest(edit self, grower_id: Str) {
  @harvests.remove(grower_id)
  @rankings.remove(grower_id)
  @end_proposals(proposal => proposal.growers.has(grower_id))
}

pub fn State.close_week(edit self) {
  claim every id: Text {
    @harvests.row(id) is none and @rankings.row(id) is none and @removals.row(id) is none
  }

  claim every key: Text { @proposals.row(key) is none }

  @harvests.clear()
  @rankings.clear()
  @removals.clear()
  @proposals.clear()
  @open_week = none
}

// Saves a draw, and the olives that it leaves everyone.
pub fn State.record(edit self, take drawn: Draw) {
  claim identical(@draws.row((old drawn).week.monday), some(old drawn))
  claim if roll_call.is_nobody_twice((old drawn).entries()) {
    every turn in (old drawn).turns {
      earning.has_misses_after(@misses, old drawn, turn, turn.entry.shares)
    }
  }

  earning.update_misses(edit @misses, drawn)
  @draws.insert(drawn.week.monday, drawn)
}
