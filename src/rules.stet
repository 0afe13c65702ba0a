// The rules that a change has to follow, in the groups that `State.rules` calls. Mutations refuse
// first, in their own words, so these are for the day that one has a bug. The longer ones are
// spelled out in account_rules.stet, entering_rules.stet, draw_rules.stet, roll_call.stet and
// lineup_rules.stet.
//
// A `proved require` has `stet prove` show that no mutation can break the rule above it.
import server/saved_state { Tx }
import ./account_rules
import ./draw_rules
import ./draw_rules { all_new_draws }
import ./entering_rules
import ./lineup_rules
import ./lineup_rules { all_changed }
import ./roles { Role }
import ./roll_call
import ./sample { is_sample }
import ./state { State }

pub fn is_manager(tx: Tx) -> Bool { tx.role >= Role.manager.rank() }

// ## For every change

pub fn check_accounts(before: State, after: State, edit tx: Tx) {
  own_name = account_rules.only_own_name(before, after, tx)
  kept_names = tx.keeps_rule("only a manager names someone else", own_name)
  proved require kept_names

  own_invitations = account_rules.only_own_invitations(before, after, tx)
  kept_inviters = tx.keeps_rule("nobody invites in another's name", own_invitations)
  proved require kept_inviters
}

pub fn check_draws(before: State, after: State, edit tx: Tx) {
  kept_plans = tx.keeps_rule(
    "only a manager plans a week",
    is_manager(tx) or after.open_week == before.open_week,
  )
  proved require kept_plans

  by_manager = after.draws.all_changes(before.draws, (_, _, _) => is_manager(tx))
  kept_by_manager = tx.keeps_rule("only a manager draws", by_manager)
  proved require kept_by_manager

  fits = all_new_draws(before, after, draw_rules.fits_the_mill)
  kept_capacity = tx.keeps_rule("no day gets more than the mill can press", fits)
  proved require kept_capacity

  is_ranked = all_new_draws(before, after, draw_rules.has_ranked_days)
  kept_rankings = tx.keeps_rule("nobody gets a day that they didn't rank", is_ranked)
  proved require kept_rankings

  is_in_time = all_new_draws(before, after, draw_rules.has_no_begun_day)
  kept_in_time = tx.keeps_rule("nobody picks on a day that has begun", is_in_time)
  proved require kept_in_time

  is_all_offered = all_new_draws(before, after, draw_rules.offers_the_days_ahead)
  kept_offer = tx.keeps_rule("a draw offers just the plan's days ahead", is_all_offered)
  proved require kept_offer

  is_best = all_new_draws(before, after, draw_rules.has_best_days)
  kept_best_days = tx.keeps_rule("each entry takes its best remaining day", is_best)
  proved require kept_best_days

  has_batches = all_new_draws(before, after, draw_rules.jar_has_the_batches)
  kept_batches = tx.keeps_rule("the jar has just the entries that make a batch", has_batches)
  proved require kept_batches

  is_once = all_new_draws(before, after, drawn => roll_call.has_nobody_twice(drawn.entries()))
  kept_once = tx.keeps_rule("nobody is placed twice", is_once)
  proved require kept_once

  is_current = all_new_draws(before, after, drawn => drawn.olive_rule is :best_possible_day)
  kept_olive_rule = tx.keeps_rule("a new draw goes by best possible days", is_current)
  proved require kept_olive_rule
}

// These are about a week after its draw. promises.stet proves what they add up to.
pub fn check_lineups(before: State, after: State, edit tx: Tx) {
  is_added =
    all_changed(before, after, (_, was, now) => lineup_rules.keeps_history(was, now, tx.now))
  kept_history = tx.keeps_rule("a week's history is only added to, as things happen", is_added)
  proved require kept_history

  stays_put = all_changed(before, after, (_, was, now) => lineup_rules.nobody_moves(was, now))
  kept_places = tx.keeps_rule("only a giving back or a hand-out moves anyone", stays_put)
  proved require kept_places

  own_wishes =
    all_changed(before, after, (_, was, now) => lineup_rules.only_own_wishes(was, now, tx.user_id))
  kept_wishes = tx.keeps_rule("nobody ranks or gives back for someone else", own_wishes)
  proved require kept_wishes

  is_given = all_changed(
    before,
    after,
    (drawn, was, now) => lineup_rules.is_given_freely(drawn, was, now, tx.user_id),
  )
  kept_giving = tx.keeps_rule(
    "all of its growers give back a day, before it begins, and go to the end of the list",
    is_given,
  )
  proved require kept_giving

  may_hand_out = all_changed(
    before,
    after,
    (_, was, now) => is_manager(tx) or not lineup_rules.is_hand_out(was, now),
  )
  kept_hand_outs = tx.keeps_rule("only a manager hands out", may_hand_out)
  proved require kept_hand_outs

  is_in_turn = all_changed(before, after, lineup_rules.follows_the_list)
  kept_list = tx.keeps_rule("a hand-out follows the list", is_in_turn)
  proved require kept_list
}

// ## For every change but loading the sample

pub fn check_new_names(before: State, after: State, edit tx: Tx) {
  kept_names_apart =
    tx.keeps_rule("nobody takes another's name", account_rules.new_names_are_free(before, after))
  proved require kept_names_apart
}

pub fn check_entering(before: State, after: State, edit tx: Tx) {
  own_harvest = entering_rules.only_own_harvest(before, after, tx)
  kept_own_harvest = tx.keeps_rule("nobody enters for someone else", own_harvest)
  proved require kept_own_harvest

  kept_growers =
    tx.keeps_rule("a newcomer can't enter", entering_rules.only_growers_enter(before, after, tx))
  proved require kept_growers

  kept_own_yes =
    tx.keeps_rule("nobody agrees for someone else", entering_rules.only_own_yes(before, after, tx))
  proved require kept_own_yes

  is_traced = entering_rules.only_withdrawals_vanish(before, after, tx)
  kept_trace = tx.keeps_rule("a harvest that's removed leaves a trace", is_traced)
  proved require kept_trace

  is_true = entering_rules.removals_are_true(before, after, tx)
  kept_removals =
    tx.keeps_rule("a removal says what happened, until its grower enters again", is_true)
  proved require kept_removals
}

// These are all that have no proof. The first two rest on the server's time zone, the third on how
// the stored rows agree with each other, and the others on a new batch's id being new.
pub fn check_unproved(before: State, after: State, edit tx: Tx) {
  is_dated =
    all_changed(before, after, (_, was, now) => lineup_rules.is_dated_today_somewhere(was, now))
  tx.guard_rule("an event has the date that it happened", is_dated)

  is_today = all_new_draws(before, after, draw_rules.is_dated_today_somewhere)
  tx.guard_rule("a draw has the date that it was made", is_today)

  go_with_week = entering_rules.entries_go_with_week(before, after)
  tx.guard_rule("entries belong to the open week", go_with_week)

  have_agreed = entering_rules.partners_agreed(before, after, tx)
  tx.guard_rule("nobody gets a partner without agreeing", have_agreed)

  are_small = entering_rules.partners_are_small(before, after)
  tx.guard_rule("only small harvests have partners", are_small)

  can_be_drawn = entering_rules.can_be_drawn(before, after)
  tx.guard_rule("a harvest has a ranking, and nine partners at most", can_be_drawn)
}

pub fn check_draws_against_entries(before: State, after: State, edit tx: Tx) {
  is_now = all_new_draws(before, after, drawn => drawn.drawn_at == tx.now)
  kept_time = tx.keeps_rule("a draw has the time that it was made", is_now)
  proved require kept_time

  is_closed = draw_rules.closes_the_week(before, after)
  kept_closed = tx.keeps_rule("a draw is of the open week, and closes it", is_closed)
  proved require kept_closed

  are_together = all_new_draws(
    before,
    after,
    drawn => roll_call.keeps_partners_together(before, drawn.entries()),
  )
  kept_together = tx.keeps_rule("partners are drawn as one entry, with nobody else", are_together)
  proved require kept_together

  has_everyone =
    all_new_draws(before, after, drawn => roll_call.has_everyone(before, drawn.entries()))
  kept_everyone = tx.keeps_rule("nobody who entered is left off a draw", has_everyone)
  proved require kept_everyone

  has_removals =
    all_new_draws(before, after, drawn => roll_call.lists_the_removals(before, drawn.removed))
  kept_listed = tx.keeps_rule("a draw lists each removed harvest once", has_removals)
  proved require kept_listed

  is_as_entered =
    all_new_draws(before, after, drawn => roll_call.is_as_entered(before, drawn.entries()))
  kept_as_entered =
    tx.keeps_rule("a draw has each grower's own kilos, days and olives", is_as_entered)
  proved require kept_as_entered

  is_earned =
    all_new_draws(before, after, drawn => draw_rules.gives_earned_olives(before, after, drawn))
  kept_earned = tx.keeps_rule("a draw leaves each grower the olives that they earned", is_earned)
  proved require kept_earned

  only_jar = draw_rules.only_jar_changes_olives(before, after)
  kept_olives = tx.keeps_rule("olives only change for those in a draw's jar", only_jar)
  proved require kept_olives
}

// ## For loading the sample

// An unused mill has no entries, so a draw there has to be the sample's.
pub fn loads_the_sample(before: State, after: State, tx: Tx) -> Bool {
  is_manager(tx) and sample.is_unused(before) and after.draws.size() > 0
}

pub fn check_sample(after: State, edit tx: Tx) {
  tx.guard_rule("the sample has no real grower in it", is_all_sample(after))
}

// Loading the sample enters and draws for made-up growers, and touches no real one.
fn is_all_sample(after: State) -> Bool {
  after.proposals.size() + after.removals.size() == 0
    and after.harvests.all().keys().all(id => is_sample(id))
    and after.rankings.all().keys().all(id => is_sample(id))
    and after.misses.all().keys().all(id => is_sample(id))
    and after.draws.all().values().all(drawn => {
      drawn.removed.is_empty()
        and drawn.entries().all(entry => entry.shares.all(share => is_sample(share.grower_id)))
    })
}
