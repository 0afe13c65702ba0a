// A grower's own harvest in the open week.
import calls { Edit, Seen }
import server/backend { Now, ServerZone, Tx, User }
import server/private_rows { Private }
import ../share/entry { Ranking }
import ../share/week { Kilos, Monday, Plan }
import ./access
import ./access { Grower }
import ./state { Harvest, State }
import ./weeks

pub data Estimate { kilos: Kilos, days: Ranking }

export query mine(user: User, db: State) -> Estimate? { estimate_of(db, access.grower(user)) }

// This is none unless a manager has removed the user's harvest, and they haven't entered again.
export query removed_kilos(user: User, db: State) -> Kilos? {
  db.removals.get(access.grower(user).id)?.kilos
}

fn estimate_of(db: State, grower: Grower) -> Estimate? {
  Estimate {
    kilos: try db.harvests.get(grower.id)?.kilos,
    days: try access.own_ranking(db, grower),
  }
}

// Enters a harvest, or changes it. The Edit starts from none for a new one.
export mutation save(
  user: User,
  edit db: State,
  edit tx: Tx,
  now: Now,
  zone: ServerZone,
  monday: Monday,
  change: Edit<Estimate?>,
) -> Estimate? {
  grower = access.grower(user)
  week = weeks.still_open(db, monday)
  estimate = change.over(estimate_of(db, grower))
    else fail calls.invalid("Estimate your kilos, and choose at least one day.")
  offer = week.on_offer(zone.to_local(now).date)
  offer.check_days(estimate.kilos, estimate.days, may_bring_less: true)
  check_still_partners(db, week.plan, grower, estimate.kilos)
  if week.plan.is_a_batch(estimate.kilos) {
    db.end_proposals(proposal => proposal.growers.has(grower.id))
  }

  batch = db.harvests.get(grower.id)?.batch else tx.new_id()
  db.harvests.put(grower.id, Harvest { kilos: estimate.kilos, batch })
  db.rankings.put(grower.id, Private(grower.id, estimate.days))
  db.removals.remove(grower.id)
  estimate
}

fn check_still_partners(db: State, plan: Plan, grower: Grower, kilos: Kilos) {
  partners = db.batch_of(grower.id).filter(id => id != grower.id)
  if partners.is_empty() { return }
  if plan.is_a_batch(kilos) {
    fail calls.invalid("That's enough for a batch of your own, so leave your partners first.")
  }

  // If the plan has shrunk, it may take several partners bringing less before the batch fits again.
  is_more = kilos > (db.harvests.get(grower.id)?.kilos else 0)
  together = kilos + partners.sum(id => Int(db.harvests.get(id)?.kilos else 0))
  if is_more and together > plan.largest_day() {
    fail calls.invalid("With your partners, that's more than the mill can press in a day.")
  }
}

export mutation withdraw(user: User, edit db: State, monday: Monday, seen: Seen<Estimate>) {
  grower = access.grower(user)
  _ = weeks.still_open(db, monday)
  seen.check_unchanged(estimate_of(db, grower) else return)
  db.remove_harvest(grower.id)
}
