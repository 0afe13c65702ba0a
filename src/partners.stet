// Small harvests that press together. Two parties become one when all of their growers have agreed.
import calls { Seen }
import server/backend { Tx, User }
import ../share/entrant { Party }
import ../share/olives { max_partners }
import ../share/week { Monday, Plan, Weekday }
import ./access
import ./entries
import ./sample { is_sample }
import ./state { Harvest, Proposal, State, proposal_key }
import ./weeks

// Another party that the user's could join, or has a request with. `agreed` has the ids of those
// who have said yes so far.
pub data Candidate { party: Party, agreed: List<Text> }

pub data Partnership { party: Party, shared_days: List<Weekday>, candidates: List<Candidate> }

// This is none unless the user has entered a harvest that's too small for a batch.
export query mine(user: User, db: State) -> Partnership? {
  grower = access.grower(user)
  plan = try db.open_week?.plan
  if plan.is_a_batch(try db.harvests.get(grower.id)?.kilos) { return none }

  own = entries.party(db, db.batch_of(grower.id))
  everyone = db.batches().map(ids => entries.party(db, ids)).map(other => Candidate {
    party: other,
    agreed: db.proposals.get(proposal_key(ids_in(own, other)))?.agreed else [],
  })

  // A request stays listed while the two are too heavy to join. Its yeses count again if that
  // changes, so they have to be where they can be taken back.
  candidates = everyone.filter(other => {
    not other.agreed.is_empty() or why_not(plan, own, other.party) is none
  })

  Partnership { party: own, shared_days: access.shared_days(db, grower), candidates }
}

// This mustn't depend on anyone's days, or a refusal would give them away.
fn why_not(plan: Plan, own: Party, other: Party) -> Str? {
  growers = own.growers + other.growers
  if other.has_grower(own.id()) { return "You're already pressing together." }
  if growers.any(grower => plan.is_a_batch(grower.kilos)) {
    return "Only harvests that are too small for a batch can press together."
  }

  if growers.size > max_partners { return "No more than ten growers can share a batch." }
  if own.kilos() + other.kilos() > plan.largest_day() {
    return "Together you'd have more than the mill can press in a day."
  }

  none
}

fn ids_in(own: Party, other: Party) -> List<Text> {
  (own.growers + other.growers).map(grower => grower.id)
}

// Asking and accepting are the same call, so two growers who ask each other at once are partners.
export mutation agree(user: User, edit db: State, edit tx: Tx, monday: Monday, seen: Seen<Party>) {
  grower = access.grower(user)
  plan = weeks.still_open(db, monday).plan
  if not db.harvests.has(grower.id) { fail calls.invalid("Enter your own harvest first.") }
  if not db.harvests.has(seen.value.id()) { fail calls.invalid("They aren't entered any more.") }

  own = entries.party(db, db.batch_of(grower.id))
  other = entries.party(db, db.batch_of(seen.value.id()))
  seen.check_unchanged(other)
  if why_not(plan, own, other) is some(reason) { fail calls.invalid(reason) }

  growers = ids_in(own, other)
  var proposal = db.proposals.get(proposal_key(growers))
    else Proposal { growers, agreed: growers.filter(id => is_sample(id)) }
  if not proposal.agreed.has(grower.id) { proposal.agreed.push(grower.id) }
  if growers.all(id => proposal.agreed.has(id)) {
    move_to_new_batch(edit db, growers, tx.new_id())
  } else {
    db.proposals.put(proposal_key(growers), proposal)
  }
}

// Anyone in a proposal can end it, including the grower who made it.
export mutation decline(user: User, edit db: State, monday: Monday, other_id: Text) {
  grower = access.grower(user)
  _ = weeks.still_open(db, monday)
  if db.batch_of(grower.id).has(other_id) {
    fail calls.invalid("You're already pressing together. You can still leave the batch.")
  }

  db.end_proposals(proposal => proposal.growers.has(grower.id) and proposal.growers.has(other_id))
}

export mutation leave(user: User, edit db: State, edit tx: Tx, monday: Monday) {
  grower = access.grower(user)
  _ = weeks.still_open(db, monday)
  if db.batch_of(grower.id).size > 1 { move_to_new_batch(edit db, [grower.id], tx.new_id()) }
}

// Their other proposals lapse, since those were agreed to for a different party.
fn move_to_new_batch(edit db: State, grower_ids: [Text], batch: Str) {
  claim every id: Text {
    db.harvests.row(id)?.kilos == (old db).harvests.row(id)?.kilos
  }

  claim every key: Text {
    db.proposals.row(key) is none or identical(db.proposals.row(key), (old db).proposals.row(key))
  }

  for id in grower_ids {
    harvest = db.harvests.get(id) else panic("a party only has growers who have entered")
    db.harvests.put(id, Harvest { ..harvest, batch })
    db.end_proposals(proposal => proposal.growers.has(id))
  }
}
