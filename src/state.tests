import sim
import ../share/week { week_of }
import ./helpers/states { put_harvest }

// The later half of the growers have each asked the next one to press with them.
fn with_requests(growers: Int) -> State {
  var db = State { open_week: week_of(8) }
  ids = List.filled_by(growers, number => number.zero_pad(4))
  for id in ids { put_harvest(edit db, id, 100) }
  for at in growers / 2..growers - 1 {
    pair = ids[at..at + 2]
    db.proposals.put(proposal_key(pair), Proposal { growers: pair, agreed: [ids[at]] })
  }

  db
}

// Drawing and canceling both close the week, so if this took too long, nothing could end it.
test "closing a week of twice the size takes about twice the work" {
  costs = [200, 400].map(growers => {
    var db = with_requests(growers)
    bytes = sim.bytes_allocated(() => db.close_week())
    expect db.harvests.size() + db.rankings.size() + db.proposals.size() == 0
    bytes
  })

  expect costs[1] < 3 * costs[0]
}
