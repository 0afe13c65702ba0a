// Who may see and do what. Queries and mutations ask these functions, and don't test the user
// themselves. What only a manager may do takes `Staff`.
import calls
import server/backend { User }
import server/private_rows
import server/private_rows { Private }
import ../share/entry
import ../share/entry { Entry, Ranking, Share }
import ../share/week { Weekday }
import ./names
import ./roll_call
import ./roles { Role }
import ./state { State }

// A caller who has been let in. Only this module can make one.
pub check Grower { pub readonly id: Text }

pub fn grower(user: User) -> Grower {
  claim succeeds == (user.role >= Role.grower.rank())
  claim if succeeds { result.id == user.id }

  if user.role < Role.grower.rank() {
    fail calls.forbidden("The manager hasn't let you in yet.").with_code("not_let_in")
  }

  Grower { id: user.id }
}

// ## Rankings
// main.stet claims that only the functions below can look inside one.

pub fn own_ranking(db: State, viewer: Grower) -> Ranking? {
  claim if result is some(ranking) { db.rankings.row(viewer.id) == Private(viewer.id, ranking) }

  row = try db.rankings.get(viewer.id)
  row.read(private_rows.read_as(viewer.id))
}

// The days that a grower has in common with their partners, who have all agreed to share a batch.
// A partner can change their own days and look again, so this gives away which days the others
// chose. It mustn't give away their order too.
pub fn shared_days(db: State, viewer: Grower) -> List<Weekday> {
  claim every day: Weekday { result.has(day) == suits_batch(db, viewer.id, day) }
  claim entry.is_by_calendar(result)

  rankings = db.batch_of(viewer.id).filter_map(id => {
    row = try db.rankings.get(id)
    row.read(private_rows.read_as(id)).map(ranking => copy ranking)
  })

  entry.shared_days(rankings)
}

pub spec fn suits_batch(db: State, grower_id: Str, day: Weekday) -> Bool {
  every id: Text {
    if db.are_partners(grower_id, id)
        and db.rankings.row(id) is some(row)
        and row.read(private_rows.read_as(id)) is some(ranking) {
      ranking.has(day)
    }
  }
}

// Returns every entry with its rankings. It closes the week too, so it's then too late for anyone
// to act on them.
pub fn close_and_unseal(edit db: State) -> List<Entry> {
  claim db.open_week is none
  claim roll_call.is_roll_call(old db, result)

  entries = db.batches().map(ids => Entry { shares: ids.map(id => unsealed_share(db, id)) })
  db.close_week()
  entries
}

fn unsealed_share(db: State, id: Str) -> Share {
  claim result.grower_id == id and roll_call.is_own_share(db, result)

  harvest = db.harvests.get(id) else panic("a batch only has growers who have entered")
  row = db.rankings.get(id) else panic("a harvest is saved with its ranking")
  Share {
    grower_id: id,
    name: db.name_of(id),
    kilos: harvest.kilos,
    misses: db.misses_of(id),
    ranking: row.read(private_rows.read_as(id)) else panic("a ranking is under its owner's id"),
  }
}
