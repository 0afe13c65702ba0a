// Who has entered the open week. Every grower may see this, so nothing here depends on a ranking.
import server/backend { User }
import ../share/entrant { Entrant, Party }
import ./access
import ./names
import ./state { State }

export query list(user: User, db: State) -> List<Party> {
  _ = access.grower(user)
  db.batches().map(ids => party(db, ids))
}

export query my_misses(user: User, db: State) -> Int { db.misses_of(access.grower(user).id) }

pub fn party(db: State, grower_ids: [Text]) -> Party {
  Party { growers: grower_ids.map(id => entrant(db, id)) }
}

fn entrant(db: State, id: Str) -> Entrant {
  harvest = db.harvests.get(id) else panic("a party only has growers who have entered")
  Entrant { id, name: db.name_of(id), kilos: harvest.kilos, misses: db.misses_of(id) }
}
