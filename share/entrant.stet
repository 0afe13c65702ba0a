// An entry as other growers see it before the draw, which is without its rankings.
import ./olives
import ./olives { Misses, max_partners }
import ./week { Kilos, Plan }

pub data Entrant { key id: Text, name: Text, kilos: Kilos, misses: Misses }

pub data Party { growers: List<Entrant> } where 1 <= growers.size <= max_partners

// A grower is only in one party, so its first grower identifies it.
pub fn Party.id(self) -> Text { @growers[0].id }

pub fn Party.has_grower(self, id: Str) -> Bool { @growers.any(grower => grower.id == id) }
pub fn Party.kilos(self) -> Int { @growers.sum(grower => Int(grower.kilos)) }
pub fn Party.olives(self) -> Int { olives.for_misses(@growers.map(grower => grower.misses)) }
pub fn Party.is_in_jar(self, plan: Plan) -> Bool { plan.is_a_batch(@kilos()) }
