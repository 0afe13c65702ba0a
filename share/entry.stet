// An entry is one grower, or partners who press together.
import ./olives
import ./olives { Misses, max_partners }
import ./week { Kilos, Weekday }

// The days on which a grower could bring fruit, best first.
pub type Ranking = List<Weekday>
  where 1 <= it.size <= 7 and Weekday.all.all(day => it.count(ranked => ranked == day) <= 1),
    "Choose at least one day, each only once."

// One grower's part in an entry.
pub data Share { grower_id: Text, name: Text, kilos: Kilos, misses: Misses, ranking: Ranking }

pub data Entry { shares: List<Share> } where 1 <= shares.size <= max_partners

pub fn Entry.kilos(self) -> Int { @shares.sum(share => Int(share.kilos)) }

pub fn Entry.olives(self) -> Int { olives.for_misses(@shares.map(share => share.misses)) }

pub fn Entry.has_grower(self, id: Str) -> Bool { @shares.any(share => share.grower_id == id) }

// The days that everyone has ranked, ordered by the sum of their places. A tie goes to the earlier
// day.
pub fn Entry.choices(self) -> List<Weekday> {
  claim every day: Weekday {
    result.has(day) == @shares.all(share => share.ranking.has(day))
  }

  shared_days(@shares.map(share => share.ranking))
    .sorted_by(day => @shares.sum(share => Int(share.ranking.find(day) else 0)))
}

// The days that everyone has ranked, from Monday to Sunday. Partners see these before the draw, so
// their order mustn't depend on anyone's ranking.
pub fn shared_days(rankings: [Ranking]) -> List<Weekday> {
  claim every day: Weekday { result.has(day) == rankings.all(ranking => ranking.has(day)) }

  Weekday.all.filter(day => rankings.all(ranking => ranking.has(day)))
}
