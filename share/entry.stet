// An entry is one grower, or partners who press together.
import ./olives
import ./olives { Misses, max_partners, one_olive }
import ./week { Kilos, Weekday }

// The days on which a grower could bring fruit, best first.
pub type Ranking = List<Weekday>
  where 1 <= it.size <= 7 and Weekday.all.all(day => it.count(ranked => ranked == day) <= 1),
    "Choose at least one day, each only once."

// One grower's part in an entry.
pub data Share { grower_id: Text, name: Text, kilos: Kilos, misses: Misses, ranking: Ranking }

pub data Entry { shares: List<Share> } where 1 <= shares.size <= max_partners

pub fn Entry.kilos(self) -> Int { @shares.sum(share => Int(share.kilos)) }

pub fn Entry.olives(self) -> Int {
  claim result * @shares.size
    == (@shares.size + @shares.sum(share => Int(share.misses))) * one_olive
  claim result >= one_olive

  olives.for_misses(@shares.map(share => share.misses))
}

pub fn Entry.has_grower(self, id: Str) -> Bool { @shares.any(share => share.grower_id == id) }

// The days that everyone has ranked, ordered by the sum of their places. A tie goes to the earlier
// day.
pub fn Entry.choices(self) -> List<Weekday> {
  claim every day: Weekday {
    result.has(day) == @shares.all(share => share.ranking.has(day))
  }

  claim is_in_order(@shares, result)

  // A grower who presses alone keeps their own order.
  claim if @shares.size == 1 { result == @shares[0].ranking }

  // A day is never tried after one that every partner likes less.
  claim every later in 0..result.size {
    every at in 0..later {
      any share in @shares {
        place_in(share.ranking, result[at]) < place_in(share.ranking, result[later])
      }
    }
  }

  choices = shared_days(@shares.map(share => share.ranking))
    .sorted_by(day => @shares.sum(share => Int(share.ranking.find(day) else 0)))
  proof keeps_own_order(@shares, choices)
  proof never_against_everyone(@shares, choices)
  choices
}

// The days that everyone has ranked, from Monday to Sunday. Partners see these before the draw, so
// their order mustn't depend on anyone's ranking.
pub fn shared_days(rankings: [Ranking]) -> List<Weekday> {
  claim every day: Weekday { result.has(day) == rankings.all(ranking => ranking.has(day)) }
  claim is_by_calendar(result)

  Weekday.all.filter(day => rankings.all(ranking => ranking.has(day)))
}

// ## What the claims mean

pub spec fn is_by_calendar(days: [Weekday]) -> Bool {
  every later in 0..days.size {
    every at in 0..later { Int(days[at]) < Int(days[later]) }
  }
}

spec fn place_in(ranking: [Weekday], day: Weekday) -> Int { ranking.find(day) else 0 }

spec fn places(shares: [Share], day: Weekday) -> Int {
  shares.sum(share => place_in(share.ranking, day))
}

spec fn goes_before(shares: [Share], day: Weekday, other: Weekday) -> Bool {
  places(shares, day) < places(shares, other)
    or (places(shares, day) == places(shares, other) and Int(day) < Int(other))
}

spec fn is_in_order(shares: [Share], days: [Weekday]) -> Bool {
  every later in 0..days.size {
    every at in 0..later { goes_before(shares, days[at], days[later]) }
  }
}

// ## Lemmas

proof fn finds_own_place(ranking: Ranking, at: Int) {
  require 0 <= at < ranking.size
  claim place_in(ranking, ranking[at]) == at

  prove ranking.count(day => day == ranking[at]) <= 1

  count_join(ranking[..at], ranking[at..], day => day == ranking[at])
}

proof fn keeps_own_order(shares: [Share], days: [Weekday]) {
  require is_in_order(shares, days)
  require every day: Weekday { days.has(day) == shares.all(share => share.ranking.has(day)) }
  claim if shares.size == 1 { days == shares[0].ranking }

  if shares.size == 1 {
    ranking = shares[0].ranking
    prove every at in 0..ranking.size { place_in(ranking, ranking[at]) == at } by {
      finds_own_place(ranking, at)
    }

    prove every day: Weekday { places(shares, day) == place_in(ranking, day) }
    same_members_sorted(days, ranking, (a, b) => place_in(ranking, a) < place_in(ranking, b))
  }
}

proof fn never_against_everyone(shares: [Share], days: [Weekday]) {
  require shares.size > 0 and is_in_order(shares, days)
  require every day in days { shares.all(share => share.ranking.has(day)) }
  claim every later in 0..days.size {
    every at in 0..later {
      any share in shares {
        place_in(share.ranking, days[at]) < place_in(share.ranking, days[later])
      }
    }
  }
}

// So such a list tells nothing but which days are in it.
pub proof fn has_one_order(days: [Weekday], others: [Weekday]) {
  about is_by_calendar(days), is_by_calendar(others)

  require is_by_calendar(days) and is_by_calendar(others)
  require every day: Weekday { days.has(day) == others.has(day) }

  claim identical(days, others)

  same_members_sorted(days, others, (a, b) => Int(a) < Int(b))
}
