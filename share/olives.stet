// How many olives an entry has in the jar.

// The number of draws in a row in which a grower has missed their best possible day.
pub type Misses = Int where 0 <= it <= 1_000_000

pub const max_partners = 10

// Olives are counted in parts. Every number up to `max_partners` divides this one, so an average is
// never rounded.
pub const one_olive = 2_520

// Takes the misses of each of an entry's growers, and returns the entry's olives, in parts.
pub fn for_misses(misses: [Misses]) -> Int {
  require 1 <= misses.size <= max_partners

  // Each grower counts one olive and one more for each miss, and the entry has their exact average.
  claim result * misses.size == (misses.size + misses.sum()) * one_olive
  claim result >= one_olive

  one_olive + misses.sum(count => Int(count)) * (one_olive / misses.size)
}

// Finds whose olive a ticket is. Each entry has as many tickets as it has parts of an olive.
pub fn holder(olives: [Int], ticket: Int) -> Int {
  require 0 <= ticket < olives.sum()
  claim 0 <= result < olives.size
  claim olives[..result].sum() <= ticket < olives[..result].sum() + olives[result]

  var passed = 0
  for at, parts in olives {
    if ticket < passed + parts { return at }
    passed += parts
  }

  panic("the ticket is below the total")
}

expect for_misses([0]) == one_olive
expect for_misses([2]) == 3 * one_olive
expect for_misses([0, 1]) * 2 == 3 * one_olive
expect [0, 1, 2, 3, 4, 5].map(ticket => holder([1, 3, 2], ticket)) == [0, 1, 1, 1, 2, 2]
