// The rules about who is in a draw, which compare its entries with what had been entered before it.
import server/private_rows { Private }
import ../share/draw { RemovedHarvest }
import ../share/entry { Entry, Share }
import ./state { State }

pub fn has_nobody_twice(entries: [Entry]) -> Bool {
  claim result == is_nobody_twice(entries)

  var seen = Set<Text>()
  for at, entry in entries {
    invariant is_nobody_twice(entries[..at])
    invariant every id: Text { seen.has(id) == is_in(entries[..at], id) }

    for place, share in entry.shares {
      invariant entry.shares[..place].all_distinct(earlier => earlier.grower_id)
      invariant every earlier in entry.shares[..place] {
        not is_in(entries[..at], earlier.grower_id)
      }

      invariant every id: Text {
        seen.has(id)
          == (is_in(entries[..at], id)
            or entry.shares[..place].any(earlier => earlier.grower_id == id))
      }

      if not seen.add(share.grower_id) { return false }
    }
  }

  true
}

// An entry has just one day, so partners who are in one are placed together or wait together.
pub fn keeps_partners_together(before: State, entries: [Entry]) -> Bool {
  claim result == every entry in entries { is_whole_batch(before, entry) }

  entries.all(entry => entry.shares.all(share => {
    partners = before.batch_of(share.grower_id)
    partners.all(id => entry.has_grower(id))
      and entry.shares.all(other => partners.has(other.grower_id))
  }))
}

pub fn has_everyone(before: State, entries: [Entry]) -> Bool {
  claim result == is_nobody_missing(before, entries)

  drawn = Set.of(entries.flat_map(entry => entry.shares.map(share => share.grower_id)))
  before.harvests.all().keys().all(id => drawn.has(id))
}

pub fn is_as_entered(before: State, entries: [Entry]) -> Bool {
  entries.all(entry => entry.shares.all(share => is_own_share(before, share)))
}

pub fn is_own_share(before: State, share: Share) -> Bool {
  id = share.grower_id
  before.harvests.get(id)?.kilos == share.kilos
    and before.rankings.get(id) == Private(id, share.ranking)
    and (before.misses.get(id) else 0) == share.misses
}

pub fn lists_the_removals(before: State, removed: [RemovedHarvest]) -> Bool {
  removed.map(harvest => harvest.grower_id) == before.removals.all().keys()
    and removed.all(harvest => {
      id = harvest.grower_id
      before.removals.get(id) is some(removal)
        and harvest.kilos == removal.kilos
        and harvest.misses == (before.misses.get(id) else 0)
        and harvest.name == (before.names.get(id) else "")
        and harvest.removed_by == (before.names.get(removal.manager_id) else "")
    })
}

// ## What the claims mean

pub spec fn is_in(entries: [Entry], id: Str) -> Bool { entries.any(entry => entry.has_grower(id)) }

pub spec fn is_nobody_twice(entries: [Entry]) -> Bool {
  entries.all(entry => entry.shares.all_distinct(share => share.grower_id))
    and every later in 0..entries.size {
      every at in 0..later { are_apart(entries[at], entries[later]) }
    }
}

spec fn are_apart(one: Entry, other: Entry) -> Bool {
  one.shares.all(a => other.shares.all(b => a.grower_id != b.grower_id))
}

pub spec fn is_whole_batch(before: State, entry: Entry) -> Bool {
  every share in entry.shares {
    every id: Text {
      entry.has_grower(id) == before.are_partners(share.grower_id, id)
    }
  }
}

pub spec fn is_nobody_missing(before: State, entries: [Entry]) -> Bool {
  every id: Text {
    if before.harvests.row(id) is not none { is_in(entries, id) }
  }
}

// All four rules at once.
pub spec fn is_roll_call(before: State, entries: [Entry]) -> Bool {
  is_nobody_twice(entries)
    and is_nobody_missing(before, entries)
    and entries.all(entry => is_whole_batch(before, entry))
    and entries.all(entry => entry.shares.all(share => is_own_share(before, share)))
}

// ## Lemmas

pub proof fn order_is_ignored(before: State, shuffled: [Entry], entries: [Entry]) {
  require is_permutation(shuffled, entries) and is_roll_call(before, entries)
  claim is_roll_call(before, shuffled)

  permutation_has_same_items(shuffled, entries)
  permutation_all_pairs(shuffled, entries, are_apart)
}
