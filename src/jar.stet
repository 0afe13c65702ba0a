// Taking the olives out of the jar. This is the only place where chance comes in.
import ../share/entry { Entry }
import ../share/olives

// Each olive that's left is as likely as any other to come next. Once one of an entry's olives is
// out, the rest of them are put aside.
pub fn pull_all(entries: [Entry]) -> List<Entry> {
  claim is_permutation(result, entries)

  var inside = entries.map(entry => entry), order = List<Entry>()
  while not inside.is_empty() {
    invariant is_permutation(order + inside, entries)

    parts = inside.map(entry => entry.olives())
    order.push(inside.remove(olives.holder(parts, Random.below(parts.sum()))))
  }

  order
}
