// Taking the olives out of the jar. This is the only place where chance comes in.
import ../share/entry { Entry }
import ../share/olives

// Each olive that's left is as likely as any other to come next. Once one of an entry's olives is
// out, the rest of them are put aside.
pub fn pull_all(entries: [Entry]) -> List<Entry> {
  claim is_permutation(result, entries)

  var inside = entries.map(entry => entry), order = List<Entry>()
  while not inside.is_empty() {
    invariant is_permutation(order + inside, entries)

    order.push(inside.remove(next_out(inside)))
  }

  order
}

fn next_out(inside: [Entry]) -> Int {
  require not inside.is_empty()

  // One ticket is drawn, and each entry holds as many of the tickets as it has parts of an olive.
  claim Random.below.calls.size == 1 and 0 <= result < inside.size
  claim every Random.below(tickets) returned ticket {
    spec parts = inside.map(entry => entry.olives())
    tickets == parts.sum() and 0 <= ticket - parts[..result].sum() < parts[result]
  }

  parts = inside.map(entry => entry.olives())
  olives.holder(parts, Random.below(parts.sum()))
}
