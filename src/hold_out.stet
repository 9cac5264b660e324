// Sets aside a share of the labeled rows for validation.
import random
import ./columns { Example, as_borrowed }

pub type Percent = Int where 1 <= it <= 99

// Returns the rows to grow on, and those held out. Each label gives its share, to within one row.
pub fn divide(rows: [Example], percent: Percent) -> (List<read Example>, List<read Example>) {
  claim result.0.size + result.1.size == rows.size
  claim result.1.size == rows.size * percent / 100

  // No row is both grown on and held out, and none is lost.
  claim is_permutation(result.0 + result.1, as_borrowed(rows))

  // The rows come sorted, so without a shuffle every nth could share a value that the rest lack.
  // The seed is fixed, so that the same rows always give the same tree.
  var order = List.filled_by(rows.size, at => at), rng = random.new(1)
  rng.shuffle(edit order)
  order.sort_by(at => rows[at].label[..])

  prove order.size == rows.size and order.all_distinct(at => at)
  var is_held = List.filled(rows.size, false)
  for rank, at in order {
    invariant is_held.size == rows.size and is_held.count(each => each) == rank * percent / 100
    invariant every later in rank..order.size { not (is_held.get(order[later]) else false) }

    is_held[at] = (rank + 1) * percent / 100 > rank * percent / 100
  }

  var growing = List<read Example>(), held = List<read Example>()
  for at, row in rows {
    invariant is_permutation(growing + held, as_borrowed(rows)[..at])
    invariant held.size == is_held[..at].count(each => each)

    if is_held[at] { held.push(row) } else { growing.push(row) }
  }

  (growing, held)
}
