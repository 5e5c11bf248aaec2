// Rows with no links at all are ordered by the fallback alone, and here most of them tie in it.
import relink
import ./large/shapes { size }

data TiedRowsWereReordered {}

fn main() {
  ids = List.filled_by(size, at => size - at)
  found = relink.by_previous<Int, Int>(ids, id => id, _ => none, (a, b) => a % 2 < b % 2)
  evens = ids.filter(id => id % 2 == 0)
  odds = ids.filter(id => id % 2 == 1)
  if found.order() != evens + odds { fail TiedRowsWereReordered {} }
}
