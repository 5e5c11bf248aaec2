// Restores a large table of each shape.
import relink { Survey }
import ./shapes { Row, Shape, rows_of, size }

pub type Stored = previous | next | both

pub data Wrong { shape: Shape, stored: Stored, rule: Text }

pub fn survey(stored: Stored, rows: [Row]) -> Survey<Row, Int> {
  match stored {
    :previous => relink.by_previous(rows, row => row.id, row => row.previous, is_before)
    :next => relink.by_next(rows, row => row.id, row => row.next, is_before)
    :both => relink.by_both(rows, row => row.id, row => row.previous, row => row.next, is_before)
  }
}

// This has nothing to do with the links.
fn is_before(a: Row, b: Row) -> Bool { a.id * 7919 % size < b.id * 7919 % size }

fn broken_rule(shape: Shape, stored: Stored) -> Text? {
  var rows = rows_of(shape)
  found = survey(stored, rows)
  order = found.order().map(row => row.id)
  if order.sorted() != rows.map(row => row.id) { return "every row appears once" }
  if found.faults().is_empty() != (shape is :intact) { return "only damage is reported" }
  if shape is :intact and found.order() != rows { return "an intact chain keeps its order" }
  if shape is :races | :deletes | :delete_races | :moves | :raced_ring
      and stored is :both
      and found.order() != rows {
    return "rows stay where they were put"
  }

  if shape is :strays and stored is :both and order.chunks(2).any(two => two[0] + 1 != two[1]) {
    return "a stray link rotates nothing"
  }

  for repair in found.repairs() {
    match repair.side {
      :previous => rows[repair.item].previous = repair.to
      :next => rows[repair.item].next = repair.to
    }
  }

  again = survey(stored, rows)
  if not again.faults().is_empty() { return "the repairs leave no faults" }
  if again.order().map(row => row.id) != order { return "the repairs make the order true" }
  none
}

// Each way to store the links has a script of its own, so that none takes over a minute.
pub fn check(stored: Stored) {
  for shape in Shape.all {
    if broken_rule(shape, stored) is some(rule) { fail Wrong { shape, stored, rule } }
  }
}
