// Restores large tables, in the shapes that would expose a deep recursion or quadratic work.
import relink { Survey }

pub const size = 300_000

pub data Row { id: Int, previous: Int?, next: Int? }

pub type Shape =
  | intact
  | ring
  | star
  | comb
  | tree
  | loose
  | small_loops
  | races
  | deletes
  | delete_races
  | moves
  | strays
  | raced_ring
  | scrambled

pub type Stored = previous | next | both

pub data Wrong { shape: Shape, stored: Stored, rule: Text }

fn link(shape: Shape, id: Int, step: Int) -> Int? {
  match shape {
    // Two inserts raced between each multiple of 3 and the next, and each won one neighbor.
    :races if id % 3 == step.floor_mod(3) and id.round_up(3) < size => id + 2 * step
    // A row was deleted between each two, and the missing ids start at `size`.
    :deletes => size + id + max(step, 0)
    // Each odd row was inserted after an even one, while the row that had been there was deleted.
    :delete_races if id % 2 == 1 and step > 0 => size + id
    :delete_races if id % 2 == 0 and step < 0 and id > 0 => id - 2
    // A row was deleted between each even row and the next, which wrongly names it as next.
    :strays if id % 2 == Int(step < 0) => size + id / 2
    :strays => if step > 0 { id - 1 } else { none }
    // The third of every four rows was moved from between the first two, which still name it.
    :moves if id % 4 == Int(step < 0) => id - id % 4 + 2
    :intact | :races | :delete_races | :moves => if 0 <= id + step < size {
      id + step
    } else {
      none
    }
    // Two inserts raced between each multiple of 4 and the third row after it.
    :raced_ring if id % 4 == 1 + Int(step < 0) => id + 2 * step
    :ring | :raced_ring => (id + step).floor_mod(size)
    :star => 0
    // Each even row has an odd one hanging from it, and the next links all disagree.
    :comb => if step < 0 { id - 2 + id % 2 } else { id + 3 }
    :tree => id / 2
    :loose => none
    :small_loops => id ^ 1
    :scrambled => (id * id + step * 7919 * id).floor_mod(size + 7)
  }
}

pub fn rows_of(shape: Shape) -> List<Row> {
  List.filled_by(size, id => Row { id, previous: link(shape, id, -1), next: link(shape, id, 1) })
}

pub fn survey(stored: Stored, rows: [Row]) -> Survey<Row, Int> {
  match stored {
    :previous => relink.by_previous(rows, row => row.id, row => row.previous, is_before)
    :next => relink.by_next(rows, row => row.id, row => row.next, is_before)
    :both => relink.by_both(rows, row => row.id, row => row.previous, row => row.next, is_before)
  }
}

// This has nothing to do with the links.
fn is_before(a: Row, b: Row) -> Bool { a.id * 7919 % size < b.id * 7919 % size }

fn broken_rule(shape: Shape, stored: Stored) -> Text? {
  var rows = rows_of(shape)
  found = survey(stored, rows)
  order = found.order().map(row => row.id)
  if order.sorted() != rows.map(row => row.id) { return "every row appears once" }
  if found.faults().is_empty() != (shape is :intact) { return "only damage is reported" }
  if shape is :intact and found.order() != rows { return "an intact chain keeps its order" }
  if shape is :races | :deletes | :delete_races | :moves | :raced_ring
      and stored is :both
      and found.order() != rows {
    return "rows stay where they were put"
  }

  if shape is :strays and stored is :both and order.chunks(2).any(two => two[0] + 1 != two[1]) {
    return "a stray link rotates nothing"
  }

  for repair in found.repairs() {
    match repair.side {
      :previous => rows[repair.item].previous = repair.to
      :next => rows[repair.item].next = repair.to
    }
  }

  again = survey(stored, rows)
  if not again.faults().is_empty() { return "the repairs leave no faults" }
  if again.order().map(row => row.id) != order { return "the repairs make the order true" }
  none
}

// Rows with no links at all are ordered by the fallback alone, and here most of them tie in it.
fn keeps_tied_rows_in_order() -> Bool {
  ids = List.filled_by(size, at => size - at)
  found = relink.by_previous<Int, Int>(ids, id => id, _ => none, (a, b) => a % 2 < b % 2)
  found.order() == ids.filter(id => id % 2 == 0) + ids.filter(id => id % 2 == 1)
}

// Each way to store the links has a script of its own, so that none takes over a minute.
pub fn check(stored: Stored) {
  if stored is :previous and not keeps_tied_rows_in_order() {
    fail Wrong { shape: :loose, stored, rule: "tied rows keep their order" }
  }

  for shape in Shape.all {
    if broken_rule(shape, stored) is some(rule) { fail Wrong { shape, stored, rule } }
  }
}
