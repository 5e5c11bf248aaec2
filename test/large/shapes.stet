// Large tables, in the shapes that would expose a deep recursion or quadratic work. A row's id is
// its position in the table, and ids from `size` up belong to deleted rows.

pub const size = 300_000

pub data Row { id: Int, previous: Int?, next: Int? }

pub type Shape =
  | intact
  | ring
  | star
  | comb
  | tree
  | loose
  | small_loops
  | races
  | deletes
  | delete_races
  | moves
  | strays
  | raced_ring
  | scrambled

pub fn rows_of(shape: Shape) -> List<Row> {
  match shape {
    :intact => intact()
    :ring => ring()
    :star => naming(_ => 0)
    :comb => comb()
    :tree => naming(id => id / 2)
    :loose => naming(_ => none)
    :small_loops => naming(id => if id % 2 == 0 { id + 1 } else { id - 1 })
    :races => races()
    :deletes => deletes()
    :delete_races => delete_races()
    :moves => moves()
    :strays => strays()
    :raced_ring => raced_ring()
    :scrambled => scrambled()
  }
}

// Both of each row's links name the same row.
fn naming(target: fn(Int) -> Int?) -> List<Row> {
  List.filled_by(size, id => Row { id, previous: target(id), next: target(id) })
}

fn intact() -> List<Row> {
  var rows = ring()
  rows[0].previous = none
  rows[size - 1].next = none
  rows
}

fn ring() -> List<Row> {
  List.filled_by(size, id => Row { id, previous: (id - 1).floor_mod(size), next: (id + 1) % size })
}

// Each even row has an odd one hanging from it, and the next links all disagree.
fn comb() -> List<Row> {
  List.filled_by(size, id => Row {
    id,
    previous: if id % 2 == 0 { id - 2 } else { id - 1 },
    next: id + 3,
  })
}

// The two rows after `before` were inserted there at the same time, and each won one neighbor.
fn add_race(edit rows: List<Row>, before: Int) {
  after = before + 3
  rows[before + 1].next = after
  rows[before + 2].previous = before
}

fn races() -> List<Row> {
  var rows = intact()
  for before in 0..size - 3 by 3 { add_race(edit rows, before) }
  rows
}

// One link between each race and the next is outside both, so the ring can be opened there.
fn raced_ring() -> List<Row> {
  var rows = ring()
  for before in 0..size by 4 { add_race(edit rows, before) }
  rows
}

// A row was deleted on both sides of every row.
fn deletes() -> List<Row> {
  List.filled_by(size, id => Row { id, previous: size + id, next: size + id + 1 })
}

// Each odd row was inserted after an even one, while the row that had been there was deleted.
fn delete_races() -> List<Row> {
  var rows = intact()
  for inserted in 1..size by 2 {
    rows[inserted].next = size + inserted
    if inserted + 1 < size { rows[inserted + 1].previous = inserted - 1 }
  }

  rows
}

// The third of every four rows was moved from between the first two, which still name it.
fn moves() -> List<Row> {
  var rows = intact()
  for first in 0..size by 4 {
    moved = first + 2
    rows[first].next = moved
    rows[first + 1].previous = moved
  }

  rows
}

// Lists of three, each with its middle row deleted, and a last row that wrongly names the first.
fn strays() -> List<Row> {
  var rows = List<Row>()
  for first in 0..size by 2 {
    deleted = size + first / 2
    rows.push(Row { id: first, previous: none, next: deleted })
    rows.push(Row { id: first + 1, previous: deleted, next: first })
  }

  rows
}

// The links have no pattern, and a few are broken.
fn scrambled() -> List<Row> {
  List.filled_by(size, id => Row {
    id,
    previous: (id * (id - 7919)).floor_mod(size + 7),
    next: (id * (id + 7919)).floor_mod(size + 7),
  })
}
