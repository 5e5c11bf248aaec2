// Damaged tables for the rules to be tried on: all of the tiny ones, and generated larger ones.
import random { Rng }
import ./rows { Row, Stored }

// Calls `check` with every table of `size` rows. Each stored link is empty, names one of the rows,
// or names a row that's missing.
pub fn each_table<E>(stored: Stored, size: Int, check: fn(List<Row>) fails E) fails E {
  choices = size + 2
  for number in 0..choices.pow(size * stored.sides().size) {
    var rows = List.filled_by(size, age => Row { id: "{age}", previous: none, next: none, age })
    var digits = number
    for edit row in rows {
      for side in stored.sides() {
        choice = digits % choices
        digits /= choices
        row.set_link(side, if choice > size { none } else { "{choice}" })
      }
    }

    check(rows)
  }
}

// The most rows for which there are few enough tables to try them all.
pub fn largest_size(stored: Stored) -> Int {
  if stored is :both { 3 } else { 5 }
}

pub type Pick = Int where 0 <= it < 24

// A bad write. A Pick stands for one of the rows.
pub type Damage =
  | point_previous(Pick, Pick?)
  | point_next(Pick, Pick?)
  | link_both(Pick, Pick)
  | delete(Pick)
  | rename(Pick, Pick)

// An intact chain with a row for each age, whose ids count up from 0. Rows of the same age are told
// apart, so the fallback has no ties.
pub fn intact(ages: [Pick]) -> List<Row> {
  List.filled_by(ages.size, at => Row {
    id: "{at}",
    previous: if at > 0 { "{at - 1}" } else { none },
    next: if at + 1 < ages.size { "{at + 1}" } else { none },
    age: ages[at] * ages.size + at,
  })
}

pub fn damaged(ages: [Pick], writes: [Damage]) -> List<Row> {
  var rows = intact(ages)
  for write in writes {
    size = rows.size
    if size == 0 { break }
    match write {
      :point_previous(row, to) => rows[row % size].previous = to.map(pick => "{pick % size}")
      :point_next(row, to) => rows[row % size].next = to.map(pick => "{pick % size}")
      :link_both(first, second) => {
        rows[first % size].next = rows[second % size].id
        rows[second % size].previous = rows[first % size].id
      }
      :delete(row) => _ = rows.remove(row % size)
      :rename(row, to) => rows[row % size].id = "{to}"
    }
  }

  rows
}

// A chain of `size` rows after up to twice as many bad writes, so that forks, loops and rival links
// meet each other. The fallback has no ties, and has nothing to do with the links.
pub fn tangled(size: Int, seed: u32) -> List<Row> {
  var rng = random.new(seed), ages = List<Pick>()
  for _ in 0..size { ages.push(rng.below(24)) }

  var rows = intact(ages)
  for _ in 0..=rng.below(2 * size) {
    first = rng.below(size)
    second = rng.below(size)
    match rng.below(20) {
      0..=5 => rows[first].previous = rows[second].id
      6..=11 => rows[first].next = rows[second].id
      12..=14 => {
        rows[first].next = rows[second].id
        rows[second].previous = rows[first].id
      }
      15 => rows[first].previous = none
      16 => rows[first].next = none
      17 | 18 => rows[first].id = "moved {first}"
      else => rows[first].id = rows[second].id
    }
  }

  rows
}

// `size` rows in short pieces. Each end of a piece is empty, names any row, or names one of a few
// missing rows. The fallback has no ties.
pub fn shattered(size: Int, seed: u32) -> List<Row> {
  var rng = random.new(seed)
  var rows = intact(List<Pick>.filled_by(size, _ => rng.below(24)))
  for cut in 0..size {
    if cut > 0 and rng.below(2) == 0 { continue }
    rows[cut].previous = bad_link(edit rng, size)
    rows[(cut - 1).floor_mod(size)].next = bad_link(edit rng, size)
  }

  rows
}

// A chain of `size` rows whose ends may name each other. Some of its rows raced with a new one for
// their place, some were removed, and a few links are bad. The fallback has no ties.
pub fn looped(size: Int, seed: u32) -> List<Row> {
  var rng = random.new(seed)
  var rows = intact(List<Pick>.filled(size, 0))
  if rng.below(3) > 0 { rows[0].previous = rows[size - 1].id }
  if rng.below(3) > 0 { rows[size - 1].next = rows[0].id }
  for _ in 0..=rng.below(4) {
    at = rng.below(size)
    match rng.below(8) {
      0..=3 => {
        rival = Row { ..rows[at], id: "{rows.size}" }
        before = (at - 1).floor_mod(size)
        after = (at + 1) % size
        rows[before].next = [rival, rows[at], rows[after]][rng.below(3)].id
        rows[after].previous = [rival, rows[at], rows[before]][rng.below(3)].id
        rows.push(rival)
      }
      4 | 5 => {
        rows[at].next = "removed {at}"
        rows[(at + 1) % size].previous = "removed {at}"
      }
      6 => rows[rng.below(rows.size)].previous = bad_link(edit rng, size)
      else => rows[rng.below(rows.size)].next = bad_link(edit rng, size)
    }
  }

  rng.shuffle(edit rows)
  for at, edit row in rows { row.age = at }

  rows
}

fn bad_link(edit rng: Rng, size: Int) -> Text? {
  match rng.below(9) {
    0 => none
    1..=4 => "{rng.below(size)}"
    else => "missing {rng.below(size / 3 + 1)}"
  }
}

// The rows in another order, and with at most three ages among them.
pub fn with_ties(take rows: List<Row>, seed: u32) -> List<Row> {
  var rng = random.new(seed)
  rng.shuffle(edit rows)
  age_count = 1 + rng.below(3)
  for edit row in rows { row.age = rng.below(age_count) }

  rows
}

// What's left of a chain after each way to remove rows that weren't neighbors.
pub fn remainders(size: Int) -> List<List<Row>> {
  chain = intact(List<Pick>.filled(size, 0))
  var found = List<List<Row>>()

  // Each bit says whether one row is removed.
  for removed in 0..(1 << size) {
    if (removed & (removed >> 1)) != 0 { continue }
    found.push(chain.filter(row => ((removed >> row.age) & 1) == 0))
  }

  found
}
