// Compares the faults with a slow model that searches the rows for each kind, as it's defined.
import relink { Fault, Side }
import ./rows { Row, Stored, survey }
import ./worlds { Damage, Pick }

fn model(stored: Stored, unsorted: [Row]) -> List<Fault<Text>> {
  rows = unsorted.sorted_by(row => row.age)
  firsts = rows.filter(row => named(rows, row.id) == row)
  var faults = List<Fault<Text>>()
  for row in firsts {
    count = rows.count(other => other.id == row.id)
    if count > 1 { faults.push(:duplicate(row.id, count)) }
  }

  for side in stored.sides() {
    for row in rows {
      if row.link(side) is some(id) and named(rows, id) is none {
        faults.push(:broken_link(side, row.id, id))
      }
    }

    for row in firsts {
      branches = rows.filter(other => other.link(side) == row.id).map(other => other.id)
      if branches.size > 1 { faults.push(:fork(side, row.id, branches)) }
    }

    for row in rows {
      if loop_from(rows, side, row) is some(ids) { faults.push(:loop(side, ids)) }
    }

    for row in rows {
      neighbor = named(rows, row.link(side)) else continue
      answer = if side is :previous { neighbor.next } else { neighbor.previous }
      if stored is :both and answer != row.id {
        faults.push(:disagreement(side, row.id, neighbor.id, answer))
      }
    }

    ends = rows.filter(row => row.link(side) is none).map(row => row.id)
    if ends.size > 1 { faults.push(:several_ends(side, ends)) }
  }

  faults
}

fn named(rows: [Row], id: Text?) -> Row? { try rows.first_where(row => row.id == id) }

// The loop whose oldest row is `start`, if there is one.
fn loop_from(rows: [Row], side: Side, start: Row) -> List<Text>? {
  var ids = List<Text>(), row = start
  for _ in rows {
    ids.push(row.id)
    row = try named(rows, row.link(side))
    if row == start { return ids }
    if row.age < start.age { return none }
  }

  none
}

test "every tiny table has the faults that the model finds" {
  set_time_limit(120s)
  stored = each(Stored.all)
  worlds.each_table(stored, each(0..=worlds.largest_size(stored)), rows => {
    expect survey(stored, rows).faults() == model(stored, rows)
  })
}

test "a damaged chain has the faults that the model finds" (
  stored: Stored,
  ages: List<Pick>,
  writes: List<Damage>,
) {
  rows = worlds.damaged(ages, writes)
  expect survey(stored, rows).faults() == model(stored, rows)
}

test "a tangled table has the faults that the model finds" (stored: Stored, seed: u32) {
  rows = worlds.tangled(each(4..=12), seed)
  expect survey(stored, rows).faults() == model(stored, rows)
}
