// A slow model of the faults, which searches the rows for each kind, as it's defined.
import relink { Fault, Side }
import ../helpers/rows { Row, Stored }

pub fn faults(stored: Stored, unsorted: [Row]) -> List<Fault<Text>> {
  rows = unsorted.sorted_by(row => row.age)
  firsts = rows.filter(row => named(rows, row.id) == row)
  var found = List<Fault<Text>>()
  for row in firsts {
    count = rows.count(other => other.id == row.id)
    if count > 1 { found.push(:duplicate(row.id, count)) }
  }

  for side in stored.sides() {
    for row in rows {
      if row.link(side) is some(id) and named(rows, id) is none {
        found.push(:broken_link(side, row.id, id))
      }
    }

    for row in firsts {
      branches = rows.filter(other => other.link(side) == row.id).map(other => other.id)
      if branches.size > 1 { found.push(:fork(side, row.id, branches)) }
    }

    for row in rows {
      if loop_from(rows, side, row) is some(ids) { found.push(:loop(side, ids)) }
    }

    for row in rows {
      neighbor = named(rows, row.link(side)) else continue
      answer = if side is :previous { neighbor.next } else { neighbor.previous }
      if stored is :both and answer != row.id {
        found.push(:disagreement(side, row.id, neighbor.id, answer))
      }
    }

    ends = rows.filter(row => row.link(side) is none).map(row => row.id)
    if ends.size > 1 { found.push(:several_ends(side, ends)) }
  }

  found
}

fn named(rows: [Row], id: Text?) -> Row? { try rows.first_where(row => row.id == id) }

// The loop whose oldest row is `start`, if there is one.
fn loop_from(rows: [Row], side: Side, start: Row) -> List<Text>? {
  var ids = List<Text>(), row = start
  for _ in rows {
    ids.push(row.id)
    row = try named(rows, row.link(side))
    if row == start { return ids }
    if row.age < start.age { return none }
  }

  none
}
