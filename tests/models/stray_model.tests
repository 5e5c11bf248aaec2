// A slow model of README.md's rule for stray links. It takes rows with both links, in fallback
// order.
import relink { Side }
import ../helpers/rows { Row }

fn named(rows: [Row], holder: Row, side: Side) -> Row? {
  rows.first_where(row => row.id == holder.link(side))
}

// The row that's on the other side of a removed one.
fn across(rows: [Row], holder: Row, side: Side) -> Row? {
  id = try holder.link(side)
  mentions = rows.count(row => row.previous == id) + rows.count(row => row.next == id)
  if mentions > 2 or named(rows, holder, side) is not none { return none }
  rows.first_where(row => row.link(side.opposite()) == id)
}

fn onward(rows: [Row], holder: Row, side: Side) -> Row? {
  named(rows, holder, side) else across(rows, holder, side)
}

// The earlier and the later row of each step in the loop that a row is in, if it's in one.
fn loop_from(rows: [Row], start: Row, side: Side) -> List<(Row, Row)>? {
  var steps = List<(Row, Row)>(), row = start
  for _ in rows {
    ahead = try onward(rows, row, side)
    steps.push(if side is :previous { (ahead, row) } else { (row, ahead) })
    if ahead == start { return steps }
    row = ahead
  }

  none
}

// How many rows hang from this one by one side's links, without going around a loop.
fn hanging(rows: [Row], fork: Row, side: Side) -> Int {
  rows
    .filter(row => onward(rows, row, side) == fork and loop_from(rows, row, side) is none)
    .sum(row => 1 + hanging(rows, row, side))
}

// Every step between two rows that inserts raced for, and between those rows and the inserts.
fn raced_steps(rows: [Row]) -> List<(Row, Row)> {
  var steps = List<(Row, Row)>()
  for row in rows {
    before = named(rows, row, :previous) else continue
    after = named(rows, row, :next) else continue
    inserts = rows.filter(
      other => other != before
        and other != after
        and other.previous == before.id
        and other.next == after.id
    )
    if before != after
        and inserts.size > 1
        and inserts.has(row)
        and (inserts + [after]).any(other => named(rows, before, :next) == other)
        and (inserts + [before]).any(other => named(rows, after, :previous) == other) {
      steps += [(before, after), (before, row), (row, after)]
    }
  }

  steps
}

fn name_each_other(rows: [Row], earlier: Row, later: Row) -> Bool {
  named(rows, earlier, :next) == later and named(rows, later, :previous) == earlier
}

// The earlier and the later row of each stray link.
pub fn strays(rows: [Row]) -> List<(Row, Row)> {
  raced = raced_steps(rows)
  Side.all.flat_map(side => rows.filter_map(start => {
    ring = try loop_from(rows, start, side)
    others = ring.filter(step => not raced.has(step) and across(rows, step.0, :next) != step.1)
    one_sided = others.filter(step => not name_each_other(rows, step.0, step.1))
    if one_sided.is_empty() and ring.any(step => raced.has(step)) {
      return others.min_by(
        step => (-max(hanging(rows, step.0, :previous), hanging(rows, step.1, :next)), step.1.age)
      )
    }

    [(earlier, later)] = one_sided else return none
    is_outranked =
      rows.any(row => name_each_other(rows, earlier, row) or name_each_other(rows, row, later))
    if others == ring or is_outranked { none } else { (earlier, later) }
  }))
}

pub fn cleared(rows: [Row]) -> List<Row> {
  found = strays(rows)
  var trusted = copy rows
  for at, row in rows {
    if named(rows, row, :previous) is some(earlier) and found.has((earlier, row)) {
      trusted[at].previous = none
    }

    if named(rows, row, :next) is some(later) and found.has((row, later)) {
      trusted[at].next = none
    }
  }

  trusted
}
