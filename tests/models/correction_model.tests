// A slow model of guesses, corrections and marks, which follows README.md's steps one by one.
import relink { Correction, Side }
import ../helpers/rows { Row, Stored }

fn is_joined(stored: Stored, rows: [Row], earlier: Row, later: Row) -> Bool {
  if stored is not :next and later.previous == earlier.id { return true }
  if stored is not :previous and earlier.next == later.id { return true }
  between = earlier.next else return false
  stored is :both
    and later.previous == between
    and not rows.any(row => row.id == between)
    and rows.count(row => row.previous == between) + rows.count(row => row.next == between) == 2
}

// Whether one side's links lead from a row to another, and on back to it.
fn is_in_loop(stored: Stored, rows: [Row], start: Row, side: Side) -> Bool {
  if not stored.sides().has(side) { return false }
  var row = start
  for steps in 1..=rows.size {
    row = rows.first_where(other => other.id == row.link(side)) else return false
    if row == start { return steps > 1 }
  }

  false
}

pub fn guesses(stored: Stored, order: [Row], given: [Correction<Text>]) -> List<Correction<Text>> {
  var found = List<Correction<Text>>()
  if order.size >= 2
      and (is_joined(stored, order, order[order.size - 1], order[0])
        or is_in_loop(stored, order, order[0], :previous)
        or is_in_loop(stored, order, order[order.size - 1], :next))
      and not order.any(row => given.has(:first(row.id)) or given.has(:last(row.id))) {
    found.push(:first(order[0].id))
  }

  for at in 1..order.size {
    if not is_joined(stored, order, order[at - 1], order[at])
        and not is_tied(given, order[at - 1], order[at]) {
      found.push(:follows(order[at].id, order[at - 1].id))
    }
  }

  found
}

// The corrections that a read-only row stands for.
pub fn said_by(stored: Stored, x: Row) -> List<Correction<Text>> {
  var said = List<Correction<Text>>()
  if stored is not :next {
    said.push(if x.previous is some(a) { :follows(x.id, a) } else { :first(x.id) })
  }

  if stored is not :previous {
    said.push(if x.next is some(b) { :follows(b, x.id) } else { :last(x.id) })
  }

  said
}

// Some order has to meet all of the corrections.
pub fn corrected(stored: Stored, uncorrected: [Row], given: [Correction<Text>]) -> List<Row> {
  runs = end_to_end(pieces(stored, uncorrected, given), given)
    .flat_map(run => cut_once_more(run, uncorrected, given))
  runs
    .sorted_by(run => (not is_first(run, given), is_last(run, given), place(uncorrected, run[0])))
    .flat_map(run => run)
}

fn pieces(stored: Stored, order: [Row], given: [Correction<Text>]) -> List<List<Row>> {
  var found = List<List<Row>>()
  for at, row in order {
    is_cut = at == 0
      or not is_joined(stored, order, order[at - 1], row)
      or given.has(:first(row.id))
      or given.has(:last(order[at - 1].id))
      or order.any(other => is_tied(given, other, row) or is_tied(given, order[at - 1], other))
    if is_cut { found.push([]) }
    found[found.size - 1].push(row)
  }

  found
}

fn end_to_end(take runs: List<List<Row>>, given: [Correction<Text>]) -> List<List<Row>> {
  for correction in given {
    :follows(item, previous) = correction else continue
    front = runs.find_where(run => run[run.size - 1].id == previous) else continue
    back = runs.find_where(run => run[0].id == item) else continue
    if front == back { continue }
    runs[front] = runs[front] + runs[back]
    _ = runs.remove(back)
  }

  runs
}

fn cut_once_more(run: [Row], uncorrected: [Row], given: [Correction<Text>]) -> List<List<Row>> {
  is_ring = is_tied(given, run[run.size - 1], run[0])
  is_short = is_first(run, given) and is_last(run, given) and run.size < uncorrected.size
  if not is_ring and not is_short { return [run] }

  untied = List
    .filled_by(run.size - 1, at => at + 1)
    .filter(at => not is_tied(given, run[at - 1], run[at]))
  cut = untied.min_by(at => place(uncorrected, run[at])) else panic("no order meets these")
  if is_ring { [run[cut..] + run[..cut]] } else { [run[..cut], run[cut..]] }
}

fn is_tied(given: [Correction<Text>], earlier: Row, later: Row) -> Bool {
  given.has(:follows(later.id, earlier.id))
}

fn is_first(run: [Row], given: [Correction<Text>]) -> Bool { given.has(:first(run[0].id)) }

fn is_last(run: [Row], given: [Correction<Text>]) -> Bool { given.has(:last(run[run.size - 1].id)) }

fn place(order: [Row], row: Row) -> Int { order.find(row) else panic("every row is in the order") }
