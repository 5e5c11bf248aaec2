// Marks or corrects every row of a long chain again and again, which mustn't slow later calls.
import relink { Correction, Survey }
import ./large/shapes { Row }
import ./large/tables

const size = 100_000

type Call = mark | correct

data Slower { call: Call, second: Duration, fortieth: Duration }
data Changed { call: Call }

fn Call.make(self, found: Survey<Row, Int>) -> Survey<Row, Int> {
  match self {
    :mark => found.with_read_only(List.filled_by(size, id => id))
    :correct => found.corrected(List.filled_by(size - 1, id => Correction<Int>.follows(id + 1, id)))
  }
}

fn Call.time(self, found: Survey<Row, Int>) -> Duration {
  start = Clock.monotonic()
  _ = @make(found)
  Clock.monotonic() - start
}

fn check(call: Call, rows: [Row]) {
  once = call.make(tables.survey(:both, rows))
  var often = call.make(once)
  for _ in 3..40 { often = call.make(often) }

  // Taking turns, and keeping the best times, evens out whatever else the machine is doing.
  var second = call.time(once), fortieth = call.time(often)
  for _ in 0..8 {
    second = min(second, call.time(once))
    fortieth = min(fortieth, call.time(often))
  }

  if fortieth > second * 2 { fail Slower { call, second, fortieth } }

  last = call.make(often)
  if last.order() != rows or not last.guesses().is_empty() or not last.repairs().is_empty() {
    fail Changed { call }
  }
}

fn main() {
  var rows = shapes.rows_of(:intact)
  rows.truncate(size)
  rows[size - 1].next = none
  for call in Call.all { check(call, rows) }
}
