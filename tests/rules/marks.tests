// Tries marks on tiny tables and generated ones, against the model and the rules in NOTES.md.
import random
import relink { Correction }
import ../helpers/checks { check_repairs, check_same }
import ../helpers/permutations { some_facts_about }
import ../helpers/rows {
  Duplicated, Row, Stored, has_duplicates, ids_of, mark_refusal_of, refusal_of, survey,
}
import ../helpers/tables
import ../models/correction_model
import ../models/mark_model

// Some order has to meet all of the corrections. Returns whether the marks were accepted too.
fn check_marks(stored: Stored, rows: [Row], given: [Correction<Text>], read_only: [Row]) -> Bool {
  found = survey(stored, rows)
  ids = ids_of(read_only)
  refusal = mark_model.refusal(stored, rows, given, read_only)
  expect mark_refusal_of(found.corrected(given), ids) == refusal
  if refusal is not none {
    expect mark_refusal_of(found, ids) is not none
      or refusal_of(found.with_read_only(ids), given) is not none
    return false
  }

  marked = found.corrected(given).with_read_only(ids)
  expect not marked.repairs().any(repair => ids.has(repair.item))
  check_repairs(stored, rows, marked)
  expect marked.faults() == found.faults() and marked.chains() == found.chains()

  all = given + read_only.flat_map(row => correction_model.said_by(stored, row))
  expect marked.order() == correction_model.corrected(stored, found.order(), all)
  expect marked.guesses() == correction_model.guesses(stored, marked.order(), all)

  var in_turn = found.with_read_only([])
  for id in ids.reversed() { in_turn = in_turn.with_read_only([id, id]) }
  check_same(marked, in_turn.corrected(given))
  check_same(marked, marked.with_read_only(ids).with_read_only([]))
  true
}

// Tries the rows in a random order, each along with those that were accepted before it.
fn check_some_marks(stored: Stored, rows: [Row], seed: u32) {
  if has_duplicates(rows) {
    expect survey(stored, rows).with_read_only(["missing"]) fails Duplicated { .. }
    return
  }

  var rng = random.new(seed), shuffled = copy rows, read_only = List<Row>()
  rng.shuffle(edit shuffled)
  var given = some_facts_about(ids_of(shuffled), edit rng)
  given.truncate(rng.below(3))
  rng.shuffle(edit shuffled)
  for row in shuffled {
    if check_marks(stored, rows, given, read_only + [row]) { read_only.push(row) }
  }
}

test "every set of marks is accepted or refused rightly, on every tiny table" {
  set_time_limit(120s)
  stored = each(Stored.all)
  size = each(0..=if stored is :both { 3 } else { 4 })
  var places = List<Int>()
  for at in 0..size {
    if each(false, true) { places.push(at) }
  }

  tables.each_table(stored, size, rows => {
    _ = check_marks(stored, rows, [], places.map(at => rows[at]))
  })
}

test "marks and corrections work together on a tangled table" (
  stored: Stored,
  table_seed: u32,
  seed: u32,
) {
  check_some_marks(stored, tables.tangled(each(3..=6), table_seed), seed)
}

test "marks and corrections work together on a shattered table" (
  stored: Stored,
  table_seed: u32,
  seed: u32,
) {
  check_some_marks(stored, tables.shattered(each(3..=6), table_seed), seed)
}
