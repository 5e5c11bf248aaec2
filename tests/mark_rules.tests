// Tries marks on tiny tables and generated ones, against the model and the rules in NOTES.md.
import random
import relink { Correction }
import ./correction_model as model
import ./correction_rules { check_same, ids_of, some_facts_about }
import ./orders { all_orders, meets }
import ./rows { Duplicated, Row, Stored, Unmarked, mark_refusal_of, refusal_of, survey }
import ./rules { check_repairs, has_duplicates }
import ./worlds

// Works out the refusal by going through every order. Returns none if there shouldn't be one.
fn expected_refusal(
  stored: Stored,
  rows: [Row],
  given: [Correction<Text>],
  read_only: [Row],
) -> Unmarked? {
  var possible = all_orders(ids_of(rows)).filter(order => given.all(said => meets(order, said)))
  for row in read_only {
    for at, said in model.said_by(stored, row) {
      if row.link(stored.sides()[at]) is some(id) and not ids_of(rows).has(id) {
        return Unmarked { item: row.id, reason: :broken_link(id) }
      }

      possible.retain(order => meets(order, said))
      if possible.is_empty() {
        return Unmarked { item: row.id, reason: :cannot_be_met(said) }
      }
    }
  }

  none
}

// Some order has to meet all of the corrections. Returns whether the marks were accepted too.
fn check_marks(stored: Stored, rows: [Row], given: [Correction<Text>], read_only: [Row]) -> Bool {
  found = survey(stored, rows)
  ids = ids_of(read_only)
  refusal = expected_refusal(stored, rows, given, read_only)
  expect mark_refusal_of(found.corrected(given), ids) == refusal
  if refusal is not none {
    expect mark_refusal_of(found, ids) is not none
      or refusal_of(found.with_read_only(ids), given) is not none
    return false
  }

  marked = found.corrected(given).with_read_only(ids)
  expect not marked.repairs().any(repair => ids.has(repair.item))
  check_repairs(stored, rows, marked)
  expect marked.faults() == found.faults() and marked.chains() == found.chains()

  all = given + read_only.flat_map(row => model.said_by(stored, row))
  expect marked.order() == model.corrected(stored, found.order(), all)
  expect marked.guesses() == model.guesses(stored, marked.order(), all)

  var in_turn = found.with_read_only([])
  for id in ids.reversed() { in_turn = in_turn.with_read_only([id, id]) }
  check_same(marked, in_turn.corrected(given))
  check_same(marked, marked.with_read_only(ids).with_read_only([]))
  true
}

// Tries the rows in a random order, each along with those that were accepted before it.
fn check_some_marks(stored: Stored, rows: [Row], seed: u32) {
  if has_duplicates(rows) {
    expect survey(stored, rows).with_read_only(["missing"]) fails Duplicated { .. }
    return
  }

  var rng = random.new(seed), shuffled = copy rows, read_only = List<Row>()
  rng.shuffle(edit shuffled)
  var given = some_facts_about(ids_of(shuffled), edit rng)
  given.truncate(rng.below(3))
  rng.shuffle(edit shuffled)
  for row in shuffled {
    if check_marks(stored, rows, given, read_only + [row]) { read_only.push(row) }
  }
}

test "every set of marks is accepted or refused rightly, on every tiny table" {
  set_time_limit(120s)
  stored = each(Stored.all)
  size = each(0..=if stored is :both { 3 } else { 4 })
  var places = List<Int>()
  for at in 0..size {
    if each(false, true) { places.push(at) }
  }

  worlds.each_table(stored, size, rows => {
    _ = check_marks(stored, rows, [], places.map(at => rows[at]))
  })
}

test "marks and corrections work together on a tangled table" (
  stored: Stored,
  table_seed: u32,
  seed: u32,
) {
  check_some_marks(stored, worlds.tangled(each(3..=6), table_seed), seed)
}

test "marks and corrections work together on a shattered table" (
  stored: Stored,
  table_seed: u32,
  seed: u32,
) {
  check_some_marks(stored, worlds.shattered(each(3..=6), table_seed), seed)
}
