// Tries corrections on tiny tables and generated ones, against the model and the rules in NOTES.md.
import random
import relink { Correction }
import ../helpers/checks { check_repairs, check_same }
import ../helpers/permutations { all_corrections, all_orders, meets, some_facts_about }
import ../helpers/rows {
  Duplicated, Refused, Row, Stored, has_duplicates, ids_of, refusal_of, survey,
}
import ../helpers/tables { Damage, Pick }
import ../models/correction_model

// Some order has to meet all of the corrections.
fn check_accepted(stored: Stored, rows: [Row], given: [Correction<Text>]) {
  found = survey(stored, rows)
  corrected = found.corrected(given)
  order = corrected.order()
  expect order == correction_model.corrected(stored, found.order(), given)
  expect corrected.guesses() == correction_model.guesses(stored, order, given)

  expect ids_of(order).sorted() == ids_of(rows).sorted()
  expect given.all(correction => meets(ids_of(order), correction))
  expect corrected.faults() == found.faults() and corrected.chains() == found.chains()
  check_repairs(stored, rows, corrected)

  confirmed = corrected.corrected(corrected.guesses())
  expect confirmed.order() == order and confirmed.guesses() == []
}

fn check_some_corrections(stored: Stored, rows: [Row], seed: u32) {
  found = survey(stored, rows)
  if has_duplicates(rows) {
    expect found.guesses() fails Duplicated { .. }
    expect found.corrected([]) fails Duplicated { .. }
    return
  }

  var rng = random.new(seed), wanted = ids_of(rows)
  rng.shuffle(edit wanted)
  given = some_facts_about(wanted, edit rng)
  check_accepted(stored, rows, given)

  corrected = found.corrected(given)
  half = rng.below(given.size + 1)
  check_same(corrected, found.corrected(given[..half]).corrected(given[half..]))
  check_same(corrected, found.corrected(given.reversed() + given[half..]))
  check_same(corrected, survey(stored, rows.reversed()).corrected(given))

  for shown in [found, corrected] {
    already_met = some_facts_about(ids_of(shown.order()), edit rng)
    expect shown.corrected(already_met).order() == shown.order()
  }
}

test "every tiny table has the model's guesses, and no corrections change nothing" {
  set_time_limit(120s)
  stored = each(Stored.all)
  tables.each_table(stored, each(0..=tables.largest_size(stored)), rows => {
    found = survey(stored, rows)
    expect found.guesses() == correction_model.guesses(stored, found.order(), [])
    check_same(found, found.corrected([]))
  })
}

test "every three corrections are accepted or refused rightly, however four rows are in pieces" {
  set_time_limit(120s)
  var rows = tables.intact([0, 0, 0, 0])
  for edit row in rows[1..] {
    if each(false, true) { row.previous = "missing" }
  }

  check_each_list(rows, [], all_orders(ids_of(rows)))
}

// Tries each way to go on from `given`. `possible` is the orders that meet it.
fn check_each_list(rows: [Row], given: [Correction<Text>], possible: [List<Text>]) {
  check_accepted(:previous, rows, given)
  if given.size == 3 { return }

  found = survey(:previous, rows)
  for correction in all_corrections(ids_of(rows)) {
    left = possible.filter(order => meets(order, correction))
    if left.is_empty() {
      expect refusal_of(found, given + [correction, :first("missing")])
        == Refused { correction, reason: :cannot_be_met }
    } else {
      check_each_list(rows, given + [correction], left)
    }
  }
}

test "corrections work on a damaged chain" (
  stored: Stored,
  ages: List<Pick>,
  writes: List<Damage>,
  seed: u32,
) {
  check_some_corrections(stored, tables.damaged(ages, writes), seed)
}

test "corrections work on a tangled table" (stored: Stored, table_seed: u32, seed: u32) {
  check_some_corrections(stored, tables.tangled(each(4..=12), table_seed), seed)
}

test "corrections work on a shattered table" (stored: Stored, table_seed: u32, seed: u32) {
  check_some_corrections(stored, tables.shattered(each(4..=12), table_seed), seed)
}

test "corrections work on a looped table" (stored: Stored, table_seed: u32, seed: u32) {
  check_some_corrections(stored, tables.looped(each(2..=9), table_seed), seed)
}
