// Tries corrections on tiny tables and generated ones, against the model and the rules in NOTES.md.
import random { Rng }
import relink { Correction, Survey }
import ./correction_model as model
import ./orders { all_corrections, all_orders, meets }
import ./rows { Duplicated, Refused, Row, Stored, refusal_of, survey }
import ./rules { check_repairs, has_duplicates }
import ./worlds { Damage, Pick }

// Some order has to meet all of the corrections.
fn check_accepted(stored: Stored, rows: [Row], given: [Correction<Text>]) {
  found = survey(stored, rows)
  corrected = found.corrected(given)
  order = corrected.order()
  expect order == model.corrected(stored, found.order(), given)
  expect corrected.guesses() == model.guesses(stored, order, given)

  expect ids_of(order).sorted() == ids_of(rows).sorted()
  expect given.all(correction => meets(ids_of(order), correction))
  expect corrected.faults() == found.faults() and corrected.chains() == found.chains()
  check_repairs(stored, rows, corrected)

  confirmed = corrected.corrected(corrected.guesses())
  expect confirmed.order() == order and confirmed.guesses() == []
}

fn check_some_corrections(stored: Stored, rows: [Row], seed: u32) {
  found = survey(stored, rows)
  if has_duplicates(rows) {
    expect found.guesses() fails Duplicated { .. }
    expect found.corrected([]) fails Duplicated { .. }
    return
  }

  var rng = random.new(seed), wanted = ids_of(rows)
  rng.shuffle(edit wanted)
  given = some_facts_about(wanted, edit rng)
  check_accepted(stored, rows, given)

  corrected = found.corrected(given)
  half = rng.below(given.size + 1)
  check_same(corrected, found.corrected(given[..half]).corrected(given[half..]))
  check_same(corrected, found.corrected(given.reversed() + given[half..]))
  check_same(corrected, survey(stored, rows.reversed()).corrected(given))

  for shown in [found, corrected] {
    already_met = some_facts_about(ids_of(shown.order()), edit rng)
    expect shown.corrected(already_met).order() == shown.order()
  }
}

pub fn check_same(a: Survey<Row, Text>, b: Survey<Row, Text>) {
  expect a.order() == b.order() and a.guesses() == b.guesses() and a.repairs() == b.repairs()
}

// Usually just a few, since those leave pieces to be moved and cut.
pub fn some_facts_about(order: [Text], edit rng: Rng) -> List<Correction<Text>> {
  var facts = all_corrections(order).filter(correction => meets(order, correction))
  rng.shuffle(edit facts)
  facts.truncate(if rng.below(3) == 0 { rng.below(facts.size + 1) } else { 1 + rng.below(3) })
  facts
}

pub fn ids_of(rows: [Row]) -> List<Text> { rows.map(row => row.id) }

test "every tiny table has the model's guesses, and no corrections change nothing" {
  set_time_limit(120s)
  stored = each(Stored.all)
  worlds.each_table(stored, each(0..=worlds.largest_size(stored)), rows => {
    found = survey(stored, rows)
    expect found.guesses() == model.guesses(stored, found.order(), [])
    check_same(found, found.corrected([]))
  })
}

test "every three corrections are accepted or refused rightly, however four rows are in pieces" {
  set_time_limit(120s)
  var rows = worlds.intact([0, 0, 0, 0])
  for edit row in rows[1..] {
    if each(false, true) { row.previous = "missing" }
  }

  check_each_list(rows, [], all_orders(ids_of(rows)))
}

// Tries each way to go on from `given`. `possible` is the orders that meet it.
fn check_each_list(rows: [Row], given: [Correction<Text>], possible: [List<Text>]) {
  check_accepted(:previous, rows, given)
  if given.size == 3 { return }

  found = survey(:previous, rows)
  for correction in all_corrections(ids_of(rows)) {
    left = possible.filter(order => meets(order, correction))
    if left.is_empty() {
      expect refusal_of(found, given + [correction, :first("missing")])
        == Refused { correction, reason: :cannot_be_met }
    } else {
      check_each_list(rows, given + [correction], left)
    }
  }
}

test "corrections work on a damaged chain" (
  stored: Stored,
  ages: List<Pick>,
  writes: List<Damage>,
  seed: u32,
) {
  check_some_corrections(stored, worlds.damaged(ages, writes), seed)
}

test "corrections work on a tangled table" (stored: Stored, table_seed: u32, seed: u32) {
  check_some_corrections(stored, worlds.tangled(each(4..=12), table_seed), seed)
}

test "corrections work on a shattered table" (stored: Stored, table_seed: u32, seed: u32) {
  check_some_corrections(stored, worlds.shattered(each(4..=12), table_seed), seed)
}

test "corrections work on a looped table" (stored: Stored, table_seed: u32, seed: u32) {
  check_some_corrections(stored, worlds.looped(each(2..=9), table_seed), seed)
}
