// Tries the rules in NOTES.md on all tiny tables, and on generated larger ones.
import relink { Repair, Side, Survey }
import ../helpers/checks { check_repairs }
import ../helpers/rows { Row, Stored, by_age, has_duplicates, spell, survey }
import ../helpers/tables { Damage, Pick }
import ../models/stray_model

fn check_rules(stored: Stored, rows: [Row]) {
  found = survey(stored, rows)
  check_chains(stored, rows, found)
  check_order(stored, rows, found)
  check_repairs(stored, rows, found)
  expect has_duplicates(rows) or found.repairs().is_empty() == found.faults().is_empty()

  // Storage may return the rows in any order.
  backward = survey(stored, rows.reversed())
  expect backward.chains() == found.chains() and backward.faults() == found.faults()
  expect backward.order() == found.order()
}

fn check_chains(stored: Stored, rows: [Row], found: Survey<Row, Text>) {
  chains = found.chains()
  expect by_age(chains.flat_map(chain => chain)) == by_age(rows)
  for chain in chains {
    for at in 1..chain.size { expect is_linked(stored, chain[at - 1], chain[at]) }
  }

  // No link that could have joined two chains is left unused, unless it's a stray one.
  if has_duplicates(rows) { return }
  for front in chains {
    for back in chains {
      if front == back or not is_linked(stored, front[front.size - 1], back[0]) { continue }
      expect stored is :both and stray_model.strays(rows).has((front[front.size - 1], back[0]))
    }
  }
}

fn check_order(stored: Stored, rows: [Row], found: Survey<Row, Text>) {
  order = found.order()
  expect by_age(order) == by_age(rows)
  for chain in found.chains() { expect order.filter(row => chain.has(row)) == chain }

  // With one link in each row, only a loop can put a row on the wrong side of the one it names.
  if stored is :both or has_duplicates(rows) { return }
  var backward_links = 0
  for at, earlier in order {
    backward_links += order[..=at].count(later => is_linked(stored, earlier, later))
  }

  expect backward_links == found.faults().count(fault => fault is :loop(_, _))
  if backward_links > 0 { return }
  if stored is :previous {
    check_branches(order, :previous)
  } else {
    check_branches(order.reversed(), :next)
  }
}

// Nothing comes between a row and the one that it names, except the other branches of that fork.
fn check_branches(order: [Row], side: Side) {
  for at, row in order {
    fork = order.find_where(other => other.id == row.link(side)) else continue
    for between in fork + 1..at {
      expect order[fork..between].any(other => other.id == order[between].link(side))
    }
  }
}

fn is_linked(stored: Stored, earlier: Row, later: Row) -> Bool {
  (stored is not :next and later.previous == earlier.id)
    or (stored is not :previous and earlier.next == later.id)
}

test "the rules hold for every tiny table" {
  set_time_limit(120s)
  stored = each(Stored.all)
  tables.each_table(
    stored,
    each(0..=tables.largest_size(stored)),
    rows => check_rules(stored, rows),
  )
}

test "the rules hold for a damaged chain" (stored: Stored, ages: List<Pick>, writes: List<Damage>) {
  check_rules(stored, tables.damaged(ages, writes))
}

test "the rules hold for a tangled table" (stored: Stored, seed: u32) {
  check_rules(stored, tables.tangled(each(4..=12), seed))
}

test "the rules hold for a shattered table" (stored: Stored, seed: u32) {
  check_rules(stored, tables.shattered(each(4..=12), seed))
}

test "the rules hold for a looped table" (stored: Stored, seed: u32) {
  check_rules(stored, tables.looped(each(2..=9), seed))
}

test "an intact chain comes back in its own order" (stored: Stored, ages: List<Pick>) {
  rows = tables.intact(ages)
  found = survey(stored, by_age(rows))
  expect found.order() == rows and found.faults() == [] and found.repairs() == []
  expect found.chains() == if rows.is_empty() { [] } else { [rows] }
}

test "with both links stored, one bad link never changes the order" (
  ages: List<Pick>,
  row: Pick,
  to: Pick?,
) {
  write = each(Damage.point_previous(row, to), Damage.point_next(row, to))
  found = survey(:both, tables.damaged(ages, [write]))
  expect spell(found.order()) == spell(tables.intact(ages)) and found.repairs().size <= 1
}

test "with both links stored, one link to a missing row is put back as it was" (
  ages: List<Pick>,
  row: Pick,
  side: Side,
) {
  if ages.is_empty() { return }
  intact = tables.intact(ages)
  at = row % intact.size
  var rows = copy intact
  rows[at].set_link(side, "missing")

  found = survey(:both, rows)
  expect found.order() == rows
  expect found.repairs()
    == [Repair { item: intact[at].id, side, was: "missing", to: intact[at].link(side) }]
}

test "a deleted row doesn't change the order of the rest" (
  stored: Stored,
  ages: List<Pick>,
  row: Pick,
) {
  rows = tables.damaged(ages, [:delete(row)])
  expect survey(stored, rows).order() == rows
}
