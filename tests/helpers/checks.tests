// Checks that hold for any survey, whether or not it's corrected or marked.
import relink { DuplicateIds, Survey }
import ./rows { Row, Stored, by_age, has_duplicates, spell, survey }
import ./tables

// The repairs give one chain without faults, in the survey's order, or are refused for duplicates.
pub fn check_repairs(stored: Stored, rows: [Row], found: Survey<Row, Text>) {
  if has_duplicates(rows) {
    expect found.faults()[0] is :duplicate(_, _)
    ids = by_age(rows).map(row => row.id)
    repeated = Set.of(ids.filter(id => ids.count(other => other == id) > 1)).keys()
    expect found.repairs() fails DuplicateIds { ids: repeated }
    return
  }

  var mended = copy rows
  for repair in found.repairs() {
    edit row = mended.first_where(row => row.id == repair.item) else panic("no such row")
    expect stored.sides().has(repair.side)
    expect row.link(repair.side) == repair.was and repair.was != repair.to
    row.set_link(repair.side, repair.to)
  }

  again = survey(stored, mended)
  expect again.faults() == [] and again.repairs() == []
  expect again.chains().map(spell) == if rows.is_empty() { [] } else { [spell(found.order())] }
}

pub fn check_same(a: Survey<Row, Text>, b: Survey<Row, Text>) {
  expect a.order() == b.order() and a.guesses() == b.guesses() and a.repairs() == b.repairs()
}

// These rows come back in this order, however they arrive and whatever the fallback says.
pub fn check_order_is_kept(rows: [Row], seed: u32) {
  expect spell(survey(:both, tables.with_ties(rows, seed)).order()) == spell(rows)
}
