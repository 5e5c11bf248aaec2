// Items that tie in the fallback keep the order in which they were passed. So a table with ties
// has the same answers as one whose fallback goes on to compare each row's place in the list.
import ../helpers/rows { Row, Stored, has_duplicates, survey }
import ../helpers/tables { Damage, Pick }

fn check_ties(stored: Stored, rows: [Row]) {
  var numbered = copy rows
  for at, edit row in numbered { row.age = row.age * rows.size + at }

  tied = survey(stored, rows)
  apart = survey(stored, numbered.reversed())
  expect tied.order() == unnumbered(apart.order(), rows.size)
  expect tied.chains() == apart.chains().map(chain => unnumbered(chain, rows.size))
  expect tied.faults() == apart.faults()
  if not has_duplicates(rows) { expect tied.repairs() == apart.repairs() }
}

fn unnumbered(rows: [Row], size: Int) -> List<Row> {
  rows.map(row => Row { ..row, age: row.age / size })
}

test "tied rows of a damaged chain keep the order that they were passed in" (
  stored: Stored,
  ages: List<Pick>,
  writes: List<Damage>,
  seed: u32,
) {
  check_ties(stored, tables.with_ties(tables.damaged(ages, writes), seed))
}

test "tied rows of a tangled table keep the order that they were passed in" (
  stored: Stored,
  seed: u32,
) {
  // A sort can be stable on short lists alone.
  check_ties(stored, tables.with_ties(tables.tangled(each(4, 12, 150), seed), seed))
}
