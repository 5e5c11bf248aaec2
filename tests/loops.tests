// A bad write links a row back to an earlier one, which makes a loop. The rest of the chain shows
// where that happened, so the right order is known.
import random
import ./helpers/rows { Row, Stored, spell, survey }
import ./helpers/tables { Pick }

fn link(edit rows: List<Row>, earlier: Size, later: Size, by: Stored) {
  if by is not :next { rows[later].previous = rows[earlier].id }
  if by is not :previous { rows[earlier].next = rows[later].id }
}

test "a link that points back never changes the order, whichever links join the rest to its loop" (
  seed: u32,
) {
  var rng = random.new(seed)
  size = each(2..=8)
  loop_size = 1 + rng.below(size - 1)
  first = rng.below(size - loop_size + 1)
  last = first + loop_size - 1
  in_loop = each(Stored.all)

  var rows = List.filled_by(size, at => Row { id: "{at}", previous: none, next: none, age: 0 })
  for at in 1..size {
    link(edit rows, at - 1, at, if first < at <= last { in_loop } else { :both })
  }

  link(edit rows, last, first, in_loop)
  expect spell(survey(:both, tables.with_ties(rows, seed)).order()) == spell(rows)
}

test "a middle row that's rewritten to follow the last one goes back where it was" (
  ages: List<Pick>,
  row: Pick,
  next: Pick?,
) {
  // Rewriting an end can make a loop with no branch, which only the fallback can open.
  if ages.is_empty() or not (0 < row % ages.size < ages.size - 1) { return }

  var rows = tables.damaged(ages, [:point_next(row, next)])
  rows[row % rows.size].previous = rows[rows.size - 1].id
  expect survey(:both, rows).order() == rows
}
