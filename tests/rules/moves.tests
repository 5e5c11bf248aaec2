// A row is moved within a chain with both links, but its old neighbors are never written.
import ../helpers/rows { spell, survey }
import ../helpers/tables { Pick }

test "wherever a row is moved from and to, the order is the one that the move meant" (seed: u32) {
  meant = tables.intact(List<Pick>.filled(each(2..=9), 0))
  for moved in meant {
    // The row came from this gap among the others.
    for gap in 0..meant.size {
      var others = meant.filter(row => row != moved)
      if gap > 0 { others[gap - 1].next = moved.id }
      if gap < others.size { others[gap].previous = moved.id }
      expect spell(survey(:both, tables.with_ties(others + [moved], seed)).order()) == spell(meant)
    }
  }
}
