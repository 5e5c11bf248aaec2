// Rows are deleted from a chain with both links. The right order is known from the chain as it was,
// and not from any of our rules.
import ./rows { Row, spell, survey }
import ./worlds { Pick }

test "removing rows that weren't neighbors never changes the order of the rest" (seed: u32) {
  size = each(0..=10)
  chain = worlds.intact(List<Pick>.filled(size, 0))

  // Each bit says whether one row is removed.
  for removed in 0..(1 << size) {
    if (removed & (removed >> 1)) != 0 { continue }
    rest = chain.filter(row => ((removed >> row.age) & 1) == 0)
    expect spell(survey(:both, worlds.with_ties(rest, seed)).order()) == spell(rest)
  }
}
