// Examples of the order around deleted rows, with both links stored.
import ./rows { read, spell }

test "the pieces between deleted rows go end to end" {
  found = read(:both, "a>x y<c>z x<b>y z<d")
  expect spell(found.order()) == "a b c d"
  expect found.repairs().size == 6
  expect found.faults().size == 6 and found.faults().all(fault => fault is :broken_link(_, _, _))
  expect found.chains().map(spell) == ["a", "c", "b", "d"]
}
