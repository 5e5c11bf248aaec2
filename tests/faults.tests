import ./rows { Stored, read }

test "an intact chain has no faults" {
  stored = each(Stored.all)
  expect read(stored, each("", "a", "b<c a>b a<b>c")).faults() == []
}

test "a link to an item that isn't there is broken" {
  expect read(:previous, "a x<b").faults() == [:broken_link(:previous, "b", "x")]
  expect read(:next, "a>x b").faults() == [:broken_link(:next, "a", "x")]
  expect read(:both, "x<a>y").faults()
    == [:broken_link(:previous, "a", "x"), :broken_link(:next, "a", "y")]
}

test "duplicate identities are reported first" {
  expect read(:previous, "x<a a<b b<c c<b").faults()[0] == :duplicate("b", 2)
  expect read(:next, "a b a b a").faults()[..2] == [:duplicate("a", 3), :duplicate("b", 2)]
}
