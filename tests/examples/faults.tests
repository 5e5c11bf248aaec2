import ../helpers/rows { Stored, read }

test "an intact chain has no faults" {
  stored = each(Stored.all)
  expect read(stored, each("", "a", "b<c a>b a<b>c")).faults() == []
}

test "a link to an item that isn't there is broken" {
  expect read(:previous, "a x<b").faults() == [:broken_link(:previous, "b", "x")]
  expect read(:next, "a>x b").faults() == [:broken_link(:next, "a", "x")]
  expect read(:both, "x<a>y").faults()
    == [:broken_link(:previous, "a", "x"), :broken_link(:next, "a", "y")]
}

test "duplicate identities are reported first" {
  expect read(:previous, "x<a a<b b<c c<b").faults()[0] == :duplicate("b", 2)
  expect read(:next, "a b a b a").faults()[..2] == [:duplicate("a", 3), :duplicate("b", 2)]
}

test "items that name the same neighbor make a fork" {
  expect read(:previous, "a a<b a<c a<d").faults() == [:fork(:previous, "a", ["b", "c", "d"])]
  expect read(:next, "a>c b>c c").faults() == [:fork(:next, "c", ["a", "b"])]
}

test "a loop is listed from its first item by the fallback, without what hangs from it" {
  expect read(:previous, "a<a").faults() == [:loop(:previous, ["a"])]
  expect read(:next, "t>c a>c b>a c>b").faults()
    == [:fork(:next, "c", ["t", "a"]), :loop(:next, ["a", "c", "b"])]
}

test "a link that isn't returned is a disagreement" {
  expect read(:both, "a>b c<b>c b<c").faults() == [
    :loop(:previous, ["b", "c"]),
    :disagreement(:previous, "b", "c", none),
    :disagreement(:next, "a", "b", "c"),
  ]
}

test "a blanked link leaves several ends" {
  expect read(:previous, "a a<b c c<d").faults() == [:several_ends(:previous, ["a", "c"])]
  expect read(:next, "a>b b c>d d").faults() == [:several_ends(:next, ["b", "d"])]
}
