import ../helpers/rows { Stored, chains_of }

test "the links decide a chain's order, and not the fallback" {
  stored = each(Stored.all)
  expect chains_of(stored, "b<c a>b a<b>c") == ["a b c"]
  expect chains_of(stored, "") == []
}

test "a broken link ends a chain" {
  expect chains_of(each(Stored.all), "x<d>e d<e a>b a<b>x") == ["d e", "a b"]
}

test "the branch with the most items carries on through a fork" {
  expect chains_of(:previous, "a a<b b<c a<x") == ["a b c", "x"]
  expect chains_of(:previous, "a a<x a<b b<c") == ["a b c", "x"]
  expect chains_of(:next, "a>b b>c x>c c") == ["a b c", "x"]
  expect chains_of(:next, "x>c a>b b>c c") == ["x", "a b c"]
}

test "a branch's own branches count toward its size" {
  expect chains_of(:previous, "a a<b b<c b<d b<e a<x x<y y<z") == ["a b e", "c", "d", "x y z"]
}

test "a pair that both items agree on outweighs a larger branch" {
  expect chains_of(:both, "a>b a<b a<x>y x<y") == ["a b", "x y"]
}

test "either link is enough to join two items" {
  expect chains_of(:both, "c b<d>c a>b b") == ["a b d c"]
}

test "a link to a duplicate leads to the first of them by the fallback" {
  expect chains_of(:previous, "a a<b x<b b<c") == ["a b c", "b"]
}
