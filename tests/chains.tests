import ./helpers/rows { Stored, read, spell }

fn chains(stored: Stored, text: Str) -> List<Text> { read(stored, text).chains().map(spell) }

test "the links decide a chain's order, and not the fallback" {
  stored = each(Stored.all)
  expect chains(stored, "b<c a>b a<b>c") == ["a b c"]
  expect chains(stored, "") == []
}

test "a broken link ends a chain" {
  expect chains(each(Stored.all), "x<d>e d<e a>b a<b>x") == ["d e", "a b"]
}

test "the branch with the most items carries on through a fork" {
  expect chains(:previous, "a a<b b<c a<x") == ["a b c", "x"]
  expect chains(:previous, "a a<x a<b b<c") == ["a b c", "x"]
  expect chains(:next, "a>b b>c x>c c") == ["a b c", "x"]
  expect chains(:next, "x>c a>b b>c c") == ["x", "a b c"]
}

test "a branch's own branches count toward its size" {
  expect chains(:previous, "a a<b b<c b<d b<e a<x x<y y<z") == ["a b e", "c", "d", "x y z"]
}

test "a bare loop starts at its first item by the fallback" {
  stored = each(Stored.all)
  expect chains(stored, "a<b>c c<a>b b<c>a") == ["b c a"]
  expect chains(stored, "a<a>a") == ["a"]
}

test "a loop is opened where its largest branch leaves it" {
  expect chains(:previous, "a<b c<a b<c c<d d<e a<x") == ["a b c d e", "x"]
  expect chains(:next, "d>e e>c c>d a>b b>c x>e") == ["a b c d e", "x"]
  expect chains(:both, "a<b>c c<a>b b<c>a c<d") == ["a b c d"]
}

test "a loop is opened at a branch that joins it by the other link" {
  expect chains(:both, "a<b>c c<a>b b<c>a d>a") == ["d a b c"]
  expect chains(:both, "a<b>c c<a b<c d>a") == ["d a b c"]
}

test "a pair that both items agree on outweighs a larger branch" {
  expect chains(:both, "a>b a<b a<x>y x<y") == ["a b", "x y"]
}

test "either link is enough to join two items" {
  expect chains(:both, "c b<d>c a>b b") == ["a b d c"]
}

test "a link to a duplicate leads to the first of them by the fallback" {
  expect chains(:previous, "a a<b x<b b<c") == ["a b c", "b"]
}
