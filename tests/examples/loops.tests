// Examples of where a loop is opened, what that leaves as a guess, and which links are stray.
import relink { Repair }
import ../helpers/rows {
  Duplicated, Stored, chains_of, guesses_of, order_of, read, say, shown, spell,
}

test "a bare loop starts at its first item by the fallback" {
  stored = each(Stored.all)
  expect chains_of(stored, "a<b>c c<a>b b<c>a") == ["b c a"]
  expect chains_of(stored, "a<a>a") == ["a"]
}

test "a loop is opened where its largest branch leaves it" {
  expect chains_of(:previous, "a<b c<a b<c c<d d<e a<x") == ["a b c d e", "x"]
  expect chains_of(:next, "d>e e>c c>d a>b b>c x>e") == ["a b c d e", "x"]
  expect chains_of(:both, "a<b>c c<a>b b<c>a c<d") == ["a b c d"]
}

test "a loop is opened at a branch that joins it by the other link" {
  expect chains_of(:both, "a<b>c c<a>b b<c>a d>a") == ["d a b c"]
  expect chains_of(:both, "a<b>c c<a b<c d>a") == ["d a b c"]
}

test "an opened loop has no real start or end" {
  expect order_of(:previous, "b<a a<b z") == "z a b"
  expect order_of(:next, "z a>b b>a") == "a b z"
}

test "a loop is repaired by emptying one link" {
  expect read(:previous, "c<a a<b b<c").repairs()
    == [Repair { item: "a", side: :previous, was: "c", to: none }]
}

test "where a ring starts is a guess, and comes first" {
  expect guesses_of(:next, "a>b b>c c>d d>a") == "a is first"
  expect guesses_of(:both, "y<a>x x<b>y") == "a is first"
  expect guesses_of(:both, "c<a>b a<b>c b<c>a") == "a is first"
  expect guesses_of(:both, "y<a>b a<b>c b<c>y a<x") == "a is first, b follows x"
  expect guesses_of(:both, each("a<a>a", "x<a>x")) == ""
}

test "opening a loop at a branch is a guess, which can be confirmed or corrected" {
  found = read(:previous, "d<a a<b b<c c<d b<x")
  expect shown(found) == ("c d a b x", "c is first")
  expect shown(found.corrected(found.guesses())) == ("c d a b x", "")
  expect shown(found.corrected(say("x is last"))) == ("c d a b x", "")
  expect shown(found.corrected(say("a is first"))) == ("a b x c d", "c follows x")
}

test "if the last row is in a loop of next links, the guess is still about the first" {
  found = read(each(Stored.next, Stored.both), "a>b b>c c>d d>a x>c")
  expect shown(found) == ("x c d a b", "x is first")
}

test "a loop of one needs no guess" {
  expect shown(read(:previous, "a<a a<b")) == ("a b", "")
  expect shown(read(:next, "a>b b>b")) == ("a b", "")
}

test "racing inserts stay in their gap when one end names the other" {
  found = read(:both, "a>b a<b>x y<c>d c<d>a b<x>c b<y>c")
  expect shown(found) == ("a b x y c d", "a is first, y follows x")
  expect found.repairs() == [
    Repair { item: "x", side: :next, was: "c", to: "y" },
    Repair { item: "y", side: :previous, was: "b", to: "x" },
    Repair { item: "d", side: :next, was: "a", to: none },
  ]
  expect shown(read(:both, "d<a>b a<b>x y<c>d c<d b<x>c b<y>c")) == shown(found)
}

test "if both ends name each other, the fallback picks a start that keeps racing inserts in place" {
  expect shown(read(:both, "d<a>b a<b>x y<c>d c<d>a b<x>c b<y>c"))
    == ("a b x y c d", "a is first, y follows x")
  expect shown(read(:both, "b<x>c b<y>c x<c>d c<d>a d<a>b a<b>x"))
    == ("d a b y x c", "d is first, x follows y")
}

test "a ring with racing inserts is opened at a branch outside their gap" {
  expect spell(read(:both, "a<b>x y<c>d c<d>a d<a>b b<x>c b<y>c d<e").order()) == "a b x y c d e"
}

test "a ring with a removed row and no race is opened where that row was" {
  expect shown(read(:both, "e<a>b a<b>c c<d>e d<e>a")) == ("d e a b", "d is first")
}

test "a removed row's neighbors stay together when a bad link closes a loop" {
  found = read(:both, "a>b a<b>c c<d>e d<e>a")
  expect shown(found) == ("a b d e", "a is first")
  expect found.repairs() == [
    Repair { item: "b", side: :next, was: "c", to: "d" },
    Repair { item: "d", side: :previous, was: "c", to: "b" },
    Repair { item: "e", side: :next, was: "a", to: none },
  ]
  expect shown(read(:both, "e<a>b a<b>c c<d>e d<e")) == shown(found)
  expect shown(read(:both, "a>b e<b>c c<d>e d<e")) == ("a b d e", "")
}

test "a stray link joins no chains" {
  expect read(:both, "a>b a<b>c c<d>e d<e>a").chains().map(spell) == ["a b", "d e"]
  expect read(:both, "a>b a<b>x y<c>d c<d>a b<x>c b<y>c").chains().map(spell) == ["a b x", "y c d"]
}

test "neither of a loop's links is stray if two aren't named back" {
  expect shown(read(:both, "a>b b>c c<d>e d<e>a")) == ("d e a b", "d is first")
}

test "one link that closes no loop still joins two rows, whichever says that it's first" {
  expect shown(read(:both, "q<a>b a<b>c c>d c<d")) == ("a b c d", "")
  expect shown(read(:both, "a>b a<b>a b<c")) == ("a b c", "")
}

test "a stray link into the middle of a list is cleared, and leaves no guess" {
  found = read(:both, "z>a z<a>b a<b>c c<d>e d<e>a")
  expect shown(found) == ("z a b d e", "")
  expect found.repairs() == [
    Repair { item: "b", side: :next, was: "c", to: "d" },
    Repair { item: "d", side: :previous, was: "c", to: "b" },
    Repair { item: "e", side: :next, was: "a", to: none },
  ]
}

test "a correction can bring a stray link back into the order, but not into the chains" {
  corrected = read(:both, "a>b a<b>c c<d>e d<e>a").corrected([:first("d")])
  expect shown(corrected) == ("d e a b", "")
  expect corrected.repairs() == [
    Repair { item: "d", side: :previous, was: "c", to: none },
    Repair { item: "a", side: :previous, was: none, to: "e" },
    Repair { item: "b", side: :next, was: "c", to: none },
  ]
  expect corrected.chains().map(spell) == ["a b", "d e"]
}

test "a read-only row keeps its stray link" {
  marked = read(:both, "a>b a<b>c c<d>e d<e>a").with_read_only(["e"])
  expect shown(marked) == ("b d e a", "b is first")
  expect marked.repairs().map(repair => repair.item) == ["b", "b", "d", "a", "a"]
}

test "a stray link is cleared even while an identity is duplicated" {
  found = read(:both, "a>b a<b>c c<d>e d<e>a z z")
  expect spell(found.order()) == "a b d e z z"
  expect "{found.faults()[0]}" == "2 items have the identity z"
  expect found.repairs() fails Duplicated { ids: ["z"] }
}
