import relink { Repair }
import ../helpers/rows { Stored, order_of, parse, read, spell }

test "a side branch goes directly after its fork" {
  expect order_of(:previous, "a a<b b<c c<d a<x x<y") == "a x y b c d"
  expect order_of(:both, "a>b a<b>c b<c a<x") == "a x b c"
}

test "a branch that leads to an item goes directly before it" {
  expect order_of(:next, "a>b b>c c>d d x>c") == "a b x c d"
  expect order_of(:both, "a>b a<b>c b<c x>c") == "a b x c"
}

test "a row whose neighbors were never updated goes between them" {
  expect order_of(:both, "a>b a<b a<x>b") == "a x b"
}

test "equal branches are in fallback order" {
  expect order_of(:previous, "a a<x a<y a<z") == "a x y z"
  expect order_of(:next, "x>a y>a z>a a") == "x y z a"
}

test "equal branches of several items go by the items that name the fork" {
  expect order_of(:previous, "y<q z<r x<p a a<x a<y a<z") == "a x p y q z r"
  expect order_of(:next, "q>y r>z p>x x>a y>a z>a a") == "p x q y r z a"
}

test "equal branches that lead to a fork are in fallback order, whatever their first items" {
  found = read(:next, "b>a c>z e>z a>z d>c f>e z")
  expect spell(found.order()) == "d c f e b a z"
  expect found.repairs() == [
    Repair { item: "c", side: :next, was: "z", to: "f" },
    Repair { item: "e", side: :next, was: "z", to: "b" },
  ]
}

test "side branches are in the fallback order of the items that join them, whatever their sizes" {
  expect order_of(:previous, "a a<b b<c c<d a<x a<y y<q a<z") == "a x y q z b c d"
  expect order_of(:next, "q>y x>a y>a z>a b>c c>d d>a a") == "b c d x q y z a"
}

test "a branch of a branch goes after its own fork" {
  expect order_of(:previous, "a a<b b<c c<d d<e e<f a<x x<y y<z x<w") == "a x w y z b c d e f"
}

test "separate chains are in fallback order" {
  expect order_of(each(Stored.all), "c>d a>b a<b c<d") == "c d a b"
}

test "the real start is first, and the real end is last" {
  expect order_of(:previous, "y<m x<n a") == "a m n"
  expect order_of(:next, "z m>x n>y") == "m n z"
  expect order_of(:both, "y<z x<m>y a>x") == "a m z"
}

test "the fallback decides between a whole chain and one that's broken at both ends" {
  expect order_of(:both, "a>b a<b x<m>y") == "a b m"
  expect order_of(:both, "x<m>y a>b a<b") == "m a b"
}

test "a branch with two possible places goes where a previous link puts it" {
  expect order_of(:both, "a>b a<b>c b<c a<x>c") == "a x b c"
  expect order_of(:both, "a>b a<b>c b<c>x c<d a<x") == "a x b c d"
}

test "a bad link between the insides of two chains moves neither" {
  expect order_of(:both, "a>b a<b p>b p<q") == "a b p q"
}

test "of two chains that are branches of each other, the longer is the host" {
  expect order_of(:both, "b<x>y x<y x<a>b a<b>c b<c>d c<d") == "a b x y c d"
}

test "of equally long chains that are branches of each other, the fallback picks the host" {
  expect order_of(:both, "p<x>y x<y x<a>b a<b>c b<c a<p>q p<q>r q<r") == "a p x y q r b c"
  expect order_of(:both, "p<x>y x<y a<p>q p<q>r q<r x<a>b a<b>c b<c") == "p x a b c y q r"
}

test "items that tie keep the order that they were passed in" {
  rows = parse("c a b")
  expect relink.by_previous(rows, row => row.id, row => row.previous, (_, _) => false).order()
    == rows
}

test "a fallback that contradicts itself loses nothing" {
  rows = parse("c a b a<d a<e")
  found = relink.by_previous(rows, row => row.id, row => row.previous, (_, _) => true)
  expect found.order().sorted_by(row => row.age) == rows
}
