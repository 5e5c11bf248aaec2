// Examples of the order around deleted rows, with both links stored.
import relink { Repair }
import ../helpers/rows { order_of, read, spell }

test "the pieces between deleted rows go end to end" {
  found = read(:both, "a>x y<c>z x<b>y z<d")
  expect spell(found.order()) == "a b c d"
  expect found.repairs().size == 6
  expect found.faults().size == 6 and found.faults().all(fault => fault is :broken_link(_, _, _))
  expect found.chains().map(spell) == ["a", "c", "b", "d"]
}

test "a ring of pieces starts with the first by the fallback" {
  expect order_of(:both, "z<a>x y<c>z x<b>y") == "a b c"
  expect order_of(:both, "a<q>x y<c>z z<a>q x<b>y") == "c a q b"
}

test "a missing identity that three links name joins nothing" {
  expect order_of(:both, "a>x y<c>z x<b>y x<e>y z<d") == "a b e c d"
  expect order_of(:both, "x<b>y w<a>x p>x p<q") == "b a p q"
}

test "a broken link inside a chain joins nothing" {
  expect order_of(:both, "x<b>y p>x p<q") == "b p q"
  expect order_of(:both, "p>q x<q w<a>x") == "p q a"
}

test "neighbors that were both deleted leave their gap to the fallback" {
  expect order_of(:both, "a>u x<c>y v<b>w z<d") == "a c b d"
}

test "pieces count as one chain when branches and overlaps are placed" {
  expect order_of(:both, "a>b a<b>c b<c a<x>g g<y") == "a x y b c"
  expect order_of(:both, "p>a p<a>x y<b>c b<c>d c<d a<x>g g<z>b a<y>b") == "p a x z y b c d"
}

test "a row that's inserted while the next one is deleted stays in its gap" {
  found = read(:both, "p>a p<a>x a<c>d c<d>e d<e a<x>b")
  expect spell(found.order()) == "p a x c d e"
  expect found.repairs() == [
    Repair { item: "x", side: :next, was: "b", to: "c" },
    Repair { item: "c", side: :previous, was: "a", to: "x" },
  ]
}

test "a row that's inserted while the previous one is deleted stays in its gap" {
  found = read(:both, "a>b a<b>c b<c>e x<e>f e<f d<x>e")
  expect spell(found.order()) == "a b c x e f"
  expect found.repairs() == [
    Repair { item: "c", side: :next, was: "e", to: "x" },
    Repair { item: "x", side: :previous, was: "d", to: "c" },
  ]
}

test "a branch carries on from a broken end if it's as long as the rest of its host" {
  expect order_of(:both, "a>b a<b>x b<d b<x>c") == "a b x d"
  expect order_of(:both, "p>a p<a>x a<x>y x<y>b a<c>g g<e") == "p a x y c e"
}

test "a branch stays at its fork if it's shorter, or if it rejoins its host" {
  expect order_of(:both, "a>b a<b>c b<c>g a<x") == "a x b c"
  expect order_of(:both, "g<a>b a<b>c b<c x>c") == "a b x c"
  expect order_of(:both, "a>b a<b>g a<x>b") == "a x b"
  expect order_of(:both, "g<a>b a<b a<x>b") == "a x b"
}

test "side branches aren't counted, and nor is what carries on from a branch's own broken end" {
  expect order_of(:both, "a>b a<b>c b<c>d c<d>g a<x>y x<y x<s") == "a x s y b c d"
  expect order_of(:both, "a>b a<b>c b<c>d c<d>g a<x>y x<y>h x<s") == "a x y s b c d"
}

test "of several branches, the longest carries on, and equal ones are left in fallback order" {
  expect order_of(:both, "a>b a<b>g a<x>y x<y a<z") == "a z b x y"
  expect order_of(:both, "a>b a<b>g z<q a<x>y x<y a<z>q") == "a x y b z q"
  expect order_of(:both, "g<b>a b<a z>a y>x y<x>a") == "y x b z a"
  expect order_of(:both, "g<b>a b<a q>z y>x y<x>a q<z>a") == "y x b q z a"
}

test "a ring of chains that carry on from each other starts with the first by the fallback" {
  expect order_of(:both, "c<a>b a<b>g a<c>d c<d>h") == "a b c d"
  expect order_of(:both, "a<c>d c<d>h c<a>b a<b>g") == "c d a b"
}
