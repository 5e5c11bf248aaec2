// Examples of the order around deleted rows, with both links stored.
import relink { Repair }
import ./rows { read, spell }

fn order(text: Str) -> Text { spell(read(:both, text).order()) }

test "the pieces between deleted rows go end to end" {
  found = read(:both, "a>x y<c>z x<b>y z<d")
  expect spell(found.order()) == "a b c d"
  expect found.repairs().size == 6
  expect found.faults().size == 6 and found.faults().all(fault => fault is :broken_link(_, _, _))
  expect found.chains().map(spell) == ["a", "c", "b", "d"]
}

test "a ring of pieces starts with the first by the fallback" {
  expect order("z<a>x y<c>z x<b>y") == "a b c"
  expect order("a<q>x y<c>z z<a>q x<b>y") == "c a q b"
}

test "a missing identity that three links name joins nothing" {
  expect order("a>x y<c>z x<b>y x<e>y z<d") == "a b e c d"
  expect order("x<b>y w<a>x p>x p<q") == "b a p q"
}

test "a broken link inside a chain joins nothing" {
  expect order("x<b>y p>x p<q") == "b p q"
  expect order("p>q x<q w<a>x") == "p q a"
}

test "neighbors that were both deleted leave their gap to the fallback" {
  expect order("a>u x<c>y v<b>w z<d") == "a c b d"
}

test "pieces count as one chain when branches and overlaps are placed" {
  expect order("a>b a<b>c b<c a<x>g g<y") == "a x y b c"
  expect order("p>a p<a>x y<b>c b<c>d c<d a<x>g g<z>b a<y>b") == "p a x z y b c d"
}

test "a row that's inserted while the next one is deleted stays in its gap" {
  found = read(:both, "p>a p<a>x a<c>d c<d>e d<e a<x>b")
  expect spell(found.order()) == "p a x c d e"
  expect found.repairs() == [
    Repair { item: "x", side: :next, was: "b", to: "c" },
    Repair { item: "c", side: :previous, was: "a", to: "x" },
  ]
}

test "a row that's inserted while the previous one is deleted stays in its gap" {
  found = read(:both, "a>b a<b>c b<c>e x<e>f e<f d<x>e")
  expect spell(found.order()) == "a b c x e f"
  expect found.repairs() == [
    Repair { item: "c", side: :next, was: "e", to: "x" },
    Repair { item: "x", side: :previous, was: "d", to: "c" },
  ]
}
