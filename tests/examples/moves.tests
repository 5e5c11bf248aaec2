// Examples of a move that never wrote to the row's old neighbors, with both links stored.
import relink { Repair }
import ../helpers/rows { order_of, read, shown }

test "a move toward the end that's cut short is finished, and so is one to the very start" {
  (text, order) = each(
    ("p>q p<q>a q<a>b d<b>e b<c>d c<d>b b<e", "p q a c d b e"),
    ("b>p b<p>q p<q>a q<a>b b<c>d c<d", "b p q a c d"),
  )
  found = read(:both, text)
  expect shown(found) == (order, "c follows a")
  expect found.repairs() == [
    Repair { item: "a", side: :next, was: "b", to: "c" },
    Repair { item: "c", side: :previous, was: "b", to: "a" },
  ]
}

test "a move toward the start that's cut short is finished" {
  found = read(:both, "a>d d<b>c b<c>d a<d>b d<e>y e<y>z y<z")
  expect shown(found) == ("a d b c e y z", "e follows c")
  expect found.repairs() == [
    Repair { item: "c", side: :next, was: "d", to: "e" },
    Repair { item: "e", side: :previous, was: "d", to: "c" },
  ]
}

test "a move is finished past racing inserts or a removed row, and beside another move" {
  expect order_of(:both, "a>m m<c>x c<x>d c<y>d y<d>m d<m>e m<e") == "a c x y d m e"
  expect order_of(:both, "a>m m<c>g g<d>m d<m>e m<e") == "a c d m e"
  expect order_of(:both, "a>m m<c>m c<m>d m<d>n n<e>n e<n>f n<f") == "a c m d e n f"
}

test "branches on both sides of a row in a third chain aren't taken for a move" {
  expect order_of(:both, "a>m a<m>b m<b x>m m<y") == "a x m y b"
}

test "a branch that rejoins its host isn't taken for a move" {
  expect order_of(:both, "a>b a<b>c b<c>a a<x>b") == "a x b c"
  expect order_of(:both, "c<a>b a<b>c b<c b<x>c") == "a b x c"
}

test "a row that a third chain's end names isn't taken to have moved" {
  expect order_of(:both, "a>m a<m>b m<b>m m<x m<y") == "a m x y b"
}

test "links that a move could have left are read as that move" {
  found = read(:both, "a>b a<b>c b<c>a a<x")
  expect shown(found) == ("a b c x", "x follows c")
  expect found.repairs() == [
    Repair { item: "c", side: :next, was: "a", to: "x" },
    Repair { item: "x", side: :previous, was: "a", to: "c" },
  ]
}
