// Examples of inserts that raced for one place, and the overlapping chains that they leave.
import ../helpers/rows { Stored, order_of }

test "two rows that were inserted at one place both stay there" {
  stored = each(Stored.all)
  expect order_of(stored, "p>a p<a>x y<b>c b<c>d c<d a<x>b a<y>b") == "p a x y b c d"
  expect order_of(stored, "p>q p<q>a q<a>x y<b>c b<c a<x>b a<y>b") == "p q a x y b c"
}

test "chains that overlap go one after the other, whichever items hold the links" {
  expect order_of(:both, "y>b y<b>c b<c>d c<d p>a p<a>y a<x>b") == "p a x y b c d"
}

test "a ring of overlapping chains starts with the first by the fallback" {
  expect order_of(:both, "b<v>a v<a>x a<x>b a<y>b y<b>u b<u>a") == "v a x y b u"
  expect order_of(:both, "a<y>b y<b>u b<u>a b<v>a v<a>x a<x>b") == "y b u v a x"
}
