import relink { DuplicateIds }
import ../helpers/rows { Stored, guesses_of, read }

test "neighbors that no link joins are guesses, listed in order" {
  expect guesses_of(:previous, "a a<b b<c c<d a<e e<f") == "b follows f"
  expect guesses_of(:previous, "a y<e e<f x<c c<d z<g") == "e follows a, c follows f, g follows d"
  expect read(:next, "a b").guesses() == [:follows("b", "a")]
}

test "either link is enough to join two rows" {
  expect guesses_of(each(Stored.all), each("", "a", "a>b a<b>c b<c")) == ""
  expect guesses_of(:both, "a>b b b<c") == ""
}

test "a missing identity joins two rows, unless a third link names it" {
  expect guesses_of(:both, "a>x y<c>z x<b>y z<d") == ""
  expect guesses_of(:both, "a>x x<b x<c") == "b follows a, c follows b"
  expect guesses_of(:both, "a>x x<b>x") == "b follows a"
  expect guesses_of(:both, "a>x y<b") == "b follows a"

  // A link that isn't stored doesn't count.
  expect guesses_of(each(Stored.previous, Stored.next), "a>x x<b") == "b follows a"
}

test "there are no guesses while an identity is duplicated" {
  expect read(each(Stored.all), "a a<b a<b").guesses() fails DuplicateIds { ids: ["b"] }
}
