import relink { DuplicateIds }
import ./helpers/rows { Stored, read, say, shown, spell_guesses, survey }
import ./helpers/tables

fn guessed(stored: Stored, text: Str) -> Text { spell_guesses(read(stored, text)) }

test "neighbors that no link joins are guesses, listed in order" {
  expect guessed(:previous, "a a<b b<c c<d a<e e<f") == "b follows f"
  expect guessed(:previous, "a y<e e<f x<c c<d z<g") == "e follows a, c follows f, g follows d"
  expect read(:next, "a b").guesses() == [:follows("b", "a")]
}

test "either link is enough to join two rows" {
  expect guessed(each(Stored.all), each("", "a", "a>b a<b>c b<c")) == ""
  expect guessed(:both, "a>b b b<c") == ""
}

test "a missing identity joins two rows, unless a third link names it" {
  expect guessed(:both, "a>x y<c>z x<b>y z<d") == ""
  expect guessed(:both, "a>x x<b x<c") == "b follows a, c follows b"
  expect guessed(:both, "a>x x<b>x") == "b follows a"
  expect guessed(:both, "a>x y<b") == "b follows a"

  // A link that isn't stored doesn't count.
  expect guessed(each(Stored.previous, Stored.next), "a>x x<b") == "b follows a"
}

test "where a ring starts is a guess, and comes first" {
  expect guessed(:next, "a>b b>c c>d d>a") == "a is first"
  expect guessed(:both, "y<a>x x<b>y") == "a is first"
  expect guessed(:both, "c<a>b a<b>c b<c>a") == "a is first"
  expect guessed(:both, "y<a>b a<b>c b<c>y a<x") == "a is first, b follows x"
  expect guessed(:both, each("a<a>a", "x<a>x")) == ""
}

test "opening a loop at a branch is a guess, which can be confirmed or corrected" {
  found = read(:previous, "d<a a<b b<c c<d b<x")
  expect shown(found) == ("c d a b x", "c is first")
  expect shown(found.corrected(found.guesses())) == ("c d a b x", "")
  expect shown(found.corrected(say("x is last"))) == ("c d a b x", "")
  expect shown(found.corrected(say("a is first"))) == ("a b x c d", "c follows x")
}

test "if the last row is in a loop of next links, the guess is still about the first" {
  found = read(each(Stored.next, Stored.both), "a>b b>c c>d d>a x>c")
  expect shown(found) == ("x c d a b", "x is first")
}

test "a loop of one needs no guess" {
  expect shown(read(:previous, "a<a a<b")) == ("a b", "")
  expect shown(read(:next, "a>b b>b")) == ("a b", "")
}

test "there are no guesses while an identity is duplicated" {
  expect read(each(Stored.all), "a a<b a<b").guesses() fails DuplicateIds { ids: ["b"] }
}

test "with one link, no repair overrules a link to another row unless there's a guess" {
  set_time_limit(120s)
  stored = each(Stored.previous, Stored.next)
  tables.each_table(stored, each(0..=tables.largest_size(stored)), rows => {
    found = survey(stored, rows)
    overruling = found.repairs()
      .filter(repair => repair.was != repair.item and rows.any(row => row.id == repair.was))
    if found.guesses().is_empty() { expect overruling == [] }
  })
}
