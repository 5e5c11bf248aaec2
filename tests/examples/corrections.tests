import relink { RefusedCorrection, Repair }
import ../helpers/rows { Duplicated, Stored, read, refusal_of, say, shown, spell }

test "a side branch is moved to the end, and its fork is still reported" {
  found = read(:previous, "a a<b b<c c<d a<e e<f")
  expect shown(found) == ("a e f b c d", "b follows f")

  (correction, left) = each(("e follows d", ""), ("b follows a", "e follows d"))
  corrected = found.corrected(say(correction))
  expect shown(corrected) == ("a b c d e f", left)
  expect corrected.repairs() == [Repair { item: "e", side: :previous, was: "a", to: "d" }]
  expect corrected.faults() == [:fork(:previous, "a", ["b", "e"])]
}

test "one correction moves a whole piece, and the other guesses can be confirmed" {
  found = read(:previous, "a y<e e<f x<c c<d z<g")
  expect shown(found) == ("a e f c d g", "e follows a, c follows f, g follows d")

  corrected = found.corrected([:follows("c", "a")])
  expect shown(corrected) == ("a c d e f g", "e follows d, g follows f")

  confirmed = corrected.corrected(corrected.guesses())
  expect shown(confirmed) == ("a c d e f g", "") and confirmed.repairs().size == 3
}

test "rows that are joined across deleted ones move together" {
  found = read(:both, "a>x y<c>z x<b>y z<d")
  expect shown(found) == ("a b c d", "")
  expect shown(found.corrected(say("c is first"))) == ("c d a b", "a follows d")
}

test "a ring is opened at the given first or last row" {
  found = read(:next, "a>b b>c c>d d>a")
  expect shown(found) == ("a b c d", "a is first")

  corrected = found.corrected(say(each("c is first", "b is last")))
  expect shown(corrected) == ("c d a b", "")
  expect corrected.repairs() == [Repair { item: "b", side: :next, was: "c", to: none }]
}

test "a ring's start is still a guess if no correction gives an end" {
  found = read(:next, "a>b b>c c>a")
  expect shown(found.corrected(say("a follows c"))) == ("b c a", "b is first")
  expect shown(found.corrected(say("a follows c, b follows a"))) == ("c a b", "c is first")
}

test "a correction overrules intact links" {
  found = read(:both, "a>b a<b>c b<c>d c<d>e d<e")
  corrected = found.corrected(say("b follows d"))
  expect shown(corrected) == ("a c d b e", "c follows a, e follows b")
  expect corrected.repairs().size == 6 and corrected.faults() == []
  expect spell(found.corrected(say("d follows a")).order()) == "a d e b c"
}

test "a run from the first row to the last is cut to let the others in" {
  corrected = read(:previous, "a a<b b<c g<x x<y").corrected(say("c is last"))
  expect spell(corrected.order()) == "x y a b c"
  expect spell(corrected.corrected(say("a is first")).order()) == "a x y b c"
  expect spell(corrected.corrected(say("a is first, b follows a")).order()) == "a b x y c"
}

test "a lone row can be both first and last, and no rows can have no corrections" {
  expect shown(read(:both, "a<a").corrected(say("a is first, a is last"))) == ("a", "")
  expect shown(read(:both, "").corrected([])) == ("", "")
}

test "a list is refused at the first correction that can't be met" {
  corrections = say(
    each(
      "b follows a, c follows a",
      "b follows a, a follows b",
      "a follows a",
      "a is first, c is last, c follows a",
      "a is first, a is last",
    )
  )

  found = read(:previous, "a a<b b<c")
  last = corrections.size - 1
  refusal = RefusedCorrection { correction: corrections[last], reason: :cannot_be_met }
  expect refusal_of(found, corrections) == refusal
  expect refusal_of(found, corrections + say("q is first")) == refusal

  accepted = found.corrected(corrections[..last])
  expect refusal_of(accepted, corrections[last..]) == refusal
}

test "a list is refused at the first correction that names a missing identity" {
  (text, at) = each(
    ("b follows q, a follows a", 0),
    ("q follows q", 0),
    ("q follows r", 0),
    ("a is first, q is first", 1),
    ("q is last", 0),
  )

  corrections = say(text)
  expect refusal_of(read(:previous, "a q<b"), corrections)
    == RefusedCorrection { correction: corrections[at], reason: :missing("q") }
}

test "duplicates are refused before anything else, even with no corrections" {
  found = read(each(Stored.all), "a a<b a<b")
  expect found.corrected(say("b follows q, a follows a")) fails Duplicated { ids: ["b"] }
  expect found.corrected([]) fails Duplicated { ids: ["b"] }
}
