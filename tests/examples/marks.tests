import relink { Repair }
import ../helpers/rows {
  Duplicated, Refused, Stored, Unmarked, mark_refusal_of, read, refusal_of, say, shown,
}

test "a read-only branch stays at its fork, which is still reported" {
  found = read(:previous, "a a<b b<c c<d a<e e<f")
  with_b = found.with_read_only(["b"])
  expect shown(with_b) == ("a b c d e f", "e follows d")
  expect with_b.repairs() == [Repair { item: "e", side: :previous, was: "a", to: "d" }]
  expect with_b.faults() == [:fork(:previous, "a", ["b", "e"])]

  with_e = found.with_read_only(["e"])
  expect shown(with_e) == ("a e f b c d", "b follows f")
  expect with_e.repairs() == [Repair { item: "b", side: :previous, was: "a", to: "f" }]
}

test "a read-only row with no previous row is first" {
  marked = read(:previous, "a a<b x x<y").with_read_only(["x"])
  expect shown(marked) == ("x y a b", "a follows y")
  expect marked.repairs() == [Repair { item: "a", side: :previous, was: none, to: "y" }]
}

test "marks add up, in any order and with repeats" {
  found = read(:next, "a>c b>c c")
  at_once = found.with_read_only(["a", "c"])
  in_turn = found.with_read_only(["c"]).with_read_only(["a"]).with_read_only(["c"])
  for marked in [at_once, in_turn, at_once.with_read_only([])] {
    expect shown(marked) == ("b a c", "a follows b")
    expect marked.repairs() == [Repair { item: "b", side: :next, was: "c", to: "a" }]
  }
}

test "a ring isn't opened at a read-only row's link" {
  marked = read(:previous, "c<a a<b b<c").with_read_only(["a"])
  expect shown(marked) == ("b c a", "b is first")
  expect marked.repairs() == [Repair { item: "b", side: :previous, was: "a", to: none }]
}

test "a survey keeps its marks and its corrections, whichever came first" {
  found = read(:both, "a>x a<b>c b<c a<x>b")
  marked = found.with_read_only(["b"])
  expect shown(marked) == ("a b c x", "x follows c")
  expect marked.repairs().map(repair => repair.item) == ["a", "c", "x", "x"]

  given = say("x is first")
  for both in [marked.corrected(given), found.corrected(given).with_read_only(["b"])] {
    expect shown(both) == ("x a b c", "a follows x")
    expect both.repairs().map(repair => repair.item) == ["x", "x", "a", "a"]
  }
}

test "every row of an intact chain can be read-only" {
  marked = read(:both, "a>b a<b>c b<c>d c<d>e d<e").with_read_only(["a", "b", "c", "d", "e"])
  expect shown(marked) == ("a b c d e", "") and marked.faults() == [] and marked.repairs() == []
}

test "a link that the survey doesn't read doesn't count" {
  expect shown(read(:previous, "a>q a<b b<c").with_read_only(["a", "b"])) == ("a b c", "")
  expect shown(read(:next, "a>b b>c q<c").with_read_only(["b", "c"])) == ("a b c", "")
}

test "a list is refused at its first missing identity, even after a row whose link has to change" {
  found = read(:previous, each("a a<b", "a x<b", "a b<b"))
  expect mark_refusal_of(found, ["b", "q", "r"]) == Unmarked { item: "q", reason: :missing }
}

test "duplicates are refused before anything else, even with no marks" {
  found = read(each(Stored.all), "a a<b a<b")
  expect found.with_read_only(["b", "q", "r"]) fails Duplicated { ids: ["b"] }
  expect found.with_read_only([]) fails Duplicated { ids: ["b"] }
}

test "a row with a broken link can't be read-only, even if it's joined across the gap" {
  item: Text = each("b", "c")
  expect mark_refusal_of(read(:both, "a>b a<b>q q<c"), ["a", item])
    == Unmarked { item, reason: :broken_link("q") }
}

test "a list is refused at the first row whose link no order fits" {
  (stored, text, link) = each(
    (Stored.previous, "c c<a c<b", "b follows c"),
    (Stored.previous, "a b q<c", "b is first"),
    (Stored.previous, "a b<b c", "b follows b"),
    (Stored.next, "a>b b>a c", "a follows b"),
    (Stored.both, "a>b c<b c", "b follows c"),
    (Stored.both, "a>b a<b c", "b is last"),
    (Stored.both, "a>c d<b>c b<c d", "c follows b"),
  )

  expect mark_refusal_of(read(stored, text), ["a", "b", "c"])
    == Unmarked { item: "b", reason: :cannot_be_met(say(link)[0]) }
}

test "of a mark and a correction that clash, the later one is refused" {
  found = read(:previous, "a a<b b<c")
  expect refusal_of(found.with_read_only(["b"]), say("c follows a"))
    == Refused { correction: :follows("c", "a"), reason: :cannot_be_met }
  expect mark_refusal_of(found.corrected(say("c follows a")), ["b"])
    == Unmarked { item: "b", reason: :cannot_be_met(:follows("b", "a")) }
}

test "a read-only row's link outranks a move that was cut short" {
  marked = read(:both, "p>q p<q>a q<a>b d<b>e b<c>d c<d>b b<e").with_read_only(["a"])
  expect shown(marked) == ("p q a b e c d", "c follows e")
  expect marked.repairs() == [
    Repair { item: "b", side: :previous, was: "d", to: "a" },
    Repair { item: "e", side: :next, was: none, to: "c" },
    Repair { item: "c", side: :previous, was: "b", to: "e" },
    Repair { item: "d", side: :next, was: "b", to: none },
  ]
}

test "if both of a row's links are broken, its mark is refused for the previous one" {
  expect mark_refusal_of(read(:both, "x<a>y"), ["a"])
    == Unmarked { item: "a", reason: :broken_link("x") }
}

test "repeating a correction, and marking the same link, still leaves a clash to be refused" {
  marked =
    read(:previous, "a a<b a<c").corrected(say("b follows a, b follows a")).with_read_only(["b"])
  expect refusal_of(marked, say("b follows a, c follows a"))
    == Refused { correction: :follows("c", "a"), reason: :cannot_be_met }
}
