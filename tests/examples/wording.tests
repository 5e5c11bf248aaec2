import ../helpers/rows { read, say }

test "each kind of fault reads as a sentence" {
  expect read(:previous, "a a<b a<b x<c d<d e").faults().map(fault => "{fault}") == [
    "2 items have the identity b",
    "c's previous item is x, which is missing",
    "several items have a as their previous item: b, b",
    "the previous links make a loop: d",
    "several items have no previous item: a, e",
  ]

  expect "{read(:both, "a a<b").faults()[0]}" == "b's previous item is a, but a's next item is none"
}

test "a repair says what to change, and a refusal says why" {
  expect "{read(:next, "a>x").repairs()[0]}" == "change a's next item from x to none"

  var reason = ""
  _ = read(:next, "a a").repairs() catch e { reason = "{e}" }
  expect reason == "can't repair links while identities are duplicated: a"
}

test "each kind of correction reads as a sentence" {
  sentence = each("a is first", "a is last", "b follows a")
  expect "{say(sentence)[0]}" == sentence
}

fn refusal(corrections: Str) -> Text {
  _ = read(:next, "a>b b").corrected(say(corrections)) catch e { return "{e}" }
  "accepted"
}

test "a refused correction is named, along with the reason" {
  expect refusal("b follows q") == "can't accept that b follows q: no item has the identity q"
  expect refusal("a is last, b is last")
    == "can't accept that b is last: no order meets it along with any corrections before it"
}

fn mark_refusal(ids: [Text]) -> Text {
  _ = read(:previous, "a a<b a<c x<d").with_read_only(ids) catch e { return "{e}" }
  "accepted"
}

test "a refused mark is named, along with the reason" {
  expect mark_refusal(["q"]) == "can't make q read-only: no item has that identity"
  expect mark_refusal(["d"])
    == "can't make d read-only: its link to x has to change, as no item has that identity"
  expect mark_refusal(["b", "c"])
    == "can't make c read-only: its link says that c follows a, "
      + "and no order meets that along with any other read-only links and corrections"
}
