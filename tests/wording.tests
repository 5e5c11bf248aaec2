import ./rows { read }

test "each kind of fault reads as a sentence" {
  expect read(:previous, "a a<b a<b x<c d<d e").faults().map(fault => "{fault}") == [
    "2 items have the identity b",
    "c's previous item is x, which is missing",
    "several items have a as their previous item: b, b",
    "the previous links make a loop: d",
    "several items have no previous item: a, e",
  ]

  expect "{read(:both, "a a<b").faults()[0]}" == "b's previous item is a, but a's next item is none"
}

test "a repair says what to change, and a refusal says why" {
  expect "{read(:next, "a>x").repairs()[0]}" == "change a's next item from x to none"

  var reason = ""
  _ = read(:next, "a a").repairs() catch e { reason = "{e}" }
  expect reason == "can't repair links while identities are duplicated: a"
}
