import relink { DuplicateIds, Repair }
import ../helpers/rows { Stored, read, spell }

test "a fork is repaired by hanging the main line from the side branch" {
  expect read(:previous, "a a<b b<c a<x").repairs()
    == [Repair { item: "b", side: :previous, was: "a", to: "x" }]
  expect read(:next, "a>b b>c c x>c").repairs()
    == [Repair { item: "b", side: :next, was: "c", to: "x" }]
}

test "a gap is closed from both sides" {
  expect read(:both, "b<c a>b").repairs() == [
    Repair { item: "a", side: :next, was: "b", to: "c" },
    Repair { item: "c", side: :previous, was: "b", to: "a" },
  ]
}

test "duplicates are all ordered, but nothing is repaired" {
  found = read(each(Stored.all), "a>b a<b>c a<b>c b<c d d")
  expect spell(found.order().sorted_by(row => row.age)) == "a b b c d d"
  expect found.repairs() fails DuplicateIds { ids: ["b", "d"] }
}
