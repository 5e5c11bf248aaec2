// Definitions and lemmas for the proofs about corrected orders.
part of reorder

spec fn located<Id: Key + Copy>(
  correction: Correction<Id>,
  entries: [Entry<Id>],
) -> Correction<Node>? {
  require fits_in_a_list(entries.size)

  match correction {
    :first(item) => :first(try node_of(entries, item))
    :last(item) => :last(try node_of(entries, item))
    :follows(item, previous) => :follows(try node_of(entries, item), try node_of(entries, previous))
  }
}

proof fn locating_keeps_meaning<Id: Key + Copy>(
  order: [Node],
  correction: Correction<Id>,
  entries: [Entry<Id>],
) {
  require fits_in_a_list(entries.size),
    entries.all_distinct(entry => entry.id),
    is_order(order, entries.size)
  claim meets(order.map(node => entries[node].id), correction)
    == (located(correction, entries) is some(found) and meets(order, found))
}

// Whether `runs` allows just those of `start`'s orders that keep the latest pairs from `from` on.
spec fn keeps_latest_pairs(
  runs: Runs,
  start: Runs,
  uncorrected: [Node],
  joined_at: [Bool],
  from: Int,
) -> Bool {
  every order: List<Node> {
    if runs.allows(order) {
      start.allows(order) and every other: List<Node> {
        if start.allows(other) {
          not keeps_later_pair(other, order, uncorrected, joined_at, from)
            and if keep_same_pairs(other, order, uncorrected, joined_at, from) {
              runs.allows(other)
            }
        }
      }
    }
  }
}

proof fn trying_a_pair(
  after: Runs,
  before: Runs,
  start: Runs,
  uncorrected: [Node],
  joined_at: [Bool],
  at: Int,
) {
  require 0 < at < uncorrected.size,
    keeps_latest_pairs(before, start, uncorrected, joined_at, at + 1)
  require (every order: List<Node> {
    after.allows(order) == (before.allows(order) and keeps_pair(order, uncorrected, joined_at, at))
  })
    or (identical(after, before) and every order: List<Node> {
      not (before.allows(order) and keeps_pair(order, uncorrected, joined_at, at))
    })

  claim keeps_latest_pairs(after, start, uncorrected, joined_at, at)
}
