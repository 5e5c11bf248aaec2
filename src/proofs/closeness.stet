// Ranks orders by how close they are to the uncorrected one. A corrected order is the closest that
// meets its corrections, which is why it doesn't depend on how they're listed, or on any that it
// already meets.
import ../corrections { Correction, meets, meets_all }
import ../joins { is_joined }
import ../links { Entry, Node }
import ./counting { is_order, place_in }

// Whether the uncorrected order's node at `at` is joined after the one before it, and still
// follows that one in `order`.
pub spec fn keeps_pair(order: [Node], uncorrected: [Node], joined_at: [Bool], at: Int) -> Bool {
  0 < at < uncorrected.size
    and joined_at.get(at) == true
    and meets(order, :follows(uncorrected[at], uncorrected[at - 1]))
}

// For each node of an order, whether it's joined after the one before it.
pub spec fn joins_in<Id: Key + Copy>(order: [Node], entries: [Entry<Id>]) -> [Bool] {
  range_list(0, order.size)
    .map(at => 0 < at < order.size and is_joined(entries, order[at - 1], order[at]))
}

pub spec fn keep_same_pairs(
  a: [Node],
  b: [Node],
  uncorrected: [Node],
  joined_at: [Bool],
  from: Int,
) -> Bool {
  every at in from..uncorrected.size {
    keeps_pair(a, uncorrected, joined_at, at) == keeps_pair(b, uncorrected, joined_at, at)
  }
}

// Whether the last pair that only one of two orders keeps is kept by `a`, and is at `from` or
// later.
pub spec fn keeps_later_pair(
  a: [Node],
  b: [Node],
  uncorrected: [Node],
  joined_at: [Bool],
  from: Int,
) -> Bool {
  any at in from..uncorrected.size {
    keeps_pair(a, uncorrected, joined_at, at)
      and not keeps_pair(b, uncorrected, joined_at, at)
      and keep_same_pairs(a, b, uncorrected, joined_at, at + 1)
  }
}

// Whether, where two orders first differ, `a` has the node that's earlier in the uncorrected order.
pub spec fn has_earlier_node(a: [Node], b: [Node], uncorrected: [Node]) -> Bool {
  a.size == b.size and any at in 0..a.size {
    a[..at] == b[..at] and place_in(uncorrected, a[at]) < place_in(uncorrected, b[at])
  }
}

pub spec fn is_closer(a: [Node], b: [Node], uncorrected: [Node], joined_at: [Bool]) -> Bool {
  keeps_later_pair(a, b, uncorrected, joined_at, 1)
    or (keep_same_pairs(a, b, uncorrected, joined_at, 1) and has_earlier_node(a, b, uncorrected))
}

// Whether an order meets the corrections, and no closer one does.
pub spec fn is_closest<Id: Key + Copy>(
  order: [Node],
  corrections: [Correction<Id>],
  entries: [Entry<Id>],
  uncorrected: [Node],
) -> Bool {
  opaque

  meets_all(order, corrections, entries) and every other: List<Node> {
    if meets_all(other, corrections, entries) {
      not is_closer(other, order, uncorrected, joins_in(uncorrected, entries))
    }
  }
}

proof fn pairs_are_ranked(a: [Node], b: [Node], uncorrected: [Node], joined_at: [Bool], from: Int) {
  decreases max(uncorrected.size - from, 0)
  claim keep_same_pairs(a, b, uncorrected, joined_at, from)
    or keeps_later_pair(a, b, uncorrected, joined_at, from)
    or keeps_later_pair(b, a, uncorrected, joined_at, from)

  if from < uncorrected.size { pairs_are_ranked(a, b, uncorrected, joined_at, from + 1) }
}

proof fn nodes_are_ranked(a: [Node], b: [Node], uncorrected: [Node], count: Int) {
  require is_order(a, uncorrected.size), is_order(b, uncorrected.size)
  require is_order(uncorrected, uncorrected.size), 0 <= count <= uncorrected.size
  claim a[..count] == b[..count]
    or has_earlier_node(a, b, uncorrected)
    or has_earlier_node(b, a, uncorrected)

  if count > 0 { nodes_are_ranked(a, b, uncorrected, count - 1) }
}

// Two lists of corrections give the same order, if each one's order meets the other list.
pub proof fn closest_orders_agree<Id: Key + Copy>(
  a: [Node],
  a_corrections: [Correction<Id>],
  b: [Node],
  b_corrections: [Correction<Id>],
  entries: [Entry<Id>],
  uncorrected: [Node],
) {
  require is_order(uncorrected, entries.size)
  require is_closest(a, a_corrections, entries, uncorrected), meets_all(a, b_corrections, entries)
  require is_closest(b, b_corrections, entries, uncorrected), meets_all(b, a_corrections, entries)
  claim a == b

  joined_at = joins_in(uncorrected, entries)
  pairs_are_ranked(a, b, uncorrected, joined_at, 1)
  nodes_are_ranked(a, b, uncorrected, uncorrected.size)
}

pub proof fn uncorrected_is_closest<Id: Key + Copy>(uncorrected: [Node], entries: [Entry<Id>]) {
  require is_order(uncorrected, entries.size)
  claim is_closest(uncorrected, [], entries, uncorrected)
}

pub proof fn relisting_stays_closest<Id: Key + Copy>(
  order: [Node],
  corrections: [Correction<Id>],
  relisted: [Correction<Id>],
  entries: [Entry<Id>],
  uncorrected: [Node],
) {
  require is_closest(order, corrections, entries, uncorrected)
  require every correction: Correction<Id> {
    relisted.has(correction) == corrections.has(correction)
  }

  claim is_closest(order, relisted, entries, uncorrected)
}
