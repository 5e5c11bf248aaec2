// Two items are *joined* if a link of either names the other, or if only a removed item was between
// them.
part proofs/joins

import ./gaps
import ./links { Entry, Links, Node, Pair, all_pairs }

pub fn find_all<Id: Key + Copy + Owned>(links: Links<Id>) -> Set<Pair> {
  proved require links.entries.all_distinct(entry => entry.id)
  claim every pair: Pair {
    result.has(pair) == is_joined(links.entries, pair.earlier, pair.later)
  }

  linked = all_pairs(links.targets(:previous), links.targets(:next))
  Set.of(linked + gaps.removals(links))
}
