// Finds the places in an order that neither the links nor the corrections vouch for.
import ./chains
import ./corrections { Correction }
import ./gaps
import ./links { Links, Node, Pair }

// Two nodes are *joined* if a link of either names the other, or if only a deleted item was between
// them.
pub fn joined_pairs<Id: Key + Copy + Owned>(links: Links<Id>) -> Set<Pair> {
  linked = chains.all_pairs(links.targets(:previous), links.targets(:next))
  Set.of(linked + gaps.pairs_across(links))
}

// Returns each guess as the correction that would confirm it.
pub fn find_all<Id: Key + Copy + Owned>(
  links: Links<Id>,
  order: [Node],
  corrections: [Correction<Id>],
) -> List<Correction<Id>> {
  joined = joined_pairs(links)
  given = Set.of(corrections)
  ids = links.ids(order)
  var guesses = List<Correction<Id>>()

  // A ring could have been opened anywhere.
  is_ring = order.size > 1 and joined.has(Pair { earlier: order[order.size - 1], later: order[0] })
  if is_ring and not corrections.any(correction => correction is :first(_) | :last(_)) {
    guesses.push(:first(ids[0]))
  }

  for at in 1..order.size {
    if joined.has(Pair { earlier: order[at - 1], later: order[at] }) { continue }
    guess = Correction<Id>.follows(ids[at], ids[at - 1])
    if not given.has(guess) { guesses.push(guess) }
  }

  guesses
}
