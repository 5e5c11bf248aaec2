// A *stray* link closes a loop that runs through a gap, where an item was removed or inserts raced.
// Using it would open the loop in that gap, and rotate the list. So stray links are cleared before
// any chain is made.
part proofs/strays

import ./assembly { follows_links }
import ./gaps { is_at_gap, is_raced, is_removal }
import ./joins { is_joined }
import ./links { Entry, Links, Node, Pair, Side, is_linked }
import ./proofs/counting { fits_in_a_list }
import ./trails { Trails }

// Returns the pairs that stray links join.
pub fn find<Id: Key + Copy + Owned>(links: Links<Id>) -> List<Pair> {
  claim every pair in result { closes_loop_through_gap(links.entries, pair) }

  // These returns only save time. A gap needs links from both sides, and a stray link needs a race,
  // or else a removed item and a disagreement.
  if links.sides.size == 1 { return [] }
  raced = gaps.races(links)
  if raced.is_empty() and not links.has_disagreement() { return [] }
  across = gaps.removals(links)
  if raced.is_empty() and across.is_empty() { return [] }

  backward = trails_across(links, :previous, across)
  forward = trails_across(links, :next, across)
  rings = backward.rings.map(nodes => pairs_around(nodes.reversed()))
    + forward.rings.map(nodes => pairs_around(nodes))

  prove every nodes in forward.rings { goes_around(links.entries, nodes) }
  prove every ring in rings { is_cycle_of_joins(links.entries, ring) }
  rings.filter_map(ring => stray_in(ring, links, raced, backward, forward))
}

fn stray_in<Id: Key + Copy + Owned>(
  ring: [Pair],
  links: Links<Id>,
  raced: Set<Pair>,
  backward: Trails,
  forward: Trails,
) -> Pair? {
  proved require every pair in ring { is_joined(links.entries, pair.earlier, pair.later) }
  proved require every gap in raced { is_raced(links.entries, gap) }
  proved require backward.sizes.size == links.entries.size, forward.sizes.size == links.entries.size
  claim if result is some(pair) {
    ring.has(pair) and any other in ring { is_at_gap(links.entries, other) }
  }

  var has_removal = false, has_race = false, agreed = List<Pair>(), one_sided = List<Pair>()
  for pair in ring {
    // Keep both of these, since a user's release has to prove this again for its own type of Id.
    invariant if has_removal or has_race {
      any other in ring { is_at_gap(links.entries, other) }
    }

    // The two lists hold the ring's pairs that are outside its gaps.
    invariant (every other in agreed { ring.has(other) })
      and every other in one_sided { ring.has(other) }

    ahead = links.targets(:next)[pair.earlier]
    behind = links.targets(:previous)[pair.later]
    if ahead is none and behind is none {
      has_removal = true
    } else if gaps.is_in_race(links, raced, pair) {
      has_race = true
    } else if ahead == pair.later and behind == pair.earlier {
      agreed.push(pair)
    } else {
      one_sided.push(pair)
    }
  }

  match one_sided {
    [pair] if (has_removal or has_race) and not is_outranked(links, pair) => pair

    // The links can't settle where this ring starts, but it isn't among the inserts.
    [] if has_race => agreed.max_by(
      pair => (max(backward.sizes[pair.earlier], forward.sizes[pair.later]), -pair.later)
    )
    else => none
  }
}

// Whether a link that isn't named back would lose to one that is.
fn is_outranked<Id: Key + Copy + Owned>(links: Links<Id>, pair: Pair) -> Bool {
  proved require pair.earlier < links.entries.size, pair.later < links.entries.size

  links.is_named_back(pair.earlier, :next) or links.is_named_back(pair.later, :previous)
}

// One side's links, carried on across removed items.
fn trails_across<Id: Key + Copy + Owned>(links: Links<Id>, side: Side, across: [Pair]) -> Trails {
  proved require every pair in across { is_removal(links.entries, pair) }
  claim are_joins(result.targets, links.entries, side)

  var targets = copy links.targets(side)
  for pair in across {
    invariant are_joins(targets, links.entries, side)

    match side {
      :previous => targets[pair.later] = pair.earlier
      :next => targets[pair.earlier] = pair.later
    }
  }

  Trails.new(targets, side)
}

fn pairs_around(ring: [Node]) -> List<Pair> {
  List.filled_by(ring.size, at => Pair { earlier: ring[at], later: ring.get(at + 1) else ring[0] })
}
