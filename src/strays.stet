// A *stray* link closes a loop that runs through a gap, where an item was removed or inserts raced.
// Using it would open the loop in that gap, and rotate the list. So stray links are cleared before
// any chain is made.
part proofs/strays

import ./chains { follows_links, is_linked }
import ./gaps { is_across }
import ./guesses { is_joined }
import ./links { Entry, Links, Node, Pair, Side }
import ./trails { Trails }

// Returns the pairs that stray links join.
pub fn find<Id: Key + Copy + Owned>(links: Links<Id>) -> List<Pair> {
  claim every pair in result { closes_loop_through_gap(links.entries, pair) }

  // These returns only save time. A gap needs links from both sides, and a stray link needs a race,
  // or else a removed item and a disagreement.
  if links.sides.size == 1 { return [] }
  raced = raced_gaps(links)
  if raced.is_empty() and not links.has_disagreement() { return [] }
  across = gaps.pairs_across(links)
  if raced.is_empty() and across.is_empty() { return [] }

  backward = trails_across(links, :previous, across)
  forward = trails_across(links, :next, across)
  rings = backward.rings.map(nodes => pairs_around(nodes.reversed()))
    + forward.rings.map(nodes => pairs_around(nodes))

  prove every nodes in forward.rings { goes_around(links.entries, nodes) }
  prove every ring in rings { is_loop(links.entries, ring) }
  rings.filter_map(ring => stray_in(ring, links, raced, backward, forward))
}

fn stray_in<Id: Key + Copy + Owned>(
  ring: [Pair],
  links: Links<Id>,
  raced: Set<Pair>,
  backward: Trails,
  forward: Trails,
) -> Pair? {
  proved require every pair in ring { is_joined(links.entries, pair.earlier, pair.later) }
  proved require every gap in raced { is_raced(links.entries, gap) }
  proved require backward.sizes.size == links.entries.size, forward.sizes.size == links.entries.size
  claim if result is some(pair) {
    ring.has(pair) and any other in ring { is_at_gap(links.entries, other) }
  }

  var has_removal = false, has_race = false, agreed = List<Pair>(), one_sided = List<Pair>()
  for pair in ring {
    // Keep both of these, since a user's release has to prove this again for its own type of Id.
    invariant if has_removal or has_race {
      any other in ring { is_at_gap(links.entries, other) }
    }

    // The two lists hold the ring's pairs that are outside its gaps.
    invariant (every other in agreed { ring.has(other) })
      and every other in one_sided { ring.has(other) }

    ahead = links.targets(:next)[pair.earlier]
    behind = links.targets(:previous)[pair.later]
    if ahead is none and behind is none {
      has_removal = true
    } else if is_in_race(links, raced, pair) {
      has_race = true
    } else if ahead == pair.later and behind == pair.earlier {
      agreed.push(pair)
    } else {
      one_sided.push(pair)
    }
  }

  match one_sided {
    [pair] if (has_removal or has_race) and not is_outranked(links, pair) => pair

    // The links can't settle where this ring starts, but it isn't among the inserts.
    [] if has_race => agreed.max_by(
      pair => (max(backward.sizes[pair.earlier], forward.sizes[pair.later]), -pair.later)
    )
    else => none
  }
}

// Whether a link that isn't named back would lose to one that is.
fn is_outranked<Id: Key + Copy + Owned>(links: Links<Id>, pair: Pair) -> Bool {
  proved require pair.earlier < links.entries.size, pair.later < links.entries.size

  links.is_named_back(pair.earlier, :next) or links.is_named_back(pair.later, :previous)
}

// One side's links, carried on across removed items.
fn trails_across<Id: Key + Copy + Owned>(links: Links<Id>, side: Side, across: [Pair]) -> Trails {
  proved require every pair in across { is_across(links.entries, pair) }
  claim are_joins(result.targets, links.entries, side)

  var targets = copy links.targets(side)
  for pair in across {
    invariant are_joins(targets, links.entries, side)

    match side {
      :previous => targets[pair.later] = pair.earlier
      :next => targets[pair.earlier] = pair.later
    }
  }

  Trails.new(targets, side)
}

fn pairs_around(ring: [Node]) -> List<Pair> {
  List.filled_by(ring.size, at => Pair { earlier: ring[at], later: ring.get(at + 1) else ring[0] })
}

// Whether a pair is the two sides of a raced gap, or one side and an insert.
fn is_in_race<Id: Key + Copy + Owned>(links: Links<Id>, raced: Set<Pair>, pair: Pair) -> Bool {
  proved require pair.earlier < links.entries.size, pair.later < links.entries.size
  proved require every gap in raced { is_raced(links.entries, gap) }
  claim if result { is_at_gap(links.entries, pair) }

  raced.has(pair)
    or (gap_of(links, pair.earlier) is some(gap) and gap.later == pair.later and raced.has(gap))
    or (gap_of(links, pair.later) is some(gap) and gap.earlier == pair.earlier and raced.has(gap))
}

// The gaps that several items say they're in, and whose two sides each name one of those or the
// other side.
fn raced_gaps<Id: Key + Copy + Owned>(links: Links<Id>) -> Set<Pair> {
  claim every gap in result { is_raced(links.entries, gap) }

  var raced = Set<Pair>(), first_in = Map<Pair, Node>()
  for node in 0..links.entries.size {
    invariant every gap, first in first_in { is_between(links.entries, first, gap) }

    // This skips most nodes, and at most one of each gap.
    if links.is_named_back(node, :previous) { continue }

    gap = gap_of(links, node) else continue
    start = links.targets(:next)[gap.earlier] else continue
    end = links.targets(:previous)[gap.later] else continue
    if start != gap.later and gap_of(links, start) != gap { continue }
    if end != gap.earlier and gap_of(links, end) != gap { continue }

    rival: Node = if start == gap.later { first_in.get_or_insert(gap, node) } else { start }
    if rival != node { raced.add(gap) }
  }

  raced
}

// The two other nodes that a node says it's between.
fn gap_of<Id: Key + Copy + Owned>(links: Links<Id>, node: Node) -> Pair? {
  proved require node < links.entries.size
  claim if result is some(gap) { is_between(links.entries, node, gap) }

  earlier = try links.targets(:previous)[node]
  later = try links.targets(:next)[node]
  if earlier == later or earlier == node or later == node { none } else { Pair { earlier, later } }
}
