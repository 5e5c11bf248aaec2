// A *stray* link closes a loop that runs through a gap, where an item was removed or inserts raced.
// Using it would open the loop in that gap, and rotate the list. So stray links are cleared before
// any chain is made.
import ./chains { follows_links, is_linked }
import ./gaps { is_across }
import ./guesses { is_joined }
import ./links { Entry, Links, Node, Pair, Side, are_in_range }
import ./trails { Trails }

// Whether two items both say that they're directly between these two.
spec fn is_raced<Id: Key + Copy>(entries: [Entry<Id>], gap: Pair) -> Bool {
  gap.earlier < entries.size and gap.later < entries.size and any one, entry in entries {
    entry.previous == entries[gap.earlier].id
      and entry.next == entries[gap.later].id
      and any other, rival in entries {
        one != other and rival.previous == entry.previous and rival.next == entry.next
      }
  }
}

// Whether an item was removed between these two, or inserts raced after one or before the other.
pub spec fn is_at_gap<Id: Key + Copy>(entries: [Entry<Id>], pair: Pair) -> Bool {
  is_across(entries, pair) or any gap: Pair {
    is_raced(entries, gap) and (gap.earlier == pair.earlier or gap.later == pair.later)
  }
}

// Whether each pair is joined and leads on to the next, and the last leads on to the first.
spec fn is_loop<Id: Key + Copy>(entries: [Entry<Id>], ring: [Pair]) -> Bool {
  every at, pair in ring {
    is_joined(entries, pair.earlier, pair.later)
      and pair.later == ring[if at + 1 < ring.size { at + 1 } else { 0 }].earlier
  }
}

pub spec fn closes_loop_through_gap<Id: Key + Copy>(entries: [Entry<Id>], pair: Pair) -> Bool {
  any ring: List<Pair> {
    is_loop(entries, ring) and ring.has(pair) and any other in ring { is_at_gap(entries, other) }
  }
}

// Returns the pairs that stray links join.
pub fn find<Id: Key + Copy + Owned>(links: Links<Id>) -> List<Pair> {
  claim every pair in result {
    links.sides.size != 1 and closes_loop_through_gap(links.entries, pair)
  }

  if links.sides.size == 1 { return [] }

  // These only save time. A stray link needs a race, or else a removed item and a disagreement.
  raced = raced_gaps(links)
  if raced.is_empty() and not links.has_disagreement() { return [] }
  across = gaps.pairs_across(links)
  if raced.is_empty() and across.is_empty() { return [] }

  backward = trails_across(links, :previous, across)
  forward = trails_across(links, :next, across)
  rings = backward.rings.map(nodes => pairs_around(nodes.reversed()))
    + forward.rings.map(nodes => pairs_around(nodes))
  rings.filter_map(ring => {
    outside_gaps =
      ring.filter(pair => not is_bridge(links, pair) and not is_in_race(links, raced, pair))
    if outside_gaps.size == ring.size { return none }

    match outside_gaps.filter(pair => not name_each_other(links, pair)) {
      [pair] if not is_outranked(links, pair) => pair

      // The links can't settle where this ring starts, but it isn't among the inserts.
      [] if ring.any(pair => is_in_race(links, raced, pair)) => outside_gaps.max_by(
        pair => (max(backward.sizes[pair.earlier], forward.sizes[pair.later]), -pair.later)
      )
      else => none
    }
  })
}

fn name_each_other<Id: Key + Copy + Owned>(links: Links<Id>, pair: Pair) -> Bool {
  links.targets(:next)[pair.earlier] == pair.later and links.is_named_back(pair.earlier, :next)
}

// Whether a link that isn't named back would lose to one that is.
fn is_outranked<Id: Key + Copy + Owned>(links: Links<Id>, pair: Pair) -> Bool {
  links.is_named_back(pair.earlier, :next) or links.is_named_back(pair.later, :previous)
}

// One side's links, carried on across removed items.
fn trails_across<Id: Key + Copy + Owned>(links: Links<Id>, side: Side, across: [Pair]) -> Trails {
  var targets = copy links.targets(side)
  for pair in across {
    match side {
      :previous => targets[pair.later] = pair.earlier
      :next => targets[pair.earlier] = pair.later
    }
  }

  Trails.new(targets, side)
}

fn pairs_around(ring: [Node]) -> List<Pair> {
  List.filled_by(ring.size, at => Pair { earlier: ring[at], later: ring.get(at + 1) else ring[0] })
}

// Whether a pair of a loop is joined across a removed item.
fn is_bridge<Id: Key + Copy + Owned>(links: Links<Id>, pair: Pair) -> Bool {
  links.targets(:next)[pair.earlier] is none and links.targets(:previous)[pair.later] is none
}

// Whether a pair is the two sides of a raced gap, or one side and an insert.
fn is_in_race<Id: Key + Copy + Owned>(links: Links<Id>, raced: Set<Pair>, pair: Pair) -> Bool {
  raced.has(pair)
    or (gap_of(links, pair.earlier) is some(gap) and gap.later == pair.later and raced.has(gap))
    or (gap_of(links, pair.later) is some(gap) and gap.earlier == pair.earlier and raced.has(gap))
}

// The gaps that several items say they're in, and whose two sides each name one of those or the
// other side.
fn raced_gaps<Id: Key + Copy + Owned>(links: Links<Id>) -> Set<Pair> {
  claim every gap in result { is_raced(links.entries, gap) }

  var raced = Set<Pair>(), first_in = Map<Pair, Node>()
  for node in 0..links.entries.size {
    // This skips most nodes, and at most one of each gap.
    if links.is_named_back(node, :previous) { continue }

    gap = gap_of(links, node) else continue
    start = links.targets(:next)[gap.earlier] else continue
    end = links.targets(:previous)[gap.later] else continue
    if start != gap.later and gap_of(links, start) != gap { continue }
    if end != gap.earlier and gap_of(links, end) != gap { continue }

    rival: Node = if start == gap.later { first_in.get_or_insert(gap, node) } else { start }
    if rival != node { raced.add(gap) }
  }

  raced
}

// The two other nodes that a node says it's between.
fn gap_of<Id: Key + Copy + Owned>(links: Links<Id>, node: Node) -> Pair? {
  earlier = try links.targets(:previous)[node]
  later = try links.targets(:next)[node]
  if earlier == later or earlier == node or later == node { none } else { Pair { earlier, later } }
}
