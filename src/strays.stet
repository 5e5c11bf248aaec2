// A *stray* link closes a loop that runs through a gap, where an item was removed or inserts raced.
// Using it would open the loop in that gap, and rotate the list. So stray links are cleared before
// any chain is made.
part proofs/strays

import ./assembly { follows_links }
import ./gaps { is_at_gap, is_raced, is_removal }
import ./joins { is_joined }
import ./links { Entry, Links, Node, Pair, Side, is_linked }
import ./proofs/counting { fits_in_a_list }
import ./trails { Trails }

// What the pairs of neighbors around a loop are like. Each is in a gap, or is two items that name
// each other, or has a link from one side alone.
data SortedPairs {
  has_removal: Bool = false,
  has_race: Bool = false,
  agreed: List<Pair> = [],
  one_sided: List<Pair> = [],
}

// Returns the pairs that stray links join.
pub fn find<Id: Key + Copy + Owned>(links: Links<Id>) -> List<Pair> {
  claim every pair in result { closes_loop_through_gap(links.entries, pair) }

  // These returns only save time. A gap needs links from both sides, and a stray link needs a race,
  // or else a removed item and a disagreement.
  if links.sides.size == 1 { return [] }
  races = gaps.races(links)
  if races.is_empty() and not links.has_disagreement() { return [] }
  removals = gaps.removals(links)
  if races.is_empty() and removals.is_empty() { return [] }

  backward = trails_across(links, :previous, removals)
  forward = trails_across(links, :next, removals)
  cycles = backward.rings.map(nodes => pairs_around(nodes.reversed()))
    + forward.rings.map(nodes => pairs_around(nodes))

  prove every nodes in forward.rings { goes_around(links.entries, nodes) }
  prove every cycle in cycles { is_cycle_of_joins(links.entries, cycle) }
  var found = List<Pair>()
  for cycle in cycles {
    invariant every pair in found { closes_loop_through_gap(links.entries, pair) }

    sorted = sort_pairs(cycle, links, races)
    stray = sorted.bad_link(links) else sorted.opening(backward, forward) else continue
    prove cycle.has(stray) and has_gap(links.entries, cycle)
    found.push(stray)
  }

  found
}

fn sort_pairs<Id: Key + Copy + Owned>(
  cycle: [Pair],
  links: Links<Id>,
  races: Set<Pair>,
) -> SortedPairs {
  proved require every pair in cycle { is_joined(links.entries, pair.earlier, pair.later) }
  proved require every gap in races { is_raced(links.entries, gap) }
  claim result.are_from(cycle)
  claim if result.has_removal or result.has_race { has_gap(links.entries, cycle) }

  var sorted = SortedPairs {}
  for pair in cycle {
    // Keep both of these, since a user's release has to prove this again for its own type of Id.
    invariant if sorted.has_removal or sorted.has_race { has_gap(links.entries, cycle) }

    // The two lists hold the loop's pairs that are outside its gaps.
    invariant sorted.are_from(cycle)

    ahead = links.targets(:next)[pair.earlier]
    behind = links.targets(:previous)[pair.later]
    if ahead is none and behind is none {
      sorted.has_removal = true
    } else if gaps.is_in_race(links, races, pair) {
      sorted.has_race = true
    } else if ahead == pair.later and behind == pair.earlier {
      sorted.agreed.push(pair)
    } else {
      sorted.one_sided.push(pair)
    }
  }

  sorted
}

// If a loop passes a gap, and just one of its other links isn't named back, that's the bad write.
fn SortedPairs.bad_link<Id: Key + Copy + Owned>(self, links: Links<Id>) -> Pair? {
  claim if result is some(pair) { @one_sided.has(pair) and (@has_removal or @has_race) }

  if not @has_removal and not @has_race { return none }
  [pair] = @one_sided else return none

  // A link that would lose to one that's named back does no harm where it is.
  is_outranked =
    links.is_named_back(pair.earlier, :next) or links.is_named_back(pair.later, :previous)
  if is_outranked { none } else { pair }
}

// If all of a loop's links outside its gaps are named back, they can't settle where the list
// starts. But it doesn't start among racing inserts, so this picks another place to open the loop.
fn SortedPairs.opening(self, backward: Trails, forward: Trails) -> Pair? {
  claim if result is some(pair) { @agreed.has(pair) and @has_race }

  if not @has_race or not @one_sided.is_empty() { return none }

  // As with any loop, the best place is where the largest branch could carry on from either new
  // end. Of equally good places, it's the one whose new first item is first by the fallback.
  @agreed.max_by(pair => {
    branch_size = max(backward.sizes[pair.earlier], forward.sizes[pair.later])
    earliness = -pair.later
    (branch_size, earliness)
  })
}

// One side's links, carried on across removed items.
fn trails_across<Id: Key + Copy + Owned>(links: Links<Id>, side: Side, removals: [Pair]) -> Trails {
  proved require every pair in removals { is_removal(links.entries, pair) }
  claim are_joins(result.targets, links.entries, side)

  var targets = copy links.targets(side)
  for pair in removals {
    invariant are_joins(targets, links.entries, side)

    match side {
      :previous => targets[pair.later] = pair.earlier
      :next => targets[pair.earlier] = pair.later
    }
  }

  Trails.new(targets, side)
}

// A ring as a *cycle*, which lists each pair of neighbors around it.
fn pairs_around(ring: [Node]) -> List<Pair> {
  List.filled_by(ring.size, at => Pair { earlier: ring[at], later: ring.get(at + 1) else ring[0] })
}
