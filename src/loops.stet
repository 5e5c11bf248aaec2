// Finds the loops in one side's links. Each node has at most one target, so the trail from a node
// either comes to an end or runs into a loop.
part proofs/loops

import ./links { Entry, Links, Node, Side, are_in_range, are_targets, node_of, stored_link }
import ./proofs/counting { fits_in_a_list }

// Returns each loop in the order of its links, starting from its lowest node. The loops are in the
// order of those nodes.
pub fn find_all(targets: [Node?]) -> List<List<Node>> {
  proved require are_in_range(targets)
  claim every ring in result { is_ring(targets, ring) }
  claim every ring: List<Node> {
    if is_ring(targets, ring) { result.has(ring) }
  }

  var found = List<List<Node>>(), reached_from = List<Node?>.filled(targets.size, none)
  for start in 0..targets.size {
    invariant every node in 0..start { reached_from[node] is not none }
    invariant every ring: List<Node> {
      if is_ring(targets, ring) {
        found.has(ring) or every node in ring { reached_from[node] is none }
      }
    }

    spec before = reached_from
    var trail = List<Node>(), ahead: Node? = start
    while ahead is some(node) and reached_from[node] is none {
      decreases reached_from.count(origin => origin is none)
      invariant is_trail(targets, trail)
      invariant ahead == if trail.last() is some(last) { targets[last] } else { start }
      invariant trail.is_empty() or trail[0] == start
      invariant every other, origin in reached_from {
        (origin is none) == (before[other] is none and not trail.has(other))
      }

      reached_from[node] = start
      trail.push(node)
      ahead = targets[node]
    }

    prove every ring: List<Node> {
      if is_ring(targets, ring) and trail.any(node => ring.has(node)) {
        ahead is some(node) and ring.has(node)
      }
    } by {
      if trail.find_where(node => ring.has(node)) is some(at) {
        stays_in_loop(targets, ring, trail, at)
      }
    }

    // A trail that runs into an earlier one has no new loop.
    if ahead is some(node) and trail.find(node) is some(at) {
      new_ring = from_lowest(trail[at..])
      proof turning_makes_a_loop(targets, trail[at..], new_ring)
      prove every ring: List<Node> {
        if is_ring(targets, ring) and ring.has(node) { ring == new_ring }
      } by {
        loops_never_cross(targets, ring, new_ring, node)
      }

      found.push(new_ring)
    }
  }

  found.sort_by_int(ring => ring[0])
  found
}

fn from_lowest(ring: [Node]) -> List<Node> {
  proved require ring.size > 0
  claim is_turned_to_lowest(ring, result)

  at = ring.find_min_by(node => node) else panic("a loop has at least one node")
  ring[at..] + ring[..at]
}

// Whether a node is in a loop of one side's links with at least one other.
pub fn pass_through<Id: Key + Copy + Owned>(links: Links<Id>, side: Side, node: Node) -> Bool {
  proved require node < links.entries.size, links.entries.all_distinct(entry => entry.id)
  claim result == is_in_loop(links.entries, side, links.entries[node].id)

  targets = links.targets(side)

  // This only saves time.
  if targets[node] is none { return false }

  rings = find_all(targets)
  proof rings_are_the_loops(links.entries, side, targets, rings)
  rings.any(ring => ring.size > 1 and ring.has(node))
}
