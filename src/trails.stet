// The shapes that one side's links make. Each node has at most one target, so the trail from a node
// either comes to an end or runs into a loop.
import ./links { Node }

// Returns each loop in the order of its links, starting from its lowest node. The loops are in the
// order of those nodes.
pub fn loops(targets: [Node?]) -> List<List<Node>> {
  var found = List<List<Node>>(), reached_from = List<Node?>.filled(targets.size, none)
  for start in 0..targets.size {
    var trail = List<Node>(), ahead: Node? = start
    while ahead is some(node) and reached_from[node] is none {
      decreases reached_from.count(origin => origin is none)

      reached_from[node] = start
      trail.push(node)
      ahead = targets[node]
    }

    // A trail that runs into an earlier one has no new loop.
    if ahead is some(node) and trail.find(node) is some(at) { found.push(from_lowest(trail[at..])) }
  }

  found.sort_by_int(ring => ring[0])
  found
}

fn from_lowest(ring: [Node]) -> List<Node> {
  at = ring.find_min_by(node => node) else panic("a loop has at least one node")
  ring[at..] + ring[..at]
}
