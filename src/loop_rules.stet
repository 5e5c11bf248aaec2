// Definitions and lemmas for the proofs that every loop is found, and that a count of branch sizes
// can finish once the loops are opened. None of this is compiled.
import ./links { Node }

// Whether each node's link leads to the one after it, and no node comes twice.
pub spec fn is_trail(targets: [Node?], nodes: [Node]) -> Bool {
  (every node in nodes { node < targets.size })
    and (every at in 1..nodes.size { targets[nodes[at - 1]] == nodes[at] })
    and nodes.all_distinct(node => node)
}

// Whether a trail leads back to its first node, and that's its lowest.
pub spec fn is_loop(targets: [Node?], ring: [Node]) -> Bool {
  ring.size > 0
    and is_trail(targets, ring)
    and targets[ring[ring.size - 1]] == ring[0]
    and every node in ring { ring[0] <= node }
}

// A trail that touches a loop never leaves it.
pub proof fn stays_in_loop(targets: [Node?], ring: [Node], trail: [Node], at: Int) {
  require is_loop(targets, ring),
    is_trail(targets, trail),
    0 <= at < trail.size,
    ring.has(trail[at])
  claim targets[trail[trail.size - 1]] is some(ahead) and ring.has(ahead)
  decreases trail.size - at

  if at + 1 < trail.size { stays_in_loop(targets, ring, trail, at + 1) }
}

pub proof fn loops_never_cross(targets: [Node?], a: [Node], b: [Node], shared: Node) {
  require is_loop(targets, a), is_loop(targets, b), a.has(shared), b.has(shared)
  claim a == b

  if a.find(shared) is some(at) { stays_in_loop(targets, b, a, at) }
  if b.find(shared) is some(at) { stays_in_loop(targets, a, b, at) }
  prove a[0] == b[0]
  size = min(a.size, b.size)
  trails_agree(targets, a, b, size)
}

proof fn trails_agree(targets: [Node?], a: [Node], b: [Node], size: Int) {
  require is_trail(targets, a), is_trail(targets, b), 1 <= size <= min(a.size, b.size), a[0] == b[0]
  claim every at in 0..size { a[at] == b[at] }

  if size > 1 { trails_agree(targets, a, b, size - 1) }
}

pub spec fn is_turned_to_lowest(ring: [Node], turned: [Node]) -> Bool {
  any at, lowest in ring {
    turned == ring[at..] + ring[..at] and every node in ring { lowest <= node }
  }
}

pub proof fn turning_makes_a_loop(targets: [Node?], ring: [Node], turned: [Node]) {
  require ring.size > 0, is_trail(targets, ring), targets[ring[ring.size - 1]] == ring[0]
  require is_turned_to_lowest(ring, turned)
  claim is_loop(targets, turned) and turned.has(ring[0])
}

pub spec fn has_no_loop(targets: [Node?]) -> Bool {
  every ring: List<Node> { not is_loop(targets, ring) }
}

// Whether `fewer` is `targets` with some of its links emptied.
pub spec fn is_part_of(fewer: [Node?], targets: [Node?]) -> Bool {
  fewer.size == targets.size
    and every node, target in fewer { target is none or target == targets[node] }
}

// Without a loop, going backward from any link comes to a node that has a link but no follower.
pub proof fn some_link_comes_first(targets: [Node?], left: [Node?], trail: [Node]) {
  require targets.size <= Size.max_items(), has_no_loop(targets), is_part_of(left, targets)
  require trail.size > 0, is_trail(targets, trail), left[trail[0]] is not none
  claim any node, target in left {
    target is not none and every other in left { other != node }
  }

  decreases targets.size - trail.size

  pigeonhole_in_range(trail, node => node, 0, targets.size)
  if left.find_where(target => target == trail[0]) is some(follower) {
    if trail.find_where(node => node == follower) is some(at) {
      ring = trail[..at + 1]
      lowest = ring.find_min_by(node => node) else 0
      turning_makes_a_loop(targets, ring, ring[lowest..] + ring[..lowest])
    } else {
      some_link_comes_first(targets, left, [Node(follower)] + trail)
    }
  }
}
