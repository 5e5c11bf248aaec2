// The shapes that one side's links make. Each node has at most one target, so the trail from a node
// either comes to an end or runs into a loop.
import ./counting { are_below }
import ./links { Node, Side, are_in_range }
import ./loop_rules { has_no_loop, is_loop, is_part_of, is_trail }

// Returns each loop in the order of its links, starting from its lowest node. The loops are in the
// order of those nodes.
pub fn loops(targets: [Node?]) -> List<List<Node>> {
  proved require are_in_range(targets)
  claim every ring in result { is_loop(targets, ring) }
  claim every ring: List<Node> {
    if is_loop(targets, ring) { result.has(ring) }
  }

  var found = List<List<Node>>(), reached_from = List<Node?>.filled(targets.size, none)
  for start in 0..targets.size {
    invariant every node in 0..start { reached_from[node] is not none }
    invariant every ring: List<Node> {
      if is_loop(targets, ring) {
        found.has(ring) or every node in ring { reached_from[node] is none }
      }
    }

    spec before = reached_from
    var trail = List<Node>(), ahead: Node? = start
    while ahead is some(node) and reached_from[node] is none {
      decreases reached_from.count(origin => origin is none)
      invariant is_trail(targets, trail)
      invariant ahead == if trail.last() is some(last) { targets[last] } else { start }
      invariant trail.is_empty() or trail[0] == start
      invariant every other, origin in reached_from {
        (origin is none) == (before[other] is none and not trail.has(other))
      }

      reached_from[node] = start
      trail.push(node)
      ahead = targets[node]
    }

    prove every ring: List<Node> {
      if is_loop(targets, ring) and trail.any(node => ring.has(node)) {
        ahead is some(node) and ring.has(node)
      }
    } by {
      if trail.find_where(node => ring.has(node)) is some(at) {
        loop_rules.stays_in_loop(targets, ring, trail, at)
      }
    }

    // A trail that runs into an earlier one has no new loop.
    if ahead is some(node) and trail.find(node) is some(at) {
      new_ring = from_lowest(trail[at..])
      proof loop_rules.turning_makes_a_loop(targets, trail[at..], new_ring)
      prove every ring: List<Node> {
        if is_loop(targets, ring) and ring.has(node) { ring == new_ring }
      } by {
        loop_rules.loops_never_cross(targets, ring, new_ring, node)
      }

      found.push(new_ring)
    }
  }

  found.sort_by_int(ring => ring[0])
  found
}

fn from_lowest(ring: [Node]) -> List<Node> {
  proved require ring.size > 0
  claim loop_rules.is_turned_to_lowest(ring, result)

  at = ring.find_min_by(node => node) else panic("a loop has at least one node")
  ring[at..] + ring[..at]
}

// One side's links, with their loops and the sizes of their branches.
pub type Trails {
  pub readonly side: Side,
  pub readonly targets: List<Node?>,
  pub readonly rings: List<List<Node>>,
  outside_loops: List<Node?>,
  // How many nodes hang from each one, including itself, without going around a loop.
  pub readonly sizes: List<Int>,
}
  claim are_in_range(@targets) and @sizes.size == @targets.size
  claim every ring in @rings { is_loop(@targets, ring) }
  claim is_part_of(@outside_loops, @targets)

pub fn Trails.new(take targets: List<Node?>, side: Side) -> Trails {
  proved require are_in_range(targets)
  claim result.targets == old targets and result.side == side

  rings = loops(targets)
  var outside_loops = copy targets
  for done, ring in rings {
    for at, node in ring {
      invariant is_part_of(outside_loops, targets)
      invariant every opened in rings[..done] { outside_loops[opened[0]] is none }
      invariant at == 0 or outside_loops[ring[0]] is none

      outside_loops[node] = none
    }
  }

  sizes = branch_sizes(outside_loops)
  Trails { side, targets, rings, outside_loops, sizes }
}

// For each node, returns the one that carries on the main line, of those whose links name it. At a
// fork, that's the branch with the most nodes. A loop is opened in one place, and kept whole.
pub fn Trails.main_followers(self, opposite: Trails) -> List<Node?> {
  proved require opposite.targets.size == @targets.size
  claim are_followers(result, @targets)

  var followers = List<Node?>.filled(@targets.size, none)
  for node, target in @outside_loops {
    if target is some(at) and @outweighs(node, followers[at]) { followers[at] = node }
  }

  own_branches = @largest_branches(@rings)
  opposite_branches = opposite.largest_branches(@rings)
  for ring_at, ring in @rings {
    exit = @exit(ring, own_branches[ring_at], opposite_branches[ring_at])
    for node in ring {
      if @targets[node] is some(at) and at != exit { followers[at] = node }
    }
  }

  followers
}

spec fn are_followers(followers: [Node?], targets: [Node?]) -> Bool {
  followers.size == targets.size and every at, follower in followers {
    if follower is some(node) { node < targets.size and targets[node] == at }
  }
}

// A branch of a loop: `node` is outside the loop, and its link names `fork`, which is in it.
data Branch { node: Node, fork: Node, size: Int }

// For each loop, which may be the other side's, returns its largest branch among this side's links.
fn Trails.largest_branches(self, rings: [List<Node>]) -> List<Branch?> {
  proved require are_below(rings, @targets.size)
  claim result.size == rings.size
  claim every largest in result {
    if largest is some(branch) { branch.fork < @targets.size }
  }

  var ring_of = List<Size?>.filled(@targets.size, none)
  for at, ring in rings {
    for node in ring {
      invariant every place in ring_of {
        if place is some(other) { other < rings.size }
      }

      ring_of[node] = at
    }
  }

  var largest = List<Branch?>.filled(rings.size, none)
  for node, target in @targets {
    invariant every found in largest {
      if found is some(branch) { branch.node < @targets.size and branch.fork < @targets.size }
    }

    fork = target else continue
    at = ring_of[fork] else continue
    if ring_of[node] != at and @outweighs(node, largest[at]?.node) {
      largest[at] = Branch { node, fork, size: @sizes[node] }
    }
  }

  largest
}

// The node of a loop that loses its follower there. A link that points back into its own chain
// makes a loop with the rest of that chain hanging from it, by one side's link or the other's. So
// opening the loop at its largest branch undoes that write.
fn Trails.exit(self, ring: [Node], own: Branch?, opposite: Branch?) -> Node? {
  if opposite is some(branch) and branch.size > (own?.size else 0) { return @targets[branch.fork] }
  own?.fork else exit_for_lowest_first(ring, @side)
}

fn Trails.outweighs(self, branch: Node, rival: Node?) -> Bool {
  @weight(branch) > @weight(rival else return true)
}

fn Trails.weight(self, branch: Node) -> (Int, Int) { branch_weight(@side, branch, @sizes[branch]) }

// Weighs a branch that joins its fork by `holder`'s link on this side. The heaviest is the main
// one. Side branches go between it and the fork, so ties are broken in the direction that leaves
// equal branches in fallback order.
pub fn branch_weight(side: Side, holder: Node, size: Int) -> (Int, Int) {
  match side {
    :previous => (size, holder)
    :next => (size, -holder)
  }
}

// The node that has to lose its follower for a loop to become a chain that starts at `ring[0]`.
fn exit_for_lowest_first(ring: [Node], side: Side) -> Node {
  match side {
    :previous => ring[1 % ring.size]
    :next => ring[0]
  }
}

// Counts the nodes whose trails pass through each node, including itself.
fn branch_sizes(targets: [Node?]) -> List<Int> {
  proved require are_in_range(targets), has_no_loop(targets)
  claim result.size == targets.size

  var uncounted_followers = List.filled(targets.size, 0)
  for done, target in targets {
    invariant are_follower_counts(uncounted_followers, targets[..done])

    if target is some(at) { uncounted_followers[at] += 1 }
  }

  var sizes = List.filled(targets.size, 1), ready = List<Node>()
  for node, count in uncounted_followers {
    invariant every other: Node {
      ready.count_of(other) == Int(other < node and uncounted_followers[other] == 0)
    }

    if count == 0 { ready.push(node) }
  }

  // These are the links and the sizes of the nodes that haven't had their turn.
  spec var links_left = targets
  spec var sizes_left = sizes
  for turn in 0..targets.size {
    invariant is_part_of(links_left, targets) and sizes_left.size == targets.size
    invariant are_follower_counts(uncounted_followers, links_left)
    invariant every node, size in sizes_left {
      if size == 0 {
        links_left[node] is none
      } else {
        size > 0 and size == sizes[node] and links_left[node] == targets[node]
      }
    }

    invariant every target in links_left {
      if target is some(at) { sizes_left[at] > 0 }
    }

    invariant sizes_left.count(size => size > 0) == targets.size - turn
    invariant sizes_left.sum() <= targets.size
    invariant every node: Node {
      ready.count_of(node)
        == Int(node < targets.size and sizes_left[node] > 0 and uncounted_followers[node] == 0)
    }

    prove not ready.is_empty() by {
      if links_left.find_where(target => target is not none) is some(linked) {
        loop_rules.some_link_comes_first(targets, links_left, [Node(linked)])
      }

      prove any node, size in sizes_left {
        size > 0 and every target in links_left { target != node }
      }

      prove any node, size in sizes_left {
        size > 0 and uncounted_followers[node] == 0 and ready.count_of(node) == 1
      }
    }

    node = ready.pop() else panic("without a loop, every node becomes ready once")
    prove node < targets.size and sizes_left[node] > 0 and uncounted_followers[node] == 0
    spec links_left = links_left.with_item_at(node, none)
    spec sizes_left = sizes_left.with_item_at(node, 0)
    at = targets[node] else continue
    prove sizes[at] == sizes_left[at] and sizes_left[at] <= sizes_left.sum()
    sizes[at] += sizes[node]
    spec sizes_left = sizes_left.with_item_at(at, sizes[at])
    uncounted_followers[at] -= 1
    if uncounted_followers[at] == 0 { ready.push(at) }
  }

  sizes
}

spec fn are_follower_counts(counts: [Int], targets: [Node?]) -> Bool {
  every node, count in counts { count == targets.count(target => target == node) }
}
