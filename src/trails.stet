// Weighs the branches that one side's links make, to find the main line at each fork and the place
// to open each loop.
part proofs/trails

import ./links { Node, Side, are_in_range }
import ./loops { is_ring, is_trail }
import ./proofs/counting { are_below, fits_in_a_list }

// One side's links, with their loops and the sizes of their branches.
pub type Trails {
  pub readonly side: Side,
  pub readonly targets: List<Node?>,
  pub readonly rings: List<List<Node>>,
  outside_loops: List<Node?>,
  // How many nodes hang from each one, including itself, without going around a loop.
  pub readonly sizes: List<Int>,
}
  claim are_in_range(@targets) and @sizes.size == @targets.size
  claim every ring in @rings { is_ring(@targets, ring) }
  claim is_part_of(@outside_loops, @targets)

pub fn Trails.new(take targets: List<Node?>, side: Side) -> Trails {
  proved require are_in_range(targets)
  claim result.targets == old targets and result.side == side

  rings = loops.find_all(targets)
  var outside_loops = copy targets
  for done, ring in rings {
    for at, node in ring {
      invariant is_part_of(outside_loops, targets)
      invariant every opened in rings[..done] { outside_loops[opened[0]] is none }
      invariant at == 0 or outside_loops[ring[0]] is none

      outside_loops[node] = none
    }
  }

  sizes = branch_sizes(outside_loops)
  Trails { side, targets, rings, outside_loops, sizes }
}

// For each node, returns the one that carries on the main line, of those whose links name it. At a
// fork, that's the branch with the most nodes. A loop is opened in one place, and kept whole.
pub fn Trails.main_followers(self, opposite: Trails) -> List<Node?> {
  proved require opposite.targets.size == @targets.size
  claim are_followers(result, @targets)

  var followers = List<Node?>.filled(@targets.size, none)
  for node, target in @outside_loops {
    if target is some(at) and @outweighs(node, followers[at]) { followers[at] = node }
  }

  own_branches = @largest_branches(@rings)
  opposite_branches = opposite.largest_branches(@rings)
  for ring_at, ring in @rings {
    exit = @exit(ring, own_branches[ring_at], opposite_branches[ring_at])
    for node in ring {
      if @targets[node] is some(at) and at != exit { followers[at] = node }
    }
  }

  followers
}

// A branch of a loop: `node` is outside the loop, and its link names `fork`, which is in it.
data Branch { node: Node, fork: Node, size: Int }

// For each loop, which may be the other side's, returns its largest branch among this side's links.
fn Trails.largest_branches(self, rings: [List<Node>]) -> List<Branch?> {
  proved require are_below(rings, @targets.size)
  claim result.size == rings.size
  claim every largest in result {
    if largest is some(branch) { branch.fork < @targets.size }
  }

  if rings.is_empty() { return [] }

  var ring_of = List<Size?>.filled(@targets.size, none)
  for at, ring in rings {
    for node in ring {
      invariant every place in ring_of {
        if place is some(other) { other < rings.size }
      }

      ring_of[node] = at
    }
  }

  var largest = List<Branch?>.filled(rings.size, none)
  for node, target in @targets {
    invariant every found in largest {
      if found is some(branch) { branch.node < @targets.size and branch.fork < @targets.size }
    }

    fork = target else continue
    at = ring_of[fork] else continue
    if ring_of[node] != at and @outweighs(node, largest[at]?.node) {
      largest[at] = Branch { node, fork, size: @sizes[node] }
    }
  }

  largest
}

// The node of a loop that loses its follower there. A link that points back into its own chain
// makes a loop with the rest of that chain hanging from it, by one side's link or the other's. So
// opening the loop at its largest branch undoes that write.
fn Trails.exit(self, ring: [Node], own: Branch?, opposite: Branch?) -> Node? {
  if opposite is some(branch) and branch.size > (own?.size else 0) { return @targets[branch.fork] }
  own?.fork else exit_for_lowest_first(ring, @side)
}

fn Trails.outweighs(self, branch: Node, rival: Node?) -> Bool {
  @weight(branch) > @weight(rival else return true)
}

fn Trails.weight(self, branch: Node) -> (Int, Int) { branch_weight(@side, branch, @sizes[branch]) }

// Weighs a branch that joins its fork by `holder`'s link on this side. The heaviest is the main
// one. Side branches go between it and the fork, so ties are broken in the direction that leaves
// equal branches in fallback order.
pub fn branch_weight(side: Side, holder: Node, size: Int) -> (Int, Int) {
  match side {
    :previous => (size, holder)
    :next => (size, -holder)
  }
}

// The node that has to lose its follower for a loop to become a chain that starts at `ring[0]`.
fn exit_for_lowest_first(ring: [Node], side: Side) -> Node {
  match side {
    :previous => ring[1 % ring.size]
    :next => ring[0]
  }
}

// Counts the nodes whose trails pass through each node, including itself.
fn branch_sizes(targets: [Node?]) -> List<Int> {
  proved require are_in_range(targets), has_no_loop(targets)
  claim result.size == targets.size

  var uncounted_followers = List.filled(targets.size, 0)
  for done, target in targets {
    invariant are_follower_counts(uncounted_followers, targets[..done])

    if target is some(at) { uncounted_followers[at] += 1 }
  }

  var sizes = List.filled(targets.size, 1), ready = List<Node>()
  for node, count in uncounted_followers {
    invariant every other: Node {
      ready.count_of(other) == Int(other < node and uncounted_followers[other] == 0)
    }

    if count == 0 { ready.push(node) }
  }

  // These are the links and the sizes of the nodes that haven't had their turn.
  spec var links_left = targets
  spec var sizes_left = sizes
  for turn in 0..targets.size {
    invariant is_part_of(links_left, targets) and sizes_left.size == targets.size
    invariant are_follower_counts(uncounted_followers, links_left)
    invariant every node, size in sizes_left {
      if size == 0 {
        links_left[node] is none
      } else {
        size > 0 and size == sizes[node] and links_left[node] == targets[node]
      }
    }

    invariant every target in links_left {
      if target is some(at) { sizes_left[at] > 0 }
    }

    invariant sizes_left.count(size => size > 0) == targets.size - turn
    invariant sizes_left.sum() <= targets.size
    invariant every node: Node {
      ready.count_of(node)
        == Int(node < targets.size and sizes_left[node] > 0 and uncounted_followers[node] == 0)
    }

    prove not ready.is_empty() by {
      if links_left.find_where(target => target is not none) is some(linked) {
        some_link_comes_first(targets, links_left, [Node(linked)])
      }

      prove any node, size in sizes_left {
        size > 0 and every target in links_left { target != node }
      }

      prove any node, size in sizes_left {
        size > 0 and uncounted_followers[node] == 0 and ready.count_of(node) == 1
      }
    }

    node = ready.pop() else panic("without a loop, every node becomes ready once")
    prove node < targets.size and sizes_left[node] > 0 and uncounted_followers[node] == 0
    spec links_left = links_left.with_item_at(node, none)
    spec sizes_left = sizes_left.with_item_at(node, 0)
    at = targets[node] else continue
    prove sizes[at] == sizes_left[at] and sizes_left[at] <= sizes_left.sum()
    sizes[at] += sizes[node]
    spec sizes_left = sizes_left.with_item_at(at, sizes[at])
    uncounted_followers[at] -= 1
    if uncounted_followers[at] == 0 { ready.push(at) }
  }

  sizes
}
