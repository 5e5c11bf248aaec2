// Definitions and lemmas for the proof that a count of branch sizes can finish once the loops are
// opened.
part of trails

spec fn are_followers(followers: [Node?], targets: [Node?]) -> Bool {
  followers.size == targets.size and every at, follower in followers {
    if follower is some(node) { node < targets.size and targets[node] == at }
  }
}

spec fn are_follower_counts(counts: [Int], targets: [Node?]) -> Bool {
  every node, count in counts { count == targets.count(target => target == node) }
}

spec fn has_no_loop(targets: [Node?]) -> Bool {
  every ring: List<Node> { not is_ring(targets, ring) }
}

// Whether `fewer` is `targets` with some of its links emptied.
spec fn is_part_of(fewer: [Node?], targets: [Node?]) -> Bool {
  fewer.size == targets.size
    and every node, target in fewer { target is none or target == targets[node] }
}

// Without a loop, going backward from any link comes to a node that has a link but no follower.
proof fn some_link_comes_first(targets: [Node?], left: [Node?], trail: [Node]) {
  require fits_in_a_list(targets.size), has_no_loop(targets), is_part_of(left, targets)
  require trail.size > 0, is_trail(targets, trail), left[trail[0]] is not none
  claim any node, target in left {
    target is not none and every other in left { other != node }
  }

  decreases targets.size - trail.size

  pigeonhole_in_range(trail, node => node, 0, targets.size)
  if left.find_where(target => target == trail[0]) is some(follower) {
    if trail.find_where(node => node == follower) is some(at) {
      ring = trail[..at + 1]
      lowest = ring.find_min_by(node => node) else 0
      loops.turning_makes_a_loop(targets, ring, ring[lowest..] + ring[..lowest])
    } else {
      some_link_comes_first(targets, left, [Node(follower)] + trail)
    }
  }
}
