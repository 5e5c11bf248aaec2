// Each rule here finds *seams*, which are pairs of chains that go end to end although no link joins
// them there. A seam names its chains by their positions.
part proofs/seams

import ./assembly { end_of }
import ./gaps
import ./links { Holders, Links, Node, Pair, Side, are_in_range }
import ./overlaps
import ./pieces { Pieces }
import ./proofs/counting { are_below, count_in, is_partition, keep_whole }
import ./trails

data Branch { chain: Size, weight: (Int, Int) }

// Joins a chain that ends by naming a missing identity to one that starts by naming it, if no other
// link names it.
pub fn bridge<Id: Key + Copy + Owned>(
  links: Links<Id>,
  node_chains: [List<Node>],
) -> List<List<Node>> {
  proved require is_partition(node_chains, links.entries.size)
  claim is_partition(result, links.entries.size) and keep_whole(result, node_chains)

  chain_of = assembly.index_by_node(node_chains, links.entries.size)
  var seams = List<Pair>()
  for pair in gaps.removals(links) {
    front = chain_of[pair.earlier]
    back = chain_of[pair.later]
    if node_chains[front].last() == pair.earlier and node_chains[back].first() == pair.later {
      seams.push(Pair { earlier: front, later: back })
    }
  }

  join_at(seams, node_chains)
}

// Joins a chain that ends by naming an item to one that starts by naming it, if that item has been
// moved from between them to elsewhere in one of the two.
pub fn finish_moves<Id: Key + Copy + Owned>(
  links: Links<Id>,
  node_chains: [List<Node>],
) -> List<List<Node>> {
  proved require is_partition(node_chains, links.entries.size)
  claim is_partition(result, links.entries.size) and keep_whole(result, node_chains)

  previous = links.targets(:previous)
  next = links.targets(:next)
  chain_of = assembly.index_by_node(node_chains, links.entries.size)
  starts = ends_naming(previous, node_chains, :previous)
  var seams = List<Pair>()
  for moved, ends in ends_naming(next, node_chains, :next) {
    some(:one(earlier)) = ends else continue
    some(:one(later)) = starts[moved] else continue
    if previous[moved] == earlier or next[moved] == later { continue }

    // If the item is in a third chain, these two are just branches on both sides of it.
    front = chain_of[earlier]
    back = chain_of[later]
    if front == back or (chain_of[moved] != front and chain_of[moved] != back) { continue }

    // A chain that's linked to the other at both ends belongs inside it.
    if previous[end_of(node_chains[front], :previous)].map(node => chain_of[node]) == back
        or next[end_of(node_chains[back], :next)].map(node => chain_of[node]) == front {
      continue
    }

    seams.push(Pair { earlier: front, later: back })
  }

  join_at(seams, node_chains)
}

// For each node, the ends of chains on this side whose links name it.
fn ends_naming(targets: [Node?], node_chains: [List<Node>], side: Side) -> List<Holders?> {
  proved require is_partition(node_chains, targets.size), are_in_range(targets)
  claim result.size == targets.size and every holders in result {
    if holders is some(:one(node)) { node < targets.size }
  }

  var found = List<Holders?>.filled(targets.size, none)
  for nodes in node_chains {
    end = end_of(nodes, side)
    named = targets[end] else continue
    found[named] = if found[named] is none { :one(end) } else { :several }
  }

  found
}

// Carries on from each chain's broken end with a branch that's at least as long as the stretch from
// its fork to that end.
pub fn extend<Id: Key + Copy + Owned>(
  links: Links<Id>,
  node_chains: [List<Node>],
) -> List<List<Node>> {
  proved require is_partition(node_chains, links.entries.size)
  claim is_partition(result, links.entries.size) and keep_whole(result, node_chains)

  seams = extensions(links, node_chains, :previous) + extensions(links, node_chains, :next)
  join_at(seams, node_chains)
}

// A seam for each host that's extended by a branch whose link on this side names it.
fn extensions<Id: Key + Copy + Owned>(
  links: Links<Id>,
  node_chains: [List<Node>],
  side: Side,
) -> List<Pair> {
  proved require is_partition(node_chains, links.entries.size)
  claim are_among(result, node_chains.size)

  chain_of = assembly.index_by_node(node_chains, links.entries.size)
  onward = side.opposite()
  beyond = counts_beyond(node_chains, onward, links.entries.size)
  var heaviest = List<Branch?>.filled(node_chains.size, none)
  for chain, nodes in node_chains {
    invariant heaviest.size == node_chains.size and every found in heaviest {
      if found is some(branch) { branch.chain < node_chains.size }
    }

    holder = end_of(nodes, side)
    fork = links.targets(side)[holder] else continue
    host = chain_of[fork]
    if host == chain or beyond[fork] > nodes.size { continue }
    if links.missing(end_of(node_chains[host], onward), onward) is none { continue }

    // A branch that leads back into its host belongs inside it.
    if links.targets(onward)[end_of(nodes, onward)] is some(node) and chain_of[node] == host {
      continue
    }

    weight = trails.branch_weight(side, holder, nodes.size)
    if heaviest[host] is some(rival) and rival.weight > weight { continue }
    heaviest[host] = Branch { chain, weight }
  }

  var seams = List<Pair>()
  for host, found in heaviest {
    if found is some(branch) { seams.push(Pair.of(side, branch.chain, host)) }
  }

  seams
}

// For each node below `size`, how many nodes its chain has on this side of it.
fn counts_beyond(node_chains: [List<Node>], side: Side, size: Size) -> List<Int> {
  proved require are_below(node_chains, size)
  claim result.size == size

  var counts = List.filled(size, 0)
  for nodes in node_chains {
    for at, node in nodes {
      counts[node] = if side is :previous { at } else { nodes.size - 1 - at }
    }
  }

  counts
}

// Returns the chains joined at the seams, in the order of their first nodes.
fn join_at(take seams: List<Pair>, node_chains: [List<Node>]) -> List<List<Node>> {
  proved require are_among(seams, node_chains.size), every chain in node_chains { chain.size > 0 }
  proved require every node: Node { count_in(node_chains, node) <= 1 }
  claim every node: Node { count_in(result, node) == count_in(node_chains, node) }
  claim keep_whole(result, node_chains) and every run in result { run.size > 0 }

  if seams.is_empty() { return node_chains }

  // The last seam of a ring is refused, so this starts the ring at its first chain by the fallback.
  seams.sort_by_int(seam => -seam.later)

  var runs = Pieces.new(node_chains.size)
  for seam in seams { runs.join(seam.earlier, seam.later) }

  overlaps.end_to_end(node_chains, runs.lists())
}
