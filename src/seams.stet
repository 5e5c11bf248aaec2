// The rules that put chains end to end, although no link joins them there. Such a place is
// a *seam*.
import ./chains { Chain, Chains, Seam }
import ./gaps
import ./links { Holders, Links, Pair, Side }
import ./overlaps
import ./trails

// Applies the four rules in turn. Each takes what those before it put together as one chain.
pub fn close_all<Id: Key + Copy + Owned>(edit chains: Chains, links: Links<Id>, pairs: [Pair]) {
  proved require chains.chain_of.size == links.entries.size, chains.covers(pairs)
  claim chains.grew_from(old chains)

  // This only saves time, since every rule needs two chains, and links from both sides.
  if chains.count() == 1 or links.sides.size == 1 { return }

  chains.close(across_removals(chains, links))
  overlaps.close(edit chains, pairs)
  chains.close(behind_moves(chains, links))
  chains.close(at_broken_ends(chains, links, :next) + at_broken_ends(chains, links, :previous))
}

// Where one chain ends by naming a removed item, and another starts by naming it.
fn across_removals<Id: Key + Copy + Owned>(chains: Chains, links: Links<Id>) -> List<Seam> {
  proved require chains.chain_of.size == links.entries.size
  claim chains.has_seams(result)

  var seams = List<Seam>()
  for gap in gaps.removals(links) {
    front = chains.chain_of[gap.earlier]
    back = chains.chain_of[gap.later]
    if chains.end(front, :next) == gap.earlier and chains.end(back, :previous) == gap.later {
      seams.push(Seam { front, back })
    }
  }

  seams
}

// Where one chain ends by naming an item, and another starts by naming it, if that item has been
// moved from between them to elsewhere in one of the two.
fn behind_moves<Id: Key + Copy + Owned>(chains: Chains, links: Links<Id>) -> List<Seam> {
  proved require chains.chain_of.size == links.entries.size
  claim chains.has_seams(result)

  starts = ends_naming(chains, links, :previous)
  var seams = List<Seam>()
  for moved, ends in ends_naming(chains, links, :next) {
    some(:one(earlier)) = ends else continue
    some(:one(later)) = starts[moved] else continue
    if links.is_named_back(earlier, :next) or links.is_named_back(later, :previous) { continue }

    // If the item is in a third chain, these two are just branches on both sides of it.
    front = chains.chain_of[earlier]
    back = chains.chain_of[later]
    new_chain = chains.chain_of[moved]
    if front == back or (new_chain != front and new_chain != back) { continue }

    // A chain that's linked to the other at both ends belongs inside it.
    if chains.chain_named_by(links, front, :previous) == back
        or chains.chain_named_by(links, back, :next) == front {
      continue
    }

    seams.push(Seam { front, back })
  }

  seams
}

// For each node, the ends of chains on this side whose links name it.
fn ends_naming<Id: Key + Copy + Owned>(
  chains: Chains,
  links: Links<Id>,
  side: Side,
) -> List<Holders?> {
  proved require chains.chain_of.size == links.entries.size
  claim result.size == links.entries.size and every holders in result {
    if holders is some(:one(node)) { node < links.entries.size }
  }

  var found = List<Holders?>.filled(links.entries.size, none)
  for chain in 0..chains.count() {
    named = chains.named_by(links, chain, side) else continue
    found[named] = if found[named] is none { :one(chains.end(chain, side)) } else { :several }
  }

  found
}

// A branch that could carry on from its host's broken end.
data Candidate { chain: Chain, weight: (Int, Int) }

// Where a host's end on this side is broken, and a branch carries on from it. The branch has to be
// at least as long as the stretch from its fork to that end.
fn at_broken_ends<Id: Key + Copy + Owned>(
  chains: Chains,
  links: Links<Id>,
  side: Side,
) -> List<Seam> {
  proved require chains.chain_of.size == links.entries.size
  claim chains.has_seams(result)

  is_broken = List.filled_by(chains.count(), host => chains.is_broken(links, host, side))
  if not is_broken.has(true) { return [] }

  inward = side.opposite()
  beyond = counts_beyond(chains, side)
  var heaviest = List<Candidate?>.filled(chains.count(), none)
  for chain, nodes in chains.lists {
    invariant heaviest.size == chains.lists.size and every found in heaviest {
      if found is some(branch) { branch.chain < chains.lists.size }
    }

    fork = chains.named_by(links, chain, inward) else continue
    host = chains.chain_of[fork]
    if host == chain or not is_broken[host] or beyond[fork] > nodes.size { continue }

    // A branch that leads back into its host belongs inside it.
    if chains.chain_named_by(links, chain, side) == host { continue }

    weight = trails.branch_weight(inward, chains.end(chain, inward), nodes.size)
    if heaviest[host] is some(rival) and rival.weight > weight { continue }
    heaviest[host] = Candidate { chain, weight }
  }

  var seams = List<Seam>()
  for host, found in heaviest {
    branch = found else continue
    seams.push(match side {
      :previous => Seam { front: branch.chain, back: host }
      :next => Seam { front: host, back: branch.chain }
    })
  }

  seams
}

// For each node, how many nodes its chain has on this side of it.
fn counts_beyond(chains: Chains, side: Side) -> List<Int> {
  claim result.size == chains.chain_of.size

  var counts = List.filled(chains.chain_of.size, 0)
  for nodes in chains.lists {
    for at, node in nodes {
      counts[node] = if side is :previous { at } else { nodes.size - 1 - at }
    }
  }

  counts
}
