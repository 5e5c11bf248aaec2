// Two chains *overlap* if the first one's end leads into the second, and the second one's start
// follows something in the first. That's what two inserts at one place leave, if each wins one of
// the neighbors. Neither is a side branch, since only one after the other agrees with both links.
part proofs/overlaps

import ./assembly
import ./links { Node, Pair }
import ./pieces { Pieces }
import ./proofs/counting { are_below, count_in, fits_in_a_list, is_partition, keep_whole, only }

// The other chains that a chain's start and end are linked to.
data Ends { follows: Size? = none, leads_into: Size? = none }

// Returns the chains with those that overlap joined end to end, in the order of their first nodes.
pub fn join(node_chains: [List<Node>], pairs: [Pair], size: Size) -> List<List<Node>> {
  proved require is_partition(node_chains, size)
  proved require every pair in pairs { pair.earlier < size and pair.later < size }
  claim is_partition(result, size) and keep_whole(result, node_chains)

  end_to_end(node_chains, find_runs(find_ends(node_chains, pairs, size)))
}

// Makes one chain of each run, which lists its chains by their positions.
pub fn end_to_end(node_chains: [List<Node>], runs: [List<Size>]) -> List<List<Node>> {
  proved require is_partition(runs, node_chains.size), every chain in node_chains { chain.size > 0 }
  proved require every node: Node { count_in(node_chains, node) <= 1 }
  claim every node: Node { count_in(result, node) == count_in(node_chains, node) }
  claim keep_whole(result, node_chains) and every run in result { run.size > 0 }

  node_runs = runs.map(run => run.flat_map(chain => node_chains[chain]))
  prove every node: Node { count_in(node_runs, node) == count_in(node_chains, node) } by {
    runs_keep_counts(node_chains, runs, node)
  }

  prove every chain, nodes in node_chains {
    any run in node_runs { only(run, nodes) == nodes }
  } by {
    if runs.find_where(run => run.has(Size(chain))) is some(holder)
        and runs[holder].find(Size(chain)) is some(at) {
      member_is_whole(node_chains, runs[holder], at)
    }
  }

  node_runs
}

// An end that has several links goes by the first.
fn find_ends(node_chains: [List<Node>], pairs: [Pair], size: Size) -> List<Ends> {
  proved require are_below(node_chains, size), size == 0 or node_chains.size > 0
  proved require every pair in pairs { pair.earlier < size and pair.later < size }
  claim result.size == node_chains.size and are_among(result)

  chain_of = assembly.index_by_node(node_chains, size)
  var ends = List.filled(node_chains.size, Ends {})
  for pair in pairs {
    front = chain_of[pair.earlier]
    back = chain_of[pair.later]
    if front == back { continue }
    if ends[back].follows is none and node_chains[back].first() == pair.later {
      ends[back].follows = front
    }

    if ends[front].leads_into is none and node_chains[front].last() == pair.earlier {
      ends[front].leads_into = back
    }
  }

  ends
}

// Groups the chains into runs that go end to end. Here a piece's members are whole chains.
fn find_runs(ends: [Ends]) -> List<List<Size>> {
  proved require are_among(ends)
  claim is_partition(result, ends.size)

  var runs = Pieces.new(ends.size)
  for chain in 0..ends.size {
    // A run can overlap a chain that none of its members overlaps alone.
    while next_overlap(runs, ends, chain) is some(pair) {
      decreases runs.count()

      runs.join(pair.earlier, pair.later)
    }
  }

  runs.lists()
}

// Where this chain's run can be joined to another, at its end or else at its start.
fn next_overlap(runs: Pieces, ends: [Ends], chain: Size) -> Pair? {
  proved require runs.has_each_below(ends.size), are_among(ends), chain < ends.size
  claim if result is some(pair) { runs.can_join(pair.earlier, pair.later) }

  if ends[runs.last_of(chain)].leads_into is some(back)
      and overlap(runs, ends, chain, back) is some(pair) {
    return pair
  }

  overlap(runs, ends, try ends[runs.first_of(chain)].follows, chain)
}

// Where the runs that hold these two chains meet, if they overlap.
fn overlap(runs: Pieces, ends: [Ends], front: Size, back: Size) -> Pair? {
  proved require runs.has_each_below(ends.size),
    are_among(ends),
    front < ends.size,
    back < ends.size
  claim if result is some(pair) { runs.can_join(pair.earlier, pair.later) }

  pair = Pair { earlier: runs.last_of(front), later: runs.first_of(back) }
  is_overlap = not runs.are_together(front, back)
    and runs.are_together(try ends[pair.earlier].leads_into, back)
    and runs.are_together(try ends[pair.later].follows, front)
  if is_overlap { pair } else { none }
}
