// Definitions and lemmas for the proof that joining chains keeps each of them whole.
part of overlaps

spec fn are_among(ends: [Ends]) -> Bool {
  every end in ends {
    (if end.follows is some(chain) { chain < ends.size })
      and if end.leads_into is some(chain) { chain < ends.size }
  }
}

spec fn joined(node_chains: [List<Node>], run: [Size]) -> [Node] {
  require every chain in run { chain < node_chains.size }

  run.flat_map(chain => node_chains[chain])
}

proof fn runs_keep_counts(node_chains: [List<Node>], runs: [List<Size>], node: Node) {
  require fits_in_a_list(node_chains.size), are_below(runs, node_chains.size)
  require every chain: Size { count_in(runs, chain) == Int(chain < node_chains.size) }
  claim count_in(runs.map(run => run.flat_map(chain => node_chains[chain])), node)
    == count_in(node_chains, node)

  counting.chains_pick_each_item(runs, node_chains)
  picked = runs.map(run => run.map(chain => node_chains[chain]))
  permutation_sum(picked.flat_map(run => run), node_chains, chain => chain.count_of(node))
  sum_by_pieces(picked.flat_map(run => run), picked, chain => chain.count_of(node))
  node_runs = runs.map(run => run.flat_map(chain => node_chains[chain]))
  prove every at, run in runs { node_runs[at].count_of(node) == count_in(picked[at], node) } by {
    counting.joining_keeps_counts(picked[at], node)
    flat_map_same(run, chain => node_chains[chain], picked[at], nodes => nodes)
  }
}

proof fn member_is_whole(node_chains: [List<Node>], run: [Size], at: Int) {
  require 0 <= at < run.size, every chain in run { chain < node_chains.size }
  require every node: Node { joined(node_chains, run).count_of(node) <= 1 }
  claim only(joined(node_chains, run), node_chains[run[at]]) == node_chains[run[at]]

  member = node_chains[run[at]]
  before = joined(node_chains, run[..at])
  after = joined(node_chains, run[at + 1..])

  // Cutting the run around one member cuts its nodes in the same places.
  prove run == run[..at] + [run[at]] + run[at + 1..]
  prove joined(node_chains, run) == before + member + after
  middle_is_whole(before, member, after)
}

// Keep these steps, even if they can be pruned. A user's release has to prove this again, without
// the help of proofs/found, and test/release.sh checks that it can. Each step has a comment, so
// that `stet prove --prune` leaves it alone.
proof fn middle_is_whole(before: [Node], member: [Node], after: [Node]) {
  require every node: Node { (before + member + after).count_of(node) <= 1 }
  claim only(before + member + after, member) == member

  // The member's nodes are nowhere else.
  prove every node in member { not before.has(node) and not after.has(node) } by {
    // The three parts' counts add up to the whole's.
    prove before.count_of(node) + member.count_of(node) + after.count_of(node) <= 1
  }

  // So the filter keeps nothing before the member,
  filter_none(before, node => member.has(node))

  // all of the member,
  filter_all(member, node => member.has(node))

  // and nothing after it.
  filter_none(after, node => member.has(node))
}
