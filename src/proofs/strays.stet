// Definitions and lemmas for the proof that a link is only cleared if it closes a loop through a
// gap.
part of strays

// Whether each pair is joined and leads on to the next, and the last leads on to the first.
spec fn is_cycle_of_joins<Id: Key + Copy>(entries: [Entry<Id>], cycle: [Pair]) -> Bool {
  every at, pair in cycle {
    is_joined(entries, pair.earlier, pair.later)
      and pair.later == cycle[if at + 1 < cycle.size { at + 1 } else { 0 }].earlier
  }
}

spec fn has_gap<Id: Key + Copy>(entries: [Entry<Id>], cycle: [Pair]) -> Bool {
  any pair in cycle { is_at_gap(entries, pair) }
}

pub spec fn closes_loop_through_gap<Id: Key + Copy>(entries: [Entry<Id>], pair: Pair) -> Bool {
  any cycle: List<Pair> {
    is_cycle_of_joins(entries, cycle) and cycle.has(pair) and has_gap(entries, cycle)
  }
}

spec fn SortedPairs.are_from(self, cycle: [Pair]) -> Bool {
  (every pair in @agreed { cycle.has(pair) }) and every pair in @one_sided { cycle.has(pair) }
}

// Whether the chains follow the links, and no link leads from the end of one to the start of
// another, unless it would close a loop through a gap.
pub spec fn are_assembled_but_for_strays<Id: Key + Copy + Owned>(
  links: Links<Id>,
  node_chains: [List<Node>],
) -> Bool {
  previous = links.targets(:previous)
  next = links.targets(:next)
  (every chain in node_chains { chain.size > 0 and follows_links(previous, next, chain) })
    and every front in node_chains {
      every back in node_chains {
        if is_linked(previous, next, front[front.size - 1], back[0]) {
          front[0] == back[0] or closes_loop_through_gap(links.entries, Pair {
            earlier: front[front.size - 1],
            later: back[0],
          })
        }
      }
    }
}

pub proof fn clearing_leaves_chains_assembled<Id: Key + Copy + Owned>(
  stored: Links<Id>,
  stray: [Pair],
  trusted: Links<Id>,
  node_chains: [List<Node>],
) {
  require every pair in stray { closes_loop_through_gap(stored.entries, pair) }
  require trusted.lack_only(stray, stored)
  require assembly.are_assembled(trusted.targets(:previous), trusted.targets(:next), node_chains)
  claim are_assembled_but_for_strays(stored, node_chains)

  prove every pair: Pair {
    is_linked(trusted.targets(:previous), trusted.targets(:next), pair.earlier, pair.later)
      == (is_linked(stored.targets(:previous), stored.targets(:next), pair.earlier, pair.later)
        and not stray.has(pair))
  }
}

// Whether each node is joined to its target on this side.
spec fn are_joins<Id: Key + Copy>(targets: [Node?], entries: [Entry<Id>], side: Side) -> Bool {
  targets.size == entries.size and fits_in_a_list(targets.size) and every node, target in targets {
    if target is some(other) {
      if side is :previous {
        is_joined(entries, other, Node(node))
      } else {
        is_joined(entries, Node(node), other)
      }
    }
  }
}

// Whether each node is joined after the one before it, and the first after the last.
spec fn goes_around<Id: Key + Copy>(entries: [Entry<Id>], nodes: [Node]) -> Bool {
  every at, node in nodes {
    is_joined(entries, node, nodes[if at + 1 < nodes.size { at + 1 } else { 0 }])
  }
}
