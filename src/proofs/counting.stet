// Definitions and lemmas for the proof that no item is lost or repeated.
import ../links { Node }

// A proof's lists can be of any size, but a running program's can't. A lemma asks for this if it
// makes a Node from a position, or passes its list to ordinary code. Every real list meets it.
pub spec fn fits_in_a_list(size: Int) -> Bool { size <= Size.max_items() }

pub spec fn count_in(chains: [List<Node>], node: Node) -> Int {
  chains.sum(chain => chain.count_of(node))
}

pub spec fn are_below(node_chains: [List<Node>], size: Int) -> Bool {
  every chain in node_chains {
    every node in chain { node < size }
  }
}

// Whether each node below `size` is in exactly one chain, once, and no chain is empty.
pub spec fn is_partition(node_chains: [List<Node>], size: Int) -> Bool {
  are_below(node_chains, size)
    and (every chain in node_chains { chain.size > 0 })
    and every node: Node { count_in(node_chains, node) == Int(node < size) }
}

// Whether these are the nodes below `size`, once each.
pub spec fn is_order(nodes: [Node], size: Int) -> Bool {
  nodes.size == size
    and nodes.all_distinct(node => node)
    and every node: Node { nodes.has(node) == (node < size) }
}

pub spec fn place_in(order: [Node], node: Node) -> Int { order.find(node) else -1 }

// The nodes of one chain, in the order that `nodes` has them.
pub spec fn only(nodes: [Node], chain: [Node]) -> [Node] { nodes.filter(node => chain.has(node)) }

// Whether some nodes are all in one of the chains, in their own order.
pub spec fn is_whole_in(chains: [List<Node>], nodes: [Node]) -> Bool {
  any chain in chains { only(chain, nodes) == nodes }
}

pub proof fn narrowing_twice(order: [Node], longer: [Node], chain: [Node]) {
  require every node in chain { longer.has(node) }
  claim only(only(order, longer), chain) == only(order, chain)

  if order.size > 0 { narrowing_twice(order[..order.size - 1], longer, chain) }
}

pub spec fn nodes_below(size: Size) -> [Node] {
  claim result.size == size
  claim every at, node in result { node == at }
  claim every node: Node { result.count_of(node) == Int(node < size) }

  if size == 0 { [] } else { nodes_below(size - 1) + [Node(size - 1)] }
}

pub proof fn orders_by_counts(nodes: [Node], size: Size) {
  claim is_order(nodes, size) == every node: Node { nodes.count_of(node) == Int(node < size) }

  if every node: Node { nodes.count_of(node) == Int(node < size) } {
    prove is_permutation(nodes, nodes_below(size))
  }
}

pub proof fn picks_each_item<T: Exact>(nodes: [Node], items: [T]) {
  require fits_in_a_list(items.size)
  require every node: Node { nodes.count_of(node) == Int(node < items.size) }
  claim every node in nodes { node < items.size }
  claim is_permutation(nodes.map(node => items[node]), items)

  prove is_permutation(nodes, nodes_below(items.size))
}

pub proof fn chains_pick_each_item<T: Exact>(chains: [List<Node>], items: [T]) {
  require fits_in_a_list(items.size)
  require every node: Node { count_in(chains, node) == Int(node < items.size) }
  claim is_permutation(
    chains.map(chain => chain.map(node => items[node])).flat_map(chain => chain),
    items,
  )

  prove every node: Node {
    chains.flat_map(chain => chain).count_of(node) == count_in(chains, node)
  } by {
    joining_keeps_counts(chains, node)
  }

  picks_each_item(chains.flat_map(chain => chain), items)
  joining_commutes(chains, items)
}

pub proof fn joining_keeps_counts(chains: [List<Node>], node: Node) {
  claim chains.flat_map(chain => chain).count_of(node) == count_in(chains, node)
}

proof fn joining_commutes<T: Exact>(chains: [List<Node>], items: [T]) {
  require every chain in chains {
    every node in chain { node < items.size }
  }

  claim identical(
    chains.map(chain => chain.map(node => items[node])).flat_map(chain => chain),
    chains.flat_map(chain => chain).map(node => items[node]),
  )
}

pub spec fn are_disjoint(chains: [List<Node>]) -> Bool {
  every at, chain in chains {
    every other in 0..chains.size {
      at == other or every node in chain { not chains[other].has(node) }
    }
  }
}
