// What it means for chains to be assembled from the links.
part of assembly

// Whether a link joins each node of a chain to the one after it.
pub spec fn follows_links(previous: [Node?], next: [Node?], chain: [Node]) -> Bool {
  every at in 1..chain.size { is_linked(previous, next, chain[at - 1], chain[at]) }
}

// Whether the chains follow the links, and no link leads from the end of one to the start of
// another.
pub spec fn are_assembled(previous: [Node?], next: [Node?], chains: [List<Node>]) -> Bool {
  (every chain in chains { chain.size > 0 and follows_links(previous, next, chain) })
    and every front in chains {
      every back in chains {
        if is_linked(previous, next, front[front.size - 1], back[0]) { front[0] == back[0] }
      }
    }
}
