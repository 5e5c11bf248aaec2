// Closes the gaps that deleted items leave. Each rule here finds *seams*, which are pairs of chains
// that go end to end although no link joins them there. A seam names its chains by their positions.
import ./chains
import ./counting { count_in, is_partition, keep_whole }
import ./links { Links, Node, Pair, Side }
import ./overlaps
import ./pieces { Pieces }

// The nodes whose links on one side name a missing identity.
type Holders = one(Node) | several

spec fn are_among(seams: [Pair], chain_count: Int) -> Bool {
  every seam in seams { seam.earlier < chain_count and seam.later < chain_count }
}

// Joins a chain that ends by naming a missing identity to one that starts by naming it, if no other
// link names it.
pub fn bridge<Id: Key + Copy + Owned>(
  links: Links<Id>,
  node_chains: [List<Node>],
) -> List<List<Node>> {
  proved require is_partition(node_chains, links.entries.size)
  claim is_partition(result, links.entries.size) and keep_whole(result, node_chains)

  chain_of = chains.index_by_node(node_chains, links.entries.size)
  followers = holders_of_missing(links, :previous)
  var seams = List<Pair>()
  for missing, leaders in holders_of_missing(links, :next) {
    :one(earlier) = leaders else continue
    some(:one(later)) = followers.get(missing) else continue
    front = chain_of[earlier]
    back = chain_of[later]
    if node_chains[front].last() == earlier and node_chains[back].first() == later {
      seams.push(Pair { earlier: front, later: back })
    }
  }

  join_at(seams, node_chains)
}

fn holders_of_missing<Id: Key + Copy + Owned>(links: Links<Id>, side: Side) -> Map<Id, Holders> {
  claim every _, holders in result {
    if holders is :one(node) { node < links.entries.size }
  }

  var found = Map<Id, Holders>()
  for node in 0..links.entries.size {
    missing = links.missing(node, side) else continue
    found[missing] = if found.has(missing) { :several } else { :one(node) }
  }

  found
}

// Returns the chains joined at the seams, in the order of their first nodes.
fn join_at(take seams: List<Pair>, node_chains: [List<Node>]) -> List<List<Node>> {
  proved require are_among(seams, node_chains.size), every chain in node_chains { chain.size > 0 }
  proved require every node: Node { count_in(node_chains, node) <= 1 }
  claim every node: Node { count_in(result, node) == count_in(node_chains, node) }
  claim keep_whole(result, node_chains) and every run in result { run.size > 0 }

  // The last seam of a ring is refused, so this starts the ring at its first chain by the fallback.
  seams.sort_by_int(seam => -seam.later)

  var runs = Pieces.new(node_chains.size)
  for seam in seams { runs.join(seam) }

  overlaps.end_to_end(node_chains, runs.chains())
}
