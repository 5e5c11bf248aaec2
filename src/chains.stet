// The chains, as the rules for the order see them. Each rule asks here what a chain's ends are
// linked to, and chains that it puts end to end are one chain for the rules after it.
part proofs/chains

import ./links { Links, Node, Pair, Side }
import ./pieces { Pieces }
import ./proofs/counting {
  are_below, count_in, fits_in_a_list, is_partition, is_whole_in, narrowing_twice, only,
}

// A chain's position among the chains, which are in the order of their first nodes. It changes when
// chains are put end to end.
pub type Chain = Size

// Two chains that go end to end.
pub data Seam { front: Chain, back: Chain }

// A link that joins a chain's end on this side to a node of another chain. Either may hold it.
pub data Contact { side: Side, node: Node, chain: Chain }

// For each chain, its first contact at either end, and the chain that its other end is first linked
// to.
pub data Contacts { first: List<Contact?>, at_other_end: List<Chain?> }

// The other chain that a chain's end on this side is first linked to.
pub fn Contacts.chain_on(self, chain: Chain, side: Side) -> Chain? {
  first = try @first[chain]
  if first.side == side { first.chain } else { @at_other_end[chain] }
}

fn Contacts.add(edit self, chain: Chain, contact: Contact) {
  if @first[chain] is none {
    @first[chain] = contact
  } else if @chain_on(chain, contact.side) is none {
    @at_other_end[chain] = contact.chain
  }
}

pub type Chains { pub readonly lists: List<List<Node>>, pub readonly chain_of: List<Chain> }
  claim is_partition(@lists, @chain_of.size)
  claim every chain in @chain_of { chain < @lists.size }

pub fn Chains.new(take lists: List<List<Node>>, node_count: Size) -> Chains {
  proved require is_partition(lists, node_count)
  claim result.lists == old lists and result.chain_of.size == node_count

  var chain_of = List<Chain>.filled(node_count, 0)
  for chain, nodes in lists {
    for node in nodes { chain_of[node] = chain }
  }

  Chains { lists, chain_of }
}

pub fn Chains.into_lists(take self) -> List<List<Node>> { @lists }

pub fn Chains.count(self) -> Size { @lists.size }

// A chain's first node for `:previous`, and its last for `:next`.
pub fn Chains.end(self, chain: Chain, side: Side) -> Node {
  nodes = @lists[chain]
  match side {
    :previous => nodes[0]
    :next => nodes[nodes.size - 1]
  }
}

// The node that a chain's end names by its own link on this side.
pub fn Chains.named_by<Id: Key + Copy + Owned>(
  self,
  links: Links<Id>,
  chain: Chain,
  side: Side,
) -> Node? {
  links.targets(side)[@end(chain, side)]
}

// The chain that has that node.
pub fn Chains.chain_named_by<Id: Key + Copy + Owned>(
  self,
  links: Links<Id>,
  chain: Chain,
  side: Side,
) -> Chain? {
  @chain_of[try @named_by(links, chain, side)]
}

// Whether a chain's end names a missing identity on this side.
pub fn Chains.is_broken<Id: Key + Copy + Owned>(
  self,
  links: Links<Id>,
  chain: Chain,
  side: Side,
) -> Bool {
  links.missing(@end(chain, side), side) is not none
}

// Returns each chain's contacts. `pairs` has every link, in the order that they're to be tried.
pub fn Chains.contacts(self, pairs: [Pair]) -> Contacts {
  proved require @covers(pairs)
  claim @are_contacts(result)

  var found = Contacts {
    first: List<Contact?>.filled(@lists.size, none),
    at_other_end: List<Chain?>.filled(@lists.size, none),
  }

  for pair in pairs {
    front = @chain_of[pair.earlier]
    back = @chain_of[pair.later]
    if front == back { continue }
    if @end(back, :previous) == pair.later {
      found.add(back, Contact { side: :previous, node: pair.earlier, chain: front })
    }

    if @end(front, :next) == pair.earlier {
      found.add(front, Contact { side: :next, node: pair.later, chain: back })
    }
  }

  found
}

// Puts chains end to end at the seams.
pub fn Chains.close(edit self, take seams: List<Seam>) {
  proved require @has_seams(seams)
  claim @grew_from(old self)

  if seams.is_empty() { return }

  // The last seam of a ring is refused, so this starts the ring at its first chain by the fallback.
  seams.sort_by_int(seam => -seam.back)

  var groups = Pieces.new(@lists.size)
  for seam in seams { groups.join(seam.front, seam.back) }

  @put_end_to_end(groups.lists())
}

// Makes one chain of each group of chains. The groups are in the order of their first chains.
pub fn Chains.put_end_to_end(edit self, groups: [List<Chain>]) {
  proved require is_partition(groups, @lists.size)
  claim @grew_from(old self)

  if groups.size == @lists.size { return }

  longer = groups.map(group => @nodes_of(group))
  proof grouping_keeps_chains(@lists, groups, longer, @chain_of.size)
  self = Chains.new(longer, @chain_of.size)
}

fn Chains.nodes_of(self, group: [Chain]) -> List<Node> {
  proved require every chain in group { chain < @lists.size }
  claim result == nodes_in(@lists, group)

  var nodes = List<Node>()
  for chain in group { nodes.extend(@lists[chain]) }
  nodes
}
