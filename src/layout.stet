// Lays the chains out in one order, with each side branch next to its fork.
part proofs/layout

import ./chains { Chain, Chains, Contact }
import ./links { Links, Node, Pair, all_pairs }
import ./loops
import ./proofs/counting {
  are_below, are_disjoint, count_in, is_partition, is_whole_in, narrowing_twice, only,
}
import ./seams

// The side branches that go just before a node, and just after it.
data Branches { before: List<Chain> = [], after: List<Chain> = [] }

type Step = open(chain: Chain) | place(Node)

pub fn order<Id: Key + Copy + Owned>(links: Links<Id>, node_chains: [List<Node>]) -> List<Node> {
  proved require is_partition(node_chains, links.entries.size)
  claim every node: Node { result.count_of(node) == count_in(node_chains, node) }
  claim every nodes in node_chains { only(result, nodes) == nodes }

  pairs = all_pairs(links.targets(:previous), links.targets(:next))
  var chains = Chains.new(node_chains, links.entries.size)
  prove every nodes in node_chains { is_whole_in(chains.lists, nodes) }
  seams.close_all(edit chains, links, pairs)
  anchors = find_anchors(chains, pairs)
  branches = find_branches(chains, anchors)

  // The side branches are last, so each has been placed by the time that its own turn comes.
  var turns = List<Chain>.filled_by(chains.count(), chain => chain)
  turns.sort_by(chain => (anchors[chain] is not none, lateness(chains, links, chain)))
  spec longer = chains.lists
  placed = flatten(chains.into_lists(), branches, turns)
  prove every nodes in node_chains { only(placed, nodes) == nodes } by {
    if longer.first_where(whole => only(whole, nodes) == nodes) is some(whole) {
      narrowing_twice(placed, whole, nodes)
    }
  }

  placed
}

// A chain whose first item names something before it belongs later than one that doesn't, and one
// whose last item names something after it belongs earlier. So the pieces on both sides of a
// deleted row keep their order, whatever the fallback says.
fn lateness<Id: Key + Copy + Owned>(chains: Chains, links: Links<Id>, chain: Chain) -> Int {
  first = links.entries[chains.end(chain, :previous)]
  last = links.entries[chains.end(chain, :next)]
  Int(first.previous is not none) - Int(last.next is not none)
}

// For each chain that's a side branch, returns its *anchor*, the link that places it beside a node
// of its host.
fn find_anchors(chains: Chains, pairs: [Pair]) -> List<Contact?> {
  proved require chains.covers(pairs)
  claim result.size == chains.lists.size and every anchor in result { chains.has_contact(anchor) }

  var anchors = chains.contacts(pairs).first

  // Where the two sides disagree, chains can be branches of each other. The longest is set free,
  // or the first of several that are equally long.
  for ring in loops.find_all(anchors.map(anchor => anchor?.chain)) {
    longest =
      ring.min_by(chain => (-chains.lists[chain].size, chain)) else panic("a loop isn't empty")
    anchors[longest] = none
  }

  anchors
}

// Returns each node's side branches, in the order of the nodes that join them to it.
fn find_branches(chains: Chains, anchors: [Contact?]) -> List<Branches> {
  proved require anchors.size == chains.lists.size,
    every anchor in anchors { chains.has_contact(anchor) }
  claim result.size == chains.chain_of.size and are_among(result, anchors.size)

  var branches = List.filled(chains.chain_of.size, Branches {})
  for chain, anchor in anchors {
    match anchor {
      some(Contact { node, side: :previous, .. }) => branches[node].after.push(chain)
      some(Contact { node, side: :next, .. }) => branches[node].before.push(chain)
      none => {}
    }
  }

  // The chains come in the order of their first nodes, which is right for those that go after.
  for edit beside in branches { beside.before.sort_by_int(chain => chains.end(chain, :next)) }

  branches
}

// Places each chain in turn, along with its branches. They can nest deeply, so this doesn't
// recurse.
fn flatten(take waiting: List<List<Node>>, branches: [Branches], turns: [Chain]) -> List<Node> {
  proved require every chain in 0..waiting.size { turns.has(chain) }
  proved require every chain in turns { chain < waiting.size }
  proved require are_disjoint(waiting),
    are_below(waiting, branches.size),
    are_among(branches, waiting.size)
  claim every node: Node { result.count_of(node) == count_in(old waiting, node) }
  claim every nodes in old waiting { only(result, nodes) == nodes }

  var placed = List<Node>(), steps = List<Step>()
  push_openings(edit steps, turns)
  while steps.pop() is some(step) {
    decreases (waiting.sum(nodes => nodes.size), steps.size)
    invariant every node: Node {
      placed.count_of(node) + steps.count_of(Step.place(node)) + count_in(waiting, node)
        == count_in(old waiting, node)
    }

    invariant every chain, nodes in waiting { nodes.is_empty() or steps.has(Step.open(chain)) }
    invariant open_among(steps, waiting.size)
    invariant are_in_order(old waiting, placed, pending(steps), waiting)

    match step {
      :place(node) => {
        proof placing_keeps_order(old waiting, placed, pending(steps), waiting, node)
        placed.push(node)
      }
      :open(chain) => {
        proof opening_keeps_order(old waiting, placed, pending(steps), waiting, chain)
        push_chain(edit steps, replace(edit waiting[chain], []), branches)
      }
    }
  }

  placed
}

// The steps are a stack, so everything is pushed backward.
fn push_chain(edit steps: List<Step>, nodes: [Node], branches: [Branches]) {
  proved require every node in nodes { node < branches.size }
  claim (old steps).is_prefix_of(steps)
  claim every count: Size {
    if open_among(old steps, count) and are_among(branches, count) { open_among(steps, count) }
  }

  claim pending(steps) == nodes + pending(old steps)
  claim if nodes.is_empty() { steps == old steps }
  claim every node: Node {
    steps.count_of(Step.place(node))
      == (old steps).count_of(Step.place(node)) + nodes.count_of(node)
  }

  for at, node in reverse nodes {
    invariant pending(steps) == nodes[at..] + pending(old steps)

    push_openings(edit steps, branches[node].after)
    steps.push(:place(node))
    push_openings(edit steps, branches[node].before)
  }
}

fn push_openings(edit steps: List<Step>, to_open: [Chain]) {
  claim (old steps).is_prefix_of(steps)
  claim every node: Node {
    steps.count_of(Step.place(node)) == (old steps).count_of(Step.place(node))
  }

  claim every step in steps {
    (old steps).has(step) or (step is :open(chain) and to_open.has(chain))
  }

  claim pending(steps) == pending(old steps)
  claim every chain in to_open { steps.has(Step.open(chain)) }

  for chain in reverse to_open { steps.push(:open(chain)) }
}
