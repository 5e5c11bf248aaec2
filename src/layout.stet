// Lays the chains out in one order, with each side branch next to its fork.
part proofs/layout

import ./assembly
import ./links { Links, Node, Pair, Side, all_pairs }
import ./loops
import ./overlaps
import ./proofs/counting { are_below, are_disjoint, count_in, is_partition, keep_whole, only }
import ./seams

// Where a side branch goes: directly on one side of a node in another chain, its host.
data Anchor { host: Size, node: Node, side: Side }

// The side branches that go just before a node, and just after it.
data Branches { before: List<Size> = [], after: List<Size> = [] }

type Step = open(chain: Size) | place(Node)

pub fn order<Id: Key + Copy + Owned>(links: Links<Id>, node_chains: [List<Node>]) -> List<Node> {
  proved require every node: Node {
    count_in(node_chains, node) == Int(node < links.entries.size)
  }

  proved require are_below(node_chains, links.entries.size),
    every chain in node_chains { chain.size > 0 }
  claim every node: Node { result.count_of(node) == count_in(node_chains, node) }
  claim every chain in node_chains { only(result, chain) == chain }

  pairs = all_pairs(links.targets(:previous), links.targets(:next))

  // From here on, chains that go end to end count as one.
  runs = join_runs(links, node_chains, pairs)
  anchors = find_anchors(runs, pairs, links.entries.size)
  branches = find_branches(runs, anchors, links.entries.size)

  // The side branches are last, so each has been placed by the time that its own turn comes.
  var turns = List<Size>.filled_by(runs.size, chain => chain)
  turns.sort_by(chain => (anchors[chain] is not none, lateness(links, runs[chain])))
  spec all_runs = runs
  placed = flatten(runs, branches, turns)
  prove every chain in node_chains { only(placed, chain) == chain } by {
    if all_runs.first_where(run => only(run, chain) == chain) is some(run) {
      narrowing_twice(placed, run, chain)
    }
  }

  placed
}

// Joins the chains that go end to end. Each rule takes what those before it joined as one chain.
fn join_runs<Id: Key + Copy + Owned>(
  links: Links<Id>,
  node_chains: [List<Node>],
  pairs: [Pair],
) -> List<List<Node>> {
  proved require is_partition(node_chains, links.entries.size)
  proved require every pair in pairs {
    pair.earlier < links.entries.size and pair.later < links.entries.size
  }

  claim is_partition(result, links.entries.size) and keep_whole(result, node_chains)

  // These only save time. Every rule needs two chains and links from both sides, and the first and
  // the last need a broken link.
  if node_chains.size == 1 or links.sides.size == 1 { return node_chains }
  is_broken = links.has_broken_link()

  bridged: List<List<Node>> = if is_broken {
    seams.bridge(links, node_chains)
  } else {
    copy node_chains
  }

  overlapped = overlaps.join(bridged, pairs, links.entries.size)
  finished = seams.finish_moves(links, overlapped)

  // Each chain is still whole after the second rule,
  proof joining_twice(overlapped, bridged, node_chains)

  // after the third,
  proof joining_twice(finished, overlapped, node_chains)
  if not is_broken { return finished }

  extended = seams.extend(links, finished)

  // and after the fourth.
  proof joining_twice(extended, finished, node_chains)
  extended
}

// A chain whose first item names something before it belongs later than one that doesn't, and one
// whose last item names something after it belongs earlier. So the pieces on both sides of a
// deleted row keep their order, whatever the fallback says.
fn lateness<Id: Key + Copy + Owned>(links: Links<Id>, chain: [Node]) -> Int {
  first = links.entries[chain[0]]
  last = links.entries[chain[chain.size - 1]]
  Int(first.previous is not none) - Int(last.next is not none)
}

// Anchors each chain by the first link that joins one of its ends to another chain.
fn find_anchors(node_chains: [List<Node>], pairs: [Pair], size: Size) -> List<Anchor?> {
  proved require are_below(node_chains, size), size == 0 or node_chains.size > 0
  proved require every pair in pairs { pair.earlier < size and pair.later < size }
  claim result.size == node_chains.size and are_anchored_within(result, size)

  chain_of = assembly.index_by_node(node_chains, size)
  var anchors = List<Anchor?>.filled(node_chains.size, none)
  for pair in pairs {
    front = chain_of[pair.earlier]
    back = chain_of[pair.later]
    if front == back { continue }
    if anchors[back] is none and node_chains[back].first() == pair.later {
      anchors[back] = Anchor { host: front, node: pair.earlier, side: :next }
    } else if anchors[front] is none and node_chains[front].last() == pair.earlier {
      anchors[front] = Anchor { host: back, node: pair.later, side: :previous }
    }
  }

  // Where the two sides disagree, chains can be branches of each other. The longest is set free,
  // or the first of several that are equally long.
  for ring in loops.find_all(anchors.map(anchor => anchor?.host)) {
    longest =
      ring.min_by(chain => (-node_chains[chain].size, chain)) else panic("a loop isn't empty")
    anchors[longest] = none
  }

  anchors
}

// Returns each node's side branches, in the order of the nodes that join them to it.
fn find_branches(node_chains: [List<Node>], anchors: [Anchor?], size: Size) -> List<Branches> {
  proved require anchors.size == node_chains.size, are_anchored_within(anchors, size)
  claim result.size == size and are_among(result, anchors.size)

  var branches = List.filled(size, Branches {})
  for chain, anchor in anchors {
    match anchor {
      some(Anchor { node, side: :previous, .. }) => branches[node].before.push(chain)
      some(Anchor { node, side: :next, .. }) => branches[node].after.push(chain)
      none => {}
    }
  }

  // The chains come in the order of their first nodes, which is right for those that go after.
  for edit beside in branches {
    beside.before.sort_by_int(chain => assembly.end_of(node_chains[chain], :next))
  }

  branches
}

// Places each chain in turn, along with its branches. They can nest deeply, so this doesn't
// recurse.
fn flatten(take waiting: List<List<Node>>, branches: [Branches], turns: [Size]) -> List<Node> {
  proved require every chain in 0..waiting.size { turns.has(chain) }
  proved require every chain in turns { chain < waiting.size }
  proved require are_disjoint(waiting),
    are_below(waiting, branches.size),
    are_among(branches, waiting.size)
  claim every node: Node { result.count_of(node) == count_in(old waiting, node) }
  claim every nodes in old waiting { only(result, nodes) == nodes }

  var placed = List<Node>(), steps = List<Step>()
  push_openings(edit steps, turns)
  while steps.pop() is some(step) {
    decreases (waiting.sum(nodes => nodes.size), steps.size)
    invariant every node: Node {
      placed.count_of(node) + steps.count_of(Step.place(node)) + count_in(waiting, node)
        == count_in(old waiting, node)
    }

    invariant every chain, nodes in waiting { nodes.is_empty() or steps.has(Step.open(chain)) }
    invariant open_among(steps, waiting.size)
    invariant are_in_order(old waiting, placed, pending(steps), waiting)

    match step {
      :place(node) => {
        proof placing_keeps_order(old waiting, placed, pending(steps), waiting, node)
        placed.push(node)
      }
      :open(chain) => {
        proof opening_keeps_order(old waiting, placed, pending(steps), waiting, chain)
        push_chain(edit steps, replace(edit waiting[chain], []), branches)
      }
    }
  }

  placed
}

// The steps are a stack, so everything is pushed backward.
fn push_chain(edit steps: List<Step>, nodes: [Node], branches: [Branches]) {
  proved require every node in nodes { node < branches.size }
  claim (old steps).is_prefix_of(steps)
  claim every count: Size {
    if open_among(old steps, count) and are_among(branches, count) { open_among(steps, count) }
  }

  claim pending(steps) == nodes + pending(old steps)
  claim if nodes.is_empty() { steps == old steps }
  claim every node: Node {
    steps.count_of(Step.place(node))
      == (old steps).count_of(Step.place(node)) + nodes.count_of(node)
  }

  for at, node in reverse nodes {
    invariant pending(steps) == nodes[at..] + pending(old steps)

    push_openings(edit steps, branches[node].after)
    steps.push(:place(node))
    push_openings(edit steps, branches[node].before)
  }
}

fn push_openings(edit steps: List<Step>, to_open: [Size]) {
  claim (old steps).is_prefix_of(steps)
  claim every node: Node {
    steps.count_of(Step.place(node)) == (old steps).count_of(Step.place(node))
  }

  claim every step in steps {
    (old steps).has(step) or (step is :open(chain) and to_open.has(chain))
  }

  claim pending(steps) == pending(old steps)
  claim every chain in to_open { steps.has(Step.open(chain)) }

  for chain in reverse to_open { steps.push(:open(chain)) }
}
