// Definitions and lemmas for the proofs that each chain keeps its order, and no index is out of
// range.
part of layout

spec fn are_among(branches: [Branches], chain_count: Int) -> Bool {
  every beside in branches {
    (every chain in beside.before { chain < chain_count })
      and every chain in beside.after { chain < chain_count }
  }
}

spec fn open_among(steps: [Step], chain_count: Int) -> Bool {
  every step in steps {
    if step is :open(chain) { chain < chain_count }
  }
}

// The nodes that some steps are yet to place, in the order that they will be.
spec fn pending(steps: [Step]) -> [Node] {
  top = steps.last() else return []
  below = pending(steps[..steps.size - 1])
  if top is :place(node) { [node] + below } else { below }
}

// Whether each chain is either still waiting, or else placed and pending in its own order.
spec fn are_in_order(
  all: [List<Node>],
  placed: [Node],
  coming: [Node],
  waiting: [List<Node>],
) -> Bool {
  waiting.size == all.size and every chain, nodes in all {
    only(placed, nodes) + only(coming, nodes) + waiting[chain] == nodes
      and (waiting[chain].is_empty() or waiting[chain] == nodes)
  }
}

proof fn placing_keeps_order(
  all: [List<Node>],
  placed: [Node],
  coming: [Node],
  waiting: [List<Node>],
  node: Node,
) {
  require are_in_order(all, placed, [node] + coming, waiting)
  claim are_in_order(all, placed + [node], coming, waiting)
}

proof fn opening_keeps_order(
  all: [List<Node>],
  placed: [Node],
  coming: [Node],
  waiting: [List<Node>],
  opened: Chain,
) {
  require are_disjoint(all), are_in_order(all, placed, coming, waiting)
  claim if opened < waiting.size {
    are_in_order(all, placed, waiting[opened] + coming, waiting.with_item_at(opened, []))
  }

  if opened < waiting.size {
    prove every chain, nodes in all {
      only(waiting[opened], nodes) == if chain == opened { waiting[opened] } else { [] }
    }
  }
}
