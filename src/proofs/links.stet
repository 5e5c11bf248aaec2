// What it means for a link to lead to a node.
part of links

pub spec fn stored_link<Id: Copy>(entry: Entry<Id>, side: Side) -> Id? {
  if side is :previous { entry.previous } else { entry.next }
}

// The first node with this identity.
pub spec fn node_of<Id: Key + Copy>(entries: [Entry<Id>], id: Id) -> Int? {
  entries.find_where(entry => entry.id == id)
}

// Whether each of one side's targets is the node that its link names.
pub spec fn are_targets<Id: Key + Copy>(
  targets: [Node?],
  entries: [Entry<Id>],
  side: Side,
) -> Bool {
  targets.size == entries.size and every node, entry in entries {
    if stored_link(entry, side) is some(id) {
      targets[node] == node_of(entries, id)
    } else {
      targets[node] is none
    }
  }
}

// Whether every target is one of the nodes.
pub spec fn are_in_range(targets: [Node?]) -> Bool {
  every target in targets {
    if target is some(node) { node < targets.size }
  }
}

// Whether these links lead where the others do, except that none joins one of the pairs.
pub spec fn Links.lack_only(self, pairs: [Pair], others: Links<Id>) -> Bool {
  @entries.size == others.entries.size and every pair: Pair {
    if pair.earlier < @entries.size and pair.later < @entries.size {
      (@previous_targets[pair.later] == pair.earlier)
          == (others.previous_targets[pair.later] == pair.earlier and not pairs.has(pair))
        and (@next_targets[pair.earlier] == pair.later)
          == (others.next_targets[pair.earlier] == pair.later and not pairs.has(pair))
    }
  }
}

pub spec fn is_linked(previous: [Node?], next: [Node?], earlier: Node, later: Node) -> Bool {
  (later < previous.size and previous[later] == earlier)
    or (earlier < next.size and next[earlier] == later)
}

pub spec fn is_stored(targets: [Node?], side: Side, pair: Pair) -> Bool {
  match side {
    :previous => pair.later < targets.size and targets[pair.later] == pair.earlier
    :next => pair.earlier < targets.size and targets[pair.earlier] == pair.later
  }
}
