// Lemmas that relate the nodes which the search works on to the identities in fault_rules.stet.
part of faults

// Whether a search of just these sides covers a fault.
spec fn is_on<Id: Key + Copy>(fault: Fault<Id>, sides: [Side]) -> Bool {
  match fault {
    :duplicate(_, _) => true
    :broken_link(side, _, _)
      | :fork(side, _, _)
      | :loop(side, _)
      | :disagreement(side, _, _, _)
      | :several_ends(side, _) => sides.has(side)
  }
}

// The nodes whose links lead to `at`.
spec fn followers_of(targets: [Node?], at: Int) -> [Int] {
  claim every node in result { 0 <= node < targets.size and targets[node] == at }

  if targets.size == 0 { return [] }
  last = targets.size - 1
  followers_of(targets[..last], at) + if targets[last] == at { [last] } else { [] }
}

proof fn followers_hold_the_link<Id: Key + Copy>(
  entries: [Entry<Id>],
  side: Side,
  targets: [Node?],
  at: Int,
  id: Id,
) {
  require targets.size == entries.size
  require every node, entry in entries { (targets[node] == at) == (stored_link(entry, side) == id) }
  claim followers_of(targets, at).map(node => entries[node].id) == holders(entries, side, id)

  last = entries.size - 1
  if last >= 0 {
    followers_hold_the_link(entries[..last], side, targets[..last], at, id)
  }
}

proof fn loop_of_nodes_is_real<Id: Key + Copy>(
  entries: [Entry<Id>],
  side: Side,
  targets: [Node?],
  ring: [Node],
) {
  require are_targets(targets, entries, side), loop_rules.is_loop(targets, ring)
  claim is_loop(entries, side, ring.map(node => entries[node].id))

  prove every at, node in ring { node_of(entries, entries[node].id) == node } by {
    prove targets[ring[if at > 0 { at - 1 } else { ring.size - 1 }]] == node
  }
}

spec fn nodes_of<Id: Key + Copy>(entries: [Entry<Id>], items: [Id]) -> [Node] {
  items.map(id => Node.of(node_of(entries, id) else 0) else 0)
}

proof fn real_loop_has_nodes<Id: Key + Copy>(
  entries: [Entry<Id>],
  side: Side,
  targets: [Node?],
  items: [Id],
) {
  require entries.size <= 1 << 56,
    are_targets(targets, entries, side),
    is_loop(entries, side, items)
  claim loop_rules.is_loop(targets, nodes_of(entries, items))
  claim nodes_of(entries, items).map(node => entries[node].id) == items
}
