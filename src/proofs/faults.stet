// Lemmas that relate the nodes which the search works on to the identities in fault_rules.stet.
part of faults

// Whether a search of just these sides covers a fault.
spec fn is_on<Id: Key + Copy>(fault: Fault<Id>, sides: [Side]) -> Bool {
  match fault {
    :duplicate(_, _) => true
    :broken_link(side, _, _)
      | :fork(side, _, _)
      | :loop(side, _)
      | :disagreement(side, _, _, _)
      | :several_ends(side, _) => sides.has(side)
  }
}

// The nodes whose links lead to `at`.
spec fn followers_of(targets: [Node?], at: Int) -> [Int] {
  claim every node in result { 0 <= node < targets.size and targets[node] == at }

  if targets.size == 0 { return [] }
  last = targets.size - 1
  followers_of(targets[..last], at) + if targets[last] == at { [last] } else { [] }
}

proof fn followers_hold_the_link<Id: Key + Copy>(
  entries: [Entry<Id>],
  side: Side,
  targets: [Node?],
  at: Int,
  id: Id,
) {
  require targets.size == entries.size
  require every node, entry in entries { (targets[node] == at) == (stored_link(entry, side) == id) }
  claim followers_of(targets, at).map(node => entries[node].id) == holders(entries, side, id)

  last = entries.size - 1
  if last >= 0 {
    followers_hold_the_link(entries[..last], side, targets[..last], at, id)
  }
}
