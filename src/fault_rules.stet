// What it means for each fault to be there. The claims on `faults()` rest on these definitions,
// which share no code with the search for faults. None of this is compiled.
import ./faults { Fault }
import ./links { Entry, Node, Side, node_of, stored_link, are_targets }
import ./loop_rules

// Whether some entries, in fallback order, have this fault in the links that they store.
pub spec fn is_real<Id: Key + Copy>(fault: Fault<Id>, entries: [Entry<Id>], sides: [Side]) -> Bool {
  match fault {
    :duplicate(id, count) => count > 1 and count == entries.count(entry => entry.id == id)
    :broken_link(side, item, missing) => sides.has(side) and is_broken(entries, side, item, missing)
    :fork(side, at, branches) => sides.has(side) and is_fork(entries, side, at, branches)
    :loop(side, items) => sides.has(side) and is_loop(entries, side, items)
    :disagreement(side, item, neighbor, instead) => sides.has(:previous)
      and sides.has(:next)
      and is_disagreement(entries, side, item, neighbor, instead)
    :several_ends(side, items) => sides.has(side) and are_ends(entries, side, items)
  }
}

pub spec fn is_broken<Id: Key + Copy>(
  entries: [Entry<Id>],
  side: Side,
  item: Id,
  missing: Id,
) -> Bool {
  names(entries, side, item, missing) and every entry in entries { entry.id != missing }
}

pub spec fn is_fork<Id: Key + Copy>(
  entries: [Entry<Id>],
  side: Side,
  at: Id,
  branches: [Id],
) -> Bool {
  branches.size > 1 and branches == holders(entries, side, at) and node_of(entries, at) is not none
}

// Each item names the one after it, and the last names the first. It starts at its first item by
// the fallback, so there's only one way to list a loop.
pub spec fn is_loop<Id: Key + Copy>(entries: [Entry<Id>], side: Side, items: [Id]) -> Bool {
  items.size > 0
    and items.all_distinct(id => id)
    and node_of(entries, items[0]) is some(first)
    and every at, id in items {
      node_of(entries, id) is some(node)
        and first <= node
        and stored_link(entries[node], side) == items[if at + 1 < items.size { at + 1 } else { 0 }]
    }
}

pub spec fn is_disagreement<Id: Key + Copy>(
  entries: [Entry<Id>],
  side: Side,
  item: Id,
  neighbor: Id,
  instead: Id?,
) -> Bool {
  at = node_of(entries, neighbor) else return false
  answer = if side is :previous { entries[at].next } else { entries[at].previous }
  names(entries, side, item, neighbor) and instead == answer and instead != item
}

pub spec fn are_ends<Id: Key + Copy>(entries: [Entry<Id>], side: Side, items: [Id]) -> Bool {
  items.size > 1 and items == holders(entries, side, none)
}

pub spec fn names<Id: Key + Copy>(entries: [Entry<Id>], side: Side, item: Id, named: Id) -> Bool {
  any entry in entries { entry.id == item and stored_link(entry, side) == named }
}

// The identities of all the entries that hold this link.
pub spec fn holders<Id: Key + Copy>(entries: [Entry<Id>], side: Side, link: Id?) -> [Id] {
  entries.filter(entry => stored_link(entry, side) == link).map(entry => entry.id)
}

// The nodes whose links lead to `at`.
pub spec fn followers_of(targets: [Node?], at: Int) -> [Int] {
  claim every node in result { 0 <= node < targets.size and targets[node] == at }

  if targets.size == 0 { return [] }
  last = targets.size - 1
  followers_of(targets[..last], at) + if targets[last] == at { [last] } else { [] }
}

pub proof fn followers_hold_the_link<Id: Key + Copy>(
  entries: [Entry<Id>],
  side: Side,
  targets: [Node?],
  at: Int,
  id: Id,
) {
  require targets.size == entries.size
  require every node, entry in entries { (targets[node] == at) == (stored_link(entry, side) == id) }
  claim followers_of(targets, at).map(node => entries[node].id) == holders(entries, side, id)

  last = entries.size - 1
  if last >= 0 {
    followers_hold_the_link(entries[..last], side, targets[..last], at, id)
  }
}

pub spec fn has_duplicates_first<Id: Key + Copy>(faults: [Fault<Id>]) -> Bool {
  every at, fault in faults {
    if fault is :duplicate(_, _) {
      every before in 0..at { faults[before] is :duplicate(_, _) }
    }
  }
}

// Whether a search of just these sides covers a fault.
pub spec fn is_on<Id: Key + Copy>(fault: Fault<Id>, sides: [Side]) -> Bool {
  match fault {
    :duplicate(_, _) => true
    :broken_link(side, _, _)
      | :fork(side, _, _)
      | :loop(side, _)
      | :disagreement(side, _, _, _)
      | :several_ends(side, _) => sides.has(side)
  }
}

pub proof fn loop_of_nodes_is_real<Id: Key + Copy>(
  entries: [Entry<Id>],
  side: Side,
  targets: [Node?],
  ring: [Node],
) {
  require are_targets(targets, entries, side), loop_rules.is_loop(targets, ring)
  claim is_loop(entries, side, ring.map(node => entries[node].id))

  prove every at, node in ring { node_of(entries, entries[node].id) == node } by {
    prove targets[ring[if at > 0 { at - 1 } else { ring.size - 1 }]] == node
  }
}

pub spec fn nodes_of<Id: Key + Copy>(entries: [Entry<Id>], items: [Id]) -> [Node] {
  items.map(id => Node.of(node_of(entries, id) else 0) else 0)
}

pub proof fn real_loop_has_nodes<Id: Key + Copy>(
  entries: [Entry<Id>],
  side: Side,
  targets: [Node?],
  items: [Id],
) {
  require entries.size <= 1 << 56,
    are_targets(targets, entries, side),
    is_loop(entries, side, items)
  claim loop_rules.is_loop(targets, nodes_of(entries, items))
  claim nodes_of(entries, items).map(node => entries[node].id) == items
}
