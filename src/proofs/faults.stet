// What it means for each fault to be there, and lemmas that relate that to the nodes which the
// search works on. The claims on `faults()` rest on these definitions, which share no code with the
// search.
part of faults

// Whether some entries, in fallback order, have this fault in the links that they store.
pub spec fn is_real<Id: Key + Copy>(fault: Fault<Id>, entries: [Entry<Id>], sides: [Side]) -> Bool {
  match fault {
    :duplicate(id, count) => count > 1 and count == entries.count(entry => entry.id == id)
    :broken_link(side, item, missing) => sides.has(side) and is_broken(entries, side, item, missing)
    :fork(side, at, branches) => sides.has(side) and is_fork(entries, side, at, branches)
    :loop(side, items) => sides.has(side) and is_loop(entries, side, items)
    :disagreement(side, item, neighbor, instead) => sides.has(:previous)
      and sides.has(:next)
      and is_disagreement(entries, side, item, neighbor, instead)
    :several_ends(side, items) => sides.has(side) and are_ends(entries, side, items)
  }
}

pub spec fn is_broken<Id: Key + Copy>(
  entries: [Entry<Id>],
  side: Side,
  item: Id,
  missing: Id,
) -> Bool {
  names(entries, side, item, missing) and every entry in entries { entry.id != missing }
}

pub spec fn is_fork<Id: Key + Copy>(
  entries: [Entry<Id>],
  side: Side,
  at: Id,
  branches: [Id],
) -> Bool {
  branches.size > 1 and branches == holders(entries, side, at) and node_of(entries, at) is not none
}

pub spec fn is_disagreement<Id: Key + Copy>(
  entries: [Entry<Id>],
  side: Side,
  item: Id,
  neighbor: Id,
  instead: Id?,
) -> Bool {
  at = node_of(entries, neighbor) else return false
  answer = if side is :previous { entries[at].next } else { entries[at].previous }
  names(entries, side, item, neighbor) and instead == answer and instead != item
}

pub spec fn are_ends<Id: Key + Copy>(entries: [Entry<Id>], side: Side, items: [Id]) -> Bool {
  items.size > 1 and items == holders(entries, side, none)
}

pub spec fn names<Id: Key + Copy>(entries: [Entry<Id>], side: Side, item: Id, named: Id) -> Bool {
  any entry in entries { entry.id == item and stored_link(entry, side) == named }
}

// The identities of all the entries that hold this link.
pub spec fn holders<Id: Key + Copy>(entries: [Entry<Id>], side: Side, link: Id?) -> [Id] {
  entries.filter(entry => stored_link(entry, side) == link).map(entry => entry.id)
}

pub spec fn has_duplicates_first<Id: Key + Copy>(faults: [Fault<Id>]) -> Bool {
  every at, fault in faults {
    if fault is :duplicate(_, _) {
      every before in 0..at { faults[before] is :duplicate(_, _) }
    }
  }
}

// Whether a search of just these sides covers a fault.
spec fn is_on<Id: Key + Copy>(fault: Fault<Id>, sides: [Side]) -> Bool {
  match fault {
    :duplicate(_, _) => true
    :broken_link(side, _, _)
      | :fork(side, _, _)
      | :loop(side, _)
      | :disagreement(side, _, _, _)
      | :several_ends(side, _) => sides.has(side)
  }
}

// The nodes whose links lead to `at`.
spec fn followers_of(targets: [Node?], at: Int) -> [Int] {
  claim every node in result { 0 <= node < targets.size and targets[node] == at }

  if targets.size == 0 { return [] }
  last = targets.size - 1
  followers_of(targets[..last], at) + if targets[last] == at { [last] } else { [] }
}

proof fn followers_hold_the_link<Id: Key + Copy>(
  entries: [Entry<Id>],
  side: Side,
  targets: [Node?],
  at: Int,
  id: Id,
) {
  require targets.size == entries.size
  require every node, entry in entries { (targets[node] == at) == (stored_link(entry, side) == id) }
  claim followers_of(targets, at).map(node => entries[node].id) == holders(entries, side, id)

  last = entries.size - 1
  if last >= 0 {
    followers_hold_the_link(entries[..last], side, targets[..last], at, id)
  }
}
