// What it means for a gap to be there.
part of gaps

spec fn is_only_holder<Id: Key + Copy>(
  entries: [Entry<Id>],
  node: Node,
  side: Side,
  id: Id,
) -> Bool {
  node < entries.size
    and every other, entry in entries { (stored_link(entry, side) == id) == (other == node) }
}

// Whether the two nodes name the same missing identity, and no other link does.
pub spec fn is_removal<Id: Key + Copy>(entries: [Entry<Id>], pair: Pair) -> Bool {
  pair.earlier < entries.size
    and entries[pair.earlier].next is some(id)
    and node_of(entries, id) is none
    and is_only_holder(entries, pair.earlier, :next, id)
    and is_only_holder(entries, pair.later, :previous, id)
}

// Whether `found` has the holders of each missing identity, among the nodes below `done`.
spec fn are_holders<Id: Key + Copy + Owned>(
  found: Map<Id, Holders>,
  entries: [Entry<Id>],
  side: Side,
  done: Int,
) -> Bool {
  0 <= done <= entries.size
    and (every id: Id {
      found.has(id)
        == (node_of(entries, id) is none
          and any entry in entries[..done] { stored_link(entry, side) == id })
    })
    and every id: Id {
      every node: Node {
        (found.get(id) == Holders.one(node))
          == (found.has(id) and is_only_holder(entries[..done], node, side, id))
      }
    }
}

// Whether an item says that it's directly between these two.
spec fn is_between<Id: Key + Copy>(entries: [Entry<Id>], node: Int, gap: Pair) -> Bool {
  0 <= node < entries.size
    and gap.earlier < entries.size
    and gap.later < entries.size
    and entries[node].previous == entries[gap.earlier].id
    and entries[node].next == entries[gap.later].id
}

// Whether two items say that they're between the same two others.
pub spec fn is_raced<Id: Key + Copy>(entries: [Entry<Id>], gap: Pair) -> Bool {
  any one in 0..entries.size {
    any other in 0..entries.size {
      one != other and is_between(entries, one, gap) and is_between(entries, other, gap)
    }
  }
}

// Whether an item was removed between these two, or inserts raced after one or before the other.
pub spec fn is_at_gap<Id: Key + Copy>(entries: [Entry<Id>], pair: Pair) -> Bool {
  is_removal(entries, pair) or any gap: Pair {
    is_raced(entries, gap) and (gap.earlier == pair.earlier or gap.later == pair.later)
  }
}
