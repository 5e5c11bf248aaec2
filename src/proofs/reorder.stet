// Definitions and lemmas for the proofs about corrected orders.
part of reorder

spec fn located<Id: Key + Copy>(
  correction: Correction<Id>,
  entries: [Entry<Id>],
) -> Correction<Node>? {
  require entries.size <= 1 << 56

  match correction {
    :first(item) => :first(try node_of(entries, item))
    :last(item) => :last(try node_of(entries, item))
    :follows(item, previous) => :follows(try node_of(entries, item), try node_of(entries, previous))
  }
}

proof fn locating_keeps_meaning<Id: Key + Copy>(
  order: [Node],
  correction: Correction<Id>,
  entries: [Entry<Id>],
) {
  require entries.size <= 1 << 56,
    entries.all_distinct(entry => entry.id),
    is_order(order, entries.size)
  claim meets(order.map(node => entries[node].id), correction)
    == (located(correction, entries) is some(found) and meets(order, found))

  prove every node in order { node_of(entries, entries[node].id) == node }
}
