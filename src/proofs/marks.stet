// Definitions and lemmas for the proofs about read-only items.
part of marks

pub spec fn first_missing<Id: Key + Copy>(ids: [Id], entries: [Entry<Id>]) -> Int? {
  ids.find_where(id => node_of(entries, id) is none)
}

// What an entry's link says about the order.
pub spec fn said_by<Id: Key + Copy>(entry: Entry<Id>, side: Side) -> Correction<Id> {
  if stored_link(entry, side) is some(named) {
    if side is :previous { :follows(entry.id, named) } else { :follows(named, entry.id) }
  } else {
    if side is :previous { :first(entry.id) } else { :last(entry.id) }
  }
}

// Whether marks on these identities stand for a correction.
pub spec fn stand_for<Id: Key + Copy>(
  ids: [Id],
  correction: Correction<Id>,
  entries: [Entry<Id>],
  sides: [Side],
) -> Bool {
  any entry in entries {
    ids.has(entry.id) and any side in sides { said_by(entry, side) == correction }
  }
}

// Whether an order has each of these items where its own links put it.
pub spec fn are_kept<Id: Key + Copy>(
  ids: [Id],
  order: [Node],
  entries: [Entry<Id>],
  sides: [Side],
) -> Bool {
  is_order(order, entries.size) and every entry in entries {
    if ids.has(entry.id) {
      every side in sides {
        meets(order.map(node => entries[node].id), said_by(entry, side))
      }
    }
  }
}

pub proof fn kept_marks_are_met<Id: Key + Copy>(
  ids: [Id],
  said: [Correction<Id>],
  earlier: [Correction<Id>],
  entries: [Entry<Id>],
  sides: [Side],
) {
  require every correction in said { stand_for(ids, correction, entries, sides) }
  claim every order: List<Node> {
    if meets_all(order, earlier, entries) and are_kept(ids, order, entries, sides) {
      meets_all(order, earlier + said, entries)
    }
  }
}
