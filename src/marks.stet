// A *mark* says that an item is read-only. It stands for the corrections that put the item where
// its own links say, and an order that meets those needs no repair to that item.
part proofs/marks

import ./corrections { Correction, RefusedCorrection, meets, meets_all }
import ./links { Entry, Node, Side, node_of, stored_link }
import ./proofs/counting { is_order }

pub type MarkReason<Id> =
  // No item has the marked identity.
  | missing
  // One of the item's links names this identity, which no item has.
  | broken_link(missing: Id)
  // One of its links says this, which no order meets along with the earlier marks and corrections.
  | cannot_be_met(link: Correction<Id>)

// An identity that couldn't be marked as read-only.
pub data RefusedMark<Id> { item: Id, reason: MarkReason<Id> }

RefusedMark<Id: Shown> is Shown {
  fn text(self) -> Text {
    why: Text = match @reason {
      :missing => "no item has that identity"
      :broken_link(missing) => "its link to {missing} has to change, as no item has that identity"
      :cannot_be_met(link) => "its link says that {link}, "
        + "and no order meets that along with any other read-only links and corrections"
    }

    "can't make {@item} read-only: {why}"
  }
}

// Returns the entry of each identity, or fails at the first that no item has.
pub fn look_up<Id: Key + Copy + Owned>(ids: [Id], entries: [Entry<Id>]) -> List<Entry<Id>>
    fails RefusedMark<Id> {
  claim succeeds == (first_missing(ids, entries) is none)
  claim if fails RefusedMark(refusal) {
    first_missing(ids, entries) is some(at)
      and refusal.item == ids[at]
      and refusal.reason is :missing
  }

  claim if succeeds {
    result.size == ids.size
      and every at, entry in result { entry.id == ids[at] and entries.has(entry) }
  }

  nodes = links.index_by_id(entries)
  var marked = List<Entry<Id>>()
  for at, id in ids {
    invariant marked.size == at
    invariant every done, entry in marked { entry.id == ids[done] and entries.has(entry) }

    node = nodes.get(id) else fail RefusedMark<Id> { item: id, reason: :missing }
    marked.push(entries[node])
  }

  marked
}

pub fn as_corrections<Id: Key + Copy + Owned>(
  marked: [Entry<Id>],
  sides: [Side],
) -> List<Correction<Id>> {
  claim result.size == marked.size * sides.size
  claim every correction: Correction<Id> {
    result.has(correction) == any entry in marked {
      any side in sides { said_by(entry, side) == correction }
    }
  }

  marked.flat_map(entry => sides.map(side => as_correction(entry, side)))
}

fn as_correction<Id: Key + Copy + Owned>(entry: Entry<Id>, side: Side) -> Correction<Id> {
  claim result == said_by(entry, side)

  match side {
    :previous => if entry.previous is some(id) { :follows(entry.id, id) } else { :first(entry.id) }
    :next => if entry.next is some(id) { :follows(id, entry.id) } else { :last(entry.id) }
  }
}

// Traces a refused correction back to its mark. Two neighbors can stand for the same correction,
// and then it was refused for the first of them.
pub fn refusal_for<Id: Key + Copy + Owned>(
  refusal: RefusedCorrection<Id>,
  marked: [Entry<Id>],
  sides: [Side],
) -> RefusedMark<Id> {
  proved require any entry in marked {
    any side in sides { said_by(entry, side) == refusal.correction }
  }

  holder = marked.first_where(
    entry => sides.any(side => as_correction(entry, side) == refusal.correction)
  ) else panic("a survey's earlier corrections are never refused")
  reason: MarkReason<Id> = match refusal.reason {
    :missing(id) => :broken_link(id)
    :cannot_be_met => :cannot_be_met(refusal.correction)
  }

  RefusedMark { item: holder.id, reason }
}
