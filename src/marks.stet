// A *mark* says that an item is read-only. It stands for the corrections that put the item where
// its own links say, and an order that meets those needs no repair to that item.
import ./corrections { Correction, RefusedCorrection }
import ./links { Entry, Side }

pub type MarkReason<Id> =
  // No item has the marked identity.
  | missing
  // One of the item's links names this identity, which no item has.
  | broken_link(missing: Id)
  // One of its links says this, which no order meets along with the earlier marks and corrections.
  | cannot_be_met(link: Correction<Id>)

// An identity that couldn't be marked as read-only.
pub data RefusedMark<Id> { item: Id, reason: MarkReason<Id> }

RefusedMark<Id: Shown> is Shown {
  fn text(self) -> Text {
    why: Text = match @reason {
      :missing => "no item has that identity"
      :broken_link(missing) => "its link to {missing} has to change, as no item has that identity"
      :cannot_be_met(link) => "its link says that {link}, "
        + "and no order meets that along with any other read-only links and corrections"
    }

    "can't make {@item} read-only: {why}"
  }
}

// Returns the entry of each identity, or fails at the first that no item has.
pub fn look_up<Id: Key + Copy + Owned>(ids: [Id], entries: [Entry<Id>]) -> List<Entry<Id>>
    fails RefusedMark<Id> {
  nodes = links.index_by_id(entries)
  var marked = List<Entry<Id>>()
  for id in ids {
    node = nodes.get(id) else fail RefusedMark<Id> { item: id, reason: :missing }
    marked.push(entries[node])
  }

  marked
}

pub fn as_corrections<Id: Key + Copy + Owned>(
  marked: [Entry<Id>],
  sides: [Side],
) -> List<Correction<Id>> {
  marked.flat_map(entry => sides.map(side => as_correction(entry, side)))
}

fn as_correction<Id: Key + Copy + Owned>(entry: Entry<Id>, side: Side) -> Correction<Id> {
  match side {
    :previous => if entry.previous is some(id) { :follows(entry.id, id) } else { :first(entry.id) }
    :next => if entry.next is some(id) { :follows(id, entry.id) } else { :last(entry.id) }
  }
}

// Traces a refused correction back to its mark. Two neighbors can stand for the same correction,
// and then it was refused for the first of them.
pub fn refusal_for<Id: Key + Copy + Owned>(
  refusal: RefusedCorrection<Id>,
  marked: [Entry<Id>],
  sides: [Side],
) -> RefusedMark<Id> {
  holder = marked.first_where(
    entry => sides.any(side => as_correction(entry, side) == refusal.correction)
  ) else panic("a survey's earlier corrections are never refused")
  reason: MarkReason<Id> = match refusal.reason {
    :missing(id) => :broken_link(id)
    :cannot_be_met => :cannot_be_met(refusal.correction)
  }

  RefusedMark { item: holder.id, reason }
}
