// Finds what's wrong with the links. Each kind of fault is judged from the links as they're stored,
// so none depends on how the chains are then put together.
import ./links { Entry, Links, Side }

pub type Fault<Id> =
  // This many items have the same identity.
  | duplicate(id: Id, count: Int)
  // An item's link names an identity that no item has.
  | broken_link(side: Side, item: Id, missing: Id)

pub fn find_all<Id: Key + Copy + Owned>(links: Links<Id>) -> List<Fault<Id>> {
  var faults = duplicates(links.entries)
  for side in links.sides { faults += broken_links(links, side) }
  faults
}

fn duplicates<Id: Key + Copy + Owned>(entries: [Entry<Id>]) -> List<Fault<Id>> {
  var counts = Map<Id, Int>()
  for entry in entries { counts.increment(entry.id) }
  counts.filter_map((id, count) => if count > 1 { Fault<Id>.duplicate(id, count) } else { none })
}

fn broken_links<Id: Key + Copy + Owned>(links: Links<Id>, side: Side) -> List<Fault<Id>> {
  var faults = List<Fault<Id>>()
  for node, entry in links.entries {
    if entry.link(side) is some(named) and links.targets(side)[node] is none {
      faults.push(:broken_link(side, entry.id, named))
    }
  }

  faults
}
