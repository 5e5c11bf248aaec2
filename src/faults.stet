// Finds what's wrong with the links. Each kind of fault is judged from the links as they're stored,
// so none depends on how the chains are then put together.
import ./links { Links, Node, Side }
import ./trails
import ./wording { listed, spelled }

pub type Fault<Id> =
  // This many items have the same identity.
  | duplicate(id: Id, count: Int)
  // An item's link names an identity that no item has.
  | broken_link(side: Side, item: Id, missing: Id)
  // The links of several items name the same item.
  | fork(side: Side, at: Id, branches: List<Id>)
  // Each of these items names the one after it in this list, and the last names the first.
  | loop(side: Side, items: List<Id>)
  // An item names a neighbor, whose opposite link names `instead` and not that item.
  | disagreement(side: Side, item: Id, neighbor: Id, instead: Id?)
  // Several items have no link on this side, so each of them says that it's first, or last.
  | several_ends(side: Side, items: List<Id>)

pub fn find_all<Id: Key + Copy + Owned>(links: Links<Id>) -> List<Fault<Id>> {
  var faults = links.duplicates().map((id, count) => Fault<Id>.duplicate(id, count))
  for side in links.sides {
    faults += broken_links(links, side)
    faults += forks(links, side)
    faults += loops(links, side)
    if links.sides.has(side.opposite()) { faults += disagreements(links, side) }
    faults += several_ends(links, side)
  }

  faults
}

fn broken_links<Id: Key + Copy + Owned>(links: Links<Id>, side: Side) -> List<Fault<Id>> {
  var faults = List<Fault<Id>>()
  for node, entry in links.entries {
    if entry.link(side) is some(named) and links.targets(side)[node] is none {
      faults.push(:broken_link(side, entry.id, named))
    }
  }

  faults
}

fn forks<Id: Key + Copy + Owned>(links: Links<Id>, side: Side) -> List<Fault<Id>> {
  var followers = List.filled(links.entries.size, List<Node>())
  for node, target in links.targets(side) {
    if target is some(at) { followers[at].push(node) }
  }

  var faults = List<Fault<Id>>()
  for at, branches in followers {
    if branches.size > 1 {
      faults.push(:fork(side, links.entries[at].id, links.ids(branches)))
    }
  }

  faults
}

fn loops<Id: Key + Copy + Owned>(links: Links<Id>, side: Side) -> List<Fault<Id>> {
  trails.loops(links.targets(side)).map(ring => Fault<Id>.loop(side, links.ids(ring)))
}

fn disagreements<Id: Key + Copy + Owned>(links: Links<Id>, side: Side) -> List<Fault<Id>> {
  var faults = List<Fault<Id>>()
  for node, entry in links.entries {
    neighbor = links.entries[links.targets(side)[node] else continue]
    answer = neighbor.link(side.opposite())
    if answer != entry.id {
      faults.push(:disagreement(side, entry.id, neighbor.id, answer))
    }
  }

  faults
}

fn several_ends<Id: Key + Copy + Owned>(links: Links<Id>, side: Side) -> List<Fault<Id>> {
  ends = links.entries.filter(entry => entry.link(side) is none).map(entry => entry.id)
  if ends.size > 1 { [:several_ends(side, ends)] } else { [] }
}

Fault<Id: Shown> is Shown {
  fn text(self) -> Text {
    match self {
      :duplicate(id, count) => "{count} items have the identity {id}"
      :broken_link(side, item, missing) => "{item}'s {side} item is {missing}, which is missing"
      :fork(side, at, branches) =>
        "several items have {at} as their {side} item: {listed(branches)}"
      :loop(side, items) => "the {side} links make a loop: {listed(items)}"
      :disagreement(side, item, neighbor, instead) => {
        answer = "{neighbor}'s {side.opposite()} item is {spelled(instead)}"
        "{item}'s {side} item is {neighbor}, but {answer}"
      }
      :several_ends(side, items) => "several items have no {side} item: {listed(items)}"
    }
  }
}
