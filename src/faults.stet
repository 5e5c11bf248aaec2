// Finds what's wrong with the links. Each kind of fault is judged from the links as they're stored,
// so none depends on how the chains are then put together.
part proofs/faults

import ./links { Entry, Links, Node, Side, node_of, stored_link }
import ./loops { is_loop }
import ./wording { listed, spelled }

pub type Fault<Id> =
  // This many items have the same identity.
  | duplicate(id: Id, count: Int)
  // An item's link names an identity that no item has.
  | broken_link(side: Side, item: Id, missing: Id)
  // The links of several items name the same item.
  | fork(side: Side, at: Id, branches: List<Id>)
  // Each of these items names the one after it in this list, and the last names the first.
  | loop(side: Side, items: List<Id>)
  // An item names a neighbor, whose opposite link names `instead` and not that item.
  | disagreement(side: Side, item: Id, neighbor: Id, instead: Id?)
  // Several items have no link on this side, so each of them says that it's first, or last.
  | several_ends(side: Side, items: List<Id>)

pub fn find_all<Id: Key + Copy + Owned>(links: Links<Id>) -> List<Fault<Id>> {
  claim every fault: Fault<Id> {
    result.has(fault) == is_real(fault, links.entries, links.sides)
  }

  claim has_duplicates_first(result)
  claim (result.first() is some(:duplicate(_, _)))
    == not links.entries.all_distinct(entry => entry.id)

  var faults = duplicates(links)
  for at, side in links.sides {
    invariant every fault: Fault<Id> {
      faults.has(fault)
        == (is_real(fault, links.entries, links.sides) and is_on(fault, links.sides[..at]))
    }

    invariant has_duplicates_first(faults)

    faults += broken_links(links, side)
    faults += forks(links, side)
    faults += loop_faults(links, side)
    if links.sides.has(side.opposite()) { faults += disagreements(links, side) }
    faults += several_ends(links, side)
  }

  faults
}

fn duplicates<Id: Key + Copy + Owned>(links: Links<Id>) -> List<Fault<Id>> {
  claim every fault: Fault<Id> {
    result.has(fault) == (fault is :duplicate(_, _) and is_real(fault, links.entries, links.sides))
  }

  links.duplicates().map((id, count) => Fault<Id>.duplicate(id, count))
}

fn broken_links<Id: Key + Copy + Owned>(links: Links<Id>, side: Side) -> List<Fault<Id>> {
  claim every fault: Fault<Id> {
    result.has(fault)
      == (fault is :broken_link(on, item, missing)
        and on == side
        and is_broken(links.entries, side, item, missing))
  }

  var faults = List<Fault<Id>>()
  for node, entry in links.entries {
    invariant every fault: Fault<Id> {
      faults.has(fault)
        == (fault is :broken_link(on, item, missing)
          and on == side
          and names(links.entries[..node], side, item, missing)
          and node_of(links.entries, missing) is none)
    }

    if entry.link(side) is some(named) and links.targets(side)[node] is none {
      faults.push(:broken_link(side, entry.id, named))
    }
  }

  faults
}

fn forks<Id: Key + Copy + Owned>(links: Links<Id>, side: Side) -> List<Fault<Id>> {
  claim every fault: Fault<Id> {
    result.has(fault)
      == (fault is :fork(on, at, branches)
        and on == side
        and is_fork(links.entries, side, at, branches))
  }

  var followers = List.filled(links.entries.size, List<Node>())
  for node, target in links.targets(side) {
    invariant followers.size == links.entries.size
    invariant every at, branches in followers {
      branches == followers_of(links.targets(side)[..node], at)
    }

    if target is some(at) { followers[at].push(node) }
  }

  prove every at, entry in links.entries {
    if node_of(links.entries, entry.id) == at {
      followers[at].map(node => links.entries[node].id) == holders(links.entries, side, entry.id)
    }
  } by {
    followers_hold_the_link(links.entries, side, links.targets(side), at, entry.id)
  }

  prove every at, entry in links.entries {
    if followers[at].size > 0 {
      links.targets(side)[followers[at][0]] == at and node_of(links.entries, entry.id) == at
    }
  }

  var faults = List<Fault<Id>>()
  for at, branches in followers {
    invariant every fault: Fault<Id> {
      faults.has(fault)
        == (fault is :fork(on, id, ids)
          and on == side
          and is_fork(links.entries, side, id, ids)
          and node_of(links.entries, id) is some(done)
          and done < at)
    }

    if branches.size > 1 {
      faults.push(:fork(side, links.entries[at].id, links.ids(branches)))
    }
  }

  faults
}

fn loop_faults<Id: Key + Copy + Owned>(links: Links<Id>, side: Side) -> List<Fault<Id>> {
  claim every fault: Fault<Id> {
    result.has(fault)
      == (fault is :loop(on, items) and on == side and is_loop(links.entries, side, items))
  }

  rings = loops.find_all(links.targets(side))
  proof loops.rings_are_the_loops(links.entries, side, links.targets(side), rings)
  rings.map(ring => Fault<Id>.loop(side, links.ids(ring)))
}

fn disagreements<Id: Key + Copy + Owned>(links: Links<Id>, side: Side) -> List<Fault<Id>> {
  claim every fault: Fault<Id> {
    result.has(fault)
      == (fault is :disagreement(on, item, neighbor, instead)
        and on == side
        and is_disagreement(links.entries, side, item, neighbor, instead))
  }

  var faults = List<Fault<Id>>()
  for node, entry in links.entries {
    invariant every fault: Fault<Id> {
      faults.has(fault)
        == (fault is :disagreement(on, item, named, instead)
          and on == side
          and names(links.entries[..node], side, item, named)
          and is_disagreement(links.entries, side, item, named, instead))
    }

    neighbor = links.entries[links.targets(side)[node] else continue]
    answer = neighbor.link(side.opposite())
    if answer != entry.id {
      faults.push(:disagreement(side, entry.id, neighbor.id, answer))
    }
  }

  faults
}

fn several_ends<Id: Key + Copy + Owned>(links: Links<Id>, side: Side) -> List<Fault<Id>> {
  claim every fault: Fault<Id> {
    result.has(fault)
      == (fault is :several_ends(on, items) and on == side and are_ends(links.entries, side, items))
  }

  ends = links.entries.filter(entry => entry.link(side) is none).map(entry => entry.id)
  if ends.size > 1 { [:several_ends(side, ends)] } else { [] }
}

Fault<Id: Shown> is Shown {
  fn text(self) -> Text {
    match self {
      :duplicate(id, count) => "{count} items have the identity {id}"
      :broken_link(side, item, missing) => "{item}'s {side} item is {missing}, which is missing"
      :fork(side, at, branches) =>
        "several items have {at} as their {side} item: {listed(branches)}"
      :loop(side, items) => "the {side} links make a loop: {listed(items)}"
      :disagreement(side, item, neighbor, instead) => {
        answer = "{neighbor}'s {side.opposite()} item is {spelled(instead)}"
        "{item}'s {side} item is {neighbor}, but {answer}"
      }
      :several_ends(side, items) => "several items have no {side} item: {listed(items)}"
    }
  }
}
