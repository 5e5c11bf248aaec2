// What the items say about each other, apart from the items themselves.
//
// A *node* is an item's position once the items are sorted by the fallback comparison. So the other
// modules settle a tie by comparing nodes, and never see the order in which the items arrived.
part proofs/links

// One of an item's two links.
pub type Side = previous | next

pub fn Side.opposite(self) -> Side {
  match self {
    :previous => :next
    :next => :previous
  }
}

pub type Node = Size

// What a link says, whichever of the two items it's stored in.
pub data Pair { earlier: Node, later: Node }

pub fn Pair.of(side: Side, node: Node, target: Node) -> Pair {
  match side {
    :previous => Pair { earlier: target, later: node }
    :next => Pair { earlier: node, later: target }
  }
}

// The nodes whose links on one side name the same identity.
pub type Holders = one(Node) | several

// An item's identity and its links. A link that the items don't store is none.
pub data Entry<Id> { id: Id, previous: Id?, next: Id? }

pub fn Entry.link(self, side: Side) -> read Id? {
  match side {
    :previous => try @previous
    :next => try @next
  }
}

pub type Links<Id: Key + Copy + Owned> {
  pub readonly entries: List<Entry<Id>>,
  // The links that the items store.
  pub readonly sides: List<Side>,
  previous_targets: List<Node?>,
  next_targets: List<Node?>,
}
  claim @previous_targets.size == @entries.size and @next_targets.size == @entries.size
  claim are_targets(@previous_targets, @entries, :previous)
  claim are_targets(@next_targets, @entries, :next)

pub fn Links.new(take entries: List<Entry<Id>>, take sides: List<Side>) -> Links<Id> {
  claim result.entries == old entries and result.sides == old sides

  nodes = index_by_id(entries)
  previous_targets: List<Node?> = entries.map(entry => try nodes.get(try entry.previous))
  next_targets: List<Node?> = entries.map(entry => try nodes.get(try entry.next))
  Links { entries, sides, previous_targets, next_targets }
}

// The node of each identity. One that several items share leads to the first of them.
pub fn index_by_id<Id: Key + Copy + Owned>(entries: [Entry<Id>]) -> Map<Id, Node> {
  claim every id: Id { result.get(id) == node_of(entries, id) }

  var nodes = Map<Id, Node>()
  for node, entry in entries {
    invariant every id: Id { nodes.get(id) == node_of(entries[..node], id) }

    _ = nodes.get_or_insert(entry.id, node)
  }

  nodes
}

// Where each node's link leads. That's none for a broken link, as well as for an empty one.
pub fn Links.targets(self, side: Side) -> [Node?] {
  claim are_targets(result, @entries, side) and are_in_range(result)

  match side {
    :previous => @previous_targets
    :next => @next_targets
  }
}

// The identity that a node's link names, if that link is broken.
pub fn Links.missing(self, node: Node, side: Side) -> read Id? {
  if @targets(side)[node] is not none { return none }
  @entries[node].link(side)
}

// Whether the node that this one's link leads to names it back.
pub fn Links.is_named_back(self, node: Node, side: Side) -> Bool {
  @targets(side)[node] is some(target) and @targets(side.opposite())[target] == node
}

// These links, but with each one that joins one of the pairs set to none.
pub fn Links.without(self, pairs: [Pair]) -> Links<Id> {
  proved require every pair in pairs { pair.earlier < @entries.size and pair.later < @entries.size }
  claim result.lack_only(pairs, self)

  var cleared = copy self
  for at, pair in pairs {
    invariant cleared.lack_only(pairs[..at], self)

    if @previous_targets[pair.later] == pair.earlier {
      cleared.entries[pair.later].previous = none
      cleared.previous_targets[pair.later] = none
    }

    if @next_targets[pair.earlier] == pair.later {
      cleared.entries[pair.earlier].next = none
      cleared.next_targets[pair.earlier] = none
    }
  }

  cleared
}

pub fn Links.has_disagreement(self) -> Bool {
  for side in Side.all {
    for node, target in @targets(side) {
      if target is not none and not @is_named_back(node, side) { return true }
    }
  }

  false
}

pub fn Links.ids(self, nodes: [Node]) -> List<Id> { nodes.map(node => @entries[node].id) }

// How many items have each identity that isn't unique.
pub fn Links.duplicates(self) -> Map<Id, Int> {
  claim result.is_empty() == @entries.all_distinct(entry => entry.id)
  claim every id, count in result {
    count > 1 and count == @entries.count(entry => entry.id == id)
  }

  claim every id: Id {
    result.has(id) == (@entries.count(entry => entry.id == id) > 1)
  }

  var counts = Map<Id, Int>()
  for at, entry in @entries {
    invariant every id: Id {
      counts.has(id) == any done in @entries[..at] { done.id == id }
    }

    invariant every id: Id {
      (counts.get(id) else 0) == @entries[..at].count(done => done.id == id)
    }

    invariant every _, count in counts { count >= 1 }
    invariant (every _, count in counts { count == 1 })
      == @entries[..at].all_distinct(done => done.id)

    counts.increment(entry.id)
  }

  counts.retain((_, count) => count > 1)
  counts
}

// Every link that isn't broken, starting with the previous links.
pub fn all_pairs(previous: [Node?], next: [Node?]) -> List<Pair> {
  claim every pair: Pair {
    result.has(pair) == is_linked(previous, next, pair.earlier, pair.later)
  }

  side_pairs(previous, :previous) + side_pairs(next, :next)
}

fn side_pairs(targets: [Node?], side: Side) -> List<Pair> {
  claim every pair: Pair { result.has(pair) == is_stored(targets, side, pair) }

  var pairs = List<Pair>()
  for node, target in targets {
    if target is some(at) { pairs.push(Pair.of(side, node, at)) }
  }

  pairs
}
