// Definitions and lemmas for the proof that every loop is found. A *loop* lists identities, as a
// fault does, and a *ring* lists the same items' nodes.
part of loops

// Each item names the one after it, and the last names the first. It starts at its first item by
// the fallback, so there's only one way to list a loop.
pub spec fn is_loop<Id: Key + Copy>(entries: [Entry<Id>], side: Side, items: [Id]) -> Bool {
  items.size > 0
    and items.all_distinct(id => id)
    and node_of(entries, items[0]) is some(first)
    and every at, id in items {
      node_of(entries, id) is some(node)
        and first <= node
        and stored_link(entries[node], side) == items[if at + 1 < items.size { at + 1 } else { 0 }]
    }
}

// Whether an item is in a loop of one side's links with at least one other.
pub spec fn is_in_loop<Id: Key + Copy>(entries: [Entry<Id>], side: Side, item: Id) -> Bool {
  any items: List<Id> {
    is_loop(entries, side, items) and items.size > 1 and items.has(item)
  }
}

// Whether each node's link leads to the one after it, and no node comes twice.
pub spec fn is_trail(targets: [Node?], nodes: [Node]) -> Bool {
  (every node in nodes { node < targets.size })
    and (every at in 1..nodes.size { targets[nodes[at - 1]] == nodes[at] })
    and nodes.all_distinct(node => node)
}

// Whether a trail leads back to its first node, and that's its lowest.
pub spec fn is_ring(targets: [Node?], ring: [Node]) -> Bool {
  ring.size > 0
    and is_trail(targets, ring)
    and targets[ring[ring.size - 1]] == ring[0]
    and every node in ring { ring[0] <= node }
}

// A trail that touches a loop never leaves it.
proof fn stays_in_loop(targets: [Node?], ring: [Node], trail: [Node], at: Int) {
  require is_ring(targets, ring),
    is_trail(targets, trail),
    0 <= at < trail.size,
    ring.has(trail[at])
  claim targets[trail[trail.size - 1]] is some(ahead) and ring.has(ahead)
  decreases trail.size - at

  if at + 1 < trail.size { stays_in_loop(targets, ring, trail, at + 1) }
}

proof fn loops_never_cross(targets: [Node?], a: [Node], b: [Node], shared: Node) {
  require is_ring(targets, a), is_ring(targets, b), a.has(shared), b.has(shared)
  claim a == b

  if a.find(shared) is some(at) { stays_in_loop(targets, b, a, at) }
  if b.find(shared) is some(at) { stays_in_loop(targets, a, b, at) }
  prove a[0] == b[0]
  size = min(a.size, b.size)
  trails_agree(targets, a, b, size)
}

proof fn trails_agree(targets: [Node?], a: [Node], b: [Node], size: Int) {
  require is_trail(targets, a), is_trail(targets, b), 1 <= size <= min(a.size, b.size), a[0] == b[0]
  claim every at in 0..size { a[at] == b[at] }

  if size > 1 { trails_agree(targets, a, b, size - 1) }
}

spec fn is_turned_to_lowest(ring: [Node], turned: [Node]) -> Bool {
  any at, lowest in ring {
    turned == ring[at..] + ring[..at] and every node in ring { lowest <= node }
  }
}

pub proof fn turning_makes_a_loop(targets: [Node?], ring: [Node], turned: [Node]) {
  require ring.size > 0, is_trail(targets, ring), targets[ring[ring.size - 1]] == ring[0]
  require is_turned_to_lowest(ring, turned)
  claim is_ring(targets, turned) and turned.has(ring[0])
}

proof fn loop_of_nodes_is_real<Id: Key + Copy>(
  entries: [Entry<Id>],
  side: Side,
  targets: [Node?],
  ring: [Node],
) {
  require are_targets(targets, entries, side), is_ring(targets, ring)
  claim is_loop(entries, side, ring.map(node => entries[node].id))

  prove every at, node in ring { node_of(entries, entries[node].id) == node } by {
    prove targets[ring[if at > 0 { at - 1 } else { ring.size - 1 }]] == node
  }
}

spec fn nodes_of<Id: Key + Copy>(entries: [Entry<Id>], items: [Id]) -> [Node] {
  items.map(id => Node.of(node_of(entries, id) else 0) else 0)
}

proof fn real_loop_has_nodes<Id: Key + Copy>(
  entries: [Entry<Id>],
  side: Side,
  targets: [Node?],
  items: [Id],
) {
  require fits_in_a_list(entries.size),
    are_targets(targets, entries, side),
    is_loop(entries, side, items)
  claim is_ring(targets, nodes_of(entries, items))
  claim nodes_of(entries, items).map(node => entries[node].id) == items
}

pub proof fn rings_are_the_loops<Id: Key + Copy>(
  entries: [Entry<Id>],
  side: Side,
  targets: [Node?],
  rings: [List<Node>],
) {
  require fits_in_a_list(entries.size), are_targets(targets, entries, side)
  require every ring in rings { is_ring(targets, ring) }
  require every ring: List<Node> {
    if is_ring(targets, ring) { rings.has(ring) }
  }

  claim every ring in rings { is_loop(entries, side, ring.map(node => entries[node].id)) } by {
    loop_of_nodes_is_real(entries, side, targets, ring)
  }

  claim every items: List<Id> {
    if is_loop(entries, side, items) {
      any ring in rings { ring.map(node => entries[node].id) == items }
    }
  } by {
    real_loop_has_nodes(entries, side, targets, items)
  }
}
