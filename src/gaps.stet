// A *gap* is a place in a list where an item was removed, or where inserts raced. It's given as the
// pair of nodes on its two sides.
part proofs/gaps

import ./links { Entry, Holders, Links, Node, Pair, Side, node_of, stored_link }

// The nodes on both sides of each missing identity that just one link of each side names.
pub fn removals<Id: Key + Copy + Owned>(links: Links<Id>) -> List<Pair> {
  claim every pair: Pair { result.has(pair) == is_removal(links.entries, pair) }

  followers = holders_of_missing(links, :previous)
  leaders = holders_of_missing(links, :next)
  var pairs = List<Pair>()
  for missing, holders in leaders {
    invariant every pair: Pair {
      pairs.has(pair)
        == (is_removal(links.entries, pair)
          and links.entries[pair.earlier].next is some(id)
          and not _rest.has(id))
    }

    :one(earlier) = holders else continue
    some(:one(later)) = followers.get(missing) else continue
    pairs.push(Pair { earlier, later })
  }

  pairs
}

fn holders_of_missing<Id: Key + Copy + Owned>(links: Links<Id>, side: Side) -> Map<Id, Holders> {
  claim every _, holders in result {
    if holders is :one(node) { node < links.entries.size }
  }

  claim every id: Id {
    every node: Node {
      (result.get(id) == Holders.one(node))
        == (node_of(links.entries, id) is none and is_only_holder(links.entries, node, side, id))
    }
  }

  var found = Map<Id, Holders>()
  for node in 0..links.entries.size {
    invariant are_holders(found, links.entries, side, node)

    missing = links.missing(node, side) else continue
    found[missing] = if found.has(missing) { :several } else { :one(node) }
  }

  found
}

// Returns the gaps where inserts raced. Several items say that they're between the same two others,
// and each of those two names one of the inserts, or still names the other.
pub fn races<Id: Key + Copy + Owned>(links: Links<Id>) -> Set<Pair> {
  claim every gap in result { is_raced(links.entries, gap) }

  // A gap's earlier side has one next link, so it names one insert at most, the *winner*. Every
  // race therefore has a loser, and it's enough to look at the nodes that their previous item
  // doesn't name back. In most tables, there are few of those.
  var raced = Set<Pair>(), first_loser = Map<Pair, Node>()
  for loser in 0..links.entries.size {
    invariant every gap, first in first_loser { is_between(links.entries, first, gap) }

    if links.is_named_back(loser, :previous) { continue }
    gap = stated_neighbors(links, loser) else continue
    start = links.targets(:next)[gap.earlier] else continue
    end = links.targets(:previous)[gap.later] else continue
    if start != gap.later and stated_neighbors(links, start) != gap { continue }
    if end != gap.earlier and stated_neighbors(links, end) != gap { continue }

    // A race takes a second insert. That's the winner if there is one. Otherwise every insert lost,
    // so each comes here, and the second finds the first.
    has_winner = start != gap.later
    if has_winner or first_loser.get_or_insert(gap, loser) != loser { raced.add(gap) }
  }

  raced
}

// Whether a pair is the two sides of a raced gap, or one side and an insert.
pub fn is_in_race<Id: Key + Copy + Owned>(links: Links<Id>, raced: Set<Pair>, pair: Pair) -> Bool {
  proved require pair.earlier < links.entries.size, pair.later < links.entries.size
  proved require every gap in raced { is_raced(links.entries, gap) }
  claim if result { is_at_gap(links.entries, pair) }

  raced.has(pair)
    or (stated_neighbors(links, pair.earlier) is some(gap)
      and gap.later == pair.later
      and raced.has(gap))
    or (stated_neighbors(links, pair.later) is some(gap)
      and gap.earlier == pair.earlier
      and raced.has(gap))
}

// The two other nodes that a node says it's between.
fn stated_neighbors<Id: Key + Copy + Owned>(links: Links<Id>, node: Node) -> Pair? {
  proved require node < links.entries.size
  claim if result is some(pair) { is_between(links.entries, node, pair) }

  earlier = try links.targets(:previous)[node]
  later = try links.targets(:next)[node]
  if earlier == later or earlier == node or later == node { none } else { Pair { earlier, later } }
}
