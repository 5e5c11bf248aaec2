// Joins nodes into chains. Every node starts as a chain of its own. The links are then tried from
// the most trusted to the least, and one is used if it leads from the end of a chain to the start
// of another.
part proofs/assembly

import ./links { Node, Pair, Side, all_pairs, are_in_range, is_linked, is_stored }
import ./pieces { Pieces }
import ./proofs/counting { count_in }
import ./trails { Trails }

// Takes where each node's two links lead, and returns the chains in the order of their first nodes.
pub fn assemble(previous: [Node?], next: [Node?]) -> List<List<Node>> {
  proved require previous.size == next.size, are_in_range(previous), are_in_range(next)
  claim every node: Node { count_in(result, node) == Int(node < previous.size) }
  claim are_assembled(previous, next, result)

  backward = Trails.new(previous, :previous)
  forward = Trails.new(next, :next)
  var pairs =
    main_pairs(backward, forward) + main_pairs(forward, backward) + all_pairs(previous, next)

  // It takes two bad writes to forge a pair that both items agree on, so those are trusted most.
  pairs.sort_by(pair => previous[pair.later] != pair.earlier or next[pair.earlier] != pair.later)

  var pieces = Pieces.new(previous.size)
  prove every pair: Pair {
    if is_linked(previous, next, pair.earlier, pair.later) { pairs.has(pair) }
  }

  for at, pair in pairs {
    // The pieces only use stored links, and a link that was refused never becomes usable later.
    invariant pieces.is_indexed() and pieces.piece_of.size == previous.size
    invariant every piece in pieces.members { follows_links(previous, next, piece.items()) }
    invariant every tried in pairs[..at] { not pieces.can_join(tried.earlier, tried.later) }

    pieces.join(pair.earlier, pair.later)
  }

  prove every front in pieces.members {
    every back in pieces.members {
      if front.items().last() is some(earlier)
          and back.items().first() is some(later)
          and is_linked(previous, next, earlier, later) {
        not pieces.can_join(earlier, later) and front.items()[0] == later
      }
    }
  }

  pieces.lists()
}

// The links on one side's main lines.
fn main_pairs(own: Trails, opposite: Trails) -> List<Pair> {
  proved require opposite.targets.size == own.targets.size
  claim every pair in result { is_stored(own.targets, own.side, pair) }

  var pairs = List<Pair>()
  for target, follower in own.main_followers(opposite) {
    if follower is some(node) { pairs.push(Pair.of(own.side, node, target)) }
  }

  pairs
}
