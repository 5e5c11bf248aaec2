// Joins nodes into chains. Every node starts as a chain of its own. The links are then tried from
// the most trusted to the least, and one is used if it leads from the end of a chain to the start
// of another.
part proofs/chains

import ./counting { count_in }
import ./links { Node, Side, are_in_range }
import ./trails

// What a link says, whichever of the two items it's stored in.
pub data Pair { earlier: Node, later: Node }

fn Pair.of(side: Side, node: Node, target: Node) -> Pair {
  match side {
    :previous => Pair { earlier: target, later: node }
    :next => Pair { earlier: node, later: target }
  }
}

pub spec fn is_linked(previous: [Node?], next: [Node?], earlier: Node, later: Node) -> Bool {
  (later < previous.size and previous[later] == earlier)
    or (earlier < next.size and next[earlier] == later)
}

// Whether a link joins each node of a chain to the one after it.
pub spec fn follows_links(previous: [Node?], next: [Node?], chain: [Node]) -> Bool {
  every at in 1..chain.size { is_linked(previous, next, chain[at - 1], chain[at]) }
}

// Whether the chains follow the links, and no link leads from the end of one to the start of
// another.
pub spec fn are_assembled(previous: [Node?], next: [Node?], chains: [List<Node>]) -> Bool {
  (every chain in chains { chain.size > 0 and follows_links(previous, next, chain) })
    and every front in chains {
      every back in chains {
        if is_linked(previous, next, front[front.size - 1], back[0]) { front[0] == back[0] }
      }
    }
}

// Takes where each node's two links lead, and returns the chains in the order of their first nodes.
pub fn assemble(previous: [Node?], next: [Node?]) -> List<List<Node>> {
  proved require previous.size == next.size, are_in_range(previous), are_in_range(next)
  claim every node: Node { count_in(result, node) == Int(node < previous.size) }
  claim are_assembled(previous, next, result)

  var pairs = main_pairs(previous, :previous) + main_pairs(next, :next) + all_pairs(previous, next)

  // It takes two bad writes to forge a pair that both items agree on, so those are trusted most.
  pairs.sort_by(pair => previous[pair.later] != pair.earlier or next[pair.earlier] != pair.later)

  var pieces = Pieces.new(previous.size)
  prove every pair: Pair {
    if is_linked(previous, next, pair.earlier, pair.later) { pairs.has(pair) }
  }

  for at, pair in pairs {
    // The pieces only use stored links, and a link that was refused never becomes usable later.
    invariant pieces.is_indexed() and pieces.piece_of.size == previous.size
    invariant every piece in pieces.members { follows_links(previous, next, piece.items()) }
    invariant every tried in pairs[..at] { not pieces.can_join(tried) }

    pieces.join(pair)
  }

  prove every front in pieces.members {
    every back in pieces.members {
      if front.items().last() is some(earlier)
          and back.items().first() is some(later)
          and is_linked(previous, next, earlier, later) {
        not pieces.can_join(Pair { earlier, later }) and front.items()[0] == later
      }
    }
  }

  pieces.chains()
}

// The links that one side would keep, if it were the only one.
fn main_pairs(targets: [Node?], side: Side) -> List<Pair> {
  proved require are_in_range(targets)
  claim every pair in result { is_stored(targets, side, pair) }

  var pairs = List<Pair>()
  for target, follower in trails.main_followers(targets, side) {
    if follower is some(node) { pairs.push(Pair.of(side, node, target)) }
  }

  pairs
}

// Every link that isn't broken, starting with the previous links.
pub fn all_pairs(previous: [Node?], next: [Node?]) -> List<Pair> {
  claim every pair: Pair {
    result.has(pair) == is_linked(previous, next, pair.earlier, pair.later)
  }

  side_pairs(previous, :previous) + side_pairs(next, :next)
}

fn side_pairs(targets: [Node?], side: Side) -> List<Pair> {
  claim every pair: Pair { result.has(pair) == is_stored(targets, side, pair) }

  var pairs = List<Pair>()
  for node, target in targets {
    if target is some(at) { pairs.push(Pair.of(side, node, at)) }
  }

  pairs
}

// The chains so far. A piece that has been joined to another is left empty.
type Pieces { members: List<Deque<Node>>, piece_of: List<Size> }

fn Pieces.new(size: Size) -> Pieces {
  claim result.is_indexed() and result.piece_of.size == size
  claim every node: Node { result.count_of(node) == Int(node < size) }

  var members = List<Deque<Node>>()
  for node in 0..size {
    var piece = Deque<Node>()
    piece.push_back(node)
    members.push(piece)
  }

  Pieces { members, piece_of: List<Size>.filled_by(size, node => node) }
}

fn Pieces.join(edit self, pair: Pair) {
  proved require @is_indexed(), pair.earlier < @piece_of.size, pair.later < @piece_of.size
  claim @is_indexed() and @piece_of.size == old @piece_of.size
  claim every node: Node { @count_of(node) == (old self).count_of(node) }
  claim every piece in @members {
    piece.items().is_empty()
      or (any was in old @members { piece.items() == was.items() })
      or any front in old @members {
        any back in old @members {
          front.items().last() == pair.earlier
            and back.items().first() == pair.later
            and piece.items() == front.items() + back.items()
        }
      }
  }

  claim not @can_join(pair)
  claim every other: Pair {
    if @can_join(other) { (old self).can_join(other) }
  }

  front = @piece_of[pair.earlier]
  back = @piece_of[pair.later]
  if front == back { return }
  if @members[front].last() != pair.earlier or @members[back].first() != pair.later { return }

  spec joined = @members[front].items() + @members[back].items()

  // The smaller piece is the one that moves, so no node moves more than log n times.
  if @members[back].size <= @members[front].size {
    while @members[back].pop_front() is some(node) {
      // Here and below, a node that leaves one piece goes into the other.
      invariant @is_moving(old self, front, back)

      @members[front].push_back(node)
      @piece_of[node] = front
    }
  } else {
    while @members[front].pop_back() is some(node) {
      invariant @is_moving(old self, front, back)

      @members[back].push_front(node)
      @piece_of[node] = back
    }
  }

  prove (@members[front].items() == joined and @members[back].items().is_empty())
    or (@members[back].items() == joined and @members[front].items().is_empty())
}

fn Pieces.chains(self) -> List<List<Node>> {
  claim every node: Node { count_in(result, node) == @count_of(node) }
  claim every chain in result {
    chain.size > 0 and any piece in @members { chain == piece.items() }
  }

  var chains = List<List<Node>>()
  for at, piece in @members {
    invariant every node: Node {
      count_in(chains, node) == @members[..at].sum(done => done.items().count_of(node))
    }

    if not piece.is_empty() { chains.push(piece.map(node => node)) }
  }

  chains.sort_by_int(chain => chain[0])
  chains
}
