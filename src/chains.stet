// Joins nodes into chains. Every node starts as a chain of its own. The links are then tried from
// the most trusted to the least, and one is used if it leads from the end of a chain to the start
// of another.
import ./counting { count_in }
import ./links { Node, Side }
import ./trails

// What a link says, whichever of the two items it's stored in.
pub data Pair { earlier: Node, later: Node }

fn Pair.of(side: Side, node: Node, target: Node) -> Pair {
  match side {
    :previous => Pair { earlier: target, later: node }
    :next => Pair { earlier: node, later: target }
  }
}

// Takes where each node's two links lead, and returns the chains in the order of their first nodes.
pub fn assemble(previous: [Node?], next: [Node?]) -> List<List<Node>> {
  claim every node: Node { count_in(result, node) == Int(node < previous.size) }

  var pairs = main_pairs(previous, :previous) + main_pairs(next, :next) + all_pairs(previous, next)

  // It takes two bad writes to forge a pair that both items agree on, so those are trusted most.
  pairs.sort_by(pair => previous[pair.later] != pair.earlier or next[pair.earlier] != pair.later)

  var pieces = Pieces.new(previous.size)
  for pair in pairs {
    invariant every node: Node { pieces.count_of(node) == Int(node < previous.size) }

    pieces.join(pair)
  }

  pieces.chains()
}

// The links that one side would keep, if it were the only one.
fn main_pairs(targets: [Node?], side: Side) -> List<Pair> {
  var pairs = List<Pair>()
  for target, follower in trails.main_followers(targets, side) {
    if follower is some(node) { pairs.push(Pair.of(side, node, target)) }
  }

  pairs
}

// Every link that isn't broken, starting with the previous links.
pub fn all_pairs(previous: [Node?], next: [Node?]) -> List<Pair> {
  side_pairs(previous, :previous) + side_pairs(next, :next)
}

fn side_pairs(targets: [Node?], side: Side) -> List<Pair> {
  var pairs = List<Pair>()
  for node, target in targets {
    if target is some(at) { pairs.push(Pair.of(side, node, at)) }
  }

  pairs
}

// The chains so far. A piece that has been joined to another is left empty.
type Pieces { members: List<Deque<Node>>, piece_of: List<Size> }

spec fn Pieces.count_of(self, node: Node) -> Int {
  @members.sum(piece => piece.items().count_of(node))
}

fn Pieces.new(size: Size) -> Pieces {
  claim every node: Node { result.count_of(node) == Int(node < size) }

  var members = List<Deque<Node>>()
  for node in 0..size {
    var piece = Deque<Node>()
    piece.push_back(node)
    members.push(piece)
  }

  Pieces { members, piece_of: List<Size>.filled_by(size, node => node) }
}

fn Pieces.join(edit self, pair: Pair) {
  claim every node: Node { @count_of(node) == (old self).count_of(node) }

  front = @piece_of[pair.earlier]
  back = @piece_of[pair.later]
  if front == back { return }
  if @members[front].last() != pair.earlier or @members[back].first() != pair.later { return }

  // The smaller piece is the one that moves, so no node moves more than log n times.
  if @members[back].size <= @members[front].size {
    while @members[back].pop_front() is some(node) {
      // Here and below, a node that leaves one piece goes into the other.
      invariant every other: Node { @count_of(other) == (old self).count_of(other) }

      @members[front].push_back(node)
      @piece_of[node] = front
    }
  } else {
    while @members[front].pop_back() is some(node) {
      invariant every other: Node { @count_of(other) == (old self).count_of(other) }

      @members[back].push_front(node)
      @piece_of[node] = back
    }
  }
}

fn Pieces.chains(self) -> List<List<Node>> {
  claim every node: Node { count_in(result, node) == @count_of(node) }

  var chains = List<List<Node>>()
  for at, piece in @members {
    invariant every node: Node {
      count_in(chains, node) == @members[..at].sum(done => done.items().count_of(node))
    }

    if not piece.is_empty() { chains.push(piece.map(node => node)) }
  }

  chains.sort_by_int(chain => chain[0])
  chains
}
