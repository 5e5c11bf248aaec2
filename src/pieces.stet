// Chains under construction, which can be joined end to end.
part proofs/pieces

import ./links { Node, Pair }
import ./proofs/counting { count_in }

// The chains so far. A piece that has been joined to another is left empty.
pub type Pieces { pub readonly members: List<Deque<Node>>, pub readonly piece_of: List<Size> }

pub fn Pieces.new(size: Size) -> Pieces {
  claim result.is_indexed() and result.piece_of.size == size
  claim every node: Node { result.count_of(node) == Int(node < size) }

  var members = List<Deque<Node>>()
  for node in 0..size {
    var piece = Deque<Node>()
    piece.push_back(node)
    members.push(piece)
  }

  Pieces { members, piece_of: List<Size>.filled_by(size, node => node) }
}

pub fn Pieces.are_together(self, a: Node, b: Node) -> Bool { @piece_of[a] == @piece_of[b] }

// The first node of the piece that has this one.
pub fn Pieces.first_of(self, node: Node) -> Node {
  proved require @has(node)

  @piece_with(node)[0]
}

// The last node of the piece that has this one.
pub fn Pieces.last_of(self, node: Node) -> Node {
  proved require @has(node)

  piece = @piece_with(node)
  piece[piece.size - 1]
}

// The size of the piece that has this node.
pub fn Pieces.size_of(self, node: Node) -> Int {
  proved require @has(node)

  @piece_with(node).size
}

fn Pieces.piece_with(self, node: Node) -> read Deque<Node> {
  proved require @has(node)
  claim result.items().has(node)

  @members[@piece_of[node]]
}

pub fn Pieces.join(edit self, pair: Pair) {
  proved require @is_indexed(), pair.earlier < @piece_of.size, pair.later < @piece_of.size
  claim @is_indexed() and @piece_of.size == old @piece_of.size
  claim every node: Node { @count_of(node) == (old self).count_of(node) }
  claim every piece in @members {
    piece.items().is_empty()
      or (any was in old @members { piece.items() == was.items() })
      or any front in old @members {
        any back in old @members {
          front.items().last() == pair.earlier
            and back.items().first() == pair.later
            and piece.items() == front.items() + back.items()
        }
      }
  }

  claim if (old self).can_join(pair) { @count() < (old self).count() }
  claim if (old self).can_join(pair) {
    every piece in @members { piece.items().last() != pair.earlier }
  }

  claim not @can_join(pair)
  claim every other: Pair {
    if @can_join(other) { (old self).can_join(other) }
  }

  front = @piece_of[pair.earlier]
  back = @piece_of[pair.later]
  if front == back { return }
  if @members[front].last() != pair.earlier or @members[back].first() != pair.later { return }

  spec joined = @members[front].items() + @members[back].items()

  // The smaller piece is the one that moves, so no node moves more than log n times.
  if @members[back].size <= @members[front].size {
    while @members[back].pop_front() is some(node) {
      // Here and below, a node that leaves one piece goes into the other.
      invariant @is_moving(old self, front, back)

      @members[front].push_back(node)
      @piece_of[node] = front
    }
  } else {
    while @members[front].pop_back() is some(node) {
      invariant @is_moving(old self, front, back)

      @members[back].push_front(node)
      @piece_of[node] = back
    }
  }

  prove (@members[front].items() == joined and @members[back].items().is_empty())
    or (@members[back].items() == joined and @members[front].items().is_empty())
}

pub fn Pieces.chains(self) -> List<List<Node>> {
  claim every node: Node { count_in(result, node) == @count_of(node) }
  claim every chain in result {
    chain.size > 0 and any piece in @members { chain == piece.items() }
  }

  var chains = List<List<Node>>()
  for at, piece in @members {
    invariant every node: Node {
      count_in(chains, node) == @members[..at].sum(done => done.items().count_of(node))
    }

    if not piece.is_empty() { chains.push(piece.map(node => node)) }
  }

  chains.sort_by_int(chain => chain[0])
  chains
}
