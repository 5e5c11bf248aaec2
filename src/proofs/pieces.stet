// Definitions for the proofs that joining pieces loses no node, and only joins them end to end.
part of pieces

pub spec fn Pieces.count_of(self, node: Node) -> Int {
  @members.sum(piece => piece.items().count_of(node))
}

// Whether each node is only where `piece_of` says, and is there only once.
pub spec fn Pieces.is_indexed(self) -> Bool {
  (every piece in @piece_of { piece < @members.size }) and every at, piece in @members {
    piece.items().all_distinct(node => node)
      and every node in piece.items() { node < @piece_of.size and @piece_of[node] == at }
  }
}

pub spec fn Pieces.has(self, node: Node) -> Bool { @is_indexed() and @count_of(node) > 0 }

pub spec fn Pieces.has_each_below(self, size: Int) -> Bool {
  @is_indexed()
    and @piece_of.size == size
    and every node: Node { @count_of(node) == Int(node < size) }
}

pub spec fn Pieces.count(self) -> Int { @members.count(piece => piece.items().size > 0) }

// Whether a pair leads from the end of one piece to the start of another.
pub spec fn Pieces.can_join(self, pair: Pair) -> Bool {
  any at, front in @members {
    any other, back in @members {
      at != other and front.items().last() == pair.earlier and back.items().first() == pair.later
    }
  }
}

// Whether nothing has changed since `start` but the boundary between two pieces.
spec fn Pieces.is_moving(self, start: Pieces, front: Size, back: Size) -> Bool {
  @is_indexed()
    and @members.size == start.members.size
    and front < @members.size
    and back < @members.size
    and @members[front].items() + @members[back].items()
      == start.members[front].items() + start.members[back].items()
    and every at, piece in @members {
      at == front or at == back or piece.items() == start.members[at].items()
    }
}
