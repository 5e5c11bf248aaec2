// Definitions for the proof that the pieces follow the links, and end up with none left to join.
part of chains

spec fn is_stored(targets: [Node?], side: Side, pair: Pair) -> Bool {
  match side {
    :previous => pair.later < targets.size and targets[pair.later] == pair.earlier
    :next => pair.earlier < targets.size and targets[pair.earlier] == pair.later
  }
}

spec fn Pieces.count_of(self, node: Node) -> Int {
  @members.sum(piece => piece.items().count_of(node))
}

// Whether each node is only where `piece_of` says, and is there only once.
spec fn Pieces.is_indexed(self) -> Bool {
  (every piece in @piece_of { piece < @members.size }) and every at, piece in @members {
    piece.items().all_distinct(node => node)
      and every node in piece.items() { node < @piece_of.size and @piece_of[node] == at }
  }
}

// Whether a pair leads from the end of one piece to the start of another.
spec fn Pieces.can_join(self, pair: Pair) -> Bool {
  any at, front in @members {
    any other, back in @members {
      at != other and front.items().last() == pair.earlier and back.items().first() == pair.later
    }
  }
}

// Whether nothing has changed since `start` but the boundary between two pieces.
spec fn Pieces.is_moving(self, start: Pieces, front: Size, back: Size) -> Bool {
  @is_indexed()
    and @members.size == start.members.size
    and front < @members.size
    and back < @members.size
    and @members[front].items() + @members[back].items()
      == start.members[front].items() + start.members[back].items()
    and every at, piece in @members {
      at == front or at == back or piece.items() == start.members[at].items()
    }
}
