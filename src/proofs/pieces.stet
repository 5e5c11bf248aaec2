// Definitions for the proofs that joining pieces loses no member, and only joins them end to end.
part of pieces

pub spec fn Pieces.count_of(self, member: Member) -> Int {
  @members.sum(piece => piece.items().count_of(member))
}

// Whether each member is only where `piece_of` says, and is there only once.
pub spec fn Pieces.is_indexed(self) -> Bool {
  (every piece in @piece_of { piece < @members.size }) and every at, piece in @members {
    piece.items().all_distinct(member => member)
      and every member in piece.items() { member < @piece_of.size and @piece_of[member] == at }
  }
}

pub spec fn Pieces.has(self, member: Member) -> Bool { @is_indexed() and @count_of(member) > 0 }

pub spec fn Pieces.has_each_below(self, size: Int) -> Bool {
  @is_indexed()
    and @piece_of.size == size
    and every member: Member { @count_of(member) == Int(member < size) }
}

pub spec fn Pieces.count(self) -> Int { @members.count(piece => piece.items().size > 0) }

// Whether one piece ends with `earlier`, and another starts with `later`.
pub spec fn Pieces.can_join(self, earlier: Member, later: Member) -> Bool {
  any at, front in @members {
    any other, back in @members {
      at != other and front.items().last() == earlier and back.items().first() == later
    }
  }
}

// Whether nothing has changed since `start` but the boundary between two pieces.
spec fn Pieces.is_moving(self, start: Pieces, front: Size, back: Size) -> Bool {
  @is_indexed()
    and @members.size == start.members.size
    and front < @members.size
    and back < @members.size
    and @members[front].items() + @members[back].items()
      == start.members[front].items() + start.members[back].items()
    and every at, piece in @members {
      at == front or at == back or piece.items() == start.members[at].items()
    }
}
