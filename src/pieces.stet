// Lists under construction, which can be joined end to end. Each member starts as a piece by
// itself.
part proofs/pieces

import ./proofs/counting { count_in }

// A node, or a chain's position. Members are numbered from 0.
pub type Member = Size

// A piece that has been joined to another is left empty.
pub type Pieces { pub readonly members: List<Deque<Member>>, pub readonly piece_of: List<Size> }

pub fn Pieces.new(size: Size) -> Pieces {
  claim result.is_indexed() and result.piece_of.size == size
  claim every member: Member { result.count_of(member) == Int(member < size) }

  var members = List<Deque<Member>>()
  for member in 0..size {
    var piece = Deque<Member>()
    piece.push_back(member)
    members.push(piece)
  }

  Pieces { members, piece_of: List<Size>.filled_by(size, member => member) }
}

pub fn Pieces.are_together(self, a: Member, b: Member) -> Bool { @piece_of[a] == @piece_of[b] }

// The first member of the piece that has this one.
pub fn Pieces.first_of(self, member: Member) -> Member {
  proved require @has(member)

  @piece_with(member)[0]
}

// The last member of the piece that has this one.
pub fn Pieces.last_of(self, member: Member) -> Member {
  proved require @has(member)

  piece = @piece_with(member)
  piece[piece.size - 1]
}

// The size of the piece that has this member.
pub fn Pieces.size_of(self, member: Member) -> Int {
  proved require @has(member)

  @piece_with(member).size
}

fn Pieces.piece_with(self, member: Member) -> read Deque<Member> {
  proved require @has(member)
  claim result.items().has(member)

  @members[@piece_of[member]]
}

// Joins the piece that ends with `earlier` to another that starts with `later`, if there are such.
pub fn Pieces.join(edit self, earlier: Member, later: Member) {
  proved require @is_indexed(), earlier < @piece_of.size, later < @piece_of.size
  claim @is_indexed() and @piece_of.size == old @piece_of.size
  claim every member: Member { @count_of(member) == (old self).count_of(member) }
  claim every piece in @members {
    piece.items().is_empty()
      or (any was in old @members { piece.items() == was.items() })
      or any front in old @members {
        any back in old @members {
          front.items().last() == earlier
            and back.items().first() == later
            and piece.items() == front.items() + back.items()
        }
      }
  }

  claim if (old self).can_join(earlier, later) { @count() < (old self).count() }
  claim if (old self).can_join(earlier, later) {
    every piece in @members { piece.items().last() != earlier }
  }

  claim not @can_join(earlier, later)
  claim every end: Member {
    every start: Member {
      if @can_join(end, start) { (old self).can_join(end, start) }
    }
  }

  front = @piece_of[earlier]
  back = @piece_of[later]
  if front == back { return }
  if @members[front].last() != earlier or @members[back].first() != later { return }

  spec joined = @members[front].items() + @members[back].items()

  // The smaller piece is the one that moves, so no member moves more than log n times.
  if @members[back].size <= @members[front].size {
    while @members[back].pop_front() is some(member) {
      // Here and below, a member that leaves one piece goes into the other.
      invariant @is_moving(old self, front, back)

      @members[front].push_back(member)
      @piece_of[member] = front
    }
  } else {
    while @members[front].pop_back() is some(member) {
      invariant @is_moving(old self, front, back)

      @members[back].push_front(member)
      @piece_of[member] = back
    }
  }

  prove (@members[front].items() == joined and @members[back].items().is_empty())
    or (@members[back].items() == joined and @members[front].items().is_empty())
}

// The pieces, in the order of their first members.
pub fn Pieces.lists(self) -> List<List<Member>> {
  claim every member: Member { count_in(result, member) == @count_of(member) }
  claim every list in result {
    list.size > 0 and any piece in @members { list == piece.items() }
  }

  var lists = List<List<Member>>()
  for at, piece in @members {
    invariant every member: Member {
      count_in(lists, member) == @members[..at].sum(done => done.items().count_of(member))
    }

    if not piece.is_empty() { lists.push(piece.map(member => member)) }
  }

  lists.sort_by_int(list => list[0])
  lists
}
