// Lemmas on what the claims about chains and faults leave possible for an intact chain.
part of proved

spec fn place_of(chain: [Row], id: Int) -> Int { chain.find_where(row => row.id == id) else -1 }

// Each piece that's found is a stretch of the chain. If one stopped short at either end, a link
// would join it to the piece beside it.
proof fn intact_rows_make_one_chain(stored: Stored, chain: [Row], rows: [Row], found: [List<Row>]) {
  require is_intact(stored, chain), is_permutation(found.flat_map(piece => piece), chain)
  require is_permutation(rows, chain)
  require every piece in found { is_chain(stored, piece) }, none_can_be_joined(stored, rows, found)
  claim found == if chain.is_empty() { [] } else { [chain] }

  if stored is :both { intact_rows_have_no_gap(chain, rows) }
  joined_has_each_piece(found)

  if chain.size > 0 {
    prove every piece in found { piece.size == chain.size and piece == chain } by {
      piece_is_whole(stored, chain, found, piece)
    }
  }
}

// Whether no link at all leads from the end of one piece to the start of another.
spec fn are_unlinked(stored: Stored, found: [List<Row>]) -> Bool {
  every front in found {
    every back in found {
      if front.last() is some(end)
          and back.first() is some(start)
          and is_linked(stored, end, start) {
        front[0] == start
      }
    }
  }
}

proof fn intact_rows_have_no_gap(chain: [Row], rows: [Row]) {
  require is_intact(:both, chain), is_permutation(rows, chain)
  claim every pair: Pair {
    not gaps.is_at_gap(rows.map(row => entry_of(:both, row)), pair)
  }

  entries = rows.map(row => entry_of(:both, row))
  prove entries.all_distinct(entry => entry.previous)
}

proof fn joined_has_each_piece(found: [List<Row>]) {
  claim every row: Row {
    found.flat_map(piece => piece).has(row) == any piece in found { piece.has(row) }
  }
}

// Whether a piece is a stretch of the chain.
spec fn is_stretch(chain: [Row], piece: [Row]) -> Bool {
  first = piece.first() else return false
  start = place_of(chain, first.id)
  0 <= start <= chain.size - piece.size and every at, row in piece { row == chain[start + at] }
}

proof fn piece_is_a_stretch(stored: Stored, chain: [Row], piece: [Row]) {
  require is_intact(stored, chain), is_chain(stored, piece), every row in piece { chain.has(row) }
  claim is_stretch(chain, piece)

  last = piece.size - 1
  if last > 0 {
    piece_is_a_stretch(stored, chain, piece[..last])
    prove piece[last - 1] == chain[place_of(chain, piece[0].id) + last - 1]
  }
}

proof fn pieces_are_apart(found: [List<Row>], row: Row) {
  require found.flat_map(piece => piece).count_of(row) <= 1
  claim every a in found {
    every b in found {
      if a.has(row) and b.has(row) { a == b }
    }
  }

  if found.size > 0 {
    rest = found[..found.size - 1]
    prove found.flat_map(piece => piece) == rest.flat_map(piece => piece) + found[found.size - 1]
    pieces_are_apart(rest, row)
  }
}

proof fn neighbors_share_a_piece(
  stored: Stored,
  chain: [Row],
  found: [List<Row>],
  at: Int,
  front: List<Row>,
  back: List<Row>,
) {
  require is_intact(stored, chain), is_permutation(found.flat_map(piece => piece), chain)
  require are_unlinked(stored, found), found.has(front), found.has(back)
  require is_stretch(chain, front), is_stretch(chain, back)
  require 1 <= at < chain.size, front.has(chain[at - 1]), back.has(chain[at])
  claim front == back

  prove chain.count_of(chain[at]) == 1 and chain.count_of(chain[at - 1]) == 1

  pieces_are_apart(found, chain[at])
  pieces_are_apart(found, chain[at - 1])
  if not front.has(chain[at]) and not back.has(chain[at - 1]) {
    prove is_linked(stored, chain[at - 1], chain[at])
  }
}

proof fn piece_is_whole(stored: Stored, chain: [Row], found: [List<Row>], piece: List<Row>) {
  require is_intact(stored, chain), is_permutation(found.flat_map(other => other), chain)
  require every other in found {
    is_chain(stored, other) and every row in other { chain.has(row) }
  }

  require every row in chain {
    any other in found { other.has(row) }
  }

  require are_unlinked(stored, found), found.has(piece)
  claim piece == chain

  piece_is_a_stretch(stored, chain, piece)
  start = place_of(chain, piece[0].id)
  end = start + piece.size
  if start > 0 and found.first_where(other => other.has(chain[start - 1])) is some(front) {
    neighbors_share_a_piece(stored, chain, found, start, front, piece)
  }

  if end < chain.size and found.first_where(other => other.has(chain[end])) is some(back) {
    neighbors_share_a_piece(stored, chain, found, end, piece, back)
  }
}

// Whether some entries, in any order, have one side's links from an intact chain.
spec fn are_in_line(chain: [Row], entries: [Entry<Int>], side: Side) -> Bool {
  chain.all_distinct(row => row.id)
    and entries.all_distinct(entry => entry.id)
    and every entry in entries {
      place_of(chain, entry.id) >= 0
        and stored_link(entry, side) == id_at(chain, place_of(chain, entry.id) + step(side))
    }
}

proof fn intact_rows_need_nothing(stored: Stored, chain: [Row], rows: [Row], answers: Answers) {
  require is_intact(stored, chain), is_permutation(rows, chain), answers.order == chain
  require every fault in answers.faults {
    is_real(fault, entries_of(stored, rows), sides_of(stored))
  }

  require every repair in answers.repairs { is_needed(stored, chain, repair) }
  claim answers.faults.is_empty() and answers.repairs.is_empty()

  if answers.faults.first() is some(fault) {
    intact_rows_have_no_fault(stored, chain, by_age(rows), fault)
  }
}

proof fn intact_rows_have_no_fault(stored: Stored, chain: [Row], rows: [Row], fault: Fault<Int>) {
  require is_intact(stored, chain), is_permutation(rows, chain)
  claim not is_real(fault, rows.map(row => entry_of(stored, row)), sides_of(stored))

  entries = rows.map(row => entry_of(stored, row))
  prove rows.all_distinct(row => row.id)
  prove entries.all_distinct(entry => entry.id)
  prove every row in rows {
    place_of(chain, row.id) >= 0 and chain[place_of(chain, row.id)] == row
  }

  prove every side in sides_of(stored) { are_in_line(chain, entries, side) }

  match fault {
    :duplicate(id, _) => { prove entries.count(entry => entry.id == id) <= 1 }
    :broken_link(side, item, missing) => if sides_of(stored).has(side) {
      prove not faults.is_broken(entries, side, item, missing)
    }
    :fork(side, at, _) => if sides_of(stored).has(side) {
      no_link_is_shared(chain, entries, side, at)
    }
    :loop(side, items) => if sides_of(stored).has(side) {
      no_link_leads_back(chain, entries, side, items)
    }
    :disagreement(side, item, neighbor, instead) => if stored is :both {
      every_link_is_returned(chain, entries, side, item, neighbor, instead)
    }
    :several_ends(side, _) => if sides_of(stored).has(side) {
      no_link_is_shared(chain, entries, side, none)
    }
  }
}

proof fn every_link_is_returned(
  chain: [Row],
  entries: [Entry<Int>],
  side: Side,
  item: Int,
  neighbor: Int,
  instead: Int?,
) {
  require are_in_line(chain, entries, :previous), are_in_line(chain, entries, :next)
  claim not faults.is_disagreement(entries, side, item, neighbor, instead)
}

proof fn no_link_is_shared(chain: [Row], entries: [Entry<Int>], side: Side, link: Int?) {
  require are_in_line(chain, entries, side)
  claim faults.holders(entries, side, link).size <= 1

  prove entries.all_distinct(entry => stored_link(entry, side))
}

proof fn no_link_leads_back(chain: [Row], entries: [Entry<Int>], side: Side, items: [Int]) {
  require are_in_line(chain, entries, side)
  claim not loops.is_loop(entries, side, items)

  // Each link leads one step further along the chain, so the last can't lead to the first.
  if loops.is_loop(entries, side, items) {
    links_lead_on(chain, entries, side, items, items.size - 1)
  }
}

proof fn links_lead_on(chain: [Row], entries: [Entry<Int>], side: Side, items: [Int], at: Int) {
  require are_in_line(chain, entries, side),
    loops.is_loop(entries, side, items),
    0 <= at < items.size
  claim place_of(chain, items[at]) == place_of(chain, items[0]) + at * step(side)

  if at > 0 { links_lead_on(chain, entries, side, items, at - 1) }
}
