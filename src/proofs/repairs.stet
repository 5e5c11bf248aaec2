// What it means for repairs to be right.
part of repairs

// Whether some repairs make every stored link match the order, and do nothing else.
pub spec fn are_right<Id: Key + Copy>(
  repairs: [Repair<Id>],
  order: [Entry<Id>],
  sides: [Side],
) -> Bool {
  (every repair in repairs { is_called_for(repair, order, sides) }) and every at in 0..order.size {
    every side in sides { is_mended(repairs, order, at, side) }
  }
}

// Whether a repair changes a wrong link into the right one.
pub spec fn is_called_for<Id: Key + Copy>(
  repair: Repair<Id>,
  order: [Entry<Id>],
  sides: [Side],
) -> Bool {
  sides.has(repair.side) and repair.was != repair.to and any at, entry in order {
    repair.item == entry.id
      and repair.was == stored_link(entry, repair.side)
      and repair.to == right_link(order, at, repair.side)
  }
}

// Whether a link is right once the repairs have been applied.
pub spec fn is_mended<Id: Key + Copy>(
  repairs: [Repair<Id>],
  order: [Entry<Id>],
  at: Int,
  side: Side,
) -> Bool {
  0 <= at < order.size
    and repaired(repairs, order[at].id, side, stored_link(order[at], side))
      == right_link(order, at, side)
}

// What a link holds once the repairs have been applied, one after another.
pub spec fn repaired<Id: Key + Copy>(repairs: [Repair<Id>], id: Id, side: Side, link: Id?) -> Id? {
  claim result == link or any repair in repairs {
    repair.item == id and repair.side == side and repair.to == result
  }

  last = repairs.last() else return link
  if last.item == id and last.side == side { return last.to }
  repaired(repairs[..repairs.size - 1], id, side, link)
}

pub spec fn right_link<Id: Copy>(order: [Entry<Id>], at: Int, side: Side) -> Id? {
  beside = if side is :previous { at - 1 } else { at + 1 }
  if 0 <= beside < order.size { order[beside].id } else { none }
}
