// Works out the link changes that make an order true.
part proofs/repairs

import ./links { Entry, Side, stored_link }
import ./wording { listed, spelled }

// Change `item`'s link on this side to `to`. It holds `was` now, which a write can check first.
pub data Repair<Id> { item: Id, side: Side, was: Id?, to: Id? }

Repair<Id: Shown> is Shown {
  fn text(self) -> Text {
    "change {@item}'s {@side} item from {spelled(@was)} to {spelled(@to)}"
  }
}

// Each of these identities belongs to several items, so a repair couldn't say which one it meant.
pub data DuplicateIds<Id> { ids: List<Id> }

DuplicateIds<Id: Shown> is Shown {
  fn text(self) -> Text {
    "can't repair links while identities are duplicated: {listed(@ids)}"
  }
}

// Returns a repair for each stored link that doesn't name its item's neighbor in `order`.
pub fn to_match<Id: Key + Copy + Owned>(order: [Entry<Id>], sides: [Side]) -> List<Repair<Id>> {
  proved require order.all_distinct(entry => entry.id)
  claim are_right(result, order, sides)

  var repairs = List<Repair<Id>>()
  for at, entry in order {
    for side_at, side in sides {
      invariant every repair in repairs { is_called_for(repair, order, sides) }
      invariant every done in 0..at {
        every other in sides { is_mended(repairs, order, done, other) }
      }

      invariant every other in sides[..side_at] { is_mended(repairs, order, at, other) }

      to = neighbor(order, at, side)
      was = entry.link(side)
      if was != to { repairs.push(Repair { item: entry.id, side, was, to }) }
    }
  }

  repairs
}

fn neighbor<Id: Copy>(order: [Entry<Id>], at: Size, side: Side) -> Id? {
  match side {
    :previous => order.get(at - 1)?.id
    :next => order.get(at + 1)?.id
  }
}
