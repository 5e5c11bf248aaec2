// Works out the link changes that make an order true.
import ./links { Entry, Side }
import ./wording { listed, spelled }

// Change `item`'s link on this side to `to`. It holds `was` now, which a write can check first.
pub data Repair<Id> { item: Id, side: Side, was: Id?, to: Id? }

Repair<Id: Shown> is Shown {
  fn text(self) -> Text {
    "change {@item}'s {@side} item from {spelled(@was)} to {spelled(@to)}"
  }
}

// Each of these identities belongs to several items, so a repair couldn't say which one it meant.
pub data DuplicateIds<Id> { ids: List<Id> }

DuplicateIds<Id: Shown> is Shown {
  fn text(self) -> Text {
    "can't repair links while identities are duplicated: {listed(@ids)}"
  }
}

// Returns a repair for each stored link that doesn't name its item's neighbor in `order`.
pub fn to_match<Id: Key + Copy + Owned>(order: [Entry<Id>], sides: [Side]) -> List<Repair<Id>> {
  var repairs = List<Repair<Id>>()
  for at, entry in order {
    for side in sides {
      to = neighbor(order, at, side)
      was = entry.link(side)
      if was != to { repairs.push(Repair { item: entry.id, side, was, to }) }
    }
  }

  repairs
}

fn neighbor<Id: Copy>(order: [Entry<Id>], at: Size, side: Side) -> Id? {
  match side {
    :previous => order.get(at - 1)?.id
    :next => order.get(at + 1)?.id
  }
}
