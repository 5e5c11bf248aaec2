// What a user can say about the order.
part proofs/corrections

import ./links { Entry, Node, node_of }
import ./proofs/counting { is_order }

pub type Correction<Id> =
  | first(item: Id)
  | last(item: Id)
  // `item` comes directly after `previous`.
  | follows(item: Id, previous: Id)

// Keeps the first of each correction.
pub fn without_repeats<Id: Key + Copy + Owned>(
  corrections: [Correction<Id>],
) -> List<Correction<Id>> {
  claim identical(result, first_of_each(corrections))

  var seen = Set<Correction<Id>>(), kept = List<Correction<Id>>()
  for at, correction in corrections {
    invariant identical(kept, first_of_each(corrections[..at]))
    invariant every other: Correction<Id> { seen.has(other) == corrections[..at].has(other) }

    if seen.add(correction) { kept.push(correction) }
  }

  kept
}

Correction<Id: Shown> is Shown {
  fn text(self) -> Text {
    match self {
      :first(item) => "{item} is first"
      :last(item) => "{item} is last"
      :follows(item, previous) => "{item} follows {previous}"
    }
  }
}

pub type Reason<Id> =
  // No item has this identity.
  | missing(id: Id)
  // No order meets the correction along with those before it.
  | cannot_be_met

// The first correction of a list that couldn't be accepted.
pub data RefusedCorrection<Id> { correction: Correction<Id>, reason: Reason<Id> }

RefusedCorrection<Id: Shown> is Shown {
  fn text(self) -> Text {
    why: Text = match @reason {
      :missing(id) => "no item has the identity {id}"
      :cannot_be_met => "no order meets it along with any corrections before it"
    }

    "can't accept that {@correction}: {why}"
  }
}
