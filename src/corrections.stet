// What a user can say about the order.
import ./links { Node }

pub type Correction<Id> =
  | first(item: Id)
  | last(item: Id)
  // `item` comes directly after `previous`.
  | follows(item: Id, previous: Id)

pub spec fn is_within(correction: Correction<Node>, size: Int) -> Bool {
  match correction {
    :first(node) | :last(node) => node < size
    :follows(later, earlier) => later < size and earlier < size
  }
}

Correction<Id: Shown> is Shown {
  fn text(self) -> Text {
    match self {
      :first(item) => "{item} is first"
      :last(item) => "{item} is last"
      :follows(item, previous) => "{item} follows {previous}"
    }
  }
}

pub type Reason<Id> =
  // No item has this identity.
  | missing(id: Id)
  // No order meets the correction along with those before it.
  | cannot_be_met

// The first correction of a list that couldn't be accepted.
pub data RefusedCorrection<Id> { correction: Correction<Id>, reason: Reason<Id> }

RefusedCorrection<Id: Shown> is Shown {
  fn text(self) -> Text {
    why: Text = match @reason {
      :missing(id) => "no item has the identity {id}"
      :cannot_be_met => "no order meets it along with any corrections before it"
    }

    "can't accept that {@correction}: {why}"
  }
}
