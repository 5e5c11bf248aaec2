// What a user can say about the order.

pub type Correction<Id> =
  | first(item: Id)
  | last(item: Id)
  // `item` comes directly after `previous`.
  | follows(item: Id, previous: Id)

Correction<Id: Shown> is Shown {
  fn text(self) -> Text {
    match self {
      :first(item) => "{item} is first"
      :last(item) => "{item} is last"
      :follows(item, previous) => "{item} follows {previous}"
    }
  }
}
