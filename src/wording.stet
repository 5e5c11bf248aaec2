// How identities appear in the text of a fault or a repair.

pub fn listed<Id: Shown>(ids: [Id]) -> Text { ids.map(id => "{id}").join(", ") }

pub fn spelled<Id: Shown>(link: Id?) -> Text {
  if link is some(id) { "{id}" } else { "none" }
}
