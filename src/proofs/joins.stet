// What it means for two items to be joined.
part of joins

pub spec fn is_joined<Id: Key + Copy>(entries: [Entry<Id>], earlier: Node, later: Node) -> Bool {
  earlier < entries.size
    and later < entries.size
    and (entries[later].previous == entries[earlier].id
      or entries[earlier].next == entries[later].id
      or gaps.is_removal(entries, Pair { earlier, later }))
}
