// What the claims in relink.stet and proved.stet can say about a Survey.
part of relink

internal spec fn Survey.items_as_read(self) -> [Item] { @items }

internal spec fn Survey.sides(self) -> [Side] { @links.sides }

internal spec fn Survey.entries(self) -> [Entry<Id>] { @links.entries }

internal spec fn Survey.links_as_read(self) -> Links<Id> { @links }

internal spec fn Survey.chains_of_nodes(self) -> [List<Node>] { @node_chains }

internal spec fn Survey.order_of_nodes(self) -> [Node] { @node_order }

internal spec fn Survey.uncorrected_nodes(self) -> [Node] { @uncorrected_order }

internal spec fn Survey.corrections_given(self) -> [Correction<Id>] { @corrections }

// Whether two surveys differ only in their corrections, and in the order that those give.
internal spec fn Survey.has_same_reading(self, other: Survey<Item, Id>) -> Bool {
  identical(@items, other.items)
    and identical(@links, other.links)
    and @node_chains == other.node_chains
    and @uncorrected_order == other.uncorrected_order
}

internal spec fn Survey.is_uncorrected(self) -> Bool {
  @corrections.is_empty() and @node_order == @uncorrected_order
}

internal spec fn Survey.entries_in_order(self) -> [Entry<Id>] {
  @node_order.map(node => @links.entries[node])
}
