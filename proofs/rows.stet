// Lemmas that carry what's proved of entries and nodes over to the caller's rows.
part of proved

// Whether these are a survey's rows, in its chains.
spec fn are_chains_of(found: Survey<Row, Int>, row_chains: [List<Row>]) -> Bool {
  (every nodes in found.chains_of_nodes() {
    every node in nodes { node < found.items_as_read().size }
  })
    and row_chains
      == found.chains_of_nodes().map(nodes => nodes.map(node => found.items_as_read()[node]))
}

proof fn chains_fit_rows(
  found: Survey<Row, Int>,
  stored: Stored,
  unsorted: [Row],
  row_chains: [List<Row>],
) {
  spec rows = by_age(unsorted)

  require has_read(found, stored, unsorted), are_chains_of(found, row_chains)

  claim every chain in row_chains { is_chain(stored, chain) }
  claim if rows.all_distinct(row => row.id) { none_can_be_joined(stored, rows, row_chains) }

  as_read = found.links_as_read()
  node_chains = found.chains_of_nodes()
  previous = as_read.targets(:previous)
  next = as_read.targets(:next)
  prove every at, chain in row_chains { is_chain(stored, chain) } by {
    nodes = node_chains[at]
    prove every i in 1..chain.size { is_linked(stored, chain[i - 1], chain[i]) } by {
      link_fits_rows(stored, rows, previous, next, nodes[i - 1], nodes[i])
    }
  }

  if rows.all_distinct(row => row.id) {
    prove every i, front in row_chains {
      every j, back in row_chains {
        if is_linked(stored, front[front.size - 1], back[0]) and front[0] != back[0] {
          stored is :both and closes_loop(rows, front[front.size - 1], back[0])
        }
      }
    } by {
      pair = Pair { earlier: node_chains[i][front.size - 1], later: node_chains[j][0] }
      link_fits_rows(stored, rows, previous, next, pair.earlier, pair.later)
      if closes_loop_through_gap(as_read.entries, pair) { stray_fits_rows(stored, rows, pair) }
    }
  }
}

proof fn stray_fits_rows(stored: Stored, rows: [Row], pair: Pair) {
  require pair.earlier < rows.size, pair.later < rows.size
  require closes_loop_through_gap(rows.map(row => entry_of(stored, row)), pair)
  claim stored is :both and closes_loop(rows, rows[pair.earlier], rows[pair.later])
}

proof fn link_fits_rows(
  stored: Stored,
  rows: [Row],
  previous: [Node?],
  next: [Node?],
  earlier: Node,
  later: Node,
) {
  require are_targets(previous, rows.map(row => entry_of(stored, row)), :previous)
  require are_targets(next, rows.map(row => entry_of(stored, row)), :next)
  require earlier < rows.size, later < rows.size
  claim if previous[later] == earlier or next[earlier] == later {
    is_linked(stored, rows[earlier], rows[later])
  }

  claim if rows.all_distinct(row => row.id) and is_linked(stored, rows[earlier], rows[later]) {
    previous[later] == earlier or next[earlier] == later
  }
}

// Whether these are a survey's rows, in its order.
spec fn is_order_of(found: Survey<Row, Int>, ordered: [Row]) -> Bool {
  ordered == found.order_of_nodes().map(node => found.items_as_read()[node])
    and ordered.map(row => row.id) == found.order_of_nodes().map(node => found.entries()[node].id)
}

// Sorting the rows neither makes a duplicate nor hides one.
proof fn survey_fits_rows(found: Survey<Row, Int>, stored: Stored, rows: [Row]) {
  require has_read(found, stored, rows)
  claim found.entries().all_distinct(entry => entry.id) == rows.all_distinct(row => row.id)
}

proof fn plan_fits_rows(found: Survey<Row, Int>, stored: Stored, rows: [Row], made: Plan) {
  require has_read(found, stored, rows), rows.all_distinct(row => row.id)
  require is_order_of(found, made.order), is_permutation(made.order, rows)
  require repairs.are_right(made.repairs, found.entries_in_order(), found.sides())
  claim made.is_right(stored, rows)

  repairs_fit_rows(stored, made.order, found.entries_in_order(), found.sides(), made.repairs)
  permutation_distinct(made.order, rows, row => row.id)
}

proof fn repairs_fit_rows(
  stored: Stored,
  rows: [Row],
  entries: [Entry<Int>],
  sides: [Side],
  changes: [Repair<Int>],
) {
  require entries.size == rows.size, every at, row in rows { entries[at] == entry_of(stored, row) }
  require sides.has(:previous) == (stored is not :next),
    sides.has(:next) == (stored is not :previous)
  require repairs.are_right(changes, entries, sides)
  claim if stored is not :next {
    every at, row in rows {
      repaired(changes, row.id, :previous, row.previous) == id_at(rows, at - 1)
    }
  }

  claim if stored is not :previous {
    every at, row in rows {
      repaired(changes, row.id, :next, row.next) == id_at(rows, at + 1)
    }
  }

  claim every repair in changes { is_needed(stored, rows, repair) }
}

proof fn order_fits_rows(found: Survey<Row, Int>, ordered: [Row], row_chains: [List<Row>]) {
  spec rows = found.items_as_read()

  require found.is_uncorrected(), is_order_of(found, ordered), are_chains_of(found, row_chains)

  claim if rows.all_distinct(row => row.id) {
    every chain in row_chains { ordered.filter(row => chain.has(row)) == chain }
  }

  if rows.all_distinct(row => row.id) {
    prove every at, chain in row_chains { ordered.filter(row => chain.has(row)) == chain } by {
      picking_commutes(rows, found.order_of_nodes(), found.chains_of_nodes()[at], chain)
    }
  }
}

proof fn picking_commutes(rows: [Row], ordered: [Node], nodes: [Node], chain: [Row]) {
  require every node in ordered {
    node < rows.size and chain.has(rows[node]) == nodes.has(node)
  }

  claim ordered.map(node => rows[node]).filter(row => chain.has(row))
    == only(ordered, nodes).map(node => rows[node])

  if ordered.size > 0 {
    picking_commutes(rows, ordered[..ordered.size - 1], nodes, chain)
  }
}

proof fn ids_fit_rows(found: Survey<Row, Int>, stored: Stored, rows: [Row]) {
  require has_read(found, stored, rows)
  claim every id: Int {
    found.entries().count(entry => entry.id == id) == rows.count(row => row.id == id)
  } by {
    sorting_keeps_counts(stored, rows, by_age(rows), id)
  }
}

proof fn sorting_keeps_counts(stored: Stored, rows: [Row], sorted: [Row], id: Int) {
  require is_permutation(sorted, rows)
  claim sorted.map(row => entry_of(stored, row)).count(entry => entry.id == id)
    == rows.count(row => row.id == id)

  prove sorted.count(row => row.id == id) == rows.count(row => row.id == id)
}

proof fn untied_rows_sort_alike(rows: [Row], shuffled: [Row]) {
  claim if is_permutation(rows, shuffled) and rows.all_distinct(row => row.age) {
    by_age(rows) == by_age(shuffled)
  } by {
    permutation_sorted(by_age(shuffled), by_age(rows), (a, b) => a.age < b.age)
  }
}
