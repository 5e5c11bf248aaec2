// Definitions and lemmas for the proofs about read-only rows.
part of proved

// Whether a survey has all of this row's links among its corrections.
spec fn is_held(found: Survey<Row, Int>, id: Int) -> Bool {
  every entry in found.entries() {
    if entry.id == id {
      every side in found.sides() { found.corrections_given().has(said_by(entry, side)) }
    }
  }
}

// An order meets what a link says just when that link needs no repair.
proof fn met_links_are_right(ordered: [Entry<Int>], at: Int, side: Side) {
  require ordered.all_distinct(entry => entry.id), 0 <= at < ordered.size
  claim meets(ordered.map(entry => entry.id), said_by(ordered[at], side))
    == (stored_link(ordered[at], side) == repairs.right_link(ordered, at, side))
}

proof fn held_rows_need_no_repair(found: Survey<Row, Int>, repair: Repair<Int>) {
  require found.entries().all_distinct(entry => entry.id)
  require repairs.is_called_for(repair, found.entries_in_order(), found.sides())
  claim not is_held(found, repair.item)

  ordered = found.entries_in_order()
  prove meets_all(found.order_of_nodes(), found.corrections_given(), found.entries())
  prove ordered.map(entry => entry.id)
    == found.order_of_nodes().map(node => found.entries()[node].id)
  prove ordered.all_distinct(entry => entry.id)
  if ordered.find_where(entry => entry.id == repair.item) is some(at) {
    met_links_are_right(ordered, at, repair.side)
  }
}

proof fn marks_fit_rows(stored: Stored, rows: [Row], nodes: [Node], ordered: [Row], ids: [Int]) {
  require rows.all_distinct(row => row.id), is_order(nodes, rows.size)
  require ordered == nodes.map(node => rows[node])
  claim marks.are_kept(ids, nodes, rows.map(row => entry_of(stored, row)), sides_of(stored))
    == leaves_alone(stored, ordered, ids)

  entries = rows.map(row => entry_of(stored, row))
  in_order = ordered.map(row => entry_of(stored, row))
  prove nodes.map(node => entries[node].id) == in_order.map(entry => entry.id)
  prove in_order.all_distinct(entry => entry.id)
  prove every entry: Entry<Int> { entries.has(entry) == in_order.has(entry) }
  prove every at, entry in in_order {
    every side: Side {
      meets(in_order.map(other => other.id), said_by(entry, side))
        == (stored_link(entry, side) == id_at(ordered, at + step(side)))
    }
  } by {
    met_links_are_right(in_order, at, side)
  }
}

proof fn wanted_keeps_marks(
  stored: Stored,
  rows: [Row],
  wanted: [Row],
  given: [Correction<Int>],
  ids: [Int],
) {
  require fits_in_a_list(rows.size), rows.all_distinct(row => row.id)
  require is_permutation(wanted, rows), obeys(wanted, given), leaves_alone(stored, wanted, ids)

  spec entries = rows.map(row => entry_of(stored, row))
  spec nodes = nodes_of(wanted, rows)
  claim meets_all(nodes, given, entries) and marks.are_kept(ids, nodes, entries, sides_of(stored))

  wanted_fits_nodes(stored, rows, wanted)
  prove every at, row in wanted { rows.has(row) and rows[nodes[at]] == row }
  marks_fit_rows(stored, rows, nodes, wanted, ids)
}

proof fn wanted_orders_keep_marks(
  found: Survey<Row, Int>,
  stored: Stored,
  rows: [Row],
  given: [Correction<Int>],
  ids: [Int],
) {
  require has_read(found, stored, rows), fits_in_a_list(rows.size)
  claim every wanted: List<Row> {
    if rows.all_distinct(row => row.id)
        and is_permutation(wanted, rows)
        and obeys(wanted, given)
        and leaves_alone(stored, wanted, ids) {
      meets_all(nodes_of(wanted, by_age(rows)), given, found.entries())
        and marks.are_kept(ids, nodes_of(wanted, by_age(rows)), found.entries(), found.sides())
    }
  } by {
    wanted_keeps_marks(stored, by_age(rows), wanted, given, ids)
  }
}

proof fn order_leaves_marks_alone(
  found: Survey<Row, Int>,
  stored: Stored,
  rows: [Row],
  ordered: [Row],
  ids: [Int],
) {
  require has_read(found, stored, rows),
    rows.all_distinct(row => row.id),
    is_order_of(found, ordered)
  require every correction: Correction<Int> {
    if marks.stand_for(ids, correction, found.entries(), found.sides()) {
      found.corrections_given().has(correction)
    }
  }

  claim leaves_alone(stored, ordered, ids)

  prove marks.are_kept(ids, found.order_of_nodes(), found.entries(), found.sides())

  marks_fit_rows(stored, by_age(rows), found.order_of_nodes(), ordered, ids)
}

proof fn missing_ids_fit_rows(stored: Stored, rows: [Row], sorted: [Row], ids: [Int]) {
  require is_permutation(sorted, rows)
  claim (marks.first_missing(ids, sorted.map(row => entry_of(stored, row))) is none)
    == every id in ids {
      any row in rows { row.id == id }
    }
}
