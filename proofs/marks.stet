// Definitions and lemmas for the proofs about read-only rows.
part of proved

// Whether a survey has all of this row's links among its corrections.
spec fn is_held(found: Survey<Row, Int>, id: Int) -> Bool {
  every entry in found.entries() {
    if entry.id == id {
      every side in found.sides() { found.corrections_given().has(said_by(entry, side)) }
    }
  }
}

// An order meets what a link says just when that link needs no repair.
proof fn met_links_are_right(ordered: [Entry<Int>], at: Int, side: Side) {
  require ordered.all_distinct(entry => entry.id), 0 <= at < ordered.size
  claim meets(ordered.map(entry => entry.id), said_by(ordered[at], side))
    == (stored_link(ordered[at], side) == repairs.right_link(ordered, at, side))
}

proof fn held_rows_need_no_repair(found: Survey<Row, Int>, repair: Repair<Int>) {
  require found.entries().all_distinct(entry => entry.id)
  require repairs.is_called_for(repair, found.entries_in_order(), found.sides())
  claim not is_held(found, repair.item)

  ordered = found.entries_in_order()
  prove meets_all(found.order_of_nodes(), found.corrections_given(), found.entries())
  prove ordered.map(entry => entry.id)
    == found.order_of_nodes().map(node => found.entries()[node].id)
  prove ordered.all_distinct(entry => entry.id)
  if ordered.find_where(entry => entry.id == repair.item) is some(at) {
    met_links_are_right(ordered, at, repair.side)
  }
}
