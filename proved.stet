// The package's rules, as a caller sees them. This file is only here for its proofs, and can't be
// imported.
import ./relink { Fault, Repair, Side, Survey }
import ./src/fault_rules { has_duplicates_first, is_real }
import ./src/links { Entry }
import ./src/repairs { repaired }

pub data Row { id: Int, previous: Int?, next: Int?, age: Int }

pub type Stored = previous | next | both

fn survey(stored: Stored, rows: [Row]) -> Survey<Row, Int> {
  // The rows are read in fallback order, and those that tie stay as they were passed.
  claim result.items_as_read() == by_age(rows)
  claim result.entries() == entries_of(stored, rows) and result.sides() == sides_of(stored)

  found = match stored {
    :previous => relink.by_previous(rows, row => row.id, row => row.previous, is_older)
    :next => relink.by_next(rows, row => row.id, row => row.next, is_older)
    :both => relink.by_both(rows, row => row.id, row => row.previous, row => row.next, is_older)
  }

  proof stable_sorts_agree(found.items_as_read(), by_age(rows), rows, (a, b) => a.age < b.age)
  found
}

fn is_older(a: Row, b: Row) -> Bool { a.age < b.age }

pub fn faults(stored: Stored, rows: [Row]) -> List<Fault<Int>> {
  // No loop in the links can make a survey go on forever.
  claim terminates

  // Every fault is reported, and nothing is reported that isn't there.
  claim every fault: Fault<Int> {
    result.has(fault) == is_real(fault, entries_of(stored, rows), sides_of(stored))
  }

  // Whoever reads only the first fault still learns that ids are duplicated.
  claim (result.first() is some(:duplicate(_, _))) == not rows.all_distinct(row => row.id)
  claim has_duplicates_first(result)

  survey(stored, rows).faults()
}

pub fn order(stored: Stored, rows: [Row]) -> List<Row> {
  // Every row is in the order exactly once.
  claim is_permutation(result, rows)

  survey(stored, rows).order()
}

pub fn chains(stored: Stored, rows: [Row]) -> List<List<Row>> {
  // Every row is in exactly one chain, once.
  claim is_permutation(result.flat_map(chain => chain), rows)

  survey(stored, rows).chains()
}

pub fn link_changes(stored: Stored, rows: [Row]) -> List<Repair<Int>> {
  // Repairs are refused if two rows have the same id, and for no other reason.
  claim fails == not rows.all_distinct(row => row.id)

  survey(stored, rows).repairs()
}

pub data Plan { order: List<Row>, repairs: List<Repair<Int>> }

pub fn plan(stored: Stored, rows: [Row]) -> Plan {
  // Rows with distinct ids always get a plan, and it covers all of them.
  claim fails == not rows.all_distinct(row => row.id)
  claim if succeeds { is_permutation(result.order, rows) }

  // After the repairs, each stored link names its row's neighbor in the order, or none at an end.
  claim if succeeds and stored is not :next {
    every at, row in result.order {
      repaired(result.repairs, row.id, :previous, row.previous) == id_at(result.order, at - 1)
    }
  }

  claim if succeeds and stored is not :previous {
    every at, row in result.order {
      repaired(result.repairs, row.id, :next, row.next) == id_at(result.order, at + 1)
    }
  }

  // No repair is idle, and each says truly what the link holds now.
  claim if succeeds {
    every repair in result.repairs {
      repair.was != repair.to and any row in result.order {
        row.id == repair.item
          and repair.was == if repair.side is :previous { row.previous } else { row.next }
      }
    }
  }

  found = survey(stored, rows)

  // Sorting the rows neither makes a duplicate nor hides one.
  prove found.entries().all_distinct(entry => entry.id) == rows.all_distinct(row => row.id)

  ordered = found.order()
  prove found.sides().has(:previous) == (stored is not :next)
  prove found.sides().has(:next) == (stored is not :previous)
  prove found.entries_in_order().size == ordered.size
  prove every at, row in ordered { found.entries_in_order()[at] == entry_of(stored, row) }
  changes = found.repairs()
  proof repairs_fit_rows(stored, ordered, found.entries_in_order(), found.sides(), changes)
  Plan { order: ordered, repairs: changes }
}

spec fn by_age(rows: [Row]) -> [Row] { rows.sorted_by(row => row.age) }

spec fn sides_of(stored: Stored) -> [Side] {
  match stored {
    :previous => [:previous]
    :next => [:next]
    :both => [:previous, :next]
  }
}

spec fn entries_of(stored: Stored, rows: [Row]) -> [Entry<Int>] {
  by_age(rows).map(row => entry_of(stored, row))
}

spec fn entry_of(stored: Stored, row: Row) -> Entry<Int> {
  Entry {
    id: row.id,
    previous: if stored is :next { none } else { row.previous },
    next: if stored is :previous { none } else { row.next },
  }
}

proof fn repairs_fit_rows(
  stored: Stored,
  rows: [Row],
  entries: [Entry<Int>],
  sides: [Side],
  changes: [Repair<Int>],
) {
  require entries.size == rows.size, every at, row in rows { entries[at] == entry_of(stored, row) }
  require sides.has(:previous) == (stored is not :next),
    sides.has(:next) == (stored is not :previous)
  require repairs.are_right(changes, entries, sides)
  claim if stored is not :next {
    every at, row in rows {
      repaired(changes, row.id, :previous, row.previous) == id_at(rows, at - 1)
    }
  }

  claim if stored is not :previous {
    every at, row in rows {
      repaired(changes, row.id, :next, row.next) == id_at(rows, at + 1)
    }
  }

  claim every repair in changes {
    repair.was != repair.to and any row in rows {
      row.id == repair.item
        and repair.was == if repair.side is :previous { row.previous } else { row.next }
    }
  }
}

spec fn id_at(rows: [Row], at: Int) -> Int? {
  if 0 <= at < rows.size { rows[at].id } else { none }
}
