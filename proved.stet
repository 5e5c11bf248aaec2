// What the package promises, as a caller sees it. This module is only here for its proofs, and
// can't be imported.
//
// - promises/ has a function for each rule, in the order of README.md's "What's proved". Its claims
//   are the rule, and its body makes the real calls.
// - This file defines the words that those claims use.
// - proofs/ has the lemmas. You needn't read them to know what's promised.
part promises/surveys, promises/corrections, promises/marks, promises/returns
part proofs/corrections, proofs/intact, proofs/marks, proofs/rows

import ./relink { Correction, DuplicateIds, Fault, Repair, Side, Survey }
import ./src/corrections { meets, meets_all }
import ./src/faults { has_duplicates_first, is_real }
import ./src/gaps
import ./src/guesses { is_guess }
import ./src/links { Entry, Node, Pair, are_targets, stored_link }
import ./src/loops
import ./src/marks { said_by }
import ./src/proofs/closeness
import ./src/proofs/counting { fits_in_a_list, is_order, only }
import ./src/repairs { repaired }
import ./src/strays { are_assembled_but_for_strays, closes_loop_through_gap }

// Rows, and surveys of them.

pub data Row { id: Int, previous: Int?, next: Int?, age: Int }

pub type Stored = previous | next | both

pub type Duplicated = DuplicateIds<Int>

fn survey(stored: Stored, rows: [Row]) -> Survey<Row, Int> {
  // The rows are read in fallback order, and those that tie stay as they were passed.
  claim has_read(result, stored, rows) and result.is_uncorrected()

  found = match stored {
    :previous => relink.by_previous(rows, row => row.id, row => row.previous, is_older)
    :next => relink.by_next(rows, row => row.id, row => row.next, is_older)
    :both => relink.by_both(rows, row => row.id, row => row.previous, row => row.next, is_older)
  }

  proof stable_sorts_agree(found.items_as_read(), by_age(rows), rows, (a, b) => a.age < b.age)
  found
}

fn order_shown(stored: Stored, rows: [Row]) -> List<Row> { survey(stored, rows).order() }

fn is_older(a: Row, b: Row) -> Bool { a.age < b.age }

// Whether a survey has read these rows, whatever it's been told since.
spec fn has_read(found: Survey<Row, Int>, stored: Stored, rows: [Row]) -> Bool {
  found.items_as_read() == by_age(rows)
    and found.entries() == entries_of(stored, rows)
    and found.sides() == sides_of(stored)
}

spec fn by_age(rows: [Row]) -> [Row] { rows.sorted_by(row => row.age) }

spec fn sides_of(stored: Stored) -> [Side] {
  match stored {
    :previous => [:previous]
    :next => [:next]
    :both => [:previous, :next]
  }
}

spec fn entries_of(stored: Stored, rows: [Row]) -> [Entry<Int>] {
  by_age(rows).map(row => entry_of(stored, row))
}

spec fn entry_of(stored: Stored, row: Row) -> Entry<Int> {
  Entry {
    id: row.id,
    previous: if stored is :next { none } else { row.previous },
    next: if stored is :previous { none } else { row.next },
  }
}

// Chains.

spec fn is_linked(stored: Stored, earlier: Row, later: Row) -> Bool {
  (stored is not :next and later.previous == earlier.id)
    or (stored is not :previous and earlier.next == later.id)
}

spec fn is_chain(stored: Stored, chain: [Row]) -> Bool {
  chain.size > 0 and every at in 1..chain.size { is_linked(stored, chain[at - 1], chain[at]) }
}

// Whether no link leads from the end of one chain to the start of another, unless both links are
// stored, and it would close a loop through a removed row or racing inserts.
spec fn none_can_be_joined(stored: Stored, rows: [Row], row_chains: [List<Row>]) -> Bool {
  every front in row_chains {
    every back in row_chains {
      if front.last() is some(end)
          and back.first() is some(start)
          and is_linked(stored, end, start) {
        front[0] == start or (stored is :both and closes_loop(rows, end, start))
      }
    }
  }
}

spec fn closes_loop(rows: [Row], end: Row, start: Row) -> Bool {
  any pair: Pair {
    rows.get(pair.earlier) == end
      and rows.get(pair.later) == start
      and closes_loop_through_gap(rows.map(row => entry_of(:both, row)), pair)
  }
}

// Whether the ids differ, and each stored link names its row's neighbor, or none at an end.
spec fn is_intact(stored: Stored, chain: [Row]) -> Bool {
  chain.all_distinct(row => row.id) and every at, row in chain {
    (stored is :next or row.previous == id_at(chain, at - 1))
      and (stored is :previous or row.next == id_at(chain, at + 1))
  }
}

spec fn id_at(rows: [Row], at: Int) -> Int? {
  if 0 <= at < rows.size { rows[at].id } else { none }
}

spec fn step(side: Side) -> Int {
  if side is :previous { -1 } else { 1 }
}

pub data Answers {
  faults: List<Fault<Int>>,
  chains: List<List<Row>>,
  order: List<Row>,
  repairs: List<Repair<Int>>,
}

// Whether the answers show just this chain, in its own order, with no faults and no repairs.
spec fn Answers.show_only(self, chain: [Row]) -> Bool {
  @order == chain
    and @faults.is_empty()
    and @repairs.is_empty()
    and @chains == if chain.is_empty() { [] } else { [chain] }
}

// Repairs.

// An order, and the repairs that are meant to make it true.
pub data Plan { order: List<Row>, repairs: List<Repair<Int>> }

fn plan_of(found: Survey<Row, Int>, stored: Stored, rows: [Row]) -> Plan {
  proved require has_read(found, stored, rows)
  claim fails == not rows.all_distinct(row => row.id)
  claim if succeeds {
    result.is_right(stored, rows) and is_order_of(found, result.order)
  }

  proof survey_fits_rows(found, stored, rows)
  ordered = found.order()
  made = Plan { order: ordered, repairs: found.repairs() }
  proof plan_fits_rows(found, stored, rows, made)
  made
}

// Whether the order has every row once, the repairs make it an intact chain, and each is needed.
spec fn Plan.is_right(self, stored: Stored, rows: [Row]) -> Bool {
  is_permutation(@order, rows)
    and is_intact(stored, @mended(@order))
    and every repair in @repairs { is_needed(stored, @order, repair) }
}

// Some rows once the repairs have been applied, one after another.
spec fn Plan.mended(self, rows: [Row]) -> [Row] {
  rows.map(row => Row {
    ..row,
    previous: repaired(@repairs, row.id, :previous, row.previous),
    next: repaired(@repairs, row.id, :next, row.next),
  })
}

// Whether a repair changes a stored link to name its row's neighbor, and says truly what it held.
spec fn is_needed(stored: Stored, ordered: [Row], repair: Repair<Int>) -> Bool {
  repair.was != repair.to and sides_of(stored).has(repair.side) and any at, row in ordered {
    row.id == repair.item
      and repair.was == (if repair.side is :previous { row.previous } else { row.next })
      and repair.to == id_at(ordered, at + step(repair.side))
  }
}

// Corrections and marks.

spec fn obeys(ordered: [Row], given: [Correction<Int>]) -> Bool {
  every correction in given { meets(ordered.map(row => row.id), correction) }
}

// Whether an order needs no change to any link of these rows.
spec fn leaves_alone(stored: Stored, ordered: [Row], ids: [Int]) -> Bool {
  every at, row in ordered {
    if ids.has(row.id) {
      (stored is :next or row.previous == id_at(ordered, at - 1))
        and (stored is :previous or row.next == id_at(ordered, at + 1))
    }
  }
}

// Whether two surveys read the same links, and have the same order and the same guesses.
spec fn answer_alike(a: Survey<Row, Int>, b: Survey<Row, Int>) -> Bool {
  a.has_same_reading(b)
    and a.order_of_nodes() == b.order_of_nodes()
    and every guess: Correction<Int> {
      is_guess(guess, a.entries(), a.order_of_nodes(), a.corrections_given())
        == is_guess(guess, b.entries(), b.order_of_nodes(), b.corrections_given())
    }
}

pub type Call = mark(List<Int>) | correct(List<Correction<Int>>)

fn after_call(take found: Survey<Row, Int>, call: Call) -> Survey<Row, Int> {
  match call {
    :mark(ids) => found.with_read_only(ids)
    :correct(given) => found.corrected(given)
  }
}

spec fn is_marked(calls: [Call], id: Int) -> Bool {
  any call in calls { call is :mark(ids) and ids.has(id) }
}
