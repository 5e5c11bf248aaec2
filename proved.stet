// The package's rules, as a caller sees them. This file is only here for its proofs, and can't be
// imported.
part proofs/intact, proofs/marks, proofs/rows

import ./relink { Correction, DuplicateIds, Fault, Repair, Side, Survey }
import ./src/corrections { meets, meets_all }
import ./src/faults as found_faults { has_duplicates_first, is_real }
import ./src/gaps
import ./src/guesses { is_guess }
import ./src/links { Entry, Links, Node, Pair, are_targets, stored_link }
import ./src/loops
import ./src/marks { said_by }
import ./src/proofs/closeness
import ./src/proofs/counting { fits_in_a_list, is_order, only }
import ./src/repairs { repaired }
import ./src/strays { are_assembled_but_for_strays, closes_loop_through_gap }

pub data Row { id: Int, previous: Int?, next: Int?, age: Int }

pub type Stored = previous | next | both

fn survey(stored: Stored, rows: [Row]) -> Survey<Row, Int> {
  // The rows are read in fallback order, and those that tie stay as they were passed.
  claim has_read(result, stored, rows) and result.is_uncorrected()

  found = match stored {
    :previous => relink.by_previous(rows, row => row.id, row => row.previous, is_older)
    :next => relink.by_next(rows, row => row.id, row => row.next, is_older)
    :both => relink.by_both(rows, row => row.id, row => row.previous, row => row.next, is_older)
  }

  proof stable_sorts_agree(found.items_as_read(), by_age(rows), rows, (a, b) => a.age < b.age)
  found
}

fn is_older(a: Row, b: Row) -> Bool { a.age < b.age }

pub fn faults(stored: Stored, rows: [Row]) -> List<Fault<Int>> {
  // No loop in the links can make a survey go on forever.
  claim terminates

  // Every fault is reported, and nothing is reported that isn't there.
  claim every fault: Fault<Int> {
    result.has(fault) == is_real(fault, entries_of(stored, rows), sides_of(stored))
  }

  // Whoever reads only the first fault still learns that ids are duplicated.
  claim (result.first() is some(:duplicate(_, _))) == not rows.all_distinct(row => row.id)
  claim has_duplicates_first(result)

  survey(stored, rows).faults()
}

pub fn order(stored: Stored, rows: [Row]) -> List<Row> {
  // Every row is in the order exactly once.
  claim is_permutation(result, rows)

  // Each chain keeps its own order.
  claim if rows.all_distinct(row => row.id) and chains(stored, rows) returns all {
    every chain in all { result.filter(row => chain.has(row)) == chain }
  }

  found = survey(stored, rows)
  spec row_chains = chains(stored, rows)
  ordered = found.order()
  proof order_fits_rows(
    by_age(rows),
    found.order_of_nodes(),
    found.chains_of_nodes(),
    ordered,
    row_chains,
  )
  ordered
}

pub fn chains(stored: Stored, rows: [Row]) -> List<List<Row>> {
  // Every row is in exactly one chain, once.
  claim is_permutation(result.flat_map(chain => chain), rows)

  // A stored link joins each row of a chain to the next, and no chain stops where it could go on.
  claim every chain in result { is_chain(stored, chain) }
  claim if rows.all_distinct(row => row.id) { none_can_be_joined(stored, by_age(rows), result) }

  found = survey(stored, rows)
  row_chains = found.chains()
  proof chains_fit_rows(
    stored,
    by_age(rows),
    found.links_as_read(),
    found.chains_of_nodes(),
    row_chains,
  )
  row_chains
}

spec fn is_chain(stored: Stored, chain: [Row]) -> Bool {
  chain.size > 0 and every at in 1..chain.size { is_linked(stored, chain[at - 1], chain[at]) }
}

// Whether no link leads from the end of one chain to the start of another, unless both links are
// stored, and it would close a loop through a removed row or racing inserts.
spec fn none_can_be_joined(stored: Stored, rows: [Row], row_chains: [List<Row>]) -> Bool {
  every front in row_chains {
    every back in row_chains {
      if front.last() is some(end)
          and back.first() is some(start)
          and is_linked(stored, end, start) {
        front[0] == start or (stored is :both and closes_loop(rows, end, start))
      }
    }
  }
}

spec fn closes_loop(rows: [Row], end: Row, start: Row) -> Bool {
  any pair: Pair {
    rows.get(pair.earlier) == end
      and rows.get(pair.later) == start
      and closes_loop_through_gap(rows.map(row => entry_of(:both, row)), pair)
  }
}

pub type Refusal = DuplicateIds<Int>

pub fn link_changes(stored: Stored, rows: [Row]) -> List<Repair<Int>> {
  // Repairs are refused if two rows have the same id, and for no other reason.
  claim fails == not rows.all_distinct(row => row.id)

  // The refusal names every duplicated id, and no other.
  claim if fails Refusal(refusal) {
    every id: Int { refusal.ids.has(id) == (rows.count(row => row.id == id) > 1) }
  }

  found = survey(stored, rows)
  prove every id: Int {
    found.entries().count(entry => entry.id == id) == rows.count(row => row.id == id)
  } by {
    ids_fit_rows(stored, rows, by_age(rows), id)
  }

  found.repairs()
}

// An order, and the repairs that are meant to make it true.
pub data Plan { order: List<Row>, repairs: List<Repair<Int>> }

// Whether the order has every row once, the repairs make it an intact chain, and each is needed.
spec fn Plan.is_right(self, stored: Stored, rows: [Row]) -> Bool {
  is_permutation(@order, rows)
    and is_intact(stored, @mended(@order))
    and every repair in @repairs { is_needed(stored, @order, repair) }
}

// Some rows once the repairs have been applied, one after another.
spec fn Plan.mended(self, rows: [Row]) -> [Row] {
  rows.map(row => Row {
    ..row,
    previous: repaired(@repairs, row.id, :previous, row.previous),
    next: repaired(@repairs, row.id, :next, row.next),
  })
}

// Whether a repair changes a stored link to name its row's neighbor, and says truly what it held.
spec fn is_needed(stored: Stored, ordered: [Row], repair: Repair<Int>) -> Bool {
  repair.was != repair.to and sides_of(stored).has(repair.side) and any at, row in ordered {
    row.id == repair.item
      and repair.was == (if repair.side is :previous { row.previous } else { row.next })
      and repair.to == id_at(ordered, at + step(repair.side))
  }
}

// Whether a survey has read these rows, whatever it's been told since.
spec fn has_read(found: Survey<Row, Int>, stored: Stored, rows: [Row]) -> Bool {
  found.items_as_read() == by_age(rows)
    and found.entries() == entries_of(stored, rows)
    and found.sides() == sides_of(stored)
}

fn plan_of(found: Survey<Row, Int>, stored: Stored, rows: [Row]) -> Plan {
  proved require has_read(found, stored, rows)
  claim fails == not rows.all_distinct(row => row.id)
  claim if succeeds {
    result.is_right(stored, rows) and is_order_of(found, result.order)
  }

  proof survey_fits_rows(found, stored, rows)
  ordered = found.order()
  made = Plan { order: ordered, repairs: found.repairs() }
  proof plan_fits_rows(found, stored, rows, made)
  made
}

pub fn plan(stored: Stored, rows: [Row]) -> Plan {
  // Rows with distinct ids always get a plan, and it's for the order that's shown.
  claim fails == not rows.all_distinct(row => row.id)
  claim if succeeds { result.is_right(stored, rows) }
  claim if succeeds and order(stored, rows) returns shown { result.order == shown }

  plan_of(survey(stored, rows), stored, rows)
}

// Whether the ids differ, and each stored link names its row's neighbor, or none at an end.
spec fn is_intact(stored: Stored, chain: [Row]) -> Bool {
  chain.all_distinct(row => row.id) and every at, row in chain {
    (stored is :next or row.previous == id_at(chain, at - 1))
      and (stored is :previous or row.next == id_at(chain, at + 1))
  }
}

pub data Answers {
  faults: List<Fault<Int>>,
  chains: List<List<Row>>,
  order: List<Row>,
  repairs: List<Repair<Int>>,
}

// Whether the answers show just this chain, in its own order, with no faults and no repairs.
spec fn Answers.show_only(self, chain: [Row]) -> Bool {
  @order == chain
    and @faults.is_empty()
    and @repairs.is_empty()
    and @chains == if chain.is_empty() { [] } else { [chain] }
}

pub fn read_back(stored: Stored, rows: [Row], chain: ProofOnly<List<Row>>) -> Answers {
  // An intact chain comes back as it is, however its rows arrive and whatever their ages.
  claim if is_intact(stored, chain) and is_permutation(rows, chain) {
    succeeds and result.show_only(chain)
  }

  spec is_whole = is_intact(stored, chain) and is_permutation(rows, chain)
  found = Answers {
    faults: faults(stored, rows),
    chains: chains(stored, rows),
    order: order(stored, rows),
    repairs: plan(stored, rows).repairs,
  }

  prove if is_whole { found.show_only(chain) } by {
    intact_rows_make_one_chain(stored, chain, by_age(rows), found.chains)
    if found.faults.first() is some(fault) {
      intact_rows_have_no_fault(stored, chain, by_age(rows), fault)
    }

    prove found.faults.is_empty()
    if found.repairs.first() is some(repair) { prove repair.was != repair.to }
  }

  found
}

// `reread` is what storage returns after the repairs, in any order.
pub fn repair_and_read_back(stored: Stored, rows: [Row], made: Plan, reread: [Row]) -> Answers {
  // The repaired rows are one chain without faults, in the order that the plan showed.
  claim if made.is_right(stored, rows) and is_permutation(reread, made.mended(rows)) {
    succeeds and result.show_only(made.mended(made.order))
  }

  read_back(stored, reread, proof_only(made.mended(made.order)))
}

pub fn read_two_ways(
  stored: Stored,
  rows: [Row],
  shuffled: [Row],
) -> (Survey<Row, Int>, Survey<Row, Int>) {
  // The order in which storage returns the rows makes no difference, unless the fallback ties.
  claim if is_permutation(rows, shuffled) and rows.all_distinct(row => row.age) {
    identical(result.0, result.1)
  }

  // With ties, all that matters is the order in which the tied rows are passed.
  claim if by_age(rows) == by_age(shuffled) { identical(result.0, result.1) }

  prove if is_permutation(rows, shuffled) and rows.all_distinct(row => row.age) {
    by_age(rows) == by_age(shuffled)
  } by {
    prove by_age(rows).all_distinct(row => row.age)
    permutation_sorted(by_age(shuffled), by_age(rows), (a, b) => a.age < b.age)
  }

  (survey(stored, rows), survey(stored, shuffled))
}

pub fn surveying_always_returns(stored: Stored, rows: [Row]) {
  // That's as many keys as a Map can hold.
  require rows.size < 1 << 32
  claim never panics
  claim terminates

  _ = answers_of(survey(stored, rows))
}

pub fn correcting_and_marking_always_return(
  stored: Stored,
  rows: [Row],
  given: [Correction<Int>],
  ids: [Int],
) {
  // A Set holds fewer than 2^32 keys. There can be three joined pairs for each row, and each mark
  // can stand for two corrections.
  require rows.size < 1 << 30, given.size < 1 << 30, ids.size < 1 << 30
  claim never panics
  claim terminates

  found = survey(stored, rows)
  ask_everything(found)
  corrected = found.corrected(given)
  ask_everything(corrected)
  ask_everything(corrected.with_read_only(ids))
}

fn answers_of(found: Survey<Row, Int>) -> Answers {
  Answers {
    faults: found.faults(),
    chains: found.chains(),
    order: found.order(),
    repairs: found.repairs(),
  }
}

// A refusal doesn't keep the later calls from being made.
fn ask_everything(found: Survey<Row, Int>) {
  _ = answers_of(found) catch _ {}
  _ = found.guesses() catch _ {}
}

spec fn obeys(ordered: [Row], given: [Correction<Int>]) -> Bool {
  every correction in given { meets(ordered.map(row => row.id), correction) }
}

pub fn corrected_plan(stored: Stored, rows: [Row], given: [Correction<Int>]) -> Plan {
  // An accepted list gives an order that meets every correction, and repairs that make it true.
  claim if succeeds { obeys(result.order, given) and result.is_right(stored, rows) }

  // A list is refused if ids are duplicated, and otherwise only if no order meets it.
  claim if not rows.all_distinct(row => row.id) { fails }
  claim if fails and rows.all_distinct(row => row.id) {
    every wanted: List<Row> { not (is_permutation(wanted, rows) and obeys(wanted, given)) }
  }

  found = survey(stored, rows)
  proof survey_fits_rows(found, stored, rows)
  proof wanted_orders_fit_nodes(found, stored, rows, given)
  corrected = found.corrected(given)
  made = plan_of(corrected, stored, rows)
  proof order_obeys(corrected, made.order, given)
  made
}

// The order at first, after one list of corrections, and after another.
pub fn orders_shown(
  stored: Stored,
  rows: [Row],
  given: [Correction<Int>],
  more: [Correction<Int>],
) -> (List<Row>, List<Row>, List<Row>) {
  // Corrections that the shown order already meets never change it.
  claim if succeeds and obeys(result.0, given) { result.1 == result.0 }
  claim if succeeds and obeys(result.1, more) { result.2 == result.1 }

  found = survey(stored, rows)
  corrected = found.corrected(given)
  before = found.order()
  after = corrected.order()
  prove before.map(row => row.id) == found.order_of_nodes().map(node => found.entries()[node].id)
  prove after.map(row => row.id)
    == corrected.order_of_nodes().map(node => corrected.entries()[node].id)
  (before, after, corrected.corrected(more).order())
}

// This function and the next three take any survey, whether or not it's already corrected.
pub fn confirm_every_guess(found: Survey<Row, Int>) -> Bool {
  // The guesses are always accepted as corrections. They keep the order, and leave no guesses.
  claim if found.entries().all_distinct(entry => entry.id) { succeeds and result }

  guessed = found.guesses()
  prove meets_all(found.order_of_nodes(), guessed, found.entries())
  confirmed = found.corrected(guessed)
  prove every correction: Correction<Int> {
    confirmed.corrections_given().has(correction)
      == (found.corrections_given().has(correction) or guessed.has(correction))
  }

  left = confirmed.guesses()
  prove every guess in left {
    is_guess(guess, found.entries(), found.order_of_nodes(), confirmed.corrections_given())
  }

  prove every guess in left {
    guessed.has(guess) and confirmed.corrections_given().has(guess)
  }

  prove left.is_empty()

  confirmed.order() == found.order() and left.is_empty()
}

pub fn list_two_ways(
  found: Survey<Row, Int>,
  given: [Correction<Int>],
  relisted: [Correction<Int>],
) -> (List<Row>, List<Row>) {
  // Neither repeats nor the order of a list make any difference.
  spec is_same_list = every correction: Correction<Int> {
    given.has(correction) == relisted.has(correction)
  }

  claim if succeeds and is_same_list { result.0 == result.1 }

  one = found.corrected(given)
  other = found.corrected(relisted)
  prove if is_same_list { one.order_of_nodes() == other.order_of_nodes() } by {
    counting.orders_by_counts(found.uncorrected_nodes(), found.entries().size)
    prove every correction: Correction<Int> {
      one.corrections_given().has(correction) == other.corrections_given().has(correction)
    }

    closeness.closest_orders_agree(
      one.order_of_nodes(),
      one.corrections_given(),
      other.order_of_nodes(),
      other.corrections_given(),
      found.entries(),
      found.uncorrected_nodes(),
    )
  }

  (one.order(), other.order())
}

pub fn correct_twice_and_once(
  found: Survey<Row, Int>,
  given: [Correction<Int>],
  more: [Correction<Int>],
) -> (Survey<Row, Int>, Survey<Row, Int>) {
  // Correcting a corrected survey is the same as giving both lists at once.
  claim if succeeds { identical(result.0, result.1) }

  twice = found.corrected(given).corrected(more)
  once = found.corrected(given + more)
  proof corrections.repeats_can_go_early(found.corrections_given() + given, more)
  proof counting.orders_by_counts(found.uncorrected_nodes(), found.entries().size)
  proof closeness.closest_orders_agree(
    twice.order_of_nodes(),
    twice.corrections_given(),
    once.order_of_nodes(),
    once.corrections_given(),
    found.entries(),
    found.uncorrected_nodes(),
  )
  (twice, once)
}

pub fn keeps_faults_and_chains(found: Survey<Row, Int>, given: [Correction<Int>]) -> Bool {
  claim if succeeds { result }

  corrected = found.corrected(given)
  corrected.faults() == found.faults() and corrected.chains() == found.chains()
}

pub type Step = mark(List<Int>) | correct(List<Correction<Int>>)

fn after_step(take found: Survey<Row, Int>, taken: Step) -> Survey<Row, Int> {
  match taken {
    :mark(ids) => found.with_read_only(ids)
    :correct(given) => found.corrected(given)
  }
}

spec fn is_marked(steps: [Step], id: Int) -> Bool {
  any taken in steps { taken is :mark(ids) and ids.has(id) }
}

pub fn repairs_after(take found: Survey<Row, Int>, steps: [Step]) -> List<Repair<Int>> {
  // No repair is to a read-only row, whatever was marked or corrected before it or since.
  claim if succeeds {
    every repair in result { not is_marked(steps, repair.item) }
  }

  for at, taken in steps {
    invariant every id: Int {
      if is_marked(steps[..at], id) { is_held(found, id) }
    }

    found = after_step(found, taken)
  }

  changes = found.repairs()
  prove every repair in changes { not is_held(found, repair.item) } by {
    held_rows_need_no_repair(found, repair)
  }

  changes
}

// Whether an order needs no change to any link of these rows.
spec fn leaves_alone(stored: Stored, ordered: [Row], ids: [Int]) -> Bool {
  every at, row in ordered {
    if ids.has(row.id) {
      (stored is :next or row.previous == id_at(ordered, at - 1))
        and (stored is :previous or row.next == id_at(ordered, at + 1))
    }
  }
}

pub fn marked_plan(stored: Stored, rows: [Row], given: [Correction<Int>], ids: [Int]) -> Plan {
  // Accepted marks give an order that keeps them and the corrections, and repairs that make it
  // true.
  claim if succeeds {
    obeys(result.order, given)
      and leaves_alone(stored, result.order, ids)
      and result.is_right(stored, rows)
  }

  // Marks are refused for a duplicated or a missing id, and otherwise only if no order would do.
  spec are_ids_sound = rows.all_distinct(row => row.id) and every id in ids {
    any row in rows { row.id == id }
  }

  claim if not are_ids_sound { fails }
  claim if fails and are_ids_sound {
    every wanted: List<Row> {
      not (is_permutation(wanted, rows)
        and obeys(wanted, given)
        and leaves_alone(stored, wanted, ids))
    }
  }

  found = survey(stored, rows)
  proof survey_fits_rows(found, stored, rows)
  proof wanted_orders_keep_marks(found, stored, rows, given, ids)
  proof missing_ids_fit_rows(stored, rows, by_age(rows), ids)
  proof corrections.repeats_ask_nothing(given, found.entries())
  marked = found.corrected(given).with_read_only(ids)
  made = plan_of(marked, stored, rows)
  proof order_obeys(marked, made.order, given)
  proof order_leaves_marks_alone(marked, stored, rows, made.order, ids)
  made
}

pub fn mark_or_say(
  found: Survey<Row, Int>,
  ids: [Int],
  said: [Correction<Int>],
) -> (Survey<Row, Int>, Survey<Row, Int>) {
  // Marking rows is the same as giving their links as corrections.
  spec is_what_links_say = every correction: Correction<Int> {
    said.has(correction) == marks.stand_for(ids, correction, found.entries(), found.sides())
  }

  claim if succeeds and is_what_links_say { answer_alike(result.0, result.1) }

  marked = found.with_read_only(ids)
  corrected = found.corrected(said)
  prove if is_what_links_say { answer_alike(marked, corrected) } by {
    same_corrections_answer_alike(marked, corrected)
  }

  (marked, corrected)
}

// Whether two surveys read the same links, and have the same order and the same guesses.
spec fn answer_alike(a: Survey<Row, Int>, b: Survey<Row, Int>) -> Bool {
  a.has_same_reading(b)
    and a.order_of_nodes() == b.order_of_nodes()
    and every guess: Correction<Int> {
      is_guess(guess, a.entries(), a.order_of_nodes(), a.corrections_given())
        == is_guess(guess, b.entries(), b.order_of_nodes(), b.corrections_given())
    }
}

pub fn mark_two_ways(
  found: Survey<Row, Int>,
  given: [Correction<Int>],
  ids: [Int],
  more: [Int],
  all: [Int],
) -> (Survey<Row, Int>, Survey<Row, Int>) {
  // Marks add up. Repeats and their order make no difference, and nor does correcting first.
  spec are_same_ids = every id: Int { all.has(id) == (ids.has(id) or more.has(id)) }
  claim if succeeds and are_same_ids { answer_alike(result.0, result.1) }

  in_turn = found.with_read_only(ids).with_read_only(more).corrected(given)
  at_once = found.corrected(given).with_read_only(all)
  prove if are_same_ids { answer_alike(in_turn, at_once) } by {
    same_corrections_answer_alike(in_turn, at_once)
  }

  (in_turn, at_once)
}

pub fn marks_keep_faults_and_chains(found: Survey<Row, Int>, ids: [Int]) -> Bool {
  claim if succeeds { result }

  marked = found.with_read_only(ids)
  marked.faults() == found.faults() and marked.chains() == found.chains()
}

spec fn is_linked(stored: Stored, earlier: Row, later: Row) -> Bool {
  (stored is not :next and later.previous == earlier.id)
    or (stored is not :previous and earlier.next == later.id)
}

spec fn by_age(rows: [Row]) -> [Row] { rows.sorted_by(row => row.age) }

spec fn sides_of(stored: Stored) -> [Side] {
  match stored {
    :previous => [:previous]
    :next => [:next]
    :both => [:previous, :next]
  }
}

spec fn entries_of(stored: Stored, rows: [Row]) -> [Entry<Int>] {
  by_age(rows).map(row => entry_of(stored, row))
}

spec fn entry_of(stored: Stored, row: Row) -> Entry<Int> {
  Entry {
    id: row.id,
    previous: if stored is :next { none } else { row.previous },
    next: if stored is :previous { none } else { row.next },
  }
}

spec fn id_at(rows: [Row], at: Int) -> Int? {
  if 0 <= at < rows.size { rows[at].id } else { none }
}

spec fn step(side: Side) -> Int {
  if side is :previous { -1 } else { 1 }
}
