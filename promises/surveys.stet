// What's promised of a survey with no corrections or marks.
part of proved

// Returns the order and the chains.
pub fn every_row_appears_once(stored: Stored, rows: [Row]) -> (List<Row>, List<List<Row>>) {
  claim is_permutation(result.0, rows)
  claim is_permutation(result.1.flat_map(chain => chain), rows)

  found = survey(stored, rows)
  (found.order(), found.chains())
}

pub fn intact_chain_comes_back(
  stored: Stored,
  rows: [Row],
  chain: ProofOnly<List<Row>>,
) -> Answers {
  // That's however its rows arrive, and whatever their ages.
  spec is_whole = is_intact(stored, chain) and is_permutation(rows, chain)
  claim if is_whole { succeeds and result.show_only(chain) }

  found = survey(stored, rows)
  made = plan_of(found, stored, rows)
  answers = Answers {
    faults: found.faults(),
    chains: found.chains(),
    order: made.order,
    repairs: made.repairs,
  }

  proof chains_fit_rows(found, stored, rows, answers.chains)
  proof order_fits_rows(found, answers.order, answers.chains)
  prove if is_whole { answers.show_only(chain) } by {
    intact_rows_make_one_chain(stored, chain, by_age(rows), answers.chains)
    intact_rows_need_nothing(stored, chain, rows, answers)
  }

  answers
}

pub fn repairs_make_the_order_true(stored: Stored, rows: [Row]) -> Plan {
  // Rows with distinct ids always get repairs, and they're for the order that's shown.
  claim fails == not rows.all_distinct(row => row.id)
  claim if succeeds { result.is_right(stored, rows) }
  claim if succeeds and order_shown(stored, rows) returns shown { result.order == shown }

  plan_of(survey(stored, rows), stored, rows)
}

// `reread` is what storage returns after the repairs, in any order.
pub fn repaired_rows_read_back_intact(
  stored: Stored,
  rows: [Row],
  made: Plan,
  reread: [Row],
) -> Answers {
  // The repaired rows are one chain without faults, in the order that the plan showed. Corrected
  // and marked surveys make right plans too.
  claim if made.is_right(stored, rows) and is_permutation(reread, made.mended(rows)) {
    succeeds and result.show_only(made.mended(made.order))
  }

  intact_chain_comes_back(stored, reread, proof_only(made.mended(made.order)))
}

pub fn faults_are_just_the_real_ones(stored: Stored, rows: [Row]) -> List<Fault<Int>> {
  // No loop in the links can make a survey go on forever.
  claim terminates

  // Every fault is reported, and nothing is reported that isn't there.
  claim every fault: Fault<Int> {
    result.has(fault) == is_real(fault, entries_of(stored, rows), sides_of(stored))
  }

  // Whoever reads only the first fault still learns that ids are duplicated.
  claim (result.first() is some(:duplicate(_, _))) == not rows.all_distinct(row => row.id)
  claim has_duplicates_first(result)

  survey(stored, rows).faults()
}

pub fn only_duplicates_refuse_repairs(stored: Stored, rows: [Row]) -> List<Repair<Int>> {
  claim fails == not rows.all_distinct(row => row.id)

  // The refusal names every duplicated id, and no other.
  claim if fails Duplicated(refusal) {
    every id: Int { refusal.ids.has(id) == (rows.count(row => row.id == id) > 1) }
  }

  found = survey(stored, rows)
  proof ids_fit_rows(found, stored, rows)
  found.repairs()
}

pub fn chains_follow_the_links(stored: Stored, rows: [Row]) -> List<List<Row>> {
  // A stored link joins each row of a chain to the next, and no chain stops where it could go on.
  claim every chain in result { is_chain(stored, chain) }
  claim if rows.all_distinct(row => row.id) { none_can_be_joined(stored, by_age(rows), result) }

  found = survey(stored, rows)
  chains = found.chains()
  proof chains_fit_rows(found, stored, rows, chains)
  chains
}

// Returns the order and the chains.
pub fn order_keeps_each_chain(stored: Stored, rows: [Row]) -> (List<Row>, List<List<Row>>) {
  claim if rows.all_distinct(row => row.id) {
    every chain in result.1 { result.0.filter(row => chain.has(row)) == chain }
  }

  found = survey(stored, rows)
  ordered = found.order()
  chains = found.chains()
  proof order_fits_rows(found, ordered, chains)
  (ordered, chains)
}

pub fn arrival_order_is_ignored(
  stored: Stored,
  rows: [Row],
  shuffled: [Row],
) -> (Survey<Row, Int>, Survey<Row, Int>) {
  // The order in which storage returns the rows makes no difference, unless the fallback ties.
  claim if is_permutation(rows, shuffled) and rows.all_distinct(row => row.age) {
    identical(result.0, result.1)
  }

  // With ties, all that matters is the order in which the tied rows are passed.
  claim if by_age(rows) == by_age(shuffled) { identical(result.0, result.1) }

  proof untied_rows_sort_alike(rows, shuffled)
  (survey(stored, rows), survey(stored, shuffled))
}
