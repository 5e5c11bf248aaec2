// What's promised of guesses and corrections. A function that takes a survey covers any survey,
// whether or not it's already corrected or marked.
//
// The claims on `Survey.corrected` and `Survey.guesses` in relink.stet say which correction is
// refused, and which guesses are given.
part of proved

pub fn corrections_are_met_or_refused(
  stored: Stored,
  rows: [Row],
  given: [Correction<Int>],
) -> Plan {
  // An accepted list gives an order that meets every correction, and repairs that make it true.
  claim if succeeds { obeys(result.order, given) and result.is_right(stored, rows) }

  // A list is refused if ids are duplicated, and otherwise only if no order meets it.
  claim if not rows.all_distinct(row => row.id) { fails }
  claim if fails and rows.all_distinct(row => row.id) {
    every wanted: List<Row> { not (is_permutation(wanted, rows) and obeys(wanted, given)) }
  }

  found = survey(stored, rows)
  proof survey_fits_rows(found, stored, rows)
  proof wanted_orders_fit_nodes(found, stored, rows, given)
  corrected = found.corrected(given)
  made = plan_of(corrected, stored, rows)
  proof order_obeys(corrected, made.order, given)
  made
}

pub fn corrections_keep_faults_and_chains(
  found: Survey<Row, Int>,
  given: [Correction<Int>],
) -> Bool {
  claim if succeeds { result }

  corrected = found.corrected(given)
  corrected.faults() == found.faults() and corrected.chains() == found.chains()
}

pub fn confirming_guesses_leaves_none(found: Survey<Row, Int>) -> Bool {
  // The guesses are always accepted as corrections. They keep the order, and leave no guesses.
  claim if found.entries().all_distinct(entry => entry.id) { succeeds and result }

  guessed = found.guesses()
  prove meets_all(found.order_of_nodes(), guessed, found.entries())
  confirmed = found.corrected(guessed)
  left = confirmed.guesses()
  proof confirmed_guesses_are_gone(found, guessed, confirmed, left)
  confirmed.order() == found.order() and left.is_empty()
}

// Returns the order at first, after one list of corrections, and after another.
pub fn met_corrections_change_nothing(
  stored: Stored,
  rows: [Row],
  given: [Correction<Int>],
  more: [Correction<Int>],
) -> (List<Row>, List<Row>, List<Row>) {
  claim if succeeds and obeys(result.0, given) { result.1 == result.0 }
  claim if succeeds and obeys(result.1, more) { result.2 == result.1 }

  found = survey(stored, rows)
  corrected = found.corrected(given)
  before = found.order()
  after = corrected.order()
  prove is_order_of(found, before) and is_order_of(corrected, after)
  (before, after, corrected.corrected(more).order())
}

pub fn relisting_corrections_changes_nothing(
  found: Survey<Row, Int>,
  given: [Correction<Int>],
  relisted: [Correction<Int>],
) -> (List<Row>, List<Row>) {
  // Neither repeats nor the order of a list make any difference.
  spec is_same_list = every correction: Correction<Int> {
    given.has(correction) == relisted.has(correction)
  }

  claim if succeeds and is_same_list { result.0 == result.1 }

  one = found.corrected(given)
  other = found.corrected(relisted)
  prove if is_same_list { answer_alike(one, other) } by {
    same_corrections_answer_alike(one, other)
  }

  (one.order(), other.order())
}

pub fn corrections_add_up(
  found: Survey<Row, Int>,
  given: [Correction<Int>],
  more: [Correction<Int>],
) -> (Survey<Row, Int>, Survey<Row, Int>) {
  // Correcting a corrected survey is the same as giving both lists at once.
  claim if succeeds { identical(result.0, result.1) }

  twice = found.corrected(given).corrected(more)
  once = found.corrected(given + more)
  proof corrections.repeats_can_go_early(found.corrections_given() + given, more)
  proof same_corrections_answer_alike(twice, once)
  (twice, once)
}
