// Lemmas for the promises about guesses and corrections.
part of proved

// The position that each wanted row has in `rows`.
spec fn nodes_of(wanted: [Row], rows: [Row]) -> [Node] {
  require fits_in_a_list(rows.size)

  wanted.map(row => Node(rows.find(row) else rows.size))
}

proof fn wanted_fits_nodes(stored: Stored, rows: [Row], wanted: [Row]) {
  require fits_in_a_list(rows.size), rows.all_distinct(row => row.id), is_permutation(wanted, rows)

  spec nodes = nodes_of(wanted, rows)
  claim is_order(nodes, rows.size)
  claim nodes.map(node => rows.map(row => entry_of(stored, row))[node].id)
    == wanted.map(row => row.id)

  permutation_distinct(wanted, rows, row => row.id)
}

// An order of the rows that meets the corrections is an order of the nodes that does.
proof fn wanted_orders_fit_nodes(
  found: Survey<Row, Int>,
  stored: Stored,
  rows: [Row],
  given: [Correction<Int>],
) {
  require has_read(found, stored, rows), found.is_uncorrected(), fits_in_a_list(rows.size)
  claim found.corrections_given() + given == given
  claim every wanted: List<Row> {
    if rows.all_distinct(row => row.id) and is_permutation(wanted, rows) and obeys(wanted, given) {
      meets_all(nodes_of(wanted, by_age(rows)), given, found.entries())
    }
  } by {
    wanted_fits_nodes(stored, by_age(rows), wanted)
  }
}

proof fn order_obeys(found: Survey<Row, Int>, ordered: [Row], given: [Correction<Int>]) {
  require is_order_of(found, ordered),
    every correction in given { found.corrections_given().has(correction) }
  claim obeys(ordered, given)

  prove meets_all(found.order_of_nodes(), found.corrections_given(), found.entries())
}

proof fn same_corrections_answer_alike(a: Survey<Row, Int>, b: Survey<Row, Int>) {
  require a.has_same_reading(b)
  require every correction: Correction<Int> {
    a.corrections_given().has(correction) == b.corrections_given().has(correction)
  }

  claim answer_alike(a, b)

  counting.orders_by_counts(a.uncorrected_nodes(), a.entries().size)
  closeness.closest_orders_agree(
    a.order_of_nodes(),
    a.corrections_given(),
    b.order_of_nodes(),
    b.corrections_given(),
    a.entries(),
    a.uncorrected_nodes(),
  )
}

proof fn confirmed_guesses_are_gone(
  found: Survey<Row, Int>,
  guessed: [Correction<Int>],
  confirmed: Survey<Row, Int>,
  left: [Correction<Int>],
) {
  require confirmed.has_same_reading(found), confirmed.order_of_nodes() == found.order_of_nodes()
  require every guess: Correction<Int> {
    if is_guess(guess, found.entries(), found.order_of_nodes(), found.corrections_given()) {
      guessed.has(guess)
    }
  }

  require every correction: Correction<Int> {
    confirmed.corrections_given().has(correction)
      == (found.corrections_given().has(correction) or guessed.has(correction))
  }

  require every guess in left {
    is_guess(guess, found.entries(), found.order_of_nodes(), confirmed.corrections_given())
  }

  claim left.is_empty()
}
