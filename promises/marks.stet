// What's promised of read-only rows. A function that takes a survey covers any survey, whether or
// not it's already corrected or marked.
//
// The claims on `Survey.with_read_only` in relink.stet say which refusal comes first.
part of proved

pub fn read_only_rows_are_never_repaired(
  take found: Survey<Row, Int>,
  calls: [Call],
) -> List<Repair<Int>> {
  // No repair is to a read-only row, whatever was marked or corrected before it or since.
  claim if succeeds {
    every repair in result { not is_marked(calls, repair.item) }
  }

  for at, call in calls {
    invariant every id: Int {
      if is_marked(calls[..at], id) { is_held(found, id) }
    }

    found = after_call(found, call)
  }

  changes = found.repairs()
  prove every repair in changes { not is_held(found, repair.item) } by {
    held_rows_need_no_repair(found, repair)
  }

  changes
}

pub fn marks_are_kept_or_refused(
  stored: Stored,
  rows: [Row],
  given: [Correction<Int>],
  ids: [Int],
) -> Plan {
  // Accepted marks give an order that keeps them and the corrections, and repairs that make it
  // true.
  claim if succeeds {
    obeys(result.order, given)
      and leaves_alone(stored, result.order, ids)
      and result.is_right(stored, rows)
  }

  // Marks are refused for a duplicated or a missing id, and otherwise only if no order would do.
  spec are_ids_sound = rows.all_distinct(row => row.id) and every id in ids {
    any row in rows { row.id == id }
  }

  claim if not are_ids_sound { fails }
  claim if fails and are_ids_sound {
    every wanted: List<Row> {
      not (is_permutation(wanted, rows)
        and obeys(wanted, given)
        and leaves_alone(stored, wanted, ids))
    }
  }

  found = survey(stored, rows)
  proof survey_fits_rows(found, stored, rows)
  proof wanted_orders_keep_marks(found, stored, rows, given, ids)
  proof missing_ids_fit_rows(stored, rows, by_age(rows), ids)
  proof corrections.repeats_ask_nothing(given, found.entries())
  marked = found.corrected(given).with_read_only(ids)
  made = plan_of(marked, stored, rows)
  proof order_obeys(marked, made.order, given)
  proof order_leaves_marks_alone(marked, stored, rows, made.order, ids)
  made
}

pub fn marks_keep_faults_and_chains(found: Survey<Row, Int>, ids: [Int]) -> Bool {
  claim if succeeds { result }

  marked = found.with_read_only(ids)
  marked.faults() == found.faults() and marked.chains() == found.chains()
}

pub fn marks_act_as_their_corrections(
  found: Survey<Row, Int>,
  ids: [Int],
  said: [Correction<Int>],
) -> (Survey<Row, Int>, Survey<Row, Int>) {
  // Marking rows is the same as giving their links as corrections.
  spec is_what_links_say = every correction: Correction<Int> {
    said.has(correction) == marks.stand_for(ids, correction, found.entries(), found.sides())
  }

  claim if succeeds and is_what_links_say { answer_alike(result.0, result.1) }

  marked = found.with_read_only(ids)
  corrected = found.corrected(said)
  prove if is_what_links_say { answer_alike(marked, corrected) } by {
    same_corrections_answer_alike(marked, corrected)
  }

  (marked, corrected)
}

pub fn marks_add_up(
  found: Survey<Row, Int>,
  given: [Correction<Int>],
  ids: [Int],
  more: [Int],
  all: [Int],
) -> (Survey<Row, Int>, Survey<Row, Int>) {
  // Marks add up. Repeats and their order make no difference, and nor does correcting first.
  spec are_same_ids = every id: Int { all.has(id) == (ids.has(id) or more.has(id)) }
  claim if succeeds and are_same_ids { answer_alike(result.0, result.1) }

  in_turn = found.with_read_only(ids).with_read_only(more).corrected(given)
  at_once = found.corrected(given).with_read_only(all)
  prove if are_same_ids { answer_alike(in_turn, at_once) } by {
    same_corrections_answer_alike(in_turn, at_once)
  }

  (in_turn, at_once)
}
