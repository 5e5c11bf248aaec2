// Compares the faults with a slow model, on all tiny tables and on generated larger ones.
import ../helpers/rows { Stored, survey }
import ../helpers/tables { Damage, Pick }
import ../models/fault_model

test "every tiny table has the faults that the model finds" {
  set_time_limit(120s)
  stored = each(Stored.all)
  tables.each_table(stored, each(0..=tables.largest_size(stored)), rows => {
    expect survey(stored, rows).faults() == fault_model.faults(stored, rows)
  })
}

test "a damaged chain has the faults that the model finds" (
  stored: Stored,
  ages: List<Pick>,
  writes: List<Damage>,
) {
  rows = tables.damaged(ages, writes)
  expect survey(stored, rows).faults() == fault_model.faults(stored, rows)
}

test "a tangled table has the faults that the model finds" (stored: Stored, seed: u32) {
  rows = tables.tangled(each(4..=12), seed)
  expect survey(stored, rows).faults() == fault_model.faults(stored, rows)
}
