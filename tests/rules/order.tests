// Compares the chains and the order with a slow model, on all tiny tables and on generated larger
// ones.
import ../helpers/rows { Row, Stored, survey }
import ../helpers/tables { Damage, Pick }
import ../models/order_model

fn check_against_model(stored: Stored, rows: [Row]) {
  (chains, order) = order_model.chains_and_order(stored, rows)
  found = survey(stored, rows)
  expect found.chains() == chains
  expect found.order() == order
}

test "every tiny table has the model's chains and order" {
  set_time_limit(120s)
  stored = each(Stored.all)
  tables.each_table(
    stored,
    each(0..=tables.largest_size(stored)),
    rows => check_against_model(stored, rows),
  )
}

test "a damaged chain has the model's chains and order" (
  stored: Stored,
  ages: List<Pick>,
  writes: List<Damage>,
) {
  check_against_model(stored, tables.damaged(ages, writes))
}

test "a tangled table has the model's chains and order" (stored: Stored, seed: u32) {
  check_against_model(stored, tables.tangled(each(4..=20), seed))
}

// Most of the choices only arise where the two sides contradict each other, and some are rare.
test "thousands of tangled tables with both links have the model's chains and order" {
  set_time_limit(120s)
  for seed in 0..20_000 {
    check_against_model(:both, tables.tangled(4 + seed % 9, u32(seed)))
  }
}

test "thousands of shattered tables have the model's chains and order" {
  set_time_limit(120s)
  stored = each(Stored.all)
  for seed in 0..10_000 {
    check_against_model(stored, tables.shattered(4 + seed % 11, u32(seed)))
  }
}

test "thousands of looped tables have the model's chains and order" {
  set_time_limit(120s)
  for seed in 0..10_000 {
    check_against_model(:both, tables.looped(2 + seed % 8, u32(seed)))
  }
}
