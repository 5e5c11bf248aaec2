// Inserts race in a chain with both links. Each has to stay in the gap where it was put.
import random
import relink { Side }
import ../helpers/writers { Race }

test "however inserts race, each row stays between the rows that it was inserted between" (
  seed: u32,
) {
  var rng = random.new(seed)
  var race = Race.new(1 + rng.below(5))
  for _ in 0..each(2..=12) {
    race.start_insert(race.rows[rng.below(race.rows.size)], Side.all[rng.below(2)])
    while not race.pending.is_empty() and rng.below(2) == 0 { race.settle_write(edit rng) }
  }

  while not race.pending.is_empty() { race.settle_write(edit rng) }

  race.check_places(seed)
}
