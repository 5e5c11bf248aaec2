// Writers insert rows into a chain with both links at the same time, and overwrite each other's
// links. Where each row belongs is known from how it was inserted, and not from any of our rules.
import random
import relink { Side }
import ./helpers/writers { Race, Write, races_for_one_gap }

test "however inserts race, each row stays between the rows that it was inserted between" (
  seed: u32,
) {
  var rng = random.new(seed)
  var race = Race.new(1 + rng.below(5))
  for _ in 0..each(2..=12) {
    race.start_insert(race.rows[rng.below(race.rows.size)], Side.all[rng.below(2)])
    while not race.pending.is_empty() and rng.below(2) == 0 { race.settle_write(edit rng) }
  }

  while not race.pending.is_empty() { race.settle_write(edit rng) }

  race.check_places(seed)
}

test "inserts that race for one gap stay there, though one end names the other" (seed: u32) {
  size = each(2..=6)
  ends = each(
    Write { item: "0", side: :previous, to: "{size - 1}" },
    Write { item: "{size - 1}", side: :next, to: "0" },
  )
  var races = races_for_one_gap(size)
  for edit race in races {
    race.make(ends)
    race.check_places(seed)
  }
}
