// Writers insert rows into a chain with both links at the same time, and overwrite each other's
// links. Where each row belongs is known from how it was inserted, and not from any of our rules.
import random { Rng }
import relink { Side }
import ./rows { Row, survey }
import ./worlds { Pick }

// A change to a neighbor's link that an insert has yet to make.
data Write { item: Text, side: Side, to: Text }

// The chain's own rows have even places, and all the rows in one gap share the odd place there.
data Race { rows: List<Row>, places: Map<Text, Int>, pending: List<Write> = [] }

fn Race.new(size: Int) -> Race {
  rows = worlds.intact(List<Pick>.filled(size, 0))
  Race { rows, places: Map.of(rows, row => (row.id, 2 * row.age)) }
}

// Stores a new row between `beside` and whichever row it names on that side.
fn Race.start_insert(edit self, beside: Row, side: Side) {
  var row = Row { id: "{@rows.size}", previous: none, next: none, age: @rows.size }
  row.set_link(side, beside.link(side))
  row.set_link(side.opposite(), beside.id)
  for toward in Side.all {
    item = row.link(toward) else continue
    @pending.push(Write { item, side: toward.opposite(), to: row.id })
  }

  var place = @place_of(beside)
  if place % 2 == 0 {
    place += if side is :next { 1 } else { -1 }
  }

  @places[row.id] = place
  @rows.push(row)
}

// Makes one of the pending writes, or now and then loses it.
fn Race.settle_write(edit self, edit rng: Rng) {
  write = @pending.remove(rng.below(@pending.size))
  if rng.below(8) == 0 { return }
  edit row = @rows.first_where(row => row.id == write.item) else panic("no such row")
  row.set_link(write.side, write.to)
}

fn Race.place_of(self, row: Row) -> Int { @places.get(row.id) else panic("no such row") }

test "however inserts race, each row stays between the rows that it was inserted between" (
  seed: u32,
) {
  var rng = random.new(seed)
  var race = Race.new(1 + rng.below(5))
  for _ in 0..each(2..=12) {
    race.start_insert(race.rows[rng.below(race.rows.size)], Side.all[rng.below(2)])
    while not race.pending.is_empty() and rng.below(2) == 0 { race.settle_write(edit rng) }
  }

  while not race.pending.is_empty() { race.settle_write(edit rng) }

  order = survey(:both, worlds.with_ties(race.rows, seed)).order()
  expect order.map(row => race.place_of(row)) == race.places.values().sorted()
}
