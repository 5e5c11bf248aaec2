// Writers insert rows into a chain with both links at the same time, and overwrite each other's
// links. Where each row belongs is known from how it was inserted, and not from any of our rules.
import random { Rng }
import relink { Side }
import ./rows { Row, survey }
import ./tables { Pick }

// A change to a neighbor's link that an insert has yet to make.
pub data Write { item: Text, side: Side, to: Text }

// The chain's own rows have even places, and all the rows in one gap share the odd place there.
pub data Race { rows: List<Row>, places: Map<Text, Int>, pending: List<Write> = [] }

pub fn Race.new(size: Int) -> Race {
  rows = tables.intact(List<Pick>.filled(size, 0))
  Race { rows, places: Map.of(rows, row => (row.id, 2 * row.age)) }
}

// Stores a new row between `beside` and whichever row it names on that side.
pub fn Race.start_insert(edit self, beside: Row, side: Side) {
  var row = Row { id: "{@rows.size}", previous: none, next: none, age: @rows.size }
  row.set_link(side, beside.link(side))
  row.set_link(side.opposite(), beside.id)
  for toward in Side.all {
    item = row.link(toward) else continue
    @pending.push(Write { item, side: toward.opposite(), to: row.id })
  }

  var place = @place_of(beside)
  if place % 2 == 0 {
    place += if side is :next { 1 } else { -1 }
  }

  @places[row.id] = place
  @rows.push(row)
}

// Makes one of the pending writes, or now and then loses it.
pub fn Race.settle_write(edit self, edit rng: Rng) {
  write = @pending.remove(rng.below(@pending.size))
  if rng.below(8) != 0 { @make(write) }
}

pub fn Race.make(edit self, write: Write) {
  edit row = @rows.first_where(row => row.id == write.item) else panic("no such row")
  row.set_link(write.side, write.to)
}

fn Race.place_of(self, row: Row) -> Int { @places.get(row.id) else panic("no such row") }

pub fn Race.check_places(self, seed: u32) {
  order = survey(:both, tables.with_ties(@rows, seed)).order()
  expect order.map(row => @place_of(row)) == @places.values().sorted()
}

// Every way that two or three inserts between the same two rows can end, with any writes lost.
pub fn races_for_one_gap(size: Int) -> List<Race> {
  var races = List<Race>()
  for gap in 1..size {
    var started = Race.new(size)
    started.start_insert(started.rows[gap], :previous)
    for _ in 2..=3 {
      started.start_insert(started.rows[gap], :previous)
      races += with_each_winner(started, :next).flat_map(race => with_each_winner(race, :previous))
    }
  }

  races
}

// A race with none of its pending writes to one side's links made, and with each of them.
fn with_each_winner(race: Race, side: Side) -> List<Race> {
  [race] + race.pending.filter(write => write.side == side).map(write => {
    var won = copy race
    won.make(write)
    won
  })
}
