// Rows are deleted from a chain with both links. The right order is known from the chain as it was,
// and not from any of our rules.
import relink { Side }
import ../helpers/checks { check_order_is_kept }
import ../helpers/rows { Row, survey }
import ../helpers/tables { Pick }

test "removing rows that weren't neighbors never changes the order of the rest" (seed: u32) {
  for rest in tables.remainders(each(0..=10)) { check_order_is_kept(rest, seed) }
}

// What a writer has yet to do. An insert or a delete reads one row, and then makes its writes.
type Step =
  | insert(beside: Text, side: Side)
  | delete(id: Text)
  | store(Row)
  | remove(id: Text)
  | point(id: Text?, side: Side, to: Text?)

// Carries out a step, and returns the writes that it leaves to be made.
fn perform(edit rows: List<Row>, step: Step) -> List<Step> {
  match step {
    :insert(beside, side) => {
      var row = rows.first_where(other => other.id == beside) else return []
      row.id = "new"
      row.set_link(side.opposite(), beside)
      return [:store(row), :point(row.previous, :next, row.id), :point(row.next, :previous, row.id)]
    }
    :delete(id) => {
      Row { previous, next, .. } = rows.first_where(row => row.id == id) else panic("no such row")
      return [:remove(id), :point(previous, :next, next), :point(next, :previous, previous)]
    }
    :store(row) => rows.push(row)
    :remove(id) => rows.retain(row => row.id != id)
    :point(id, side, to) => if edit rows.first_where(row => row.id == id) is some(found) {
      found.set_link(side, to)
    }
  }

  []
}

// Adds each table that the steps can leave, in any order, and with any changes to links lost.
fn add_outcomes(edit outcomes: Set<List<Row>>, rows: [Row], steps: [Step]) {
  if steps.all(step => step is :point(_, _, _)) { outcomes.add(rows) }
  for at, step in steps {
    var changed = copy rows
    writes = perform(edit changed, step)
    add_outcomes(edit outcomes, changed, steps[..at] + steps[at + 1..] + writes)
  }
}

test "however an insert and a delete race, the old rows keep their order and the new one its gap" {
  set_time_limit(120s)
  chain = tables.intact(List<Pick>.filled(each(1..=7), 0))
  deleted = chain[each(0..chain.size)].id
  beside = each(0..chain.size)
  side = each(Side.all)

  var expected = chain.map(row => row.id)
  expected.insert(beside + Int(side is :next), "new")
  expected.retain(id => id != deleted)

  var outcomes = Set<List<Row>>()
  add_outcomes(edit outcomes, chain, [:insert(chain[beside].id, side), :delete(deleted)])
  for rows in outcomes {
    // An insert gives up if the row that it's to go beside is already gone.
    is_inserted = rows.any(row => row.id == "new")
    for seed in 0..30 {
      order = survey(:both, tables.with_ties(rows, u32(seed))).order()
      expect order.map(row => row.id) == expected.filter(id => is_inserted or id != "new")
    }
  }
}
