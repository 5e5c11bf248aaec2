// A bad link closes a loop, alone or along with other damage. The right order is known from the
// chain as it was, and not from any of our rules.
import random
import relink { Side }
import ../helpers/checks { check_order_is_kept }
import ../helpers/rows { Row, Stored, spell, survey }
import ../helpers/tables { Pick }
import ../helpers/writers { Write, races_for_one_gap }

fn link(edit rows: List<Row>, earlier: Size, later: Size, by: Stored) {
  if by is not :next { rows[later].previous = rows[earlier].id }
  if by is not :previous { rows[earlier].next = rows[later].id }
}

test "a link that points back never changes the order, whichever links join the rest to its loop" (
  seed: u32,
) {
  var rng = random.new(seed)
  size = each(2..=8)
  loop_size = 1 + rng.below(size - 1)
  first = rng.below(size - loop_size + 1)
  last = first + loop_size - 1
  in_loop = each(Stored.all)

  var rows = List.filled_by(size, at => Row { id: "{at}", previous: none, next: none, age: 0 })
  for at in 1..size {
    link(edit rows, at - 1, at, if first < at <= last { in_loop } else { :both })
  }

  link(edit rows, last, first, in_loop)
  expect spell(survey(:both, tables.with_ties(rows, seed)).order()) == spell(rows)
}

test "a middle row that's rewritten to follow the last one goes back where it was" (
  ages: List<Pick>,
  row: Pick,
  next: Pick?,
) {
  // Rewriting an end can make a loop with no branch, which only the fallback can open.
  if ages.is_empty() or not (0 < row % ages.size < ages.size - 1) { return }

  var rows = tables.damaged(ages, [:point_next(row, next)])
  rows[row % rows.size].previous = rows[rows.size - 1].id
  expect survey(:both, rows).order() == rows
}

test "after inner rows are removed, one other bad link never changes the order" {
  set_time_limit(120s)
  size = each(3..=8)
  side = each(Side.all)
  for rest in tables.remainders(size) {
    if rest[0].previous is not none or rest[rest.size - 1].next is not none { continue }

    // Just its two neighbors name a removed row, and they still do.
    var choices: List<Text?> = [none, "missing"]
    for row in rest { choices.push(row.id) }

    for at, row in rest {
      if not choices.has(row.link(side)) { continue }
      for choice in choices {
        var rows = copy rest
        rows[at].set_link(side, choice)
        for seed in 0..20 { check_order_is_kept(rows, u32(seed)) }
      }
    }
  }
}

test "inserts that race for one gap stay there, though one end names the other" (seed: u32) {
  size = each(2..=6)
  ends = each(
    Write { item: "0", side: :previous, to: "{size - 1}" },
    Write { item: "{size - 1}", side: :next, to: "0" },
  )
  var races = races_for_one_gap(size)
  for edit race in races {
    race.make(ends)
    race.check_places(seed)
  }
}

test "with one link, no repair overrules a link to another row unless there's a guess" {
  set_time_limit(120s)
  stored = each(Stored.previous, Stored.next)
  tables.each_table(stored, each(0..=tables.largest_size(stored)), rows => {
    found = survey(stored, rows)
    overruling = found.repairs()
      .filter(repair => repair.was != repair.item and rows.any(row => row.id == repair.was))
    if found.guesses().is_empty() { expect overruling == [] }
  })
}
