// Rows make a tree by one side's links, so that there are forks of every shape and no other damage.
import random
import relink { Side }
import ../helpers/rows { Row, Stored, survey }

// A row's position in the list is its id. Each row but the first names an earlier one.
fn tree(size: Int, side: Side, seed: u32) -> List<Row> {
  var rng = random.new(seed), ages = List.filled_by(size, age => age)
  rng.shuffle(edit ages)

  var rows =
    List.filled_by(size, at => Row { id: "{at}", previous: none, next: none, age: ages[at] })
  for at in 1..size { rows[at].set_link(side, "{rng.below(at)}") }

  rows
}

fn branch_size(rows: [Row], side: Side, start: Row) -> Int {
  1 + rows.filter(row => row.link(side) == start.id).sum(row => branch_size(rows, side, row))
}

test "at any fork, equally large branches are in fallback order, and so are all side branches" (
  side: Side,
  seed: u32,
) {
  rows = tree(each(7, 15, 40), side, seed)
  one_link: Stored = if side is :previous { :previous } else { :next }
  order = survey(each(one_link, Stored.both), rows).order()
  for fork in rows {
    holders = order.filter(row => row.link(side) == fork.id)
    sizes = holders.map(row => branch_size(rows, side, row))
    main_line = if side is :previous { holders.size - 1 } else { 0 }
    expect sizes.get(main_line) == sizes.max()
    for later in 0..holders.size {
      for earlier in 0..later {
        are_side_branches = earlier != main_line and later != main_line
        if are_side_branches or sizes[earlier] == sizes[later] {
          expect holders[earlier].age < holders[later].age
        }
      }
    }
  }
}
