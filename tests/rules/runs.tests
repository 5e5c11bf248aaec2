// Tries src/runs.stet directly, against a search through every order.
import /src/links { Node }
import /src/runs { Runs }
import ../helpers/permutations { all_corrections, all_orders, meets }

// Tries each way to add `depth` more corrections. `possible` is the orders that meet those so far.
fn check_additions(runs: Runs, possible: [List<Node>], nodes: [Node], depth: Int) {
  expect possible.has(runs.in_order(nodes))
  if depth == 0 { return }
  for correction in all_corrections(nodes) {
    left = possible.filter(order => meets(order, correction))
    var after = copy runs
    expect after.add(correction) == not left.is_empty()
    if left.is_empty() {
      expect after == runs
    } else {
      check_additions(after, left, nodes, depth - 1)
    }
  }
}

test "a correction is added just when some order meets it along with the others" {
  nodes = List<Node>.filled_by(each(0..=4), node => node)
  check_additions(Runs.new(nodes.size), all_orders(nodes), nodes, 5)
}

test "the runs between the first and the last go by their first nodes" {
  var runs = Runs.new(6)
  expect runs.add(:first(0)) and runs.add(:last(5)) and runs.add(:follows(4, 2))
  expect runs.in_order([5, 4, 3, 2, 1, 0]) == [0, 3, 2, 4, 1, 5]
}
