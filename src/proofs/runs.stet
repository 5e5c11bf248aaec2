// Definitions and lemmas on the orders that some runs allow.
part of runs

pub spec fn Runs.size(self) -> Int { @followers.size }

// Whether an order meets every correction that has been added.
pub spec fn Runs.allows(self, order: [Node]) -> Bool {
  is_order(order, @size())
    and (if @first is some(node) { meets(order, :first(node)) })
    and (if @last is some(node) { meets(order, :last(node)) })
    and every earlier, follower in @followers {
      if follower is some(later) { meets(order, :follows(later, Node(earlier))) }
    }
}

// Whether a run follows `followers` to the end, and can be part of an order with these ends.
spec fn is_run(run: [Node], followers: [Node?], first: Node?, last: Node?) -> Bool {
  (every at, node in run {
    node < followers.size
      and followers[node] == run.get(at + 1)
      and (first != node or at == 0)
      and (last != node or at == run.size - 1)
  })
    and if run.size > 0 and first == run[0] and last == run[run.size - 1] {
      run.size >= followers.size
    }
}

// An allowed order has each run in one stretch.
proof fn run_is_placed(runs: Runs, order: [Node], run: [Node], at: Int) {
  require runs.allows(order), is_run(run, runs.followers, runs.first, runs.last), 0 <= at < run.size
  claim place_in(order, run[at]) == place_in(order, run[0]) + at

  if at > 0 { run_is_placed(runs, order, run, at - 1) }
}

// Where an allowed order has a node, and the ends of its run.
proof fn ends_are_placed(runs: Runs, order: [Node], node: Node) {
  require runs.allows(order), node < runs.size()

  spec run = runs.pieces.members[runs.pieces.piece_of[node]].items()
  claim run.size > 0
  spec start = place_in(order, run[0])
  claim 0 <= start <= place_in(order, node) < start + run.size <= order.size
  claim order[start] == run[0] and order[start + run.size - 1] == run[run.size - 1]
  claim run[run.size - 1] == node or runs.followers[node] == order[place_in(order, node) + 1]

  prove run.has(node)
  run_is_placed(runs, order, run, run.size - 1)
  run_is_placed(runs, order, run, place_in(run, node))
  if run[run.size - 1] != node { run_is_placed(runs, order, run, place_in(run, node) + 1) }
}

spec fn turn(runs: Runs, run: [Node], uncorrected: [Node]) -> Int {
  if run.is_empty() or runs.first == run[0] { return -1 }
  if runs.last == run[run.size - 1] { uncorrected.size } else { place_in(uncorrected, run[0]) }
}

// Whether these are all of the runs, sorted by their turns.
spec fn are_in_turn(runs: Runs, listed: [List<Node>], uncorrected: [Node]) -> Bool {
  is_order(uncorrected, runs.size())
    and (every run in listed {
      run.size > 0 and is_run(run, runs.followers, runs.first, runs.last)
    })
    and (every node: Node { count_in(listed, node) == Int(node < runs.size()) })
    and every later, run in listed {
      every earlier in 0..later {
        turn(runs, listed[earlier], uncorrected) <= turn(runs, run, uncorrected)
      }
    }
}

spec fn flattened(listed: [List<Node>]) -> [Node] { listed.flat_map(run => run) }

// Where a run starts, once they are all put end to end.
spec fn start_of(listed: [List<Node>], index: Int) -> Int {
  require 0 <= index <= listed.size

  flattened(listed[..index]).size
}

proof fn run_is_flattened(listed: [List<Node>], index: Int) {
  require 0 <= index < listed.size

  spec start = start_of(listed, index)
  claim start + listed[index].size <= flattened(listed).size
  claim every at, node in listed[index] { flattened(listed)[start + at] == node }
  claim if index == listed.size - 1 { start + listed[index].size == flattened(listed).size }
}

// The position of the run that has a node.
spec fn holder_of(listed: [List<Node>], node: Node) -> Int {
  claim if count_in(listed, node) > 0 { 0 <= result < listed.size and listed[result].has(node) }

  listed.find_where(run => run.has(node)) else -1
}

proof fn turns_are_allowed(runs: Runs, listed: [List<Node>], uncorrected: [Node]) {
  require are_in_turn(runs, listed, uncorrected)
  claim runs.allows(flattened(listed))

  order = flattened(listed)
  prove is_order(order, runs.size()) by {
    prove every node: Node { order.count_of(node) == count_in(listed, node) } by {
      counting.joining_keeps_counts(listed, node)
    }

    counting.orders_by_counts(order, runs.followers.size)
  }

  if runs.first is some(node) {
    prove turn(runs, listed[holder_of(listed, node)], uncorrected) == -1
    prove listed[0][0] == node
    run_is_flattened(listed, 0)
    prove meets(order, :first(node))
  }

  if runs.last is some(node) {
    index = holder_of(listed, node)
    run = listed[index]
    if runs.first == run[0] {
      run_is_flattened(listed, index)
    } else {
      // The run with the given last node has the latest turn there is,
      final_run = listed[listed.size - 1]

      // so the final run has that turn too, and is the same run.
      prove turn(runs, run, uncorrected) <= turn(runs, final_run, uncorrected)
      run_is_flattened(listed, listed.size - 1)
    }
  }

  prove every earlier, follower in runs.followers {
    if follower is some(later) { meets(order, :follows(later, Node(earlier))) }
  } by {
    index = holder_of(listed, Node(earlier))
    run_is_flattened(listed, index)
  }
}

proof fn runs_are_apart(listed: [List<Node>], earlier: Int, later: Int) {
  require 0 <= earlier < later < listed.size
  claim start_of(listed, earlier) + listed[earlier].size <= start_of(listed, later)
}

// Where two allowed orders first differ, each starts a run, and it isn't the given first.
proof fn orders_part_between_runs(runs: Runs, a: [Node], b: [Node], at: Int, run: [Node]) {
  require runs.allows(a), runs.allows(b), 0 <= at < a.size, a[..at] == b[..at], a[at] != b[at]
  require is_run(run, runs.followers, runs.first, runs.last), run.has(a[at])
  claim run[0] == a[at] and runs.first != a[at]

  // If the run had started earlier in one order,
  run_is_placed(runs, a, run, place_in(run, a[at]))

  // it would have started there in the other too, and so they'd still agree here.
  run_is_placed(runs, b, run, place_in(run, a[at]))
}

proof fn turns_are_earliest(runs: Runs, listed: [List<Node>], uncorrected: [Node], other: [Node]) {
  require are_in_turn(runs, listed, uncorrected), runs.allows(flattened(listed)), runs.allows(other)
  claim not has_earlier_node(other, flattened(listed), uncorrected)

  order = flattened(listed)
  prove every at in 0..order.size {
    if other[..at] == order[..at] and other[at] != order[at] {
      place_in(uncorrected, order[at]) <= place_in(uncorrected, other[at])
    }
  } by {
    ours = holder_of(listed, order[at])
    theirs = holder_of(listed, other[at])
    orders_part_between_runs(runs, order, other, at, listed[ours])
    orders_part_between_runs(runs, other, order, at, listed[theirs])
    run_is_flattened(listed, ours)
    run_is_flattened(listed, theirs)
    prove start_of(listed, ours) == at
    prove order[start_of(listed, theirs)] == other[at]
    prove start_of(listed, theirs) > at
    if theirs < ours { runs_are_apart(listed, theirs, ours) }
    runs_are_apart(listed, ours, theirs)

    // Their run is too short to reach the end from here, so it isn't the given last.
    run_is_placed(runs, other, listed[theirs], listed[theirs].size - 1)
    prove turn(runs, listed[ours], uncorrected) <= turn(runs, listed[theirs], uncorrected)
  }
}

// The pieces that aren't empty, sorted by their turns.
spec fn by_turn(runs: Runs, pieces: [List<Node>], uncorrected: [Node]) -> [List<Node>] {
  claim every run in result { run.size > 0 and pieces.has(run) }
  claim every node: Node { count_in(result, node) == count_in(pieces, node) }
  claim every later, run in result {
    every earlier in 0..later {
      turn(runs, result[earlier], uncorrected) <= turn(runs, run, uncorrected)
    }
  }

  last = pieces.last() else return []
  rest = by_turn(runs, pieces[..pieces.size - 1], uncorrected)
  if last.is_empty() { return rest }
  at = rest.find_where(run => turn(runs, run, uncorrected) > turn(runs, last, uncorrected))
    else rest.size
  rest[..at] + [last] + rest[at..]
}

pub proof fn some_order_is_allowed(runs: Runs) {
  claim any order: List<Node> { runs.allows(order) }

  nodes = counting.nodes_below(runs.followers.size)
  pieces: [List<Node>] = runs.pieces.members.map(piece => piece.items())
  turns_are_allowed(runs, by_turn(runs, pieces, nodes), nodes)
}
