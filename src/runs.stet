// Collects corrections, for as long as some order meets them all. A *run* is some nodes that have
// to come directly after each other.
part proofs/runs

import ./corrections { Correction, is_within, meets }
import ./links { Node }
import ./pieces { Pieces }
import ./proofs/closeness { has_earlier_node }
import ./proofs/counting { count_in, is_order, place_in }

pub type Runs {
  pieces: Pieces,
  // The node after each one in its run.
  followers: List<Node?>,
  first: Node? = none,
  last: Node? = none,
}
  claim @pieces.has_each_below(@followers.size)
  claim every piece in @pieces.members { is_run(piece.items(), @followers, @first, @last) }
  claim if @first is some(node) { node < @followers.size }
  claim if @last is some(node) { node < @followers.size }

pub fn Runs.new(size: Size) -> Runs {
  claim result.size() == size
  claim every order: List<Node> { result.allows(order) == is_order(order, size) }

  Runs { pieces: Pieces.new(size), followers: List<Node?>.filled(size, none) }
}

// Adds a correction, unless no order meets it along with the others. Returns whether it did.
pub fn Runs.add(edit self, correction: Correction<Node>) -> Bool {
  proved require is_within(correction, @size())
  claim @size() == (old self).size()
  claim if result {
    every order: List<Node> {
      @allows(order) == ((old self).allows(order) and meets(order, correction))
    }
  } else {
    identical(self, old self)
      and every order: List<Node> { not (@allows(order) and meets(order, correction)) }
  }

  if @has(correction) { return true }
  if not @has_room_for(correction) { return false }

  match correction {
    :first(node) => @first = node
    :last(node) => @last = node
    :follows(later, earlier) => {
      @pieces.join(earlier, later)
      @followers[earlier] = later
    }
  }

  true
}

fn Runs.has(self, correction: Correction<Node>) -> Bool {
  proved require is_within(correction, @size())

  match correction {
    :first(node) => @first == node
    :last(node) => @last == node
    :follows(later, earlier) => @followers[earlier] == later
  }
}

// Whether some order meets a new correction along with the others.
fn Runs.has_room_for(self, correction: Correction<Node>) -> Bool {
  proved require is_within(correction, @size()), not @has(correction)
  claim every order: List<Node> {
    if @allows(order) and meets(order, correction) { result }
  } by {
    match correction {
      :first(node) | :last(node) => ends_are_placed(self, order, node)
      :follows(later, earlier) => {
        ends_are_placed(self, order, earlier)
        ends_are_placed(self, order, later)
      }
    }
  }

  match correction {
    :first(node) => @first is none
      and @has_room_before(node)
      and (@last != @pieces.last_of(node) or @pieces.size_of(node) == @followers.size)
    :last(node) => @last is none
      and @has_room_after(node)
      and (@first != @pieces.first_of(node) or @pieces.size_of(node) == @followers.size)
    :follows(later, earlier) => @has_room_after(earlier)
      and @has_room_before(later)
      and not @pieces.are_together(earlier, later)
      and not @would_leave_nodes_out(earlier, later)
  }
}

fn Runs.has_room_before(self, node: Node) -> Bool {
  proved require node < @size()

  @pieces.first_of(node) == node and @first != node
}

fn Runs.has_room_after(self, node: Node) -> Bool {
  proved require node < @size()

  @pieces.last_of(node) == node and @last != node
}

// Whether joining these nodes' runs would lead from the first node to the last too soon.
fn Runs.would_leave_nodes_out(self, earlier: Node, later: Node) -> Bool {
  proved require earlier < @size(), later < @size()

  @first == @pieces.first_of(earlier)
    and @last == @pieces.last_of(later)
    and @pieces.size_of(earlier) + @pieces.size_of(later) < @followers.size
}

// Puts the runs end to end. Those that aren't first or last go in the order that `uncorrected` has
// their first nodes.
pub fn Runs.in_order(self, uncorrected: [Node]) -> List<Node> {
  proved require is_order(uncorrected, @size())
  claim @allows(result)
  claim every other: List<Node> {
    if @allows(other) { not has_earlier_node(other, result, uncorrected) }
  }

  var place_of = List.filled(uncorrected.size, 0)
  for place, node in uncorrected {
    invariant every done in 0..place { place_of[uncorrected[done]] == done }

    place_of[node] = place
  }

  prove every node, place in place_of { place == place_in(uncorrected, Node(node)) }

  var runs = @pieces.lists()
  runs.sort_by_int(run => @turn_of(run, place_of))
  proof turns_are_allowed(self, runs, uncorrected)
  prove every other: List<Node> {
    if @allows(other) { not has_earlier_node(other, flattened(runs), uncorrected) }
  } by {
    turns_are_earliest(self, runs, uncorrected, other)
  }

  runs.flat_map(run => run)
}

fn Runs.turn_of(self, run: [Node], place_of: [Int]) -> Int {
  if @first == run[0] { return -1 }
  if @last == run[run.size - 1] { return place_of.size }
  place_of[run[0]]
}
