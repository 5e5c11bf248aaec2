// Collects corrections, for as long as some order meets them all. A *run* is some nodes that have
// to come directly after each other.
import ./corrections { Correction, is_within }
import ./counting { count_in }
import ./links { Node, Pair }
import ./pieces { Pieces }

pub type Runs {
  pieces: Pieces,
  // The node after each one in its run.
  followers: List<Node?>,
  first: Node? = none,
  last: Node? = none,
}
  claim @pieces.has_each_below(@followers.size)

pub spec fn Runs.size(self) -> Int { @followers.size }

pub fn Runs.new(size: Size) -> Runs {
  claim result.size() == size

  Runs { pieces: Pieces.new(size), followers: List<Node?>.filled(size, none) }
}

// Adds a correction, unless no order meets it along with the others. Returns whether it did.
pub fn Runs.add(edit self, correction: Correction<Node>) -> Bool {
  proved require is_within(correction, @size())
  claim @size() == (old self).size()

  if @has(correction) { return true }
  if not @has_room_for(correction) { return false }

  match correction {
    :first(node) => @first = node
    :last(node) => @last = node
    :follows(later, earlier) => {
      @pieces.join(Pair { earlier, later })
      @followers[earlier] = later
    }
  }

  true
}

fn Runs.has(self, correction: Correction<Node>) -> Bool {
  match correction {
    :first(node) => @first == node
    :last(node) => @last == node
    :follows(later, earlier) => @followers[earlier] == later
  }
}

// Whether some order meets a new correction along with the others.
fn Runs.has_room_for(self, correction: Correction<Node>) -> Bool {
  match correction {
    :first(node) => @first is none
      and @has_room_before(node)
      and (@last != @pieces.last_of(node) or @pieces.size_of(node) == @followers.size)
    :last(node) => @last is none
      and @has_room_after(node)
      and (@first != @pieces.first_of(node) or @pieces.size_of(node) == @followers.size)
    :follows(later, earlier) => @has_room_after(earlier)
      and @has_room_before(later)
      and not @pieces.are_together(earlier, later)
      and not @would_leave_nodes_out(earlier, later)
  }
}

fn Runs.has_room_before(self, node: Node) -> Bool {
  @pieces.first_of(node) == node and @first != node
}

fn Runs.has_room_after(self, node: Node) -> Bool { @pieces.last_of(node) == node and @last != node }

// Whether joining these nodes' runs would lead from the first node to the last too soon.
fn Runs.would_leave_nodes_out(self, earlier: Node, later: Node) -> Bool {
  @first == @pieces.first_of(earlier)
    and @last == @pieces.last_of(later)
    and @pieces.size_of(earlier) + @pieces.size_of(later) < @followers.size
}

// Puts the runs end to end. Those that aren't first or last go in the order that `uncorrected` has
// their first nodes.
pub fn Runs.in_order(self, uncorrected: [Node]) -> List<Node> {
  claim every node: Node { result.count_of(node) == Int(node < @size()) }

  var place_of = List.filled(uncorrected.size, 0)
  for place, node in uncorrected { place_of[node] = place }

  var runs = @pieces.chains()
  runs.sort_by_int(run => @turn_of(run, place_of))
  prove every node: Node {
    runs.flat_map(run => run).count_of(node) == count_in(runs, node)
  } by {
    counting.joining_keeps_counts(runs, node)
  }

  runs.flat_map(run => run)
}

fn Runs.turn_of(self, run: [Node], place_of: [Int]) -> Int {
  if @first == run[0] { return -1 }
  if @last == run[run.size - 1] { return place_of.size }
  place_of[run[0]]
}
