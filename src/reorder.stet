// Changes an order so that it meets a user's corrections.
part proofs/reorder

import ./corrections { Correction, RefusedCorrection, is_right, meets, meets_all }
import ./joins
import ./links { Entry, Links, Node, Pair, node_of }
import ./proofs/closeness { is_closest, joins_in, keep_same_pairs, keeps_later_pair, keeps_pair }
import ./proofs/counting { fits_in_a_list, is_order }
import ./runs { Runs, some_order_is_allowed }

pub fn to_meet<Id: Key + Copy + Owned>(
  corrections: [Correction<Id>],
  links: Links<Id>,
  uncorrected: [Node],
) -> List<Node> fails RefusedCorrection<Id> {
  proved require is_order(uncorrected, links.entries.size),
    links.entries.all_distinct(entry => entry.id)
  claim if succeeds { meets_all(result, corrections, links.entries) }
  claim if succeeds { is_closest(result, corrections, links.entries, uncorrected) }
  claim if fails RefusedCorrection(refusal) { is_right(refusal, corrections, links.entries) }
  claim if fails {
    every order: List<Node> { not meets_all(order, corrections, links.entries) }
  }

  var runs = accept(corrections, links.entries)
  keep_neighbors(edit runs, uncorrected, links)
  runs.in_order(uncorrected)
}

fn accept<Id: Key + Copy + Owned>(corrections: [Correction<Id>], entries: [Entry<Id>]) -> Runs
    fails RefusedCorrection<Id> {
  proved require entries.all_distinct(entry => entry.id)
  claim if succeeds { result.size() == entries.size }
  claim if fails RefusedCorrection(refusal) { is_right(refusal, corrections, entries) }
  claim every order: List<Node> {
    meets_all(order, corrections, entries) == (succeeds and result.allows(order))
  }

  nodes = links.index_by_id(entries)
  var runs = Runs.new(entries.size)
  for at, correction in corrections {
    invariant runs.size() == entries.size
    invariant every order: List<Node> {
      runs.allows(order) == meets_all(order, corrections[..at], entries)
    }

    prove every order: List<Node> {
      meets_all(order, corrections[..at + 1], entries)
        == (runs.allows(order)
          and located(correction, entries) is some(found)
          and meets(order, found))
    } by {
      if is_order(order, entries.size) { locating_keeps_meaning(order, correction, entries) }
    }

    proof some_order_is_allowed(runs)
    prove any order: List<Node> { meets_all(order, corrections[..at], entries) }
    if not runs.add(locate(correction, nodes)) {
      fail RefusedCorrection<Id> { correction, reason: :cannot_be_met }
    }
  }

  runs
}

fn locate<Id: Key + Copy + Owned>(
  correction: Correction<Id>,
  nodes: Map<Id, Node>,
) -> Correction<Node> fails RefusedCorrection<Id> {
  match correction {
    :first(item) => :first(look_up(item, nodes, correction))
    :last(item) => :last(look_up(item, nodes, correction))
    :follows(item, previous) =>
      :follows(look_up(item, nodes, correction), look_up(previous, nodes, correction))
  }
}

fn look_up<Id: Key + Copy + Owned>(id: Id, nodes: Map<Id, Node>, correction: Correction<Id>) -> Node
    fails RefusedCorrection<Id> {
  nodes.get(id) else fail RefusedCorrection<Id> { correction, reason: :missing(id) }
}

// Keeps joined neighbors together wherever the corrections leave room, so that one correction moves
// a whole piece.
fn keep_neighbors<Id: Key + Copy + Owned>(edit runs: Runs, uncorrected: [Node], links: Links<Id>) {
  proved require links.entries.all_distinct(entry => entry.id)
  proved require every node in uncorrected { node < runs.size() }
  claim runs.size() == (old runs).size()
  spec joined_at = joins_in(uncorrected, links.entries)
  claim keeps_latest_pairs(runs, old runs, uncorrected, joined_at, 1)

  joined = joins.find_all(links)

  // A run that would close a ring, or lead from the first node to the last too soon, is cut at the
  // pair that's tried last. Going backward makes that its earliest.
  for at in reverse 1..uncorrected.size {
    invariant runs.size() == (old runs).size()
    invariant keeps_latest_pairs(runs, old runs, uncorrected, joined_at, at)

    spec before = runs
    pair = Pair { earlier: uncorrected[at - 1], later: uncorrected[at] }
    if joined.has(pair) { _ = runs.add(:follows(pair.later, pair.earlier)) }
    prove every order: List<Node> {
      keeps_pair(order, uncorrected, joined_at, at)
        == (joined.has(pair) and meets(order, :follows(pair.later, pair.earlier)))
    }

    proof trying_a_pair(runs, before, old runs, uncorrected, joined_at, at)
  }
}
