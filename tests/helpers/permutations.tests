// Every order of a few items, and everything that can be said about one.
import random { Rng }
import relink { Correction }

pub fn all_orders<Id: Copy + Owned>(ids: [Id]) -> List<List<Id>> {
  var orders: List<List<Id>> = [[]]
  for id in ids {
    orders = orders.flat_map(
      order => List.filled_by(order.size + 1, at => order[..at] + [id] + order[at..])
    )
  }

  orders
}

pub fn all_corrections<Id: Copy + Owned>(ids: [Id]) -> List<Correction<Id>> {
  var corrections = List<Correction<Id>>()
  for id in ids {
    corrections += [:first(id), :last(id)]
    for previous in ids { corrections.push(:follows(id, previous)) }
  }

  corrections
}

pub fn meets<Id: Equal + Copy>(order: [Id], correction: Correction<Id>) -> Bool {
  match correction {
    :first(id) => order.first() == id
    :last(id) => order.last() == id
    :follows(id, previous) => order.find(previous) is some(at) and order.get(at + 1) == id
  }
}

// Some corrections that an order meets. Usually just a few, since those leave pieces to be moved
// and cut.
pub fn some_facts_about(order: [Text], edit rng: Rng) -> List<Correction<Text>> {
  var facts = all_corrections(order).filter(correction => meets(order, correction))
  rng.shuffle(edit facts)
  facts.truncate(if rng.below(3) == 0 { rng.below(facts.size + 1) } else { 1 + rng.below(3) })
  facts
}
