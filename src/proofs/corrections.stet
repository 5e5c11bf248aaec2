// What it means for an order to meet a correction, and for a refusal to be right.
part of corrections

pub spec fn meets<Id: Key + Copy>(order: [Id], correction: Correction<Id>) -> Bool {
  match correction {
    :first(item) => order.size > 0 and order[0] == item
    :last(item) => order.size > 0 and order[order.size - 1] == item
    :follows(item, previous) => any at in 1..order.size {
      order[at - 1] == previous and order[at] == item
    }
  }
}

// Whether `order` has each entry's node once, and meets all of the corrections.
pub spec fn meets_all<Id: Key + Copy>(
  order: [Node],
  corrections: [Correction<Id>],
  entries: [Entry<Id>],
) -> Bool {
  is_order(order, entries.size)
    and every correction in corrections { meets(order.map(node => entries[node].id), correction) }
}

spec fn names<Id: Key + Copy>(correction: Correction<Id>, id: Id) -> Bool {
  match correction {
    :first(item) | :last(item) => item == id
    :follows(item, previous) => item == id or previous == id
  }
}

pub spec fn is_within(correction: Correction<Node>, size: Int) -> Bool {
  match correction {
    :first(node) | :last(node) => node < size
    :follows(later, earlier) => later < size and earlier < size
  }
}

// Whether a refusal gives a missing identity that its correction names, if there is one.
spec fn has_right_reason<Id: Key + Copy>(
  refusal: RefusedCorrection<Id>,
  entries: [Entry<Id>],
) -> Bool {
  match refusal.reason {
    :missing(id) => names(refusal.correction, id) and node_of(entries, id) is none
    :cannot_be_met => every id: Id {
      if names(refusal.correction, id) { node_of(entries, id) is not none }
    }
  }
}

// Whether a refusal has the first correction that no order meets along with those before it.
pub spec fn is_right<Id: Key + Copy>(
  refusal: RefusedCorrection<Id>,
  corrections: [Correction<Id>],
  entries: [Entry<Id>],
) -> Bool {
  has_right_reason(refusal, entries) and any at, correction in corrections {
    correction == refusal.correction
      and (any order: List<Node> { meets_all(order, corrections[..at], entries) })
      and every order: List<Node> { not meets_all(order, corrections[..at + 1], entries) }
  }
}

// If some order meets the earlier corrections, the one that's refused is among the new ones.
pub proof fn refusal_is_new<Id: Key + Copy>(
  refusal: RefusedCorrection<Id>,
  earlier: [Correction<Id>],
  new: [Correction<Id>],
  entries: [Entry<Id>],
  order: [Node],
) {
  require is_right(refusal, earlier + new, entries), meets_all(order, earlier, entries)
  claim new.has(refusal.correction)
}

pub spec fn first_of_each<Id: Key + Copy>(corrections: [Correction<Id>]) -> [Correction<Id>] {
  claim every correction: Correction<Id> { result.has(correction) == corrections.has(correction) }
  claim result.all_distinct(correction => correction)

  last = corrections.last() else return []
  before = first_of_each(corrections[..corrections.size - 1])
  if before.has(last) { before } else { before + [last] }
}

pub proof fn repeats_ask_nothing<Id: Key + Copy>(
  corrections: [Correction<Id>],
  entries: [Entry<Id>],
) {
  claim every order: List<Node> {
    meets_all(order, first_of_each(corrections), entries) == meets_all(order, corrections, entries)
  }
}

pub proof fn repeats_can_go_early<Id: Key + Copy>(
  earlier: [Correction<Id>],
  new: [Correction<Id>],
) {
  claim identical(first_of_each(first_of_each(earlier) + new), first_of_each(earlier + new))
  decreases earlier.size + new.size

  if new.size > 0 {
    repeats_can_go_early(earlier, new[..new.size - 1])
  } else if earlier.size > 0 {
    repeats_can_go_early(earlier[..earlier.size - 1], new)
  }
}
