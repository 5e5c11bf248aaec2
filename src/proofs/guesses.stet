// What it means for a place in an order to be a guess.
part of guesses

pub spec fn is_guess<Id: Key + Copy>(
  guess: Correction<Id>,
  entries: [Entry<Id>],
  order: [Node],
  corrections: [Correction<Id>],
) -> Bool {
  require every node in order { node < entries.size }

  match guess {
    :first(item) => order.size > 1
      and entries[order[0]].id == item
      and (is_joined(entries, order[order.size - 1], order[0])
        or is_in_loop(entries, :previous, item)
        or is_in_loop(entries, :next, entries[order[order.size - 1]].id))
      and every correction in corrections { correction is :follows(_, _) }
    :last(_) => false
    :follows(item, previous) => not corrections.has(guess) and any at in 1..order.size {
      entries[order[at - 1]].id == previous
        and entries[order[at]].id == item
        and not is_joined(entries, order[at - 1], order[at])
    }
  }
}
