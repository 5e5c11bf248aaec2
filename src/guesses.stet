// Finds the places in an order that neither the links nor the corrections vouch for.
part proofs/guesses

import ./corrections { Correction }
import ./joins { is_joined }
import ./links { Entry, Links, Node, Pair }
import ./loops { is_in_loop }

// Returns each guess as the correction that would confirm it.
pub fn find_all<Id: Key + Copy + Owned>(
  links: Links<Id>,
  order: [Node],
  corrections: [Correction<Id>],
) -> List<Correction<Id>> {
  proved require links.entries.all_distinct(entry => entry.id)
  proved require every node in order { node < links.entries.size }
  claim every guess: Correction<Id> {
    result.has(guess) == is_guess(guess, links.entries, order, corrections)
  }

  joined = joins.find_all(links)
  given = Set.of(corrections)
  ids = links.ids(order)
  var guesses = List<Correction<Id>>()

  // A loop could have been opened anywhere.
  is_loop_opened = order.size > 1
    and (joined.has(Pair { earlier: order[order.size - 1], later: order[0] })
      or loops.pass_through(links, :previous, order[0])
      or loops.pass_through(links, :next, order[order.size - 1]))
  if is_loop_opened and not corrections.any(correction => correction is :first(_) | :last(_)) {
    guesses.push(:first(ids[0]))
  }

  for at in 1..order.size {
    invariant every guess: Correction<Id> {
      guesses.has(guess) == is_guess(
        guess,
        links.entries,
        if guess is :first(_) { order } else { order[..min(at, order.size)] },
        corrections,
      )
    }

    if joined.has(Pair { earlier: order[at - 1], later: order[at] }) { continue }
    guess = Correction<Id>.follows(ids[at], ids[at - 1])
    if not given.has(guess) { guesses.push(guess) }
  }

  guesses
}
