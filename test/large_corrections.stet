// Corrects large tables, with a correction for every row.
import relink { Correction, RefusedCorrection }
import ./large/shapes { Shape, size }
import ./large/tables { Stored, Wrong }

type Refused = RefusedCorrection<Int>

// The corrections that spell out a whole order.
fn dictate(order: [Int]) -> List<Correction<Int>> {
  List<Correction<Int>>.filled_by(order.size, at => if at == 0 {
    :first(order[0])
  } else {
    :follows(order[at], order[at - 1])
  })
}

fn broken_rule(shape: Shape, stored: Stored) -> Text? {
  found = tables.survey(stored, shapes.rows_of(shape))
  confirmed = found.corrected(found.guesses())
  if confirmed.order() != found.order() { return "confirming the guesses keeps the order" }
  if not confirmed.guesses().is_empty() { return "confirming the guesses leaves none" }

  // These grow one run at its end, one at its start, and many that are equally long.
  wanted = List.filled_by(size, at => at * 104_729 % size)
  forward = dictate(wanted)
  halving = List.filled_by(size, at => at).sorted_by(at => at & -at).map(at => forward[at])
  for corrections in [forward, forward.reversed(), halving] {
    if found.corrected(corrections).order().map(row => row.id) != wanted {
      return "every correction is met"
    }
  }

  too_many = Correction<Int>.last(wanted[size / 2])
  _ = found.corrected(forward + [too_many]) catch Refused(refusal) {
    return if refusal.correction == too_many { none } else { "the right correction is refused" }
  }

  "a correction that can't be met is refused"
}

fn main() {
  tried: List<(Shape, Stored)> = [
    (:intact, :both),
    (:deletes, :both),
    (:scrambled, :both),
    (:ring, :next),
    (:star, :previous),
  ]
  for (shape, stored) in tried {
    if broken_rule(shape, stored) is some(rule) { fail Wrong { shape, stored, rule } }
  }
}
