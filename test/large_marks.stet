// Marks as many rows of large tables as can be read-only.
import relink { RefusedMark }
import ./large/shapes { Shape, size }
import ./large/tables { Stored, Wrong }

type Refused = RefusedMark<Int>

fn broken_rule(shape: Shape, stored: Stored) -> Text? {
  found = tables.survey(stored, shapes.rows_of(shape))

  // The rows that some other order leaves alone can all be read-only at once.
  other = found.corrected([:first(size / 2)])
  changed = Set.of(other.repairs().map(repair => repair.item))
  ids = List.filled_by(size, id => id)
  read_only = ids.filter(id => not changed.has(id))
  if found.with_read_only(read_only).repairs().any(repair => not changed.has(repair.item)) {
    return "no read-only row is repaired"
  }

  _ = found.with_read_only(read_only + ids) catch Refused(refusal) {
    return if changed.has(refusal.item) { none } else { "a mark that fits isn't refused" }
  }

  if shape is :intact { none } else { "a damaged table can't all be read-only" }
}

fn main() {
  tried: List<(Shape, Stored)> = [
    (:intact, :both),
    (:races, :both),
    (:scrambled, :next),
    (:ring, :both),
    (:comb, :previous),
  ]
  for (shape, stored) in tried {
    if broken_rule(shape, stored) is some(rule) { fail Wrong { shape, stored, rule } }
  }
}
