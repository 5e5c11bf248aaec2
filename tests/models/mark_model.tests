// A slow model of which mark is refused, and why.
import relink { Correction }
import ../helpers/permutations { all_orders, meets }
import ../helpers/rows { Row, Stored, Unmarked, ids_of }
import ./correction_model

// Works out the refusal by going through every order. Returns none if there shouldn't be one.
pub fn refusal(
  stored: Stored,
  rows: [Row],
  given: [Correction<Text>],
  read_only: [Row],
) -> Unmarked? {
  var possible = all_orders(ids_of(rows)).filter(order => given.all(said => meets(order, said)))
  for row in read_only {
    for at, said in correction_model.said_by(stored, row) {
      if row.link(stored.sides()[at]) is some(id) and not ids_of(rows).has(id) {
        return Unmarked { item: row.id, reason: :broken_link(id) }
      }

      possible.retain(order => meets(order, said))
      if possible.is_empty() {
        return Unmarked { item: row.id, reason: :cannot_be_met(said) }
      }
    }
  }

  none
}
