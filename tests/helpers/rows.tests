// Rows for the other tests, with a short way to write them.
import relink { Correction, DuplicateIds, RefusedCorrection, RefusedMark, Side, Survey }

// The fallback compares `age`.
pub data Row { id: Text, previous: Text?, next: Text?, age: Int }

pub fn Row.link(self, side: Side) -> Text? {
  match side {
    :previous => @previous
    :next => @next
  }
}

pub fn Row.set_link(edit self, side: Side, take to: Text?) {
  match side {
    :previous => @previous = to
    :next => @next = to
  }
}

// Reads rows such as "a>b a<b>c b<c", where "a<b>c" is the row b, whose previous link names a and
// whose next link names c. The fallback puts them in the order that they're written.
pub fn parse(text: Str) -> List<Row> {
  var rows = List<Row>()
  for word in text.words() {
    (rest, next) = word.cut('>')
    (first, second) = rest.cut('<')
    previous: Text? = if second is none { none } else { first }
    rows.push(Row { id: second else first, previous, next, age: rows.size })
  }

  rows
}

pub type Stored = previous | next | both

pub fn Stored.sides(self) -> List<Side> {
  match self {
    :previous => [:previous]
    :next => [:next]
    :both => [:previous, :next]
  }
}

pub fn survey(stored: Stored, rows: List<Row>) -> Survey<Row, Text> {
  match stored {
    :previous => relink.by_previous(rows, row => row.id, row => row.previous, is_older)
    :next => relink.by_next(rows, row => row.id, row => row.next, is_older)
    :both => relink.by_both(rows, row => row.id, row => row.previous, row => row.next, is_older)
  }
}

// The rows are passed in backward, so that only the fallback can give their written order.
pub fn read(stored: Stored, text: Str) -> Survey<Row, Text> {
  survey(stored, parse(text).reversed())
}

fn is_older(a: Row, b: Row) -> Bool { a.age < b.age }

// The rows' ids, as in "a b c".
pub fn spell(rows: [Row]) -> Text { rows.map(row => row.id).join(" ") }

pub fn ids_of(rows: [Row]) -> List<Text> { rows.map(row => row.id) }

pub fn has_duplicates(rows: [Row]) -> Bool { Set.of(rows.map(row => row.id)).size < rows.size }

pub fn by_age(rows: [Row]) -> List<Row> { rows.sorted_by(row => row.age) }

// What a survey says of some written rows, spelled out.
pub fn order_of(stored: Stored, text: Str) -> Text { spell(read(stored, text).order()) }

pub fn chains_of(stored: Stored, text: Str) -> List<Text> { read(stored, text).chains().map(spell) }

pub fn guesses_of(stored: Stored, text: Str) -> Text { spell_guesses(read(stored, text)) }

// Reads corrections such as "a is first, c follows a".
pub fn say(text: Str) -> List<Correction<Text>> {
  text.split(',').map(sentence => match sentence.words().list() {
    [item, "is", "first"] => Correction<Text>.first(item)
    [item, "is", "last"] => Correction<Text>.last(item)
    [item, "follows", previous] => Correction<Text>.follows(item, previous)
    else => panic("that isn't a correction")
  })
}

// A survey's guesses, as `say` reads them.
pub fn spell_guesses(found: Survey<Row, Text>) -> Text {
  found.guesses().map(guess => "{guess}").join(", ")
}

// The order and the guesses.
pub fn shown(found: Survey<Row, Text>) -> (Text, Text) {
  (spell(found.order()), spell_guesses(found))
}

pub type Refused = RefusedCorrection<Text>
pub type Unmarked = RefusedMark<Text>
pub type Duplicated = DuplicateIds<Text>

pub fn refusal_of(found: Survey<Row, Text>, corrections: [Correction<Text>]) -> Refused? {
  _ = found.corrected(corrections) catch Refused(refusal) { return refusal }
  none
}

pub fn mark_refusal_of(found: Survey<Row, Text>, ids: [Text]) -> Unmarked? {
  _ = found.with_read_only(ids) catch Unmarked(refusal) { return refusal }
  none
}
