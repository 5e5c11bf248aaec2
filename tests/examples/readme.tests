// Checks README.md's tables of items. test/release.sh checks its programs.
import ../helpers/rows { Row, Stored, read, say, spell, survey }

const readme: Str = embed "../../README.md"

// The cells of a table's line, after its heading.
fn cells(line: Str) -> List<Text> {
  line.words().filter(word => word != "|").map(word => "{word}")[1..]
}

fn links(lines: [Str], heading: Str) -> List<Text?>? {
  line = try lines.first_where(other => other.starts_with("| {heading} |"))
  cells(line).map(cell => if cell == "none" { none } else { cell })
}

fn order_of_table(lines: [Str]) -> Text {
  previous = links(lines, "Previous")
  next = links(lines, "Next")
  stored: Stored = if next is none { :previous } else if previous is none { :next } else { :both }

  var rows = List<Row>()
  for age, id in cells(lines[0]) {
    var row = Row { id, previous: none, next: none, age }
    if previous is some(named) { row.previous = named[age] }
    if next is some(named) { row.next = named[age] }
    rows.push(row)
  }

  spell(survey(stored, rows.reversed()).order())
}

test "each table of items has the order that's given under it" {
  paragraphs = readme.split_text("\n\n").list()
  var checked = 0
  for at, paragraph in paragraphs {
    if not paragraph.starts_with("| Item |") { continue }
    expect paragraphs[at + 1].starts_with("The order is `{order_of_table(paragraph.lines())}`")
    checked += 1
  }

  expect checked == 12
}

test "the last table's correction moves a piece" {
  corrected = read(:previous, "a y<e e<f x<c c<d").corrected(say("c follows a"))
  expect spell(corrected.order()) == "a c d e f"
}
