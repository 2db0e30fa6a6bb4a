// A tally as a sheet of cells: its headings and its rows, whatever they mean.
import csv
import ./bad_line { BadLine }
import ./ditto_marks { check_is_one_row }

// Passes `handle` a reader that's at each row in turn, apart from the headings and blank rows. The
// reader has names for just `columns`.
pub fn for_each_row(
  text: Str,
  columns: [Text],
  handle: fn(csv.Reader) fails BadLine | csv.RecordError,
) {
  {
    prepared = check_and_prepare(text, columns)
    var reader = csv.named_reader(prepared, ',')
    while reader.next() { handle(reader) }
  } catch failure {
    fail match failure {
      csv.ParseError(e) => BadLine { line: e.line, problem: "{e.kind.message()}" }
      csv.RecordError(e) => BadLine { line: e.line, problem: "{e.column}: {e.message}" }
      BadLine(e) => e
    }
  }
}

// Refuses stray quotes anywhere, and then any of `columns` that's missing or repeated. Otherwise
// it returns the text in a form that a named reader accepts, with every row still on its own line.
fn check_and_prepare(text: Str, columns: [Text]) -> Text {
  outline = check_quotes_and_outline(text)
  for column in columns { outline.check_has_once(column) }
  outline.without_ignored_parts(text, columns)
}

data Outline {
  headings: List<Text> = [],
  heading_line: Int = 1,
  lines_without_logs: Set<Int> = Set(),  // those of the headings and of blank rows
}

// These share one pass, since a tally can be long.
fn check_quotes_and_outline(text: Str) -> Outline {
  var reader = csv.reader(text, ','), outline = Outline {}
  while reader.next() {
    if not reader.row.all(cell => cell.is_blank()) {
      // This comes before cells are counted, since a wrong count wouldn't say what to change.
      check_is_one_row(reader.row, reader.line)
      if not outline.headings.is_empty() { continue }
      outline.headings = reader.row.map(cell => "{cell.trim()}")
      outline.heading_line = reader.line
    }

    line_breaks = reader.row.sum(cell => cell.count("\n"))
    for line in reader.line..=reader.line + line_breaks { outline.lines_without_logs.add(line) }
  }

  outline
}

fn Outline.check_has_once(self, column: Str) {
  count = @headings.count(heading => heading == column)
  if count == 0 {
    fail BadLine { line: @heading_line, problem: "there's no column named {column}" }
  }

  if count > 1 {
    fail BadLine { line: @heading_line, problem: "there's more than one column named {column}" }
  }
}

// A named reader skips only empty lines, and refuses a repeated heading unless it's empty. So this
// empties each blank row, and each heading that isn't in `columns`.
fn Outline.without_ignored_parts(self, text: Str, columns: [Text]) -> Text {
  heading_row =
    @headings.map(heading => if columns.has(heading) { heading[..] } else { "" }).join(",")

  var prepared = "", line = 0
  for written in text.split('\n') {
    line += 1
    if line == @heading_line { prepared.add(heading_row) }
    if not @lines_without_logs.has(line) { prepared.add(written) }
    prepared.push('\n')
  }

  prepared
}
