import /src/tally { parse }
import ./helpers { header, joined_rows, noted_header, problem_in }

test "ditto marks are refused at their first row, and a note with only commas or lines isn't" {
  (rows, is_refused) = each(
    ("A,2,410,300,260,,\"\nA,3,410,300,260,,\"", true),
    ("\",2,410,300,260,,\n\",3,410,300,260,,", true),
    ("A,2,410,300,260,,\"wet, bent,\nburnt, old\n\nsee Ann\"", true),
    ("A,2,410,300,260,,\"wet, bent, burnt, old, see Ann, or Li, or Jo\"", false),
    ("A,2,410,300,260,,\"wet\nburnt\n\nsee Ann\"", false),
  )
  text = "{noted_header}A,1,410,300,260,,wet\n{rows}\nA,4,410,300,260,,\n"
  if is_refused {
    expect problem_in(text) == "3: {joined_rows}"
  } else {
    expect parse(text).size == 3
  }
}

test "wherever two quotes are typed, a tally is refused or has every log" {
  text = "{noted_header}A,1,410,300,260,,wet\nA,2,410,300,260,,\nA,3,410,300,260,,bent"
  var rows = text.lines().map(line => line.split(',').map(cell => "{cell}"))
  rows[each(0..4)][each(0..7)].insert(0, "\"")
  rows[each(0..4)][each(0..7)].add("\"")
  entries = parse(rows.map(row => row.join(",")).join(each("\n", "\r\n"))) catch _ { return }
  expect entries.size == 3
}

// Every way to type a log's row with one ditto mark, in a tally with `width` columns. The row may
// stop short, at any cell after the log's diameters.
fn rows_with_ditto(tag: Int, width: Size, defects: Str) -> List<Text> {
  var whole: List<Text> = ["A", "{tag}", "410", "300", "260", defects], rows = List<Text>()
  whole.grow_to(width, "")
  for typed in 5..=width {
    for at in 0..typed {
      var cells = copy whole[..typed]
      cells[at] = "\""
      rows.push(cells.join(","))
    }
  }

  rows
}

fn is_refused_or_has(text: Str, logs: Int) -> Bool {
  entries = parse(text) catch _ { return true }
  entries.size == logs
}

test "ditto marks never hide a log, however their rows are typed" {
  width = each(6, 7, 9, 11)
  defects = each("", "\"core 0-100cm 80mm;\nwedge 0-100cm 0-30deg\"")
  (between, logs) =
    each(("\n", 2), ("\r\n", 2), ("\r", 2), ("\n\n", 2), ("\nB,1,410,300,260,\n", 3))
  heading = "{header.trim()}{",".repeat(width - 6)}"
  second_rows = rows_with_ditto(2, width, defects)
  for first in rows_with_ditto(1, width, defects) {
    for second in second_rows {
      expect is_refused_or_has("{heading}\n{first}{between}{second}", logs)
    }
  }
}

test "a ditto mark among the headings doesn't hide the first log" {
  for row in rows_with_ditto(1, 7, "") {
    expect is_refused_or_has("{header.trim()},\"\n{row}", logs: 1)
  }
}

test "a cell with no comma is refused only if it could be two ditto marks between two logs" {
  // With both extra columns, the note has four cells on each side.
  (left, right) = (each("", ","), each("", ","))
  (cell, is_two_marks) =
    each(("\n", true), (" \r\n\n ", true), ("\nwet\n", true), ("wet\n", false), ("\nwet", false))
  heading = "{left}load,log,length_cm,note,butt_mm,top_mm,defects{right}"
  problem = problem_in("{heading}\n{left}A,1,410,\"{cell}\",300,260,{right}")
  if is_two_marks and left == "," and right == "," {
    expect problem.starts_with("2: a ditto mark seems to end this row")
  } else {
    expect problem == "none"
  }
}

table Piece | written: Str | breaks_line: Bool {
  word      | "wet"        | false
  space     | " "          | false
  quote     | "\"\""       | false
  comma     | ","          | false
  lf        | "\n"         | true
  cr_lf     | "\r\n"       | true
  cr        | "\r"         | true
}

test "a heading or a cell may have line breaks or commas, but not both" (pieces: List<Piece>) {
  cell = "\"{pieces.map(piece => piece.written).join("")}\""
  (text, line) = each(
    ("\n{header.trim()},{cell}\nA,1,410,300,260,,", 2),
    ("{noted_header}A,1,410,300,260,\"\n\",\"wet, bent\"\nA,2,410,300,260,\"\n\",{cell}", 4),
  )
  if pieces.has(:comma) and pieces.any(piece => piece.breaks_line) {
    expect problem_in(text) == "{line}: {joined_rows}"
  } else {
    expect problem_in(text) == "none"
  }
}
