import /src/harvests { Harvest, csv_of, entries_of }
import /src/tally { parse, parse_with_crews }
import ./helpers { crew_header, header, problem_in }

test "a blank row is skipped, whatever its number of cells" {
  tally = "{header}A,1,410,300,260,\n"
  expect parse(each("{tally}   \n", "{tally},,\n", ",,,,,\n{tally}")) == parse(tally)
}

table BlankCell | written: Str {
  empty         | ""
  spaces        | " \t\u{a0}"
  quoted        | "\"\""
  tall          | "\" \n\""
}

test "blank rows change nothing but the line numbers" (
  harvest: Harvest,
  blanks: List<(u8, List<BlankCell>)>,
) {
  entries = entries_of(harvest)
  var rows = csv_of(entries).lines().map(line => "{line}")
  for (place, cells) in blanks {
    rows.insert(Int(place) % (rows.size + 1), cells.map(cell => cell.written).join(","))
  }

  ending = each("\n", "\r\n")
  text = "{each("", "\u{feff}")}{rows.join(ending)}"
  expect parse(text) == entries
  expect problem_in("{text}{ending}A,1,0,300,260,")
    == "{text.count("\n") + 2}: length_cm: must be 1 to 20000"
}

type Unread = note | capital | unnamed | padded | wrapped | with_comma

table heading_of(column: Unread) -> Str {
  :note       => "note"
  :capital    => "Load"
  :unnamed    => ""
  :padded     => " note "
  :wrapped    => "\"Felling\r\ndate\""
  :with_comma => "\"log, \"\"top\"\"\""
}

// A tally of one log, after a blank line. Each extra column has a place and a heading.
fn tally_with_columns(extras: [(u8, Text)]) -> Text {
  var headings = crew_header.trim().split(',').map(cell => "{cell}")
  var cells = "West,A,1,410,300,260,core 0-9cm 8mm".split(',').map(cell => "{cell}")
  for (place, heading) in extras {
    at = Int(place) % (headings.size + 1)
    headings.insert(at, heading)
    cells.insert(at, "7")
  }

  "\n{headings.join(",")}\n{cells.join(",")}\n"
}

test "ignored columns change nothing but the line numbers" (extras: List<(u8, Unread)>) {
  text = tally_with_columns(extras.map(((place, column)) => (place, "{heading_of(column)}")))
  expect parse(text) == parse(tally_with_columns([]))
  expect parse_with_crews(text) == parse_with_crews(tally_with_columns([]))
  expect problem_in("{text}A,2").starts_with("{text.count("\n") + 1}: ")
}

test "a repeated heading refuses the tally just when it's read" (place: u8) {
  for column in crew_header.trim().split(',') {
    for heading in ["{column}", " {column}\t", "\"{column}\n\""] {
      text = tally_with_columns([(place, heading)])
      problem = "2: there's more than one column named {column}"
      expect problem_in(text, with_crews: true) == problem
      expect problem_in(text) == if column == "crew" { "none" } else { problem }
    }
  }
}
