import /src/harvests { Felled, defect_text }
import /src/tally { parse }
import ./bad_line { BadLine }
import ./helpers { header, noted_header, problem_in }

const misplaced = "belongs in the defects column, with `;` between defects"

test "a defect that follows a comma isn't lost in the next column" {
  heading = "{header.trim()},{each("", "notes")}"
  expect problem_in("{heading}\nA,1,410,300,260,core 0-100cm 50mm, wedge 0-400cm 0-300deg")
    == "2: the defect `wedge 0-400cm 0-300deg` {misplaced}"
}

test "whichever cell a defect is in, it's deducted or the tally is refused" (log: Felled) {
  heading = ",load,log,length_cm,butt_mm,top_mm,defects,,notes,Defects"
  row = "0,A,1,{log.length},{log.butt},{log.top},,,,"
  before = each("", " ", "; ")
  for defect in log.timber().defects {
    for column in 0..10 {
      var cells = row.split(',').map(cell => "{cell}")
      cells[column] = "{before}{defect_text(defect)}"
      entries = parse("{heading}\n{cells.join(",")}") catch _ { continue }
      expect entries[0].timber.defects == [defect]
    }
  }
}

test "a defect outside its column is never paid for, whatever is written around it" (
  log: Felled,
  before: Text,
  after: Text,
) {
  (heading, row) = ("crew,{noted_header}", "West,A,1,{log.length},{log.butt},{log.top},,")
  dash = each("-", "–", " to ")
  for defect in log.timber().defects {
    text = "{before} {defect_text(defect).replace("-", dash)} {after}"
    for column in [0, 1, 2, 7] {
      var cells = row.split(',').map(cell => "{cell}")
      cells[column] = "\"{text.replace("\"", "\"\"")}\""
      expect parse("{heading}{cells.join(",")}") fails BadLine { line: 2, .. }
    }
  }
}

// What can come on a word's outer side, between it and its number, and in place of that number.
// Each has whether it leaves the word counting as part of a defect.
const edges: List<(Text, Bool)> = [("", true), ("_", true), ("(", true), ("s", false), ("é", false)]
const gaps: List<(Text, Bool)> = [("", true), (" \u{a0}\n\t", true), ("-", false), ("s ", false)]
const numbers: List<(Text, Bool)> = [("40", true), ("٧", true), ("#", false)]

fn phrases(words: [Str], join: fn(Str, Str, Str, Str) -> Text) -> List<(Text, Bool)> {
  var all = List<(Text, Bool)>()
  for word in words {
    for (edge, is_edge) in edges {
      for (gap, is_gap) in gaps {
        for (number, is_number) in numbers {
          all.push((join(edge, word, gap, number), is_edge and is_gap and is_number))
        }
      }
    }
  }

  all
}

test "a cell is taken for a defect just when it has a kind before a digit, and a unit after one" {
  kind_phrases =
    phrases(["core", "Wedge", "SHELL"], (edge, word, gap, number) => edge + word + gap + number)
  unit_phrases =
    phrases(["cm", "MM", "Deg"], (edge, word, gap, number) => number + gap + word + edge)
  is_kind_first = each(true, false)
  for (kind, is_kind) in kind_phrases {
    for (unit, is_unit) in unit_phrases {
      cell = if is_kind_first { "{kind}; {unit}" } else { "{unit}; {kind}" }
      expect problem_in("{noted_header}A,1,410,300,260,,\"{cell}\"")
        == if is_kind and is_unit { "2: the defect `{cell}` {misplaced}" } else { "none" }
    }
  }
}

// The columns of `tally_with` that may hold any text. The first has no heading.
table TextColumn | at: Size {
  unnamed        | 0
  crew           | 1
  load           | 2
  log            | 3
  notes          | 8
}

fn tally_with(column: TextColumn, cell: Str) -> Text {
  var cells = "0,West,A,1,410,300,260,,".split(',').map(usual => "{usual}")
  cells[column.at] = cell
  ",crew,{noted_header}{cells.join(",")}"
}

test "a misplaced defect is noticed even if it's badly written" {
  cell = each(
    "shell 0-200cm 240mm",
    "Shell 0-400cm 240mm",
    "Wedge 0-400cm 0-300deg",
    "core 0 - 100 cm",
    "Shell 0 - 200 CM",
    "shell 0-200 240mm",
    "\u{a0}core 0-100mm",
    "no wedge 0-10cm here",
    "\"burnt\nshell 0-400cm 150mm\"",
    "core1cm",
  )
  expect problem_in(tally_with(each(TextColumn.all), cell)).ends_with(misplaced)
}

test "a name or a note may speak of defects, if it lacks a kind's digit or a unit" {
  cell = each(
    "wedge",
    "shell",
    "core sample taken",
    "score 20 cm from the butt",
    "core 2 of 3",
    "Shell 2 of 3",
    "\u{a0}core 0-100",
    "core 0-100 50",
    "shell 0-100",
    "Shell 24-7 station",
    "Shell 1-2 MMC",
    "SHELL 4-1 Hammer",
    "Shell 12-3",
    "shell 1-A",
    "Core 12-3",
    "Core 2-North",
  )
  column = each(TextColumn.all)
  (load, tag) = (if column is :load { cell } else { "A" }, if column is :log { cell } else { "1" })
  expect parse(tally_with(column, cell)) == parse("{header}{load},{tag},410,300,260,")
  expect problem_in(tally_with(column, cell), with_crews: true) == "none"
}
