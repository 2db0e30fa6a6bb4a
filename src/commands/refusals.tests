// What the commands refuse, and how they say so.
import server/scenarios { CommandResult }
import /src/main {
  Files, crew_tally_of, run_chart, run_compare, run_explain, run_logvol, run_measure, run_pay,
  tally_of,
}
import /src/samples { handbook_json, tally_csv }
import /src/tally/helpers { joined_rows }

with scenarios

fn refusal(message: Str) -> CommandResult {
  CommandResult { exit_code: 1, stderr: "logvol: {message}\n" }
}

test "a bad command line exits with 2" {
  expect run_logvol("measure book.json").exit_code == 2
  expect run_logvol("pay book.json tally.csv").exit_code == 2
  expect run_chart(tally_csv, "--length-class 0").exit_code == 2
}

test "bad input is named, and nothing is printed" {
  expect run_logvol("measure x tally.csv") == refusal("x: no such file or folder")
  expect run_measure(tally_csv, book: handbook_json.replace(": 300", ": 5"))
    == refusal("book.json: max_section_cm is less than length_step_cm")
  expect run_measure("{tally_csv}\nSouth,4,0,300,300,")
    == refusal("tally.csv, line 7: length_cm: must be 1 to 20000")
}

test "pay names a bad file, and prints nothing" {
  expect run_pay(tally_csv) == refusal("tally.csv, line 1: there's no column named crew")
  expect run_pay(crew_tally_of("Gang 7,T1,1,410,290,250,\ngang 07,T2,1,410,290,250,"))
    == refusal("tally.csv, line 3: crew gang 07 looks like crew Gang 7 on line 2")
  expect run_pay(crew_tally_of("West,T1,7,410,290,250,\nEast,T1,07,410,290,250,"))
    == refusal("tally.csv, line 3: log 07 of load T1 looks like log 7 on line 2")

  tally = crew_tally_of("West,T1,1,410,290,250,")
  expect run_logvol("pay book.json tally.csv x", Files { tally })
    == refusal("x: no such file or folder")

  rates =
    `{"max_taper_mm_per_m": 40, "grades": [{"name": "Pulp", "price": 9.25, "min_diameter_mm": 80},`
      + `{"name": "Saw", "price": 18.5, "min_diameter_mm": 250, "min_length_cm": 400,`
      + `"min_sound_percent": 75}]}`
  expect run_pay(tally, rates: rates)
    == refusal("rates.json: no log can reach grade Saw, since grade Pulp takes it first")
}

test "a bad handbook is reported before a bad tally, except by explain, and bad rates last" {
  (book, tally, rates) = (handbook_json.replace(": 300", ": 5"), "", "")
  bad_book = refusal("book.json: max_section_cm is less than length_step_cm")
  bad_tally = refusal("tally.csv, line 1: there's no column named load")
  for command in ["measure", "compare", "chart"] {
    expect run_logvol("{command} book.json tally.csv", Files { tally, book }) == bad_book
  }

  expect run_explain(tally, "A 1", book) == bad_tally
  expect run_logvol("pay book.json tally.csv rates.json", Files { tally, book, rates }) == bad_book
  expect run_pay(tally, rates: rates) == bad_tally
}

test "a repeated heading that's read refuses the tally, and is named" {
  tally = """
    load,log,length_cm,butt_mm,top_mm,defects,top_mm
    A,1,410,300,300,,280

    """
  expect run_measure(tally)
    == refusal("tally.csv, line 1: there's more than one column named top_mm")
}

test "pay refuses a repeated crew heading" {
  tally = """
    crew,load,log,length_cm,butt_mm,top_mm,defects,crew
    West,A,1,410,300,300,,East

    """
  expect run_pay(tally) == refusal("tally.csv, line 1: there's more than one column named crew")
}

test "every command refuses a tally with look-alike names" {
  command = each("measure", "compare", "chart", "explain")
  arguments = "{command} book.json tally.csv{if command == "explain" { " T1 7" } else { "" }}"
  tags = tally_of("T1,7,310,400,300,\nT1,8,410,300,260,\nT1,07,310,400,300,")
  expect run_logvol(arguments, Files { tally: tags })
    == refusal("tally.csv, line 4: log 07 of load T1 looks like log 7 on line 2")

  loads = tally_of("T1,7,310,400,300,\nT2,7,410,300,260,\nt01,8,310,400,300,")
  expect run_logvol(arguments, Files { tally: loads })
    == refusal("tally.csv, line 4: load t01 looks like load T1 on line 2")
}

test "a shell that's wider than its log refuses the tally" {
  expect run_measure(tally_of("T1,1,410,300,280,shell 0-200cm 301mm")) == refusal(
    "tally.csv, line 2: the defect `shell 0-200cm 301mm` has to be at least 1 mm wide, and no wider than the log"
  )
}

test "a shell that can't be read is refused with an example of a shell" {
  expect run_measure(tally_of("A,1,410,300,300,core 0-100cm 50mm; Shell 0-200cm 240mm")) == refusal(
    "tally.csv, line 2: the defect `Shell 0-200cm 240mm` should look like `shell 0-150cm 240mm`"
  )
}

test "a shell in another column refuses the tally" {
  tally = """
    load,log,length_cm,butt_mm,top_mm,defects,note
    T1,1,410,300,280,core 0-100cm 50mm,shell 200-300cm 240mm
    """
  expect run_measure(tally) == refusal(
    "tally.csv, line 2: the defect `shell 200-300cm 240mm` belongs in the defects column, with `;` between defects"
  )
}

test "a shell in the middle of a note refuses the tally" {
  tally = """
    load,log,length_cm,butt_mm,top_mm,defects,note
    A,1,410,300,300,,"burnt, shell 0–400cm 150mm"
    """
  expect run_measure(tally) == refusal(
    "tally.csv, line 2: the defect `burnt, shell 0–400cm 150mm` belongs in the defects column, with `;` between defects"
  )
}

test "ditto marks don't hide a log when one of their rows lacks a comma" {
  tally = """
    load,log,length_cm,butt_mm,top_mm,defects,note
    A,1,410,300,300,,wet
    A,2,410,300,300,,"
    A,3,410,300,300,"

    """
  expect run_measure(tally) == refusal("tally.csv, line 3: {joined_rows}")
}

test "ditto marks don't hide a crew when one of their rows has a wrapped cell" {
  tally = """
    crew,load,log,length_cm,butt_mm,top_mm,defects,note
    West,A,1,410,300,300,,wet
    West,A,2,410,300,300,"core 0-100cm 80mm;
    wedge 0-100cm 0-30deg","
    East,A,3,410,300,300,,"

    """
  expect run_pay(tally, "--csv") == refusal("tally.csv, line 3: {joined_rows}")
}

test "ditto marks don't hide a log when no comma lies between them" {
  tally = """
    load,log,length_cm,butt_mm,top_mm,defects,note,block,truck
    A,1,410,300,300,"
    ",2,410,300,300

    """
  expect run_measure(tally) == refusal(
    "tally.csv, line 2: a ditto mark seems to end this row, and another to begin the next: "
      + "write them out, or take the line breaks out of the cell between them"
  )
}

test "stray quotes are reported before an earlier row's fault" {
  tally = """
    load,log,length_cm,butt_mm,top_mm,defects,note
    A,1,410,0,300,,
    A,2,410,300,300,,"wet,
    bent"

    """
  expect run_compare(tally) == refusal("tally.csv, line 3: {joined_rows}")
}

test "explain doesn't find a log that isn't there, even by a look-alike name" {
  expect run_explain(tally_csv, "North 3") == refusal("tally.csv has no log 3 in load North")
  expect run_explain(tally_csv, "north 2") == refusal("tally.csv has no log 2 in load north")
  expect run_explain(tally_csv, "North 02") == refusal("tally.csv has no log 02 in load North")
}
