import ./harvests { Harvest, csv_of, entries_of }
import ./names { Disguise }
import ./samples { named }
import ./tally/helpers { crew_header, header, noted_header, problem_in }

test "a tally is read as a spreadsheet or a person would write it" {
  text = "\u{feff}log, load,crew,length_cm,top_mm,butt_mm,defects\r\n7, T 1 ,Ann,410,260,300,\r\n,,,,,,\r\n"
  expect parse(text) == [
    Entry {
      load: named("T 1"),
      tag: named("7"),
      timber: Timber { length: 410, butt: 300, top: 260 },
    },
  ]
  expect parse(header).is_empty()
}

test "a tally reads back as it was written" (harvest: Harvest) {
  entries = entries_of(harvest)
  expect parse(csv_of(entries)) == entries
}

test "a bad row is reported with its line" {
  expect problem_in("") == "1: there's no column named load"
  expect problem_in(header.replace("defects", "defect")) == "1: there's no column named defects"
  expect problem_in("{header}A,1,410,0,260,") == "2: butt_mm: must be 1 to 20000"
  expect problem_in("{header}\nA, ,410,300,260,") == "3: log: can't be blank"
  expect problem_in("{header}A,1,410,300,260,\"") == "2: a quote isn't closed"
}

test "a damaged tally is read or refused, without a panic" (position: u8, new_char: Ascii?) {
  var bytes = concat([header, "A,1,410,300,260,core 0-99cm 80mm; wedge 5-90cm 350-20deg\n"])
  at = Int(position) % bytes.size
  if new_char is some(char) { bytes[at] = char } else { bytes.truncate(at) }
  _ = problem_in(bytes.utf8_lossy())
}

test "each log keeps its own crew, however that was typed" (harvest: Harvest, disguise: Disguise) {
  entries = entries_of(harvest)
  is_wrapped = disguise.cell(" ").bytes.any(byte => byte is '\r' | '\n')  // So it has no comma.
  crews = ["José 1", if is_wrapped { "Ng Li" } else { "Ng, Li" }, "007"]
  var text = "{header.trim()}, crew\n"
  for at, row in csv_of(entries).lines()[1..] {
    text.add("{row},{disguise.cell(crews[at % 3])}\n,,\n")
  }

  expect parse_with_crews(text) == List.filled_by(entries.size, at => CrewEntry {
    crew: named(crews[at % 3]),
    entry: entries[at],
  })
}

test "a missing, blank or look-alike crew matters only when crews are needed" {
  (text, problem) = each(
    (header, "1: there's no column named crew"),
    ("{header}A,1,410,300,260,", "1: there's no column named crew"),
    ("{crew_header},A,1,410,300,260,", "2: crew: can't be blank"),
    ("{crew_header}\n\u{a0}\u{200b},A,1,410,300,260,", "3: crew: can't be blank"),
    (
      "{crew_header}Gang 7,A,1,410,300,260,\nWest,A,2,410,300,260,\ngang 07,B,1,410,300,260,",
      "4: crew gang 07 looks like crew Gang 7 on line 2",
    ),
  )
  expect problem_in(text, with_crews: true) == problem
  expect problem_in(text) == "none"
}

test "every other rule of the tally holds when crews are read, and across crews" {
  rows = each(
    "East,T1,7,410,300,260,",
    "East,T1,07,410,300,260,",
    "East,t1,8,410,300,260,",
    "East,T1,8,410,300,260,core 0-411cm 5mm",
    "East,,,,,,",
    "core 0-10cm 5mm,T1,8,410,300,260,",
    "\",T1,8,410,300,260,\n\",T1,9,410,300,260,",
  )
  text = "{crew_header}West,T1,7,410,300,260,\n{rows}"
  expect problem_in(text).starts_with("3: ")
  expect problem_in(text, with_crews: true) == problem_in(text)
}

test "a row's faults are reported in one order, with its crew's last" {
  (row, problem) = each(
    ("west,t1,8,0,300,260,knot,core1cm", "the defect `core1cm` belongs"),
    ("west,t1,8,0,300,260,knot,", "length_cm: must be"),
    ("west,t1,8,410,300,260,knot,", "load t1 looks like"),
    ("west,T1,7,410,300,260,knot,", "log 7 of load T1 is also"),
    ("west,T1,8,410,300,260,knot,", "the defect `knot` should"),
    (",T1,8,410,300,260,knot,", "the defect `knot` should"),
    ("west,T1,8,410,300,260,,", "crew west looks like"),
  )
  text = "crew,{noted_header}West,T1,7,410,300,260,,\n{row}\nWest,T1,9,0,300,260,,"
  expect problem_in(text, with_crews: true).starts_with("3: {problem}")
}
