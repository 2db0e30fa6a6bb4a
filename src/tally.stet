// Reads a tally: a CSV file with a row for each log.
import csv
import ./logs { Diameter, Length, Timber }
import ./names { Name }
import ./tally/bad_line { BadLine }
import ./tally/defect_cell { are_written_as, fits_in, parse_defects }
import ./tally/look_alikes { SeenCrews, SeenLogs, are_spelled_one_way, are_told_apart }
import ./tally/misplaced_defects { check_no_misplaced_defect }
import ./tally/sheet

pub data Entry { load: Name, tag: Name, timber: Timber }

pub data CrewEntry { crew: Name, entry: Entry }

data LogCells {
  load: Name,
  log: Name,
  length_cm: Length,
  butt_mm: Diameter,
  top_mm: Diameter,
  defects: Text,
}

LogCells is csv.Csv

data CrewCell { crew: Name }

CrewCell is csv.Csv

// There's a crew for each entry if crews were asked for, and otherwise there are none.
data Columns { entries: List<Entry>, crews: List<Name> }

// Ignores any crew column.
pub fn parse(text: Str) -> List<Entry> {
  // **No log twice.** Loads that look alike are one load, and no two of its tags look alike.
  claim if succeeds { has_no_look_alikes(result) }

  columns = read_columns(text, needs_crews: false)
  take columns.entries
}

pub fn parse_with_crews(text: Str) -> List<CrewEntry> {
  // No log is there twice, even under different crews, and crews that look alike are one crew.
  claim if succeeds { has_no_look_alikes(result.map(log => log.entry)) }
  claim if succeeds { are_spelled_one_way(result.map(log => log.crew)) }

  Columns { entries, crews } = take read_columns(text, needs_crews: true)
  var logs = List<CrewEntry>()
  for at, entry in take entries { logs.push(CrewEntry { crew: crews[at], entry }) }
  logs
}

// One bad row refuses the whole tally, since a total that left it out would look complete.
fn read_columns(text: Str, needs_crews: Bool) -> Columns {
  claim if succeeds {
    has_no_look_alikes(result.entries) and are_spelled_one_way(result.crews)
  }

  claim if succeeds and needs_crews { result.crews.size == result.entries.size }

  var columns = csv.column_names<LogCells>()
  if needs_crews { columns.push("crew") }
  read_rows(sheet.check_and_prepare(text, columns), needs_crews) catch failure {
    fail match failure {
      csv.ParseError(e) => BadLine { line: e.line, problem: "{e.kind.message()}" }
      csv.RecordError(e) => BadLine { line: e.line, problem: "{e.column}: {e.message}" }
      BadLine(e) => e
    }
  }
}

spec fn has_no_look_alikes(entries: [Entry]) -> Bool {
  every later in 0..entries.size {
    every earlier in entries[..later] {
      are_told_apart(earlier.load, earlier.tag, entries[later].load, entries[later].tag)
    }
  }
}

fn read_rows(text: Str, needs_crews: Bool) -> Columns {
  claim if succeeds {
    has_no_look_alikes(result.entries) and are_spelled_one_way(result.crews)
  }

  claim if succeeds and needs_crews { result.crews.size == result.entries.size }

  var reader = csv.named_reader(text, ',')
  var entries = List<Entry>(), seen = SeenLogs()
  var crews = List<Name>(), seen_crews = SeenCrews()
  while reader.next() {
    invariant has_no_look_alikes(entries)
    invariant every entry in entries { seen.has(entry.load, entry.tag) }
    invariant every crew in crews { seen_crews.has(crew) }

    line = reader.line
    check_no_misplaced_defect(reader)
    row = reader.decode<LogCells>(csv.RecordOptions { trim_cells: true })
    seen.add(row.load, row.log, line)
    entries.push(Entry { load: row.load, tag: row.log, timber: row.timber(line) })
    if needs_crews {
      crew = reader.decode<CrewCell>().crew
      seen_crews.add(crew, line)
      crews.push(crew)
    }
  }

  Columns { entries, crews }
}

fn LogCells.timber(self, line: Int) -> Timber {
  claim if succeeds {
    result.length == @length_cm and result.butt == @butt_mm and result.top == @top_mm
  }

  // No defect is dropped, since the wood that it spoils would be paid for, and each keeps its kind.
  claim if succeeds { are_written_as(result.defects, @defects.split(';').list()) }
  claim if succeeds {
    every defect in result.defects { fits_in(result, defect) }
  }

  var timber = Timber { length: @length_cm, butt: @butt_mm, top: @top_mm }
  timber.defects = parse_defects(@defects, timber, line)
  timber
}
