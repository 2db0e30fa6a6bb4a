// Reads a tally: a CSV file with a row for each log. One bad row refuses the whole tally, since a
// total that left it out would look complete.
import csv
import ./logs { Diameter, Length, Timber }
import ./names { Name }
import ./tally/defect_cell { are_written_as, fits_in, parse_defects }
import ./tally/look_alikes { SeenCrews, SeenLogs, are_spelled_one_way, are_told_apart }
import ./tally/misplaced_defects { check_no_misplaced_defect }
import ./tally/sheet { for_each_row }

pub data Entry { load: Name, tag: Name, timber: Timber }

pub data CrewEntry { crew: Name, entry: Entry }

data LogCells {
  load: Name,
  log: Name,
  length_cm: Length,
  butt_mm: Diameter,
  top_mm: Diameter,
  defects: Text,
}

LogCells is csv.Csv

data CrewCell { crew: Name }

CrewCell is csv.Csv

// Ignores any crew column.
pub fn parse(text: Str) -> List<Entry> {
  // **No log twice.** Loads that look alike are one load, and no two of its tags look alike.
  claim if succeeds { has_no_look_alikes(result) }

  var entries = List<Entry>(), seen = SeenLogs()
  for_each_row(text, csv.column_names<LogCells>(), reader => {
    invariant has_no_look_alikes(entries)
    invariant every entry in entries { seen.has(entry.load, entry.tag) }

    entries.push(read_entry(reader, edit seen))
  })

  entries
}

pub fn parse_with_crews(text: Str) -> List<CrewEntry> {
  // No log is there twice, even under different crews, and crews that look alike are one crew.
  claim if succeeds { has_no_look_alikes(result.map(log => log.entry)) }
  claim if succeeds { are_spelled_one_way(result.map(log => log.crew)) }

  var logs = List<CrewEntry>(), seen = SeenLogs(), seen_crews = SeenCrews()
  for_each_row(text, csv.column_names<LogCells>() + csv.column_names<CrewCell>(), reader => {
    invariant has_no_look_alikes(logs.map(log => log.entry))
    invariant every log in logs { seen.has(log.entry.load, log.entry.tag) }
    invariant every log in logs { seen_crews.has(log.crew) }

    entry = read_entry(reader, edit seen)
    crew = reader.decode<CrewCell>().crew
    seen_crews.add(crew, reader.line)
    logs.push(CrewEntry { crew, entry })
  })

  logs
}

spec fn has_no_look_alikes(entries: [Entry]) -> Bool {
  every later in 0..entries.size {
    every earlier in entries[..later] {
      are_told_apart(earlier.load, earlier.tag, entries[later].load, entries[later].tag)
    }
  }
}

// Reads the log in the reader's current row.
fn read_entry(reader: csv.Reader, edit seen: SeenLogs) -> Entry {
  check_no_misplaced_defect(reader)
  cells = reader.decode<LogCells>(csv.RecordOptions { trim_cells: true })
  seen.add(cells.load, cells.log, reader.line)
  Entry { load: cells.load, tag: cells.log, timber: cells.timber(reader.line) }
}

fn LogCells.timber(self, line: Int) -> Timber {
  claim if succeeds {
    result.length == @length_cm and result.butt == @butt_mm and result.top == @top_mm
  }

  // No defect is dropped, since the wood that it spoils would be paid for, and each keeps its kind.
  claim if succeeds { are_written_as(result.defects, @defects.split(';').list()) }
  claim if succeeds {
    every defect in result.defects { fits_in(result, defect) }
  }

  var timber = Timber { length: @length_cm, butt: @butt_mm, top: @top_mm }
  timber.defects = parse_defects(@defects, timber, line)
  timber
}
