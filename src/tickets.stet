// The tickets that say what a crew is paid for.
import printf
import unicode { Align }
import ./deductions { gross_wood, spoiled_parts }
import ./handbook { Handbook, Percent }
import ./logs { Timber, Volume }
import ./measuring { Measured, add_up, by_load, measure }
import ./scaling { percent_sound, scale, to_volume }
import ./sections { Section, divide }
import ./tally { Entry }

// Lists every log under its truckload, with the loads in the order that they first appear.
pub fn load_tickets(book: Handbook, entries: [Entry]) -> Text uses nothing {
  logs = measure(book, entries)
  var text = ""
  for load, own in by_load(logs) {
    text.add("Load {printf.replace_control_chars(load.text())}\n{load_ticket(own)}\n")
  }

  paid = add_up(logs).paid
  text.add("To pay: {paid} m³, from {entries.size.with_noun("log", "logs")}\n")
  text
}

const ticket_columns: List<Align> = [:left, :right, :right, :right, :right, :right]

fn load_ticket(logs: [Measured]) -> Text {
  var rows: List<List<Text>> = [["Log", "Length cm", "Gross m³", "Defects m³", "Sound", "Paid m³"]]
  for log in logs {
    scaled = log.scaled
    var row: List<Text> = [
      log.entry.tag.text(),
      "{log.entry.timber.length}",
      "{scaled.gross}",
      "{scaled.gross - scaled.sound}",
      show_share(scaled.sound_percent),
      "{scaled.paid}",
    ]
    if scaled.verdict is not :accepted { row.push(scaled.verdict.label) }
    rows.push(row)
  }

  sums = add_up(logs)
  rows.push(["Total", "", "{sums.gross}", "{sums.gross - sums.sound}", "", "{sums.paid}"])
  unicode.format_table(rows, ticket_columns)
}

// Shows the working for one log, so that a crew can check it.
pub fn log_ticket(book: Handbook, timber: Timber) -> Text uses nothing {
  division = divide(book, timber)
  var rows: List<List<Text>> = [
    ["Part", "Place cm", "Diameter mm", "Gross m³", "Defects m³", "Sound"],
  ]
  for at, section in division.sections { rows.push(section_row(timber, at + 1, section)) }
  rows.push(["Trim", "{timber.length - division.trim}-{timber.length}"])

  scaled = scale(book, timber)
  rows.push([
    "Log",
    "0-{timber.length}",
    "{timber.butt}-{timber.top}",
    "{scaled.gross}",
    "{scaled.gross - scaled.sound}",
    show_share(scaled.sound_percent),
  ])

  """
    {unicode.format_table(rows, ticket_columns)}
    The handbook asks for {book.min_sound_percent}% sound wood. This log is {scaled.verdict.label}.
    To pay: {scaled.paid} m³

    """
}

fn section_row(timber: Timber, number: Int, section: Section) -> List<Text> {
  parts_per_unit = section.length()
  gross = i128(gross_wood(section)) * parts_per_unit
  sound = gross - spoiled_parts(timber.defects, section)
  [
    "Section {number}",
    "{section.from}-{section.to}",
    "{section.butt}-{section.top}",
    "{to_volume(gross, parts_per_unit)}",
    "{to_volume(gross, parts_per_unit) - to_volume(sound, parts_per_unit)}",
    show_share(percent_sound(sound, gross)),
  ]
}

fn show_share(share: Percent?) -> Text {
  if share is some(percent) { "{percent}%" } else { "-" }
}
