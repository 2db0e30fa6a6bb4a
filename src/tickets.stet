// The tickets that say what a crew is paid for.
import printf
import unicode { Align }
import ./handbook { Handbook, Percent }
import ./logs { Volume }
import ./scaling { scale }
import ./tally { Entry }

// Lists every log under its truckload, with the loads in the order that they first appear.
pub fn load_tickets(book: Handbook, entries: [Entry]) -> Text uses nothing {
  var text = "", paid = Volume(0)
  for load, load_entries in entries.group_by(entry => entry.load) {
    (ticket, load_paid) = load_ticket(book, load_entries)
    text.add("Load {printf.replace_control_chars(load)}\n{ticket}\n")
    paid += load_paid
  }

  text.add("To pay: {paid} m³, from {entries.size.with_noun("log", "logs")}\n")
  text
}

const ticket_columns: List<Align> = [:left, :right, :right, :right, :right, :right]

fn load_ticket(book: Handbook, entries: [Entry]) -> (Text, Volume) {
  var rows: List<List<Text>> = [["Log", "Length cm", "Gross m³", "Defects m³", "Sound", "Paid m³"]]
  var gross = Volume(0), spoiled = Volume(0), paid = Volume(0)
  for entry in entries {
    scaled = scale(book, entry.timber)
    var row: List<Text> = [
      entry.tag,
      "{entry.timber.length}",
      "{scaled.gross}",
      "{scaled.gross - scaled.sound}",
      show_share(scaled.sound_percent),
      "{scaled.paid}",
    ]
    if scaled.verdict is not :accepted { row.push(scaled.verdict.label) }
    rows.push(row)

    gross += scaled.gross
    spoiled += scaled.gross - scaled.sound
    paid += scaled.paid
  }

  rows.push(["Total", "", "{gross}", "{spoiled}", "", "{paid}"])
  (unicode.format_table(rows, ticket_columns), paid)
}

fn show_share(share: Percent?) -> Text {
  if share is some(percent) { "{percent}%" } else { "-" }
}
