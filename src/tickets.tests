// These tests read the printed tickets back, as a crew would.
import ./harvests { Felled, Harvest, entries_of }
import ./logs { Defect }
import ./names { Name }
import ./samples { book }

// Leaves out blank lines, and the padding between columns.
fn lines_of(text: Str) -> List<Text> {
  text.lines().filter(line => not line.is_blank()).map(line => line.words().list().join(" "))
}

test "a rejected log's working shows its sound wood, and pays nothing" {
  rot = Defect { from: 0, to: 319, shape: :core(240) }
  expect lines_of(log_ticket(book, Timber { length: 319, butt: 300, top: 300, defects: [rot] }))
    == [
      "Part Place cm Diameter mm Gross m³ Defects m³ Sound",
      "Section 1 0-300 300-300 0.2121 0.1358 36.00%",
      "Trim 300-319",
      "Log 0-319 300-300 0.2121 0.1358 36.00%",
      "The handbook asks for 50.00% sound wood. This log is too defective.",
      "To pay: 0.0000 m³",
    ]
}

test "a log that's shorter than the handbook's trim is shown as all trim" {
  expect lines_of(log_ticket(book, Timber { length: 4, butt: 300, top: 290 }))[1..] == [
    "Trim 0-4",
    "Log 0-4 300-290 0.0000 0.0000 -",
    "The handbook asks for 50.00% sound wood. This log is too short.",
    "To pay: 0.0000 m³",
  ]
}

test "the printed sections and trim run from the butt to the top" (other: Handbook, log: Felled) {
  for rules in [book, other] {
    var reached = 0
    for line in lines_of(log_ticket(rules, log.timber())) {
      place = match line.words().list() {
        ["Section", _, written, ..] | ["Trim", written] => written
        else => continue
      }

      (from, to) = place.cut('-')
      expect from.to_int() == reached
      reached = to?.to_int() else panic("a place has two ends")
    }

    expect reached == log.length
  }
}

test "a log's working ends with its own verdict and pay" (other: Handbook, log: Felled) {
  for rules in [book, other] {
    scaled = scale(rules, log.timber())
    expect lines_of(log_ticket(rules, log.timber())).last_items(2) == [
      "The handbook asks for {rules.min_sound_percent}% sound wood. This log is {scaled.verdict.label}.",
      "To pay: {scaled.paid} m³",
    ]
  }
}

test "each log is printed once, under its own load, and the totals add up" (harvest: Harvest) {
  entries = entries_of(harvest)
  var loads = List<Name>(), expected = List<Text>()
  for entry in entries { _ = loads.push_unique(entry.load) }
  for load in loads {
    expected.push("Load {load}")
    expected.push("Log Length cm Gross m³ Defects m³ Sound Paid m³")
    var gross = Volume(0), sound = Volume(0), paid = Volume(0)
    for entry in entries.filter(own => own.load == load) {
      log = scale(book, entry.timber)
      share = if log.sound_percent is some(percent) { "{percent}%" } else { "-" }
      remark = if log.verdict is :accepted { "" } else { " {log.verdict.label}" }
      volumes = "{log.gross} {log.gross - log.sound} {share} {log.paid}"
      expected.push("{entry.tag} {entry.timber.length} {volumes}{remark}")
      gross += log.gross
      sound += log.sound
      paid += log.paid
    }

    expected.push("Total {gross} {gross - sound} {paid}")
  }

  owed = entries.sum(entry => scale(book, entry.timber).paid)
  expected.push("To pay: {owed} m³, from {entries.size.with_noun("log", "logs")}")
  expect lines_of(load_tickets(book, entries)) == expected
}
