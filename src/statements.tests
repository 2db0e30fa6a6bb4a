// These tests compare the printed statements with a plain model of the rules.
import ./harvests { CrewHarvest, crew_entries_of }
import ./logs { Timber, Volume }
import ./rates { Grade, Money, Price }
import ./samples { book, entry_for, named }
import ./scaling { scale }
import ./sections { divide }

test "money has two places, however small or large it is" {
  expect [0, 5, 1250].map(cents => money(cents)) == ["0.00", "0.05", "12.50"]
  expect money(i128(Int.max_value()) * 1000 + 7) == "92233720368547758070.07"
}

// Returns the name of the log's grade, or why it isn't paid.
fn fate_of(rates: Rates, timber: Timber) -> Text {
  scaled = scale(book, timber)
  if scaled.verdict is :too_short { return "too short" }
  if scaled.verdict is :too_defective { return "too defective" }
  if timber.length > rates.max_length_cm { return "length" }

  narrow = min(timber.butt, timber.top)
  wide = max(timber.butt, timber.top)
  if wide - narrow > rates.max_taper_mm_per_m * timber.length / 100 { return "taper" }

  length = divide(book, timber).sections.sum(section => section.length())
  for grade in rates.grades {
    if narrow < grade.min_diameter_mm or length < grade.min_length_cm { continue }
    if scaled.sound_percent is some(share) and share < grade.min_sound_percent { continue }
    return grade.name.text()
  }

  "no grade"
}

fn volume_of(logs: [CrewEntry]) -> Volume { logs.sum(log => scale(book, log.entry.timber).paid) }

fn counted(logs: [CrewEntry]) -> Text {
  if logs.size == 1 { "1 log" } else { "{logs.size} logs" }
}

fn model_lines(rates: Rates, logs: [CrewEntry]) -> List<Text> {
  var crews = List<Name>(), loads = List<Name>(), lines = List<Text>()
  for log in logs {
    _ = crews.push_unique(log.crew)
    _ = loads.push_unique(log.entry.load)
  }

  var all_paid = List<CrewEntry>(), held = List<CrewEntry>(), rejected = List<CrewEntry>()
  var all_owed = Money(0)
  for crew in crews {
    own = logs.filter(log => log.crew == crew)
    lines.push("Crew {crew}")
    lines.push("Load Grade Logs Paid m³ Price Amount")
    var paid = List<CrewEntry>(), owed = Money(0)
    for load in loads {
      for grade in rates.grades {
        row = own.filter(
          log => log.entry.load == load and fate_of(rates, log.entry.timber) == grade.name.text()
        )
        if row.is_empty() { continue }
        amount = Money.units((volume_of(row).units * grade.price.units + 5000) / 10_000)
        lines.push("{load} {grade.name} {row.size} {volume_of(row)} {grade.price} {amount}")
        paid.extend(row)
        owed += amount
      }
    }

    lines.push("Total {paid.size} {volume_of(paid)} {owed}")
    for log in own {
      fate = fate_of(rates, log.entry.timber)
      which = "log {log.entry.tag} of load {log.entry.load}"
      if fate is "length" | "taper" | "no grade" {
        lines.push("Held: {which}, {fate}, {volume_of([log])} m³")
        held.push(log)
      } else if fate is "too short" | "too defective" {
        lines.push("Rejected: {which}, {fate}")
        rejected.push(log)
      }
    }

    lines.push("")
    all_paid.extend(paid)
    all_owed += owed
  }

  lines.push("To pay: {all_owed} for {volume_of(all_paid)} m³, from {counted(all_paid)}")
  lines.push("Held: {volume_of(held)} m³, from {counted(held)}")
  lines.push("Rejected: {counted(rejected)}")
  lines
}

fn rates_at(prices: [Price; 3]) -> Rates {
  saw = Grade { name: named("Saw"), price: prices[0], min_diameter_mm: 250, min_sound_percent: 75 }
  pole = Grade { name: named("Pole"), price: prices[1], min_length_cm: 405 }
  pulp = Grade { name: named("Pulp"), price: prices[2], min_diameter_mm: 8 }
  Rates { max_taper_mm_per_m: 40, max_length_cm: 1000, grades: [saw, pole, pulp] }
}

test "the statements match a plain model" (harvest: CrewHarvest, prices: [Price; 3]) {
  (rates, logs) = (rates_at(prices), crew_entries_of(harvest))
  expect statements(book, rates, logs).lines().map(line => line.words().list().join(" "))
    == model_lines(rates, logs)
}

test "a crew's CSV row has the totals of its statement" (harvest: CrewHarvest, prices: [Price; 3]) {
  (rates, logs) = (rates_at(prices), crew_entries_of(harvest))
  rows = csv.rows(summary_csv(book, rates, logs), ',')
  expect rows[1..].map(row => "Crew {row[0]}")
    == model_lines(rates, logs).filter(line => line.starts_with("Crew"))

  for row in rows[1..] {
    expect model_lines(rates, logs.filter(log => log.crew == named(row[0]))).last_items(3) == [
      "To pay: {row[3]} for {row[2]} m³, from {row[1]} {if row[1] == "1" { "log" } else { "logs" }}",
      "Held: {row[5]} m³, from {row[4]} {if row[4] == "1" { "log" } else { "logs" }}",
      "Rejected: {row[6]} {if row[6] == "1" { "log" } else { "logs" }}",
    ]
  }
}

test "a crew's name reads back from the CSV" {
  name = each("Ng, Li", `The "A" team`, "-7", "007", "Müller; Sohn")
  entry = entry_for(Timber { length: 9, butt: 9, top: 9 })
  text = summary_csv(book, rates_at([1, 1, 1]), [CrewEntry { crew: named(name), entry }])
  expect csv.rows(text, ',')[1] == [name, "0", "0.0000", "0.00", "0", "0.0000", "1"]
}
