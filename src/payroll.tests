import random
import ./harvests { CrewHarvest, crew_entries_of }
import ./measuring
import ./samples { book, named, sample_rates }
import ./tally

test "a row's amount is rounded once, half up" {
  expect StatementRow { volume: 0.2913, price: 50 }.amount() == 1457
  expect StatementRow { volume: 0.0001, price: 50 }.amount() == 1
  expect StatementRow { volume: 0.0001, price: 49.99 }.amount() == 0
}

test "the largest volume at the highest price is exact" {
  expect StatementRow { volume: Volume.units(Int.max_value()), price: 1_000_000 }.amount()
    == i128(Int.max_value()) * 10_000
}

test "logs are priced together only if they share a crew, a load and a grade" {
  // Each log is 0.0894 m³ of pulp, which is worth 0.82695.
  logs = tally.parse_with_crews("""
    crew,load,log,length_cm,butt_mm,top_mm,defects
    East,A,1,430,185,143,
    West,A,2,430,185,143,
    East,B,1,430,185,143,
    West,A,3,430,185,143,
    """)
  payroll = settle(book, sample_rates(), logs)
  expect payroll.accounts[named("East")].totals.amount == 83 + 83
  expect payroll.accounts[named("West")].totals.amount == 165
  expect payroll.totals == PayTotals { paid_logs: 4, paid: 0.3576, amount: 331 }
}

test "every log counts once, and what's paid and held is what measure pays" (harvest: CrewHarvest) {
  logs = crew_entries_of(harvest)
  totals = settle(book, sample_rates(), logs).totals
  entries = logs.map(log => log.entry)
  expect totals.paid_logs + totals.held_logs + totals.rejected_logs == logs.size
  expect totals.paid + totals.held == measuring.add_up(measuring.measure(book, entries)).paid
}

test "a crew is owed the same alone, and in any order" (harvest: CrewHarvest, seed: u64) {
  logs = crew_entries_of(harvest)
  var rng = random.new(seed)
  for crew, account in settle(book, sample_rates(), logs).accounts {
    var own = logs.filter(log => log.crew == crew)
    rng.shuffle(edit own)
    expect settle(book, sample_rates(), own).totals == account.totals
  }
}
