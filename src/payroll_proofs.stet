// The rules that compare a payroll with `measure`, or with another payroll.
part of payroll

// **No wood is lost or counted twice.** What's paid and what's held add up to what `measure` pays.
pub proof fn adds_up_to_measure(book: Handbook, rates: Rates, logs: [CrewEntry], entries: [Entry]) {
  require identical(entries, logs.map(log => log.entry))
  claim if settle(book, rates, logs) returns payroll
      and measuring.measure(book, entries) returns measured {
    payroll.totals.paid.units + payroll.totals.held.units
      == measured.sum(log => log.scaled.paid.units)
  }

  same_wood_adds_up(grade_all(book, rates, logs), measuring.measure(book, entries))
}

proof fn same_wood_adds_up(logs: [Graded], measured: [Measured]) {
  require logs.size == measured.size
  require every at, graded in logs {
    paid_units(graded) + held_units(graded) == measured[at].scaled.paid.units
  }

  claim logs.sum(graded => paid_units(graded)) + logs.sum(graded => held_units(graded))
    == measured.sum(log => log.scaled.paid.units)
}

// **A crew's money is its own.** It's the same in any two tallies that have the same logs of that
// crew, whatever their order and whatever other crews brought.
pub proof fn depends_on_own_logs(
  book: Handbook,
  rates: Rates,
  logs: [CrewEntry],
  others: [CrewEntry],
  crew: Name,
) {
  require is_permutation(
    logs.filter(log => log.crew == crew),
    others.filter(log => log.crew == crew),
  )
  claim if settle(book, rates, logs) returns one and settle(book, rates, others) returns other {
    owed_to(one, crew) == owed_to(other, crew)
  }

  first = grade_all(book, rates, logs)
  second = grade_all(book, rates, others)
  own_logs_are_graded(book, rates, logs, first, crew)
  own_logs_are_graded(book, rates, others, second, crew)
  permutation_map(
    logs.filter(log => log.crew == crew),
    others.filter(log => log.crew == crew),
    log => graded_alone(book, rates, log),
  )
  permutation_size(
    first.filter(graded => graded.log.crew == crew),
    second.filter(graded => graded.log.crew == crew),
  )
  if settle(book, rates, logs).accounts.get(crew) is some(one)
      and settle(book, rates, others).accounts.get(crew) is some(other) {
    order_is_ignored(
      rates,
      one,
      first.filter(graded => graded.log.crew == crew),
      other,
      second.filter(graded => graded.log.crew == crew),
    )
  }
}

spec fn owed_to(payroll: Payroll, crew: Name) -> Int? { payroll.accounts.get(crew)?.totals.amount }

spec fn graded_alone(book: Handbook, rates: Rates, log: CrewEntry) -> Graded {
  Graded { log, outcome: judge(book, rates, log.entry.timber) }
}

proof fn own_logs_are_graded(
  book: Handbook,
  rates: Rates,
  logs: [CrewEntry],
  all: [Graded],
  crew: Name,
) {
  require all.size == logs.size
  require every at, graded in all { identical(graded, graded_alone(book, rates, logs[at])) }
  claim identical(
    all.filter(graded => graded.log.crew == crew),
    logs.filter(log => log.crew == crew).map(log => graded_alone(book, rates, log)),
  )
}

proof fn order_is_ignored(
  rates: Rates,
  one: Account,
  logs: [Graded],
  other: Account,
  shuffled: [Graded],
) {
  require is_account_of(one, rates, logs), is_account_of(other, rates, shuffled)
  require is_permutation(logs, shuffled)
  claim one.totals.amount == other.totals.amount

  // A row only holds sums, so the two accounts have the same rows, if not in the same order.
  prove every lot: Lot { one.rows.get(lot) == other.rows.get(lot) }

  permutation_of_equal_maps(one.rows, other.rows)
}
