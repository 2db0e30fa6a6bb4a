// Adds up what each crew is owed in money.
part payroll_proofs

import ./grading { Outcome, judge }
import ./handbook { Handbook }
import ./logs { Volume }
import ./names { Name }
import ./measuring { Measured }
import ./rates { Price, Rates }
import ./scaling { scale }
import ./tally { CrewEntry, Entry }

// A million of the largest logs at the highest price would overflow a Decimal.
pub type Cents = i128

pub data Graded { log: read CrewEntry, outcome: Outcome }

// A crew's paid logs of one load and grade are priced together, as one row.
pub data Lot { load: Name, grade: Size }
pub data StatementRow { logs: Int = 0, volume: Volume = 0, price: Price }

pub data PayTotals {
  paid_logs: Int = 0,
  paid: Volume = 0,
  amount: Cents = 0,
  held_logs: Int = 0,
  held: Volume = 0,
  rejected_logs: Int = 0,
}

// The unpaid logs are in the tally's order.
pub data Account { rows: Map<Lot, StatementRow>, unpaid: List<Graded>, totals: PayTotals }

// The crews are in the order that they first appear.
pub data Payroll { accounts: Map<Name, Account>, totals: PayTotals }

const volume_units_per_m3 = 10_000

pub fn StatementRow.amount(self) -> Cents {
  // **Within half a cent,** and a half goes up.
  spec gained = result * 10_000 - @volume.units * @price.units
  claim -5000 <= gained <= 5000 and (gained != -5000 or @volume < 0)

  i128(@volume.units).mul_div(@price.units, volume_units_per_m3, :half_up) else never
}

pub fn settle(book: Handbook, rates: Rates, logs: [CrewEntry]) -> Payroll uses nothing {
  claim result.totals.paid_logs + result.totals.held_logs + result.totals.rejected_logs == logs.size

  payroll_of(rates, grade_all(book, rates, logs))
}

fn grade_all(book: Handbook, rates: Rates, logs: [CrewEntry]) -> List<Graded> {
  // Every log is judged once, on its own.
  claim result.size == logs.size
  claim every at, graded in result {
    identical(graded.log, logs[at]) and graded.outcome == judge(book, rates, logs[at].entry.timber)
  }

  claim every at, graded in result {
    paid_units(graded) + held_units(graded) == scale(book, logs[at].entry.timber).paid.units
  }

  var graded = List<Graded>()
  for log in logs {
    graded.push(Graded { log, outcome: judge(book, rates, log.entry.timber) })
  }

  graded
}

fn payroll_of(rates: Rates, take logs: List<Graded>) -> Payroll {
  // **Each log counts once,** under its own crew.
  claim every graded in old logs { result.accounts.has(graded.log.crew) }
  claim every crew, account in result.accounts {
    own = (old logs).filter(graded => graded.log.crew == crew)
    own.size > 0 and is_account_of(account, rates, own)
  }

  claim is_total_of(result.totals, old logs)

  // **The crews' amounts add up to the total.**
  claim result.totals.amount == result.accounts.values().sum(account => account.totals.amount)

  var accounts = Map<Name, Account>(), amount: Cents = 0
  for crew, own in take logs.group_by(graded => graded.log.crew) {
    accounts[crew] = account_for(rates, own)
  }

  for _, account in accounts { amount += account.totals.amount }
  Payroll { accounts, totals: PayTotals.of(logs, amount) }
}

spec fn paid_units(graded: Graded) -> Int {
  if graded.outcome is :paid(_, volume) { volume.units } else { 0 }
}

spec fn held_units(graded: Graded) -> Int {
  if graded.outcome is :held(_, volume) { volume.units } else { 0 }
}

spec fn is_total_of(totals: PayTotals, logs: [Graded]) -> Bool {
  totals.paid_logs == logs.count(graded => graded.outcome is :paid(_, _))
    and totals.held_logs == logs.count(graded => graded.outcome is :held(_, _))
    and totals.rejected_logs == logs.count(graded => graded.outcome is :rejected(_))
    and totals.paid.units == logs.sum(graded => paid_units(graded))
    and totals.held.units == logs.sum(graded => held_units(graded))
}

spec fn is_in(graded: Graded, lot: Lot) -> Bool {
  graded.outcome is :paid(grade, _) and grade == lot.grade and graded.log.entry.load == lot.load
}

// A lot has a row just if it has logs, and the row has just those, at their grade's price.
spec fn is_row_of(found: StatementRow?, rates: Rates, logs: [Graded], lot: Lot) -> Bool {
  count = logs.sum(graded => if is_in(graded, lot) { 1 } else { 0 })
  units = logs.sum(graded => if is_in(graded, lot) { paid_units(graded) } else { 0 })
  row = found else return count == 0 and units == 0
  count > 0
    and row.logs == count
    and row.volume.units == units
    and rates.grades.get(lot.grade)?.price == row.price
}

spec fn is_account_of(account: Account, rates: Rates, own: [Graded]) -> Bool {
  (every lot: Lot { is_row_of(account.rows.get(lot), rates, own, lot) })
    and identical(account.unpaid, own.filter(graded => graded.outcome is not :paid(_, _)))
    and is_total_of(account.totals, own)
    and account.totals.amount == account.rows.values().sum(row => row.amount())
}

fn account_for(rates: Rates, take own: List<Graded>) -> Account {
  claim is_account_of(result, rates, old own)

  rows = rows_for(rates, own)
  totals = PayTotals.of(own, rows.values().sum(row => row.amount()))
  var unpaid = own
  unpaid.retain(graded => graded.outcome is not :paid(_, _))
  Account { rows, unpaid, totals }
}

fn rows_for(rates: Rates, logs: [Graded]) -> Map<Lot, StatementRow> {
  claim every lot: Lot { is_row_of(result.get(lot), rates, logs, lot) }

  var rows = Map<Lot, StatementRow>()
  for at, graded in logs {
    invariant every lot: Lot { is_row_of(rows.get(lot), rates, logs[..at], lot) }

    :paid(grade, volume) = graded.outcome else continue
    lot = Lot { load: graded.log.entry.load, grade }
    edit row = rows.get_or_insert(lot, StatementRow { price: rates.grades[grade].price })
    row.logs += 1
    row.volume += volume
  }

  rows
}

fn PayTotals.of(logs: [Graded], amount: Cents) -> PayTotals {
  claim is_total_of(result, logs) and result.amount == amount

  var totals = PayTotals { amount }
  for graded in logs {
    match graded.outcome {
      :paid(_, volume) => {
        totals.paid_logs += 1
        totals.paid += volume
      }
      :held(_, volume) => {
        totals.held_logs += 1
        totals.held += volume
      }
      :rejected(_) => totals.rejected_logs += 1
    }
  }

  totals
}
