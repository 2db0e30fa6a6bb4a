// Adds up what each crew is owed in money.
import ./grading { Outcome, judge }
import ./handbook { Handbook }
import ./logs { Volume }
import ./names { Name }
import ./rates { Price, Rates }
import ./tally { CrewEntry }

// A million of the largest logs at the highest price would overflow a Decimal.
pub type Cents = i128

pub data Graded { log: read CrewEntry, outcome: Outcome }

// A crew's paid logs of one load and grade are priced together, as one row.
pub data Lot { load: Name, grade: Size }
pub data Row { logs: Int = 0, volume: Volume = 0, price: Price }

pub data Totals {
  paid_logs: Int = 0,
  paid: Volume = 0,
  amount: Cents = 0,
  held_logs: Int = 0,
  held: Volume = 0,
  rejected_logs: Int = 0,
}

// The unpaid logs are in the tally's order.
pub data Account { rows: Map<Lot, Row>, unpaid: List<Graded>, totals: Totals }

// The crews are in the order that they first appear.
pub data Payroll { accounts: Map<Name, Account>, totals: Totals }

const volume_units_per_m3 = 10_000

pub fn Row.amount(self) -> Cents {
  i128(@volume.units).mul_div(@price.units, volume_units_per_m3, :half_up) else never
}

pub fn settle(book: Handbook, rates: Rates, logs: [CrewEntry]) -> Payroll uses nothing {
  var graded = List<Graded>()
  for log in logs {
    graded.push(Graded { log, outcome: judge(book, rates, log.entry.timber) })
  }

  var accounts = Map<Name, Account>(), totals = Totals {}
  for crew, own in take graded.group_by(each => each.log.crew) {
    account = account_for(rates, own)
    totals = totals.plus(account.totals)
    accounts[crew] = account
  }

  Payroll { accounts, totals }
}

fn account_for(rates: Rates, take own: List<Graded>) -> Account {
  var rows = Map<Lot, Row>(), unpaid = List<Graded>(), totals = Totals {}
  for graded in take own {
    match graded.outcome {
      :paid(grade, volume) => {
        lot = Lot { load: graded.log.entry.load, grade }
        edit row = rows.get_or_insert(lot, Row { price: rates.grades[grade].price })
        row.logs += 1
        row.volume += volume
        totals.paid_logs += 1
        totals.paid += volume
      }
      :held(_, volume) => {
        unpaid.push(graded)
        totals.held_logs += 1
        totals.held += volume
      }
      :rejected(_) => {
        unpaid.push(graded)
        totals.rejected_logs += 1
      }
    }
  }

  for _, row in rows { totals.amount += row.amount() }
  Account { rows, unpaid, totals }
}

fn Totals.plus(self, other: Totals) -> Totals {
  Totals {
    paid_logs: @paid_logs + other.paid_logs,
    paid: @paid + other.paid,
    amount: @amount + other.amount,
    held_logs: @held_logs + other.held_logs,
    held: @held + other.held,
    rejected_logs: @rejected_logs + other.rejected_logs,
  }
}
