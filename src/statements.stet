// The statements that say what each crew is owed in money.
import csv
import printf
import unicode { Align }
import ./handbook { Handbook }
import ./names { Name }
import ./payroll { Account, Cents, Graded, settle }
import ./rates { Rates }
import ./tally { CrewEntry }

pub fn statements(book: Handbook, rates: Rates, logs: [CrewEntry]) -> Text uses nothing {
  owed = settle(book, rates, logs)
  places = load_places(logs)
  var text = ""
  for crew, account in owed.accounts {
    text.add("Crew {printable(crew)}\n{paid_table(account, rates, places)}")
    for graded in account.unpaid { text.add(unpaid_line(graded)) }
    text.add("\n")
  }

  totals = owed.totals
  text.add("To pay: {money(totals.amount)} for {totals.paid} m³, from {count(totals.paid_logs)}\n")
  text.add("Held: {totals.held} m³, from {count(totals.held_logs)}\n")
  text.add("Rejected: {count(totals.rejected_logs)}\n")
  text
}

pub fn summary_csv(book: Handbook, rates: Rates, logs: [CrewEntry]) -> Text uses nothing {
  var writer = csv.Writer.for_programs(',', line_ending: :lf)
  writer.write_row([
    "crew", "paid_logs", "paid_m3", "amount", "held_logs", "held_m3", "rejected_logs",
  ])
  for crew, account in settle(book, rates, logs).accounts {
    totals = account.totals
    writer.write_row([
      printable(crew),
      "{totals.paid_logs}",
      "{totals.paid}",
      money(totals.amount),
      "{totals.held_logs}",
      "{totals.held}",
      "{totals.rejected_logs}",
    ])
  }

  writer.take_text()
}

// Numbers the loads in the order that they first appear in the whole tally.
fn load_places(logs: [CrewEntry]) -> Map<Name, Int> {
  var places = Map<Name, Int>()
  for at, log in logs { _ = places.get_or_insert(log.entry.load, at) }
  places
}

const table_columns: List<Align> = [:left, :left, :right, :right, :right, :right]

fn paid_table(account: Account, rates: Rates, places: Map<Name, Int>) -> Text {
  var rows: List<List<Text>> = [["Load", "Grade", "Logs", "Paid m³", "Price", "Amount"]]
  for lot in account.rows.keys().sorted_by(each => (places[each.load], each.grade)) {
    row = account.rows[lot]
    rows.push([
      lot.load.text(),
      rates.grades[lot.grade].name.text(),
      "{row.logs}",
      "{row.volume}",
      "{row.price}",
      money(row.amount()),
    ])
  }

  totals = account.totals
  rows.push(["Total", "", "{totals.paid_logs}", "{totals.paid}", "", money(totals.amount)])
  unicode.format_table(rows, table_columns)
}

fn unpaid_line(graded: Graded) -> Text {
  log = "log {printable(graded.log.entry.tag)} of load {printable(graded.log.entry.load)}"
  match graded.outcome {
    :held(reason, volume) => "Held: {log}, {reason.label}, {volume} m³\n"
    :rejected(reason) => "Rejected: {log}, {reason.label}\n"
    :paid(_, _) => panic("an account's unpaid logs are held or rejected")
  }
}

fn printable(name: Name) -> Text { printf.replace_control_chars(name.text()) }

fn money(amount: Cents) -> Text {
  require amount >= 0

  "{amount / 100}.{Int(amount % 100).zero_pad(2)}"
}

fn count(logs: Int) -> Text { logs.with_noun("log", "logs") }
