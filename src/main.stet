// logvol COMMAND HANDBOOK TALLY ...
//
// Reads a handbook and a tally of logs, and prints one report. It changes no file.
import cli
import io
import system
import ./chart
import ./comparison
import ./handbook { Handbook }
import ./load_report
import ./names { Name }
import ./rates { Rates }
import ./statements
import ./tally { Entry }
import ./tally/bad_line { BadLine }
import ./tickets

// Measures logs by a handbook.
type Command =
  | measure(handbook: cli.File, tally: cli.File)  // list what each log and truckload is paid
  | explain(handbook: cli.File, tally: cli.File, load: Name, log: Name)  // show one log's sections
  | compare(handbook: cli.File, tally: cli.File)  // set each load beside the old routine's total
  | chart(handbook: cli.File, tally: cli.File, chart.Classes)  // chart the difference by log size
  | pay(handbook: cli.File, tally: cli.File, rates: cli.File, Layout)  // price each crew's logs

Command is cli.Cli

data Layout {
  csv: Bool,  // print only each crew's totals, as CSV
}

Layout is cli.Cli

type BadInput { message: Text }

fn read_handbook(file: cli.File) -> Handbook {
  source = io.read(file.path()) catch e { fail BadInput { message: e.unquoted() } }
  Handbook.parse(source) catch e { fail BadInput { message: "{file.text()}: {e}" } }
}

fn read_rates(file: cli.File) -> Rates {
  source = io.read(file.path()) catch e { fail BadInput { message: e.unquoted() } }
  Rates.parse(source) catch e { fail BadInput { message: "{file.text()}: {e.problem}" } }
}

fn read_tally(file: cli.File) -> List<Entry> { read_tally_by(file, tally.parse) }

fn read_tally_by<T: Owned>(file: cli.File, parse: fn(Str) -> T fails BadLine) -> T {
  text = io.read_text(file.path()) catch e { fail BadInput { message: e.unquoted() } }
  parse(text) catch e {
    fail BadInput { message: "{file.text()}, line {e.line}: {e.problem}" }
  }
}

fn report_for(command: Command) -> Text {
  match command {
    :measure(book_file, tally_file) =>
      tickets.load_tickets(read_handbook(book_file), read_tally(tally_file))
    :explain(book_file, tally_file, load, tag) => {
      entries = read_tally(tally_file)
      entry = entries.first_where(each => each.load == load and each.tag == tag)
        else fail BadInput { message: "{tally_file.text()} has no log {tag} in load {load}" }
      tickets.log_ticket(read_handbook(book_file), entry.timber)
    }
    :compare(book_file, tally_file) =>
      load_report.report(comparison.compare(read_handbook(book_file), read_tally(tally_file)))
    :chart(book_file, tally_file, classes) =>
      chart.draw(comparison.compare(read_handbook(book_file), read_tally(tally_file)), classes)
    :pay(book_file, tally_file, rates_file, layout) => {
      book = read_handbook(book_file)
      logs = read_tally_by(tally_file, tally.parse_with_crews)
      rates = read_rates(rates_file)
      if layout.csv {
        statements.summary_csv(book, rates, logs)
      } else {
        statements.statements(book, rates, logs)
      }
    }
  }
}

fn main() -> u8 {
  command = cli.read<Command>("logvol") catch e { return cli.report(e) }
  report = report_for(command) catch e {
    return io.report(1, "logvol: {system.unquoted_line(e.message)}")
  }

  io.with_stdout(add => add(report)) catch e {
    return io.report(3, "logvol: the output is incomplete: {e}")
  }

  0
}
