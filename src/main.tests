// Runs the real main on a simulated machine. The tests in commands/ use these helpers.
import server/scenarios { CommandResult, run_command, start_command }
import ./samples { handbook_json, rates_json, tally_csv }

with scenarios

// What's in tally.csv, book.json and rates.json.
pub data Files { tally: Str = tally_csv, book: Str = handbook_json, rates: Str = rates_json }

fn with_files(files: Files, scene: fn()) {
  disk = [("tally.csv", files.tally), ("book.json", files.book), ("rates.json", files.rates)]
  scenarios.run(main, autostart: false, files: disk.map(file => (file.0, file.1.bytes)), scene)
}

pub fn run_logvol(arguments: Str, files: Files = Files {}) -> CommandResult {
  var ended = CommandResult {}
  with_files(files, () => { ended = run_command(arguments) })
  ended
}

pub fn run_measure(tally: Str, book: Str = handbook_json) -> CommandResult {
  run_logvol("measure book.json tally.csv", Files { tally, book })
}

pub fn run_explain(tally: Str, load_and_log: Str, book: Str = handbook_json) -> CommandResult {
  run_logvol("explain book.json tally.csv {load_and_log}", Files { tally, book })
}

pub fn run_compare(tally: Str) -> CommandResult {
  run_logvol("compare book.json tally.csv", Files { tally })
}

pub fn run_chart(tally: Str, options: Str = "") -> CommandResult {
  run_logvol("chart book.json tally.csv {options}", Files { tally })
}

pub fn run_pay(tally: Str, options: Str = "", rates: Str = rates_json) -> CommandResult {
  run_logvol("pay book.json tally.csv rates.json {options}", Files { tally, rates })
}

pub fn tally_of(rows: Str) -> Text { "load,log,length_cm,butt_mm,top_mm,defects\n{rows}\n" }

pub fn crew_tally_of(rows: Str) -> Text { "crew,{tally_of(rows)}" }

pub fn report(stdout: Str) -> CommandResult { CommandResult { stdout } }

test "a reader that goes away ends the tool with 141" {
  with_files(Files {}, () => {
    process = start_command("measure book.json tally.csv")
    process.close_output()
    expect process.wait_for_exit(1m) == 141
  })
}
