// Keeps the examples in README.md true.
import server/scenarios
import /src/main { run_chart, run_measure, run_pay }

with scenarios

const readme: Str = embed "../../README.md"
const small_tally: Str = embed "../../examples/small.csv"
const sample_crews: Str = embed "../../examples/crews.csv"
const sample_tally: Str = embed "../../examples/tally.csv"

// The text has to be whole paragraphs of an indented block.
fn readme_shows(text: Str) -> Bool { readme.replace("\n    ", "\n").contains("\n\n{text}\n") }

test "the README's example of measure runs as shown" {
  run = run_measure(small_tally)
  expect run.exit_code == 0
  expect readme_shows(small_tally) and readme_shows(run.stdout)
}

test "the README's example of pay runs as shown" {
  run = run_pay(sample_crews, each("", "--csv"))
  expect run.exit_code == 0
  expect readme_shows(run.stdout)
}

test "the README's bars are those of the sample's chart" {
  chart = run_chart(sample_tally).stdout
  expect readme_shows("{chart.split_text("\n\n")[1]}\n")
}
