// Keeps the examples in README.md true.
import server/scenarios
import /src/main { run_pay }

with scenarios

const readme: Str = embed "../../README.md"
const sample_crews: Str = embed "../../examples/crews.csv"

test "the README's example of pay runs as shown" {
  run = run_pay(sample_crews, each("", "--csv"))
  expect run.exit_code == 0
  expect readme.replace("\n    ", "\n").contains("\n\n{run.stdout}\n")
}
