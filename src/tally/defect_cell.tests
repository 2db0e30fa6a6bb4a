import /src/tally { parse }
import ./helpers { header, problem_in }

const like_core_or_wedge = "should look like `core 0-150cm 80mm` or `wedge 0-150cm 350-20deg`"
const like_shell = "should look like `shell 0-150cm 240mm`"
const backward = "has to begin before it ends"
const too_long = "runs past the end of the log"
const bad_diameter = "has to be at least 1 mm wide, and no wider than the log"
const bad_wedge = "needs two different bearings from 0 to 360, or 0-360 for a full circle"

fn defects_in(cell: Str) -> List<Defect> {
  parse("{header}A,1,410,300,260,{cell}")[0].timber.defects
}

test "defects are read with their places" {
  expect defects_in("core 0-410cm 300mm;  wedge 20-90cm 350-20deg;") == [
    Defect { from: 0, to: 410, shape: :core(300) },
    Defect { from: 20, to: 90, shape: :wedge(350, 30) },
  ]
  expect defects_in("wedge 0-1cm 0-360deg")[0].shape == :wedge(0, 360)
  expect defects_in("wedge 0-1cm 360-10deg")[0].shape == :wedge(0, 10)
  expect defects_in("wedge 0-1cm 350-0deg")[0].shape == :wedge(350, 10)
}

test "a core may be as wide as the wider end, whichever that is" {
  row = "{header}A,1,410,{each("300,260", "260,300", "300,300")}"
  expect parse("{row},core 0-10cm 300mm")[0].timber.defects[0].shape == :core(300)
  expect problem_in("{row},core 0-10cm 301mm").ends_with(bad_diameter)
}

test "a shell is read as a core is, with the same limits" {
  expect defects_in("shell 20-410cm 240mm") == [Defect { from: 20, to: 410, shape: :shell(240) }]

  row = "{header}A,1,410,{each("300,260", "260,300")}"
  place = each("0-410cm", "0-411cm", "10-10cm", "-5-10cm", "0-10")
  size = each("0mm", "1mm", "300mm", "301mm", "24cm", "0-90deg", "")
  for_core = problem_in("{row},core {place} {size}").replace(like_core_or_wedge, like_shell)
  expect problem_in("{row},shell {place} {size}") == for_core.replace("`core", "`shell")
}

test "every defect of a log is kept, and checked, however many there are" {
  defects = List.filled_by(400, at => Defect { from: at, to: at + 1, shape: :core(80) })
  cell = defects.map(defect => "core {defect.from}-{defect.to}cm 80mm").join(each(";", "; ;"))
  expect defects_in(cell) == defects
  expect defects_in("{cell};knot") fails BadLine { line: 2, .. }
}

test "a defect that can't be on the log is refused" {
  (cell, problem) = each(
    ("knot 0-10cm 5mm", like_core_or_wedge),
    ("core 0-10 5", like_core_or_wedge),
    ("core 0-10cm 5cm", like_core_or_wedge),
    ("core -5-10cm 5mm", like_core_or_wedge),
    ("core 0-10cm 5mm core 0-10cm 5mm", like_core_or_wedge),
    ("core 10-10cm 5mm", backward),
    ("core 0-411cm 5mm", too_long),
    ("core 0-18446744073709551615cm 5mm", too_long),
    ("core 0-10cm 0mm", bad_diameter),
    ("core 0-10cm 301mm", bad_diameter),
    ("Shell 0-10cm 5mm", like_shell),
    ("wedge 0-10cm 20-20deg", bad_wedge),
    ("wedge 0-10cm 360-0deg", bad_wedge),
    ("wedge 0-10cm 20-361deg", bad_wedge),
  )
  expect problem_in("{header}A,1,410,300,260,{cell}") == "2: the defect `{cell}` {problem}"
}
