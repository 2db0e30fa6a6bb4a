import ./handbook { Rounding }
import ./logs { Length }
import ./samples { book }

fn lengths_and_trim(length: Length) -> (List<Int>, Int) {
  division = divide(book, Timber { length, butt: 300, top: 200 })
  (division.sections.map(section => section.length()), division.trim)
}

test "a long log is divided evenly, with the longer sections at the butt" {
  expect lengths_and_trim(319) == ([300], 19)
  expect lengths_and_trim(320) == ([160, 150], 10)
  expect lengths_and_trim(1014) == ([250, 250, 250, 250], 14)
  expect lengths_and_trim(1030) == ([260, 260, 250, 250], 10)
}

test "a log with no room for one step is all trim" {
  expect lengths_and_trim(4) == ([], 4)
  expect lengths_and_trim(19) == ([], 19)
  expect lengths_and_trim(20) == ([10], 10)
}

test "each section's diameters follow the taper" {
  expect divide(book, Timber { length: 610, butt: 361, top: 300 }).sections == [
    Section { from: 0, to: 300, butt: 360, top: 332 },
    Section { from: 300, to: 600, butt: 332, top: 300 },
  ]
}

test "a diameter is rounded once, in the handbook's way" {
  (diameter_rounding, expected) = each(
    (Rounding.down, [200, 200, 210]),
    (Rounding.half_up, [200, 210, 220]),
    (Rounding.half_even, [200, 200, 220]),
  )
  coarse = Handbook { ..book, diameter_step_mm: 10, diameter_rounding }
  timber = Timber { length: 200, butt: 200, top: 220 }

  // The true diameters are 204.6, 205 and 215. Rounding 204.6 twice could give 210.
  expect [46, 50, 150].map(position => Int(diameter_at(coarse, timber, position))) == expected
}

test "sections are as few and as equal as they can be" (rules: Handbook, timber: Timber) {
  lengths = divide(rules, timber).sections.map(section => section.length())
  longest = lengths.first() else return
  step = rules.length_step_cm
  expect lengths.all(length => length == longest or length == longest - step)
  expect lengths.reversed().is_sorted() and longest % step == 0
  expect (lengths.size - 1) * (rules.max_section_cm / step * step) < lengths.sum()
}
