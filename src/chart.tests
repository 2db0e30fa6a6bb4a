import ./comparison { compare }
import ./handbook { Handbook }
import ./harvests { Harvest }
import ./logs { Diameter }
import ./old_routine { OldRoutine }
import ./samples { book, entry_for }

fn chart_of(timbers: [Timber], classes: Classes = Classes {}, rules: Handbook = book) -> Text {
  draw(compare(rules, timbers.map(timber => entry_for(timber))), classes)
}

fn cylinder(length: Length, diameter: Diameter) -> Timber {
  Timber { length, butt: diameter, top: diameter }
}

test "a class includes its lower bound" {
  classes = Classes {}
  expect classes.diameter_class(Timber { length: 1, butt: 200, top: 199 }) == 3
  expect classes.diameter_class(Timber { length: 1, butt: 201, top: 199 }) == 4
  expect classes.length_class(cylinder(399, 1)) == 1 and classes.length_class(cylinder(400, 1)) == 2
  expect Classes { length_cm: 50 }.length_label(19) == "9.5-10 m"
}

test "bars grow both ways from the axis" {
  expect bar(4, 4) == "          │██████████"
  expect bar(1, 4) == "          │██▌"
  expect bar(-1, 4) == "       ▐██│"
  expect bar(-4, 4) == "██████████│"
  expect bar(0, 0) == "          │"
}

test "over every pair of ends, the old rounding adds 3 mm, which favors thin logs" {
  var timbers = List<Timber>()
  for base in [100, 300, 600] {
    for butt in base..base + 20 {
      for top in base..base + 20 { timbers.push(Timber { length: 410, butt, top }) }
    }
  }

  // Three millimeters on a mean of 109.5 are about 5.6% of its area.
  expect chart_of(timbers).contains("most favored 10-15 cm (400 logs), at +5.")
}

test "the finding names ties, and doesn't invent a winner" {
  expect chart_of([cylinder(410, 206), cylinder(410, 206), cylinder(810, 300)])
    .contains("By length, the old rounding most favored 4-6 m (2 logs), at +3.90%.")
  expect chart_of([cylinder(410, 1006), cylinder(810, 1006)])
    .contains("4-6 m (1 log) and 8-10 m (1 log), at +0.80%.")
  expect chart_of([cylinder(410, 204)]).contains("By diameter, the old rounding favored no class.")
  expect chart_of([cylinder(15, 204)]).contains("By diameter, there's nothing to compare.\n")
  expect chart_of([]) == "There are no logs to chart.\n"
}

test "the bars count every log once by diameter and once by length" (
  timbers: List<Timber>,
  classes: Classes,
) {
  counts = chart_of(timbers, classes).lines().filter_map(line => line.words().get(2)?.to_int())
  expect counts.sum() == 2 * timbers.size
}

// All that a chart says of rounding: each bar with its class and its percentage, the grid and the
// findings. The paragraphs are the heading, two of bars, two grids and the findings.
fn rounding_in(chart: Str) -> List<Text> {
  [_, diameters, lengths, rounding, _, findings] = chart.split_text("\n\n") else return []
  bars = (diameters.lines()[1..] + lengths.lines()[1..]).map(line => {
    words = line.words().list()
    words.first_items(if words[3] == "n/a" { 4 } else { 5 }).join(" ")
  })

  bars + ["{rounding}", "{findings}"]
}

test "what the chart says of rounding never depends on the handbook or on shells" (
  harvest: Harvest,
  other_book: Handbook,
  classes: Classes,
) {
  timbers = harvest.map(log => log.timber())
  unburnt = timbers.map(timber => Timber {
    ..timber,
    defects: timber.defects.filter(defect => defect.shape is not :shell(_)),
  })

  expected = rounding_in(chart_of(unburnt, classes))
  expect expected.is_empty() == timbers.is_empty()
  expect rounding_in(chart_of(timbers, classes)) == expected
  expect rounding_in(chart_of(timbers, classes, other_book)) == expected
}

test "Rounding alone is a share of the unrounded pay for logs that aren't culled" (
  harvest: Harvest,
) {
  timbers = harvest.map(log => log.timber())
  kept = OldRoutine.scale(timbers).filter(legacy => not legacy.is_ever_culled)
  (rounded, exact) = (kept.sum(log => log.paid.units), kept.sum(log => log.unrounded_paid.units))
  chart = chart_of(timbers, Classes { diameter_cm: 100, length_cm: 2000 })  // These hold every log.
  shown = chart.lines().first_where(line => line.starts_with("0-100 cm"))?.words().get(3)
  if timbers.is_empty() {
    expect shown is none
  } else if exact == 0 {
    expect shown == "n/a"
    expect chart.ends_with(
      "By diameter, there's nothing to compare.\nBy length, there's nothing to compare.\n"
    )
  } else {
    percent = shown?.trim_suffix("%").to_float() else panic("the class has no percentage")
    expect (percent - 100 * F64(rounded - exact) / F64(exact)).abs() < 0.00501
  }
}
