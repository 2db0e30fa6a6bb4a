import ./comparison { compare }
import ./logs { Diameter }
import ./samples { book, named }
import ./tally { Entry }

fn entries_for(timbers: [Timber]) -> List<Entry> {
  timbers.map(timber => Entry { load: named("A"), tag: named("1"), timber })
}

fn chart_of(timbers: [Timber], classes: Classes = Classes {}) -> Text {
  draw(compare(book, entries_for(timbers)), classes)
}

fn cylinder(length: Length, diameter: Diameter) -> Timber {
  Timber { length, butt: diameter, top: diameter }
}

test "a class includes its lower bound" {
  classes = Classes {}
  expect classes.diameter_class(Timber { length: 1, butt: 200, top: 199 }) == 3
  expect classes.diameter_class(Timber { length: 1, butt: 201, top: 199 }) == 4
  expect classes.length_class(cylinder(399, 1)) == 1 and classes.length_class(cylinder(400, 1)) == 2
  expect Classes { length_cm: 50 }.length_label(19) == "9.5-10 m"
}

test "bars grow both ways from the axis" {
  expect bar(4, 4) == "          │██████████"
  expect bar(1, 4) == "          │██▌"
  expect bar(-1, 4) == "       ▐██│"
  expect bar(-4, 4) == "██████████│"
  expect bar(0, 0) == "          │"
}

test "over every pair of ends, the old rounding adds 3 mm, which favors thin logs" {
  var timbers = List<Timber>()
  for base in [100, 300, 600] {
    for butt in base..base + 20 {
      for top in base..base + 20 { timbers.push(Timber { length: 410, butt, top }) }
    }
  }

  // Three millimeters on a mean of 109.5 are about 5.6% of its area.
  expect chart_of(timbers).contains("most favored 10-15 cm (400 logs), at +5.")
}

test "the finding names ties, and doesn't invent a winner" {
  expect chart_of([cylinder(410, 206), cylinder(410, 206), cylinder(810, 300)])
    .contains("By length, the old rounding most favored 4-6 m (2 logs), at +3.90%.")
  expect chart_of([cylinder(410, 1006), cylinder(810, 1006)])
    .contains("4-6 m (1 log) and 8-10 m (1 log), at +0.80%.")
  expect chart_of([cylinder(410, 204)]).contains("By diameter, the old rounding favored no class.")
  expect chart_of([cylinder(15, 204)]).contains("the book pays for no wood")
  expect chart_of([]) == "There are no logs to chart.\n"
}

test "the bars count every log once by diameter and once by length" (
  timbers: List<Timber>,
  classes: Classes,
) {
  counts = chart_of(timbers, classes).lines().filter_map(line => line.words().get(2)?.to_int())
  expect counts.sum() == 2 * timbers.size
}
