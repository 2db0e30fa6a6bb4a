// Charts how much more the old routine pays, by the logs' diameter and length.
import cli
import unicode
import ./comparison { Compared, ComparedTotals, totals_by }
import ./figures { signed_percent }
import ./handbook { Percent }
import ./logs { Length, Timber }

pub data Classes {
  diameter_cm: Length = 5,  // the width of a class of mean diameter
  length_cm: Length = 200,  // the width of a class of length
}

pub Classes is cli.Cli {
  diameter_cm as "--diameter-class CM", length_cm as "--length-class CM"
}

// A class includes its lower bound, and goes by what was measured, before any rounding.
fn Classes.diameter_class(self, timber: Timber) -> Int {
  (timber.butt + timber.top) / (20 * @diameter_cm)
}

fn Classes.length_class(self, timber: Timber) -> Int { timber.length / @length_cm }

fn Classes.diameter_label(self, class: Int) -> Text {
  "{class * @diameter_cm}-{(class + 1) * @diameter_cm} cm"
}

fn Classes.length_label(self, class: Int) -> Text {
  "{in_meters(class * @length_cm)}-{in_meters((class + 1) * @length_cm)} m"
}

type Meters = Decimal(2)

fn in_meters(centimeters: Int) -> Text { Meters.units(centimeters).text().without_trailing_zeros() }

table Effect | title: Str {
  rounding   | "Rounding alone"
  whole      | "Whole difference"
}

fn Effect.percent(self, totals: ComparedTotals) -> Percent? {
  match self {
    :rounding => totals.rounding_percent()
    :whole => totals.difference_percent()
  }
}

data Band { class: Int, label: Text, totals: ComparedTotals }

// Returns the classes that have any logs, smallest first.
fn bands(compared: [Compared], class_of: fn(Timber) -> Int, label: fn(Int) -> Text) -> List<Band> {
  totals_by(compared, entry => class_of(entry.timber))
    .map((class, totals) => Band { class, label: label(class), totals })
    .sorted_by(band => band.class)
}

pub fn draw(compared: [Compared], classes: Classes) -> Text {
  if compared.is_empty() { return "There are no logs to chart.\n" }

  diameters = bands(
    compared,
    timber => classes.diameter_class(timber),
    class => classes.diameter_label(class),
  )
  lengths =
    bands(compared, timber => classes.length_class(timber), class => classes.length_label(class))
  cells = totals_by(
    compared,
    entry => (classes.diameter_class(entry.timber), classes.length_class(entry.timber)),
  )

  [
    "How much more the old routine paid: Rounding alone is a percentage of its own\n"
      + "unrounded pay, and Whole difference is a percentage of what the book pays\n",
    bar_chart(diameters, lengths),
    grid(:rounding, diameters, lengths, cells),
    grid(:whole, diameters, lengths, cells),
    finding("diameter", diameters) + finding("length", lengths),
  ].join("\n")
}

// Each effect has its own scale, so that a rejected log can't flatten the bars for rounding.
fn bar_chart(diameters: [Band], lengths: [Band]) -> Text {
  longest = Effect.all.map(effect => max(largest(effect, diameters), largest(effect, lengths)))
  var rows = List<List<Text>>()
  rows.push(["Diameter", "Logs", "", Effect.rounding.title, "", Effect.whole.title])
  for band in diameters { rows.push(bar_row(band, longest)) }
  rows.push([])
  rows.push(["Length"])
  for band in lengths { rows.push(bar_row(band, longest)) }
  unicode.format_table(rows, [:left, :right, :right, :left, :right, :left])
}

fn largest(effect: Effect, series: [Band]) -> Percent {
  series.filter_map(band => effect.percent(band.totals)).map(percent => percent.abs()).max() else 0
}

fn bar_row(band: Band, longest: [Percent]) -> List<Text> {
  var row: List<Text> = [band.label, "{band.totals.logs}"]
  for effect in Effect.all {
    percent = effect.percent(band.totals)
    row.push(signed_percent(percent))
    row.push(if percent is some(known) { bar(known, longest[Int(effect)]) } else { "" })
  }

  row
}

const bar_width = 10

// Draws to the left of the axis for a loss and to the right for a gain, in half characters.
fn bar(percent: Percent, longest: Percent) -> Text {
  require percent.abs() <= longest

  // There's no quotient when every bar is zero.
  halves = percent.abs().units.mul_div(2 * bar_width, longest.units, :half_up) else 0
  blocks = "█".repeat(halves / 2)
  left = if percent < 0 { "▐".repeat(halves % 2) + blocks } else { "" }
  right = if percent > 0 { blocks + "▌".repeat(halves % 2) } else { "" }
  "{" ".repeat(bar_width - left.char_count())}{left}│{right}"
}

fn grid(
  effect: Effect,
  diameters: [Band],
  lengths: [Band],
  cells: Map<(Int, Int), ComparedTotals>,
) -> Text {
  var heading: List<Text> = [effect.title]
  for length in lengths { heading.push(length.label) }

  var rows: List<List<Text>> = [heading]
  for diameter in diameters {
    var row: List<Text> = [diameter.label]
    for length in lengths {
      cell = cells.get((diameter.class, length.class))
      row.push(if cell is some(totals) { signed_percent(effect.percent(totals)) } else { "·" })
    }

    rows.push(row)
  }

  unicode.format_table(rows, figures.columns(lengths.size + 1))
}

// Names every class that ties for the largest gain from rounding, with its number of logs, since
// a class of a few logs can lead by chance.
fn finding(dimension: Str, series: [Band]) -> Text {
  best = series.filter_map(band => Effect.rounding.percent(band.totals)).max()
    else return "By {dimension}, there's nothing to compare.\n"
  if best <= 0 {
    return "By {dimension}, the old rounding favored no class.\n"
  }

  leaders = series
    .filter(band => Effect.rounding.percent(band.totals) == best)
    .map(band => "{band.label} ({band.totals.logs.with_noun("log", "logs")})")
  "By {dimension}, the old rounding most favored {leaders.join(" and ")}, at {signed_percent(best)}.\n"
}
