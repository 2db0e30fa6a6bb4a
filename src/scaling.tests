import math { pi }
import ./handbook { Threshold }
import ./logs { Angle, Centimeters, Defect, Diameter, Length, Shape }
import ./samples { book, cylinder_with }
import ./sections { Section }

fn scale_with(take defects: List<Defect>) -> Scale { scale(book, cylinder_with(defects)) }

const half = Defect { from: 0, to: 400, shape: :wedge(0, 180) }

test "a tapered log is the sum of its sections" {
  // By Smalian's formula, 3 m from 36 to 33 cm are 0.28098, and 3 m from 33 to 30 cm are 0.23432.
  expect scale(book, Timber { length: 610, butt: 360, top: 299 })
    == Scale { gross: 0.5153, sound: 0.5153, sound_percent: 100, verdict: :accepted, paid: 0.5153 }
}

test "a log exactly at the threshold is paid for" {
  expect scale_with([half, half])
    == Scale { gross: 0.2827, sound: 0.1414, sound_percent: 50, verdict: :accepted, paid: 0.1414 }
}

test "a log just below the threshold is rejected, and doesn't look as if it's at it" {
  expect scale_with([half, Defect { from: 0, to: 1, shape: :core(1) }]) == Scale {
    gross: 0.2827,
    sound: 0.1414,
    sound_percent: 49.99,
    verdict: :too_defective,
    paid: 0,
  }
}

test "a defect in the trim costs nothing" {
  expect scale_with([Defect { from: 400, to: 410, shape: :wedge(0, 360) }]) == scale_with([])
}

test "a log with no wood to scale isn't called defective" {
  expect scale(book, Timber { length: 19, butt: 300, top: 300 }).verdict == :too_short
  expect scale(book, Timber { length: 410, butt: 1, top: 1, defects: [half] })
    == Scale { gross: 0, sound: 0, sound_percent: none, verdict: :accepted, paid: 0 }
}

test "the largest log fits, even when its diameters are rounded up" {
  coarse = Handbook { ..book, trim_cm: 0, diameter_step_mm: 13_333 }
  expect scale(coarse, Timber { length: 20_000, butt: 20_000, top: 20_000 }).paid == 111_695.4871
}

test "the largest log's defects fit, in one section or in two of different lengths" {
  (trim_cm, max_section_cm) = each((0, 20_000), (1, 10_000))
  coarse = Handbook { ..book, trim_cm, length_step_cm: 1, max_section_cm, diameter_step_mm: 13_333 }
  split = Defect { from: 0, to: 20_000, shape: :wedge(0, 180) }
  scaled = scale(coarse, Timber { length: 20_000, butt: 20_000, top: 20_000, defects: [split] })
  expect scaled.sound_percent == Percent(50) and scaled.verdict == :accepted
}

test "the largest log's core and shell fit, where they meet" {
  coarse = Handbook { ..book, trim_cm: 0, max_section_cm: 20_000, diameter_step_mm: 13_333 }
  defects = [Shape.core(20_000), Shape.shell(1)].map(shape => Defect { from: 0, to: 20_000, shape })
  scaled = scale(coarse, Timber { length: 20_000, butt: 20_000, top: 20_000, defects })
  expect scaled.sound == 0 and scaled.verdict == :too_defective
}

fn circle(diameter_mm: Int) -> F64 { pi * (F64(diameter_mm) / 2000.0).powi(2) }

// A plain model in floats and meters, which looks at each degree of each centimeter.
fn sound_area(timber: Timber, section: Section, position: Int) -> F64 {
  along = (F64(position - section.from) + 0.5) / F64(section.length())
  whole = circle(section.butt) + (circle(section.top) - circle(section.butt)) * along
  var area = 0.0
  for degree in 0..360 {
    var rotten = 0.0, unburnt = whole
    for defect in timber.defects {
      if not (defect.from <= position < defect.to) { continue }
      match defect.shape {
        :core(diameter) => rotten = max(rotten, min(circle(diameter), whole))
        :wedge(start, width) => if (degree - start).floor_mod(360) < width { rotten = whole }
        :shell(diameter) => unburnt = min(unburnt, circle(diameter))
      }
    }

    area += max(unburnt - rotten, 0.0) / 360.0
  }

  area
}

// This keeps a short log's defects crowded, so that they often overlap.
type Near = Int where 0 <= it <= 20

// A centimeter of a log this wide shows in the last place of its volume.
type WideDiameter = Int where 500 <= it <= 3000

test "sound volume matches a plain model" (
  butt: WideDiameter,
  top: WideDiameter,
  flaws: List<(Near, Near, Shape)>,
) {
  defects = flaws.map(((from, extra, shape)) => Defect { from, to: from + extra + 1, shape })
  timber = Timber { length: 41, butt, top, defects }
  rules = Handbook { ..book, max_section_cm: 10 }
  var expected = 0.0
  for section in divide(rules, timber).sections {
    for position in section.from..section.to {
      expected += 0.01 * sound_area(timber, section, position)
    }
  }

  // Half of the last place is lost in rounding.
  expect (F64(scale(rules, timber).sound) - expected).abs() < 0.000_050_01
}

// A log for the exact model below, which can only work out one core, one wedge and perhaps a shell.
// Unlike a Felled in harvests.tests, it can be of any size, and its defects can end at any
// centimeter. Their figures wrap around, so that they fit it.
data ModelLog {
  length: Length,
  butt: Diameter,
  top: Diameter,
  core_ends: (Centimeters, Centimeters),
  core_mm: Diameter,
  wedge_ends: (Centimeters, Centimeters),
  wedge_degrees: Angle,
  shell_ends: (Centimeters, Centimeters)?,
  shell_mm: Diameter,
}

fn ModelLog.core_diameter(self) -> Diameter { @core_mm % max(@butt, @top) + 1 }

fn ModelLog.defect(self, ends: (Centimeters, Centimeters), shape: Shape) -> Defect {
  (first, second) = (ends.0 % @length, ends.1 % @length)
  Defect { from: min(first, second), to: max(first, second) + 1, shape }
}

fn ModelLog.core(self) -> Defect { @defect(@core_ends, :core(@core_diameter())) }

fn ModelLog.wedge(self) -> Defect { @defect(@wedge_ends, :wedge(0, @wedge_degrees)) }

fn ModelLog.shell_diameter(self) -> Diameter { @shell_mm % max(@butt, @top) + 1 }

fn ModelLog.shell(self) -> Defect? { @defect(try @shell_ends, :shell(@shell_diameter())) }

fn ModelLog.timber(self) -> Timber {
  var defects: List<Defect> = [@core(), @wedge()]
  if @shell() is some(shell) { defects.push(shell) }
  Timber { length: @length, butt: @butt, top: @top, defects }
}

// An exact model, which adds up each centimeter's sound and whole areas as fractions.
fn ModelLog.exact_share(self, rules: Handbook) -> Percent? {
  core = @core()
  wedge = @wedge()
  var by_denominator = Map<Int, (i128, i128)>()
  for section in divide(rules, @timber()).sections {
    halves = 2 * section.length()
    growth = section.top.pow(2) - section.butt.pow(2)
    edit sums = by_denominator.get_or_insert(halves, (0, 0))
    for position in section.from..section.to {
      area = section.butt.pow(2) * halves + growth * (2 * (position - section.from) + 1)
      rotten = if core.from <= position < core.to { @core_diameter().pow(2) * halves } else { 0 }
      split = if wedge.from <= position < wedge.to { @wedge_degrees } else { 0 }
      is_burnt = @shell() is some(shell) and shell.from <= position < shell.to
      burnt = if is_burnt { max(area - @shell_diameter().pow(2) * halves, 0) } else { 0 }
      sums.0 += (360 - split) * max(area - rotten - burnt, 0)
      sums.1 += 360 * area
    }
  }

  var sound: i128 = 0, whole: i128 = 0, denominator = 1
  for halves, sums in by_denominator {
    sound = sound * halves + sums.0 * denominator
    whole = whole * halves + sums.1 * denominator
    denominator *= halves
  }

  if whole == 0 { none } else { Percent.units(Int(sound * 10_000 / whole)) }
}

test "the exact sound share decides, for any log and handbook" (other: Handbook, log: ModelLog) {
  for rules in [book, other, Handbook { ..book, max_section_cm: max(other.max_section_cm, 10) }] {
    share = log.exact_share(rules)
    expect scale(rules, log.timber()).sound_percent == share

    met = share else continue
    expect scale(Handbook { ..rules, min_sound_percent: met }, log.timber()).verdict == :accepted
    missed = Threshold.of(met + 0.01) else continue
    expect scale(Handbook { ..rules, min_sound_percent: missed }, log.timber()).verdict
      == :too_defective
  }
}

test "adding a shell leaves the gross volume, and never raises the pay" (
  other: Handbook,
  log: ModelLog,
) {
  for rules in [book, other] {
    before = scale(rules, ModelLog { ..log, shell_ends: none }.timber())
    after = scale(rules, log.timber())
    expect after.gross == before.gross and after.paid <= before.paid
  }
}

test "a log is paid if only its thin half is split, and rejected if its thick half is" (
  thin: WideDiameter,
  taper: WideDiameter,
) {
  for (butt, top) in [(thin + taper, thin), (thin, thin + taper)] {
    for from in [0, 150] {
      split = Defect { from, to: from + 150, shape: :wedge(0, 360) }
      is_thin_half = (from == 0) == (butt < top)
      expect scale(book, Timber { length: 310, butt, top, defects: [split] }).verdict
        == if is_thin_half { Verdict.accepted } else { Verdict.too_defective }
    }
  }
}
