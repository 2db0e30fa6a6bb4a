// Scales one log by the book: its volumes, and whether it's paid for.
import ./deductions { all_cells, gross_wood, more_defects_spoil_more, spoiled_cells, spoiled_parts }
import ./handbook { Handbook, Percent }
import ./logs { Timber, Volume }
import ./sections { Section, divide }

pub table Verdict | label: Str {
  accepted        | "accepted"
  too_short       | "too short"
  too_defective   | "too defective"
}

pub data Scale {
  gross: Volume,
  sound: Volume,
  sound_percent: Percent?,  // none if there's no wood to take a share of
  verdict: Verdict,
  paid: Volume,
}

// A unit of wood (see deductions.stet) is pi / (4 * 2 * 360) square millimeters by a centimeter,
// and a unit of Volume is 10,000 of those.
const pi_numerator = 314_159_265_359
const pi_denominator = 100_000_000_000
const wood_divisor = 4 * 2 * 360 * 10_000 * pi_denominator

pub fn to_volume(parts: i128, parts_per_unit: Int) -> Volume {
  require parts >= 0 and parts_per_unit >= 1
  claim is_nearest_volume(result, parts, parts_per_unit)

  units = parts.mul_div(pi_numerator, i128(wood_divisor) * parts_per_unit, :half_up) else never
  Volume.units(Int(units))
}

spec fn is_nearest_volume(volume: Volume, parts: Int, parts_per_unit: Int) -> Bool {
  divisor = wood_divisor * parts_per_unit
  -divisor < 2 * (volume.units * divisor - parts * pi_numerator) <= divisor
}

// Rounding down to the places that a threshold has means that the percentage is below a threshold
// just when the exact share is. So the figure that a crew reads is the one that decides.
pub fn percent_sound(sound: i128, gross: i128) -> Percent? {
  require 0 <= sound <= gross
  claim (result is none) == (gross == 0)
  claim if result is some(percent) {
    percent.units * gross <= sound * 10_000 < (percent.units + 1) * gross
  }

  if gross == 0 { return none }
  Percent.units(Int(i128(10_000).mul_div(sound, gross, :floor) else never))
}

// Each section counts wood in parts of its own size, and these are fine enough to add them exactly.
// The result fits easily, since a log's sections have at most two different lengths.
fn common_parts_per_unit(sections: [Section]) -> Int {
  claim result >= 1
  claim every section in sections { result % (section.to - section.from) == 0 }

  var common = 1
  for section in sections {
    if common % section.length() != 0 { common *= section.length() }
  }

  common
}

spec fn lost_parts(timber: Timber, section: Section, parts_per_unit: Int) -> Int {
  spoiled_cells(timber.defects, section) * (parts_per_unit / (section.to - section.from))
}

proof fn loss_fits(lost: Int, wood: Int, length: Int, parts_per_unit: Int) {
  require length >= 1 and parts_per_unit >= 1 and parts_per_unit % length == 0
  require 0 <= lost <= wood * length
  claim 0 <= lost * (parts_per_unit / length) <= wood * parts_per_unit
}

pub fn scale(book: Handbook, timber: Timber) -> Scale {
  spec divided = divide(book, timber).sections
  spec unit = common_parts_per_unit(divided)
  spec whole = divided.sum(section => all_cells(section))
  spec whole_parts = whole * unit
  spec usable = whole_parts - divided.sum(section => lost_parts(timber, section, unit))

  // **The threshold.** A log is too defective just when its exact sound share is below it.
  claim (result.verdict is :too_defective)
    == (usable * 10_000 < book.min_sound_percent.units * whole_parts)
  claim (result.verdict is :too_short) == (timber.length < book.trim_cm + book.length_step_cm)

  // The percentage reaches a grade's minimum just when the exact share does.
  claim if result.sound_percent is some(percent) {
    percent.units * whole_parts <= usable * 10_000 < (percent.units + 1) * whole_parts
  } else {
    whole_parts == 0
  }

  claim is_nearest_volume(result.gross, whole, 1) and is_nearest_volume(result.sound, usable, unit)
  claim result.paid == if result.verdict is :accepted { result.sound } else { 0 }

  // A crew never owes for a log, nor is paid for more than it holds, and a clean log is never
  // called defective.
  claim 0 <= result.paid <= result.gross
  claim if timber.defects.is_empty() {
    result.verdict is not :too_defective and result.paid == result.gross
  }

  sections = divide(book, timber).sections
  parts_per_unit = common_parts_per_unit(sections)
  var gross = 0, spoiled: i128 = 0
  for at, section in sections {
    // The totals so far are those of the sections so far.
    invariant gross == sections[..at].sum(done => all_cells(done))
    invariant spoiled == sections[..at].sum(done => lost_parts(timber, done, parts_per_unit))
    invariant 0 <= spoiled <= gross * parts_per_unit
      and (spoiled == 0 or not timber.defects.is_empty())

    wood = gross_wood(section)
    lost = spoiled_parts(timber.defects, section)
    proof loss_fits(lost, wood, section.length(), parts_per_unit)
    gross += wood
    spoiled += lost * (parts_per_unit / section.length())
  }

  gross_parts = i128(gross) * parts_per_unit
  prove parts_per_unit == unit and gross == whole
  prove gross_parts == whole_parts
  prove gross_parts - spoiled == usable
  sound = to_volume(gross_parts - spoiled, parts_per_unit)
  sound_percent = percent_sound(gross_parts - spoiled, gross_parts)
  verdict: Verdict = if sections.is_empty() {
    :too_short
  } else if sound_percent is some(percent) and percent < book.min_sound_percent {
    :too_defective
  } else {
    :accepted
  }

  paid = if verdict is :accepted { sound } else { Volume(0) }
  Scale { gross: to_volume(gross, 1), sound, sound_percent, verdict, paid }
}

// **A defect never helps.** Adding shells or other defects to a log, anywhere in its list, leaves
// its gross volume as it was, and never raises what it's paid.
pub proof fn more_defects_never_pay_more(book: Handbook, timber: Timber, worse: Timber) {
  require worse.length == timber.length, worse.butt == timber.butt, worse.top == timber.top
  require every defect in timber.defects { worse.defects.has(defect) }
  claim scale(book, worse).gross == scale(book, timber).gross
  claim scale(book, worse).paid <= scale(book, timber).paid

  spec sections = divide(book, timber).sections
  spec unit = common_parts_per_unit(sections)
  prove identical(divide(book, worse).sections, sections)
  prove every section in sections {
    lost_parts(timber, section, unit) <= lost_parts(worse, section, unit)
  } by {
    more_defects_spoil_more(timber.defects, worse.defects, section)
  }

  sum_le(
    sections,
    section => lost_parts(timber, section, unit),
    section => lost_parts(worse, section, unit),
  )

  spec whole_parts = sections.sum(section => all_cells(section)) * unit
  rounding_keeps_order(
    scale(book, worse).sound,
    whole_parts - sections.sum(section => lost_parts(worse, section, unit)),
    scale(book, timber).sound,
    whole_parts - sections.sum(section => lost_parts(timber, section, unit)),
    unit,
  )
}

proof fn rounding_keeps_order(
  low: Volume,
  fewer: Int,
  high: Volume,
  more: Int,
  parts_per_unit: Int,
) {
  require fewer <= more and parts_per_unit >= 1
  require is_nearest_volume(low, fewer, parts_per_unit),
    is_nearest_volume(high, more, parts_per_unit)
  claim low <= high
}
