// Scales one log by the book: its volumes, and whether it's paid for.
import ./deductions { all_cells, gross_wood, spoiled_cells, spoiled_wood }
import ./handbook { Handbook, Percent }
import ./logs { Timber, Volume }
import ./sections { divide }

pub table Verdict | label: Str {
  accepted        | "accepted"
  too_short       | "too short"
  too_defective   | "too defective"
}

pub data Scale {
  gross: Volume,
  sound: Volume,
  sound_percent: Percent?,  // none if there's no wood to take a share of
  verdict: Verdict,
  paid: Volume,
}

// A unit of wood (see deductions.stet) is pi / (4 * 2 * 360) square millimeters by a centimeter,
// and a unit of Volume is 10,000 of those.
const pi_numerator = 314_159_265_359
const pi_denominator = 100_000_000_000
const wood_divisor = 4 * 2 * 360 * 10_000 * pi_denominator

pub fn to_volume(wood: Int) -> Volume {
  require wood >= 0
  claim is_nearest_volume(result, wood)

  Volume.units(wood.mul_div(pi_numerator, wood_divisor, :half_up) else never)
}

spec fn is_nearest_volume(volume: Volume, wood: Int) -> Bool {
  -wood_divisor < 2 * (volume.units * wood_divisor - wood * pi_numerator) <= wood_divisor
}

// Rounding down to the places that a threshold has means that the percentage is below a threshold
// just when the exact share is. So the figure that a crew reads is the one that decides.
pub fn percent_sound(sound: Int, gross: Int) -> Percent? {
  require 0 <= sound <= gross
  claim (result is none) == (gross == 0)
  claim if result is some(percent) {
    percent.units * gross <= sound * 10_000 < (percent.units + 1) * gross
  }

  if gross == 0 { return none }
  Percent.units(10_000.mul_div(sound, gross, :floor) else never)
}

pub fn scale(book: Handbook, timber: Timber) -> Scale {
  spec parts = divide(book, timber).sections
  spec whole = parts.sum(section => all_cells(section))
  spec usable = whole - parts.sum(section => spoiled_cells(timber.defects, section))

  // **The threshold.** A log is too defective just when its exact sound share is below it.
  claim (result.verdict is :too_defective)
    == (usable * 10_000 < book.min_sound_percent.units * whole)
  claim (result.verdict is :too_short) == (timber.length < book.trim_cm + book.length_step_cm)

  claim is_nearest_volume(result.gross, whole) and is_nearest_volume(result.sound, usable)
  claim result.paid == if result.verdict is :accepted { result.sound } else { 0 }

  // A crew never owes for a log, nor is paid for more than it holds, and a clean log is never
  // called defective.
  claim 0 <= result.paid <= result.gross
  claim if timber.defects.is_empty() {
    result.verdict is not :too_defective and result.paid == result.gross
  }

  sections = divide(book, timber).sections
  var gross = 0, spoiled = 0
  for at, section in sections {
    invariant gross == sections[..at].sum(done => all_cells(done))
    invariant spoiled == sections[..at].sum(done => spoiled_cells(timber.defects, done))
    invariant 0 <= spoiled <= gross and (spoiled == 0 or not timber.defects.is_empty())

    gross += gross_wood(section)
    spoiled += spoiled_wood(timber.defects, section)
  }

  sound = to_volume(gross - spoiled)
  sound_percent = percent_sound(gross - spoiled, gross)
  verdict: Verdict = if sections.is_empty() {
    :too_short
  } else if sound_percent is some(percent) and percent < book.min_sound_percent {
    :too_defective
  } else {
    :accepted
  }

  paid = if verdict is :accepted { sound } else { Volume(0) }
  Scale { gross: to_volume(gross), sound, sound_percent, verdict, paid }
}
