// Decides whether one log is paid, held or rejected.
import ./handbook { Handbook, Percent }
import ./logs { Timber, Volume }
import ./rates { Grade, Rates }
import ./scaling { Scale, Verdict, scale }
import ./sections { divide }

pub table Hold | label: Str {
  length       | "length"
  taper        | "taper"
  no_grade     | "no grade"
}

// A grade is given by its position in the rates.
pub type Outcome =
  | paid(grade: Size, volume: Volume)
  | held(reason: Hold, volume: Volume)
  | rejected(reason: Verdict)

// What a grade's minimums apply to.
data Quality { diameter_mm: Int, length_cm: Int, sound_percent: Percent }

pub fn judge(book: Handbook, rates: Rates, timber: Timber) -> Outcome {
  // **The first rule that applies decides,** and a paid or held log has the volume that's measured.
  spec measured = scale(book, timber)
  claim (result is :rejected(_)) == (measured.verdict is not :accepted)
  claim match result {
    :rejected(reason) => reason == measured.verdict
    :held(:length, volume) => volume == measured.paid and timber.length > rates.max_length_cm
    :held(:taper, volume) => volume == measured.paid
      and timber.length <= rates.max_length_cm
      and not is_within_taper(rates, timber)
    :held(:no_grade, volume) => volume == measured.paid
      and timber.length <= rates.max_length_cm
      and is_within_taper(rates, timber)
      and every grade in rates.grades { not qualifies(book, timber, measured, grade) }
    :paid(at, volume) => volume == measured.paid
      and is_within_taper(rates, timber)
      and at < rates.grades.size
      and qualifies(book, timber, measured, rates.grades[at])
      and every earlier in rates.grades[..at] { not qualifies(book, timber, measured, earlier) }
  }

  // **A log that's longer than the rates allow earns nothing.**
  claim if timber.length > rates.max_length_cm { result is not :paid(_, _) }

  scaled = scale(book, timber)
  if scaled.verdict is not :accepted { return :rejected(scaled.verdict) }
  if timber.length > rates.max_length_cm { return :held(:length, scaled.paid) }
  if tapers_too_fast(timber, rates) { return :held(:taper, scaled.paid) }

  // The percentage is rounded down to a minimum's places, so it compares as the exact share does.
  quality = Quality {
    diameter_mm: min(timber.butt, timber.top),
    length_cm: timber.length - divide(book, timber).trim,
    sound_percent: scaled.sound_percent else Percent(100),
  }

  grade =
    rates.grades.find_where(each => quality.meets(each)) else return :held(:no_grade, scaled.paid)
  :paid(grade, scaled.paid)
}

spec fn is_within_taper(rates: Rates, timber: Timber) -> Bool {
  allowed = rates.max_taper_mm_per_m * timber.length
  -allowed <= 100 * (timber.butt - timber.top) <= allowed
}

spec fn qualifies(book: Handbook, timber: Timber, measured: Scale, grade: Grade) -> Bool {
  timber.butt >= grade.min_diameter_mm
    and timber.top >= grade.min_diameter_mm
    and divide(book, timber).sections.sum(section => section.to - section.from)
      >= grade.min_length_cm
    and if measured.sound_percent is some(share) { share >= grade.min_sound_percent } else { true }
}

fn tapers_too_fast(timber: Timber, rates: Rates) -> Bool {
  (timber.butt - timber.top).abs() * 100 > i128(rates.max_taper_mm_per_m) * timber.length
}

fn Quality.meets(self, grade: Grade) -> Bool {
  @diameter_mm >= grade.min_diameter_mm
    and @length_cm >= grade.min_length_cm
    and @sound_percent >= grade.min_sound_percent
}
