import ./logs { Defect, Diameter, Length }
import ./samples { book, named, sample_rates }

const saw = 0
const pulp = 1

fn outcome_of(
  length: Length,
  butt: Diameter,
  top: Diameter,
  take defects: List<Defect> = [],
) -> Outcome {
  judge(book, sample_rates(), Timber { length, butt, top, defects })
}

fn only(take grade: Grade) -> Rates { Rates { max_taper_mm_per_m: 40, grades: [grade] } }

const quarter = Defect { from: 0, to: 410, shape: :wedge(0, 90) }

test "a log that equals all three minimums gets the grade, and one that misses any doesn't" {
  speck = Defect { from: 0, to: 1, shape: :core(1) }
  expect outcome_of(410, 290, 250, [quarter]) == :paid(saw, 0.1722)
  expect outcome_of(409, 290, 250) == :paid(pulp, 0.2251)
  expect outcome_of(410, 249, 290) == :paid(pulp, 0.2263)
  expect outcome_of(410, 290, 250, [quarter, speck]) == :paid(pulp, 0.1722)
  expect outcome_of(500, 120, 79) == :held(:no_grade, 0.0394)
}

test "a log is held just past the taper limit, whichever end is wider" {
  expect outcome_of(500, 450, 250) == :paid(saw, 0.4953)
  expect outcome_of(500, 250, 451) == :held(:taper, 0.4846)

  // 4.12 m allows 164.8 mm, and 4.13 m allows 165.2 mm.
  expect outcome_of(412, 465, 300) is :held(:taper, _)
  expect outcome_of(413, 465, 300) is :paid(_, _)
}

test "a rejection comes before the taper, and the taper before the grades" {
  expect outcome_of(15, 300, 200) == :rejected(:too_short)
  expect outcome_of(410, 3000, 250, [Defect { ..quarter, shape: :wedge(0, 181) }])
    == :rejected(:too_defective)
  expect outcome_of(410, 300, 20) is :held(:taper, _)
}

test "a log is held just past the length limit, which counts its trim" {
  expect outcome_of(1500, 400, 280) is :paid(_, _)
  expect outcome_of(1501, 400, 280) == :held(:length, 1.3704)
}

test "what's left after the last whole step is trim, and doesn't count as length" {
  rates = only(Grade { name: named("Pole"), price: 1, min_length_cm: 405 })
  expect judge(book, rates, Timber { length: 419, butt: 300, top: 300 }) is :held(:no_grade, _)
  expect judge(book, rates, Timber { length: 420, butt: 300, top: 300 }) is :paid(_, _)
}

test "a log with no volume is wholly sound, but one that's only tiny has its own share" {
  rates = only(Grade { name: named("Clear"), price: 1, min_sound_percent: 100 })
  twig = Timber { length: 410, butt: 1, top: 1, defects: [quarter] }
  expect judge(book, rates, twig) == :paid(0, 0)
  expect judge(book, rates, Timber { ..twig, butt: 2, top: 2 }) == :held(:no_grade, 0)
}

test "the taper limit may be zero, or as large as a number can be" {
  cone = Timber { length: 20_000, butt: 20_000, top: 19_999 }
  grades = sample_rates().grades
  expect judge(book, Rates { max_taper_mm_per_m: 0, grades }, cone) is :held(:taper, _)
  expect judge(book, Rates { max_taper_mm_per_m: Int.max_value(), grades }, cone) is :paid(_, _)
}
