import math { pi }
import ./logs { Defect, Shape }
import ./samples { book }

fn scale_with(take defects: List<Defect>) -> Scale {
  scale(book, Timber { length: 410, butt: 300, top: 300, defects })
}

const half = Defect { from: 0, to: 400, shape: :wedge(0, 180) }

test "a tapered log is the sum of its sections" {
  // By Smalian's formula, 3 m from 36 to 33 cm are 0.28098, and 3 m from 33 to 30 cm are 0.23432.
  expect scale(book, Timber { length: 610, butt: 360, top: 299 })
    == Scale { gross: 0.5153, sound: 0.5153, sound_percent: 100, verdict: :accepted, paid: 0.5153 }
}

test "a log exactly at the threshold is paid for" {
  expect scale_with([half, half])
    == Scale { gross: 0.2827, sound: 0.1414, sound_percent: 50, verdict: :accepted, paid: 0.1414 }
}

test "a log just below the threshold is rejected, and doesn't look as if it's at it" {
  expect scale_with([half, Defect { from: 0, to: 1, shape: :core(1) }]) == Scale {
    gross: 0.2827,
    sound: 0.1414,
    sound_percent: 49.99,
    verdict: :too_defective,
    paid: 0,
  }
}

test "a defect in the trim costs nothing" {
  expect scale_with([Defect { from: 400, to: 410, shape: :wedge(0, 360) }]) == scale_with([])
}

test "a log with no wood to scale isn't called defective" {
  expect scale(book, Timber { length: 19, butt: 300, top: 300 }).verdict == :too_short
  expect scale(book, Timber { length: 410, butt: 1, top: 1, defects: [half] })
    == Scale { gross: 0, sound: 0, sound_percent: none, verdict: :accepted, paid: 0 }
}

test "the largest log fits, even when its diameters are rounded up" {
  coarse = Handbook { ..book, trim_cm: 0, diameter_step_mm: 13_333 }
  expect scale(coarse, Timber { length: 20_000, butt: 20_000, top: 20_000 }).paid == 111_695.4871
}

// A plain model in floats and meters, which looks at each degree of each centimeter.
fn sound_area(timber: Timber, position: Int, diameter_mm: Int) -> F64 {
  var area = 0.0
  for degree in 0..360 {
    var rotten_mm = 0
    for defect in timber.defects {
      if not (defect.from <= position < defect.to) { continue }
      match defect.shape {
        :core(diameter) => rotten_mm = max(rotten_mm, min(diameter, diameter_mm))
        :wedge(start, width) => if (degree - start).floor_mod(360) < width {
          rotten_mm = diameter_mm
        }
      }
    }

    area += pi * ((F64(diameter_mm) / 2000.0).powi(2) - (F64(rotten_mm) / 2000.0).powi(2)) / 360.0
  }

  area
}

// These keep the log short and its defects crowded, so that they often overlap.
type Near = Int where 0 <= it <= 20
type Stout = Int where 500 <= it <= 3000

test "sound volume matches a plain model" (
  butt: Stout,
  top: Stout,
  flaws: List<(Near, Near, Shape)>,
) {
  defects = flaws.map(((from, extra, shape)) => Defect { from, to: from + extra + 1, shape })
  timber = Timber { length: 41, butt, top, defects }
  rules = Handbook { ..book, max_section_cm: 10 }
  var expected = 0.0
  for section in divide(rules, timber).sections {
    for position in section.from..section.to {
      ends = sound_area(timber, position, section.butt) + sound_area(timber, position, section.top)
      expected += 0.01 * ends / 2.0
    }
  }

  // Half of the last place is lost in rounding.
  expect (F64(scale(rules, timber).sound) - expected).abs() < 0.000_050_01
}
