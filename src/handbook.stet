// The figures that a measuring handbook sets. None has a default, since each changes what's paid.
import json { Json }
import ./logs { Centimeters, Diameter, Length }

pub type Percent = Decimal(2)
pub type Threshold = Percent where 0 <= it <= 100

pub table Rounding | mode: Round {
  down             | :down
  half_up          | :half_up
  half_even        | :half_even
}

pub data Handbook {
  trim_cm: Centimeters,    // the least that's left unpaid at the top of each log
  length_step_cm: Length,  // sections come in whole steps
  max_section_cm: Length,
  diameter_step_mm: Diameter,
  diameter_rounding: Rounding,
  min_sound_percent: Threshold,
} where length_step_cm <= max_section_cm, "max_section_cm is less than length_step_cm"

Handbook is Json

pub fn Handbook.parse(source: [u8]) -> Handbook { json.decode_strict<Handbook>(source) }
