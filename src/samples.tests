// Values that several modules' tests share.
import ./handbook { Handbook }

pub const handbook_json: Str = embed "../examples/handbook.json"

pub const book = Handbook {
  trim_cm: 10,
  length_step_cm: 10,
  max_section_cm: 300,
  diameter_step_mm: 2,
  diameter_rounding: :half_even,
  min_sound_percent: 50,
}
