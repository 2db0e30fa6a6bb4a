// The grades that logs are sorted into, and what each one pays.
import json { Json }
import ./handbook { Threshold }
import ./names { Name }

pub type Money = Decimal(2)
pub type Price = Money where 0 <= it <= 1_000_000  // for a cubic meter
pub type Figure = Int where it >= 0

pub data Grade {
  name: Name,
  price: Price,
  min_diameter_mm: Figure = 0,
  min_length_cm: Figure = 0,
  min_sound_percent: Threshold = 0,
}

// A log gets the first grade that it meets.
pub data Rates {
  max_taper_mm_per_m: Figure,
  max_length_cm: Figure = Int.max_value(),  // An optional would let `null` turn the limit off.
  grades: List<Grade>,
}

Rates is Json

pub data BadRates { problem: Text }

pub fn Rates.parse(source: [u8]) -> Rates {
  claim if succeeds {
    result.grades.size > 0 and has_no_look_alikes(result.grades) and has_none_hidden(result.grades)
  }

  rates = json.decode_strict<Rates>(source) catch e { fail BadRates { problem: "{e}" } }
  if rates.grades.is_empty() { fail BadRates { problem: "there are no grades" } }
  check_names(rates.grades)
  check_reachable(rates.grades)
  rates
}

spec fn has_no_look_alikes(grades: [Grade]) -> Bool {
  every later in 0..grades.size {
    every earlier in grades[..later] {
      earlier.name.look_alike_key() != grades[later].name.look_alike_key()
    }
  }
}

// Each grade asks for less than each earlier one, in at least one way.
spec fn has_none_hidden(grades: [Grade]) -> Bool {
  every later in 0..grades.size {
    every earlier in grades[..later] {
      grades[later].min_diameter_mm < earlier.min_diameter_mm
        or grades[later].min_length_cm < earlier.min_length_cm
        or grades[later].min_sound_percent < earlier.min_sound_percent
    }
  }
}

fn check_names(grades: [Grade]) {
  claim if succeeds { has_no_look_alikes(grades) }

  var seen = Map<Text, Name>()
  for at, grade in grades {
    invariant every done in grades[..at] { seen.has(done.name.look_alike_key()) }

    key = grade.name.look_alike_key()
    if seen.get(key) is some(first) {
      clash = if first == grade.name { "has the same name as" } else { "looks like" }
      fail BadRates { problem: "grade {grade.name} {clash} the earlier grade {first}" }
    }

    seen[key] = grade.name
  }
}

fn check_reachable(grades: [Grade]) {
  claim succeeds == has_none_hidden(grades)

  for at, grade in grades {
    if grades[..at].first_where(earlier => grade.asks_as_much_as(earlier)) is some(earlier) {
      fail BadRates {
        problem: "no log can reach grade {grade.name}, since grade {earlier.name} takes it first",
      }
    }
  }
}

fn Grade.asks_as_much_as(self, other: Grade) -> Bool {
  @min_diameter_mm >= other.min_diameter_mm
    and @min_length_cm >= other.min_length_cm
    and @min_sound_percent >= other.min_sound_percent
}
