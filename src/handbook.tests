import ./samples { book, handbook_json }

fn parse_with(original: Str, replacement: Str) -> Handbook {
  Handbook.parse(handbook_json.replace(original, replacement))
}

test "a handbook is read" {
  expect Handbook.parse(handbook_json) == book
  expect parse_with(": 50", ": 33.33").min_sound_percent == 33.33
}

test "a figure that's missing, misspelled or out of range is refused" {
  (original, replacement) = each(
    (`"trim_cm": 10,`, ""),
    ("trim_cm", "trim_mm"),
    (`"trim_cm": 10`, `"trim_cm": -1`),
    (`"trim_cm": 10`, `"trim_cm": 10, "trim_cm": 20`),
    (`"length_step_cm": 10`, `"length_step_cm": 0`),
    (": 300", ": 9"),
    (": 2,", ": 0,"),
    ("half_even", "nearest"),
    (": 50", ": 100.01"),
    (": 50", ": 33.333"),
  )
  expect parse_with(original, replacement) fails json.Error { .. }
}
