import ./samples { rates_json, sample_rates }

fn problem_in(source: Str) -> Text {
  _ = Rates.parse(source) catch e { return e.problem }
  "none"
}

fn problem_with(grades: [Text]) -> Text {
  problem_in(`{"max_taper_mm_per_m": 40, "grades": [` + grades.join(", ") + "]}")
}

fn grade_json(name: Str, diameter: Int, length: Int = 0, sound: Int = 0) -> Text {
  minimums = """
    "min_diameter_mm": {diameter}, "min_length_cm": {length}, "min_sound_percent": {sound}
    """
  "\{\"name\": {json.quote(name)}, \"price\": 1, {minimums}}"
}

test "rates are read, and a minimum that's left out is zero" {
  expect Rates.parse(rates_json) == sample_rates()
  expect Rates.parse(rates_json.replace(`"Saw"`, `" Saw\u200b "`)) == sample_rates()
}

test "figures at the ends of their ranges are accepted" {
  (original, replacement) = each(
    ("18.50", "0"),
    ("18.50", "1000000.00"),
    (": 75", ": 100"),
    (": 75", ": 33.33"),
    (": 40,", ": 0,"),
    (": 40,", ": 9223372036854775807,"),
    (": 1500", ": 0"),
    (": 1500", ": 9223372036854775807"),
    (": 250", ": 9223372036854775807"),
    (": 400", ": 9223372036854775807"),
  )
  expect rates_json.contains(original)
  expect problem_in(rates_json.replace(original, replacement)) == "none"
}

test "a figure that's missing, misspelled or out of range is refused" {
  (original, replacement, culprit) = each(
    (`"max_taper_mm_per_m": 40,`, "", "max_taper_mm_per_m"),
    (": 40,", ": -1,", "max_taper_mm_per_m"),
    (": 40,", ": 40.5,", "max_taper_mm_per_m"),
    (": 1500", ": -1", "max_length_cm"),
    (": 1500", ": 1500.5", "max_length_cm"),
    (": 1500", ": null", "max_length_cm"),
    (": 1500", `: "1500"`, "max_length_cm"),
    (": 40,", `: 40, "currency": "NZD",`, "isn't allowed here"),
    (`"name": "Saw",`, "", "name"),
    (`"Saw"`, `" \u200b"`, "name"),
    (`"Saw"`, "1", "name"),
    (`"price": 18.50,`, "", "price"),
    ("18.50", "-0.01", "price"),
    ("18.50", "1000000.01", "price"),
    ("18.50", "18.505", "price"),
    ("18.50", `18.50, "price": 20`, "price"),
    ("min_length_cm", "min_length_mm", "isn't allowed here"),
    (": 250", ": -1", "min_diameter_mm"),
    (": 250", ": 250.5", "min_diameter_mm"),
    (": 250", ": null", "min_diameter_mm"),
    (": 400", ": -1", "min_length_cm"),
    (": 75", ": -0.01", "min_sound_percent"),
    (": 75", ": 100.01", "min_sound_percent"),
    (": 75", ": 33.333", "min_sound_percent"),
  )
  expect problem_in(rates_json.replace(original, replacement)).contains(culprit)
}

test "rates with no grades are refused" {
  expect problem_with([]) == "there are no grades"
  expect problem_in(`{"max_taper_mm_per_m": 40}`).contains("grades")
}

test "a repeated or look-alike grade is refused, with both names" {
  (name, problem) = each(
    (" Saw\u{a0}1", "grade Saw 1 has the same name as the earlier grade Saw 1"),
    ("SAW 01", "grade SAW 01 looks like the earlier grade Saw 1"),
    ("Saw 10", "none"),
  )
  expect problem_with([grade_json("Saw 1", 300), grade_json("Post", 200), grade_json(name, 100)])
    == problem
}

test "a grade is refused just when one earlier grade asks no more in any way" {
  (diameter, length, sound) = (each(249..=251), each(399..=401), each(74..=76))
  grades = [
    grade_json("Saw", 250, 400, 75),
    grade_json("Pole", 0, 900, 0),
    grade_json("Peeler", diameter, length, sound),
  ]
  expect problem_with(grades)
    == if diameter == 249 or length == 399 or sound == 74 {
      "none"
    } else {
      "no log can reach grade Peeler, since grade Saw takes it first"
    }
}
