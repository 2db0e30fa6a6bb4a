{
  "max_taper_mm_per_m": 40,
  "max_length_cm": 1500,
  "grades": [
    {"name": "Saw", "price": 18.50, "min_diameter_mm": 250, "min_length_cm": 400, "min_sound_percent": 75},
    {"name": "Pulp", "price": 9.25, "min_diameter_mm": 80}
  ]
}
