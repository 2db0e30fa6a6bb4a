#!/bin/sh
# Runs each command on a season's tally, and on the largest log under the finest handbook.
set -eu
book=$(dirname "$0")/../examples/handbook.json

awk 'BEGIN {
  print "load,log,length_cm,butt_mm,top_mm,defects"
  for (n = 0; n < 200000; n++) {
    top = 100 + n * 7 % 401
    defects = n % 4 ? "" : "core 0-200cm " 40 + n % 61 "mm; wedge 100-250cm 340-" n % 97 "deg"
    print "T" int(n / 50) "," n % 50 "," 250 + n * 13 % 997 "," top + n % 113 "," top "," defects
  }
}' > season.csv

"$PROGRAM" measure "$book" season.csv > tickets
"$PROGRAM" compare "$book" season.csv > loads
"$PROGRAM" chart "$book" season.csv > chart

# The logs, the tickets' totals and the comparison's loads all add up to what's paid.
paid=$(awk '/^To pay/ { print $3 }' tickets)
test "$(awk '/^[0-9]/ { sum += $6 } END { printf "%.4f", sum }' tickets)" = "$paid"
test "$(awk '/^Total/ { sum += $4 } END { printf "%.4f", sum }' tickets)" = "$paid"
test "$(awk '/^T[0-9]/ { sum += $3 } END { printf "%.4f", sum }' loads)" = "$paid"
test "$(awk '/^Total/ { print $2, $3 }' loads)" = "200000 $paid"
grep -q 'most favored 10-15 cm' chart

# This makes 20,000 sections, with 200 wedges that all spoil the same quarter of the log.
cat > fine.json <<'END'
{"trim_cm": 0, "length_step_cm": 1, "max_section_cm": 1, "diameter_step_mm": 1,
 "diameter_rounding": "down", "min_sound_percent": 75}
END
awk 'BEGIN {
  print "load,log,length_cm,butt_mm,top_mm,defects"
  printf "A,1,20000,20000,20000,"
  for (n = 0; n < 200; n++) printf "wedge %d-20000cm 315-45deg;", n
}' > giant.csv

"$PROGRAM" explain fine.json giant.csv A 1 > working
grep -q 'To pay: 47123.8898 m³' working
"$PROGRAM" compare fine.json giant.csv > loads
grep -q '^Total  *1  *47123.8898  *0.0000 ' loads
