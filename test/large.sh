#!/bin/sh
# Runs each command on a season's tally, and on the largest log under the finest handbook.
set -eu
book=$(dirname "$0")/../examples/handbook.json
rates=$(dirname "$0")/../examples/rates.json

awk 'BEGIN {
  print "crew,load,log,length_cm,butt_mm,top_mm,defects"
  for (n = 0; n < 200000; n++) {
    top = 100 + n * 7 % 401
    defects = n % 4 ? "" : "core 0-200cm " 40 + n % 61 "mm; wedge 100-250cm 340-" n % 97 "deg"
    printf "Crew %d,", n % 997
    print "T" int(n / 50) "," n % 50 "," 250 + n * 13 % 997 "," top + n % 113 "," top "," defects
  }
}' > season.csv

"$PROGRAM" measure "$book" season.csv > tickets
"$PROGRAM" compare "$book" season.csv > loads
"$PROGRAM" chart "$book" season.csv > chart

# The logs, the tickets' totals and the comparison's loads all add up to what's paid.
paid=$(awk '/^To pay/ { print $3 }' tickets)
test "$(awk '/^[0-9]/ { sum += $6 } END { printf "%.4f", sum }' tickets)" = "$paid"
test "$(awk '/^Total/ { sum += $4 } END { printf "%.4f", sum }' tickets)" = "$paid"
test "$(awk '/^T[0-9]/ { sum += $3 } END { printf "%.4f", sum }' loads)" = "$paid"
test "$(awk '/^Total/ { print $2, $3 }' loads)" = "200000 $paid"
grep -q 'most favored 10-15 cm' chart

# The crews have every log and all that wood, and their rows add up to the money that's paid.
"$PROGRAM" pay "$book" season.csv "$rates" > statements
"$PROGRAM" pay "$book" season.csv "$rates" --csv > crews.csv
owed=$(awk '/^To pay/ { print $3 }' statements)
test "$(awk '/^T[0-9]/ { sum += $6 } END { printf "%.2f", sum }' statements)" = "$owed"
test "$(awk -F, 'NR > 1 { logs += $2 + $5 + $7; wood += $3 + $6; money += $4 }
  END { printf "%d %d %.4f %.2f", NR - 1, logs, wood, money }' crews.csv)" = "997 200000 $paid $owed"

# With a shell on every log, the book pays less for the same gross wood. The old pay is the same.
awk -F, 'NR == 1 { print; next } { print $0 ";shell 50-" $4 "cm " $6 - NR % 40 "mm" }' \
  season.csv > burnt.csv
"$PROGRAM" measure "$book" burnt.csv > burnt_tickets
"$PROGRAM" compare "$book" burnt.csv > burnt_loads
awk '/^[0-9]/ { print $3, $6 }' tickets > before
awk '/^[0-9]/ { print $3, $6 }' burnt_tickets | paste before - |
  awk '$1 != $3 || $2 < $4 { bad++ } $2 > $4 { less++ } END { exit bad || less < 190000 }'
test "$(awk '/^Total/ { print $4, $7 }' burnt_loads)" = "$(awk '/^Total/ { print $4, $7 }' loads)"

# This makes 20,000 sections, with 200 wedges that all spoil the same quarter of the log.
cat > fine.json <<'END'
{"trim_cm": 0, "length_step_cm": 1, "max_section_cm": 1, "diameter_step_mm": 1,
 "diameter_rounding": "down", "min_sound_percent": 75}
END
awk 'BEGIN {
  print "load,log,length_cm,butt_mm,top_mm,defects"
  printf "A,1,20000,20000,20000,"
  for (n = 0; n < 200; n++) printf "wedge %d-20000cm 315-45deg;", n
}' > giant.csv

"$PROGRAM" explain fine.json giant.csv A 1 > working
grep -q 'To pay: 47123.8898 m³' working
"$PROGRAM" compare fine.json giant.csv > loads
grep -q '^Total  *1  *47123.8898  *0.0000 ' loads

# Here 200 shells lie within one another, and the deepest leaves 81% of the log.
awk 'BEGIN {
  print "load,log,length_cm,butt_mm,top_mm,defects"
  printf "A,1,20000,20000,20000,"
  for (n = 0; n < 200; n++) printf "shell %d-20000cm %dmm;", n, 18000 + n
}' > giant.csv

"$PROGRAM" explain fine.json giant.csv A 1 > working
grep -q 'To pay: 50893.8010 m³' working

# A million of the largest logs at the highest price come to more cents than 64 bits can count.
cat > coarse.json <<'END'
{"trim_cm": 0, "length_step_cm": 1, "max_section_cm": 20000, "diameter_step_mm": 13333,
 "diameter_rounding": "half_up", "min_sound_percent": 75}
END
echo '{"max_taper_mm_per_m": 0, "grades": [{"name": "Gold", "price": 1000000}]}' > dear.json
awk 'BEGIN {
  print "crew,load,log,length_cm,butt_mm,top_mm,defects"
  for (n = 0; n < 1000000; n++) print "West,A," n ",20000,20000,20000,"
}' > giants.csv

"$PROGRAM" pay coarse.json giants.csv dear.json > statements
grep -q '^To pay: 111695487100000000.00 for 111695487100.0000 m³, from 1,000,000 logs$' statements
