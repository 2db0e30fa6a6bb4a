// What `measure` prints.
import server/scenarios
import /src/main { crew_tally_of, report, run_measure, tally_of }
import /src/samples { tally_csv }

with scenarios

test "measure prints a ticket for each truckload" {
  expected = """
    Load North
    Log    Length cm  Gross m³  Defects m³    Sound  Paid m³
    1            410    0.1257      0.0000  100.00%   0.1257
    2            610    0.5153      0.0879   82.93%   0.4274
    Total               0.6410      0.0879            0.5531

    Load South
    Log    Length cm  Gross m³  Defects m³   Sound  Paid m³
    1            410    0.2827      0.1178  58.33%   0.1649
    2            410    0.2827      0.1809  36.00%   0.0000  too defective
    3             15    0.0000      0.0000       -   0.0000  too short
    Total               0.5654      0.2987           0.1649

    To pay: 0.7180 m³, from 5 logs

    """
  expect run_measure(tally_csv) == report(expected)
}

test "a split costs the wood where it lies, so the true sound share decides" {
  rows = """
    A,1,310,400,300,wedge 140-300cm 0-360deg
    A,2,310,400,300,wedge 0-145cm 0-360deg
    A,3,310,400,300,wedge 75-225cm 0-360deg
    A,4,310,400,300,wedge 74-224cm 0-360deg
    A,5,310,400,300,wedge 0-310cm 350-80deg
    A,6,310,300,400,wedge 0-160cm 0-360deg
    """
  expected = """
    Load A
    Log    Length cm  Gross m³  Defects m³   Sound  Paid m³
    1            310    0.2974      0.1388  53.33%   0.1586
    2            310    0.2974      0.1636  44.98%   0.0000  too defective
    3            310    0.2974      0.1487  50.00%   0.1487
    4            310    0.2974      0.1490  49.91%   0.0000  too defective
    5            310    0.2974      0.0744  75.00%   0.2230
    6            310    0.2908      0.1355  53.40%   0.1553
    Total               1.7778      0.8100           0.6856

    To pay: 0.6856 m³, from 6 logs

    """
  expect run_measure(tally_of(rows)) == report(expected)
}

test "a core costs its own area, cut off at the bark where it lies" {
  rows = """
    A,1,310,400,300,core 0-100cm 120mm
    A,2,310,400,300,core 200-300cm 120mm
    A,3,310,400,300,core 0-60cm 350mm
    A,4,310,400,300,core 120-240cm 350mm
    A,5,310,400,300,core 240-300cm 350mm
    A,6,310,400,300,wedge 240-300cm 0-360deg
    """
  expected = """
    Load A
    Log    Length cm  Gross m³  Defects m³   Sound  Paid m³
    1            310    0.2974      0.0113  96.19%   0.2861
    2            310    0.2974      0.0113  96.19%   0.2861
    3            310    0.2974      0.0578  80.58%   0.2396
    4            310    0.2974      0.1107  62.78%   0.1867
    5            310    0.2974      0.0468  84.28%   0.2506
    6            310    0.2974      0.0468  84.28%   0.2506
    Total               1.7844      0.2847           1.4997

    To pay: 1.4997 m³, from 6 logs

    """
  expect run_measure(tally_of(rows)) == report(expected)
}

test "a shell costs the wood outside its diameter, and can reject a log" {
  rows = """
    T1,1,410,300,300,shell 0-200cm 240mm
    T1,2,410,300,300,shell 0-410cm 300mm
    T1,3,410,300,300,shell 400-410cm 100mm
    T1,4,410,300,300,shell 0-410cm 213mm
    T1,5,410,300,300,shell 0-410cm 212mm
    T1,6,410,300,300,shell 0-200cm 1mm
    """
  expected = """
    Load T1
    Log    Length cm  Gross m³  Defects m³    Sound  Paid m³
    1            410    0.2827      0.0509   82.00%   0.2318
    2            410    0.2827      0.0000  100.00%   0.2827
    3            410    0.2827      0.0000  100.00%   0.2827
    4            410    0.2827      0.1402   50.41%   0.1425
    5            410    0.2827      0.1415   49.93%   0.0000  too defective
    6            410    0.2827      0.1413   50.00%   0.1414
    Total               1.6962      0.4739            1.0811

    To pay: 1.0811 m³, from 6 logs

    """
  expect run_measure(tally_of(rows)) == report(expected)
}

test "a shell follows the taper, whichever end is wider" {
  rows = """
    T3,1,310,200,262,shell 100-310cm 230mm
    T3,2,510,300,250,shell 0-100cm 260mm; shell 100-220cm 250mm
    """
  expected = """
    Load T3
    Log    Length cm  Gross m³  Defects m³   Sound  Paid m³
    1            310    0.1268      0.0093  92.72%   0.1175
    2            510    0.2993      0.0330  88.97%   0.2663
    Total               0.4261      0.0423           0.3838

    To pay: 0.3838 m³, from 2 logs

    """
  expect run_measure(tally_of(rows)) == report(expected)
}

test "defects follow the taper of the largest log, in the longest sections" {
  rows = "A,1,20000,20000,9000,wedge 0-3000cm 0-200deg; core 2000-15000cm 13000mm; wedge 19000-20000cm 10-20deg"
  expected = """
    Load A
    Log    Length cm    Gross m³  Defects m³   Sound     Paid m³
    1          20000  35401.3853  21234.2955  40.01%  14167.0898
    Total             35401.3853  21234.2955          14167.0898

    To pay: 14167.0898 m³, from 1 log

    """
  book = `{"trim_cm": 1, "length_step_cm": 1, "max_section_cm": 10000,`
    + `"diameter_step_mm": 1, "diameter_rounding": "half_even", "min_sound_percent": 30}`
  expect run_measure(tally_of(rows), book) == report(expected)
}

test "a good tally is measured, whatever its notes, names and other headings" {
  tally = """
    load,log,length_cm,butt_mm,top_mm,defects,"Felling
    date",crew,block,note,truck,note
    Shell 1-2 MMC,1,410,300,300,,2027-01-08,Core 2-North,B4,Shell 24-7 station,7,"wet, bent"
    Shell 1-2 MMC,2,410,300,300,"core 0-100cm 80mm;
    wedge 0-100cm 0-30deg",2027-01-08,West,B4,"wet
    bent",7,
    Core 12-3,1,410,300,300,,2027-01-08,West,B4,score 20 cm from the butt,7,shell 2-inch deep

    """
  expected = """
    Load Shell 1-2 MMC
    Log    Length cm  Gross m³  Defects m³    Sound  Paid m³
    1            410    0.2827      0.0000  100.00%   0.2827
    2            410    0.2827      0.0105   96.28%   0.2722
    Total               0.5654      0.0105            0.5549

    Load Core 12-3
    Log    Length cm  Gross m³  Defects m³    Sound  Paid m³
    1            410    0.2827      0.0000  100.00%   0.2827
    Total               0.2827      0.0000            0.2827

    To pay: 0.8376 m³, from 3 logs

    """
  expect run_measure(tally) == report(expected)
}

test "names that don't look alike are paid, and keep their capitals and zeros" {
  rows = """
    T1,7,310,400,300,
    T1,70,310,400,300,
    T1,101,310,400,300,
    T1,11,310,400,300,
    t10,07,410,300,260,
    t10,a0,410,300,260,
    t10,A,410,300,260,
    """
  expected = """
    Load T1
    Log    Length cm  Gross m³  Defects m³    Sound  Paid m³
    7            310    0.2974      0.0000  100.00%   0.2974
    70           310    0.2974      0.0000  100.00%   0.2974
    101          310    0.2974      0.0000  100.00%   0.2974
    11           310    0.2974      0.0000  100.00%   0.2974
    Total               1.1896      0.0000            1.1896

    Load t10
    Log    Length cm  Gross m³  Defects m³    Sound  Paid m³
    07           410    0.2469      0.0000  100.00%   0.2469
    a0           410    0.2469      0.0000  100.00%   0.2469
    A            410    0.2469      0.0000  100.00%   0.2469
    Total               0.7407      0.0000            0.7407

    To pay: 1.9303 m³, from 7 logs

    """
  expect run_measure(tally_of(rows)) == report(expected)
}

test "measure ignores crews, even blank or look-alike ones" {
  rows = """
    West,T1,1,410,290,250,
    west,T1,2,610,3000,250,
    ,T1,3,410,290,250,
    """
  expected = """
    Load T1
    Log    Length cm  Gross m³  Defects m³    Sound  Paid m³
    1            410    0.2297      0.0000  100.00%   0.2297
    2            610   17.1053      0.0000  100.00%  17.1053
    3            410    0.2297      0.0000  100.00%   0.2297
    Total              17.5647      0.0000           17.5647

    To pay: 17.5647 m³, from 3 logs

    """
  expect run_measure(crew_tally_of(rows)) == report(expected)
}

test "names can't send escapes to the terminal" {
  run = run_measure("{tally_csv}\n\x1b[2J,\x1b[2J,410,300,300,")
  expect run.exit_code == 0 and not run.stdout.contains("\x1b")
}

test "measure reads a spreadsheet's tally, under a coarser and stricter handbook" {
  book = `{"trim_cm": 15, "length_step_cm": 30, "max_section_cm": 400,`
    + `"diameter_step_mm": 10, "diameter_rounding": "down", "min_sound_percent": 66.67}`
  lines = [
    "\u{feff},,,",
    "log,top_mm,butt_mm, load ,defects,length_cm",
    "7,301,359, T  1 ,core 0-120cm 90mm;,640",
    ",,,,,",
    "",
    "1,300,300,T2,wedge 0-410cm 0-120deg,410",
    "8,290,300,T 1,,44",
  ]
  expected = """
    Load T 1
    Log    Length cm  Gross m³  Defects m³   Sound  Paid m³
    7            640    0.5069      0.0076  98.49%   0.4993
    8             44    0.0000      0.0000       -   0.0000  too short
    Total               0.5069      0.0076           0.4993

    Load T2
    Log    Length cm  Gross m³  Defects m³   Sound  Paid m³
    1            410    0.2757      0.0919  66.66%   0.0000  too defective
    Total               0.2757      0.0919           0.0000

    To pay: 0.4993 m³, from 3 logs

    """
  expect run_measure("{lines.join("\r\n")}\r\n", book) == report(expected)
}
