// What `explain` prints.
import server/scenarios
import /src/main { report, run_explain, tally_of }
import /src/samples { tally_csv }

with scenarios

test "explain shows one log's sections and trim" {
  expected = """
    Part       Place cm  Diameter mm  Gross m³  Defects m³    Sound
    Section 1     0-300      360-330    0.2810      0.0879   68.71%
    Section 2   300-600      330-300    0.2343      0.0000  100.00%
    Trim        600-610
    Log           0-610      360-299    0.5153      0.0879   82.93%

    The handbook asks for 50.00% sound wood. This log is accepted.
    To pay: 0.4274 m³

    """
  expect run_explain(tally_csv, "North 2") == report(expected)
  expect run_explain(tally_csv, "South 2").stdout.contains("is too defective")
}

test "explain finds a log by names that were copied with their spaces" {
  expect run_explain(tally_csv, "' North' '2\u{a0}'") == run_explain(tally_csv, "North 2")
}

test "explain follows the taper in sections of different lengths" {
  rows = "T1,9,725,452,318,core 0-290cm 150mm; wedge 0-120cm 330-60deg; wedge 80-330cm 20-110deg; wedge 650-725cm 180-270deg"
  expected = """
    Part       Place cm  Diameter mm  Gross m³  Defects m³   Sound
    Section 1     0-240      452-408    0.3494      0.1264  63.82%
    Section 2   240-480      408-364    0.2818      0.0350  87.60%
    Section 3   480-710      364-320    0.2122      0.0126  94.09%
    Trim        710-725
    Log           0-725      452-318    0.8434      0.1739  79.38%

    The handbook asks for 50.00% sound wood. This log is accepted.
    To pay: 0.6695 m³

    """
  expect run_explain(tally_of(rows), "T1 9") == report(expected)
}

test "explain shows a shell only where the log is wider than it" {
  rows = "T1,7,610,400,278,shell 0-610cm 360mm"
  expected = """
    Part       Place cm  Diameter mm  Gross m³  Defects m³    Sound
    Section 1     0-300      400-340    0.3247      0.0245   92.44%
    Section 2   300-600      340-280    0.2286      0.0000  100.00%
    Trim        600-610
    Log           0-610      400-278    0.5532      0.0245   95.56%

    The handbook asks for 50.00% sound wood. This log is accepted.
    To pay: 0.5287 m³

    """
  expect run_explain(tally_of(rows), "T1 7") == report(expected)
}

test "explain shows shells beside other defects" {
  rows = "T2,1,910,420,330,shell 0-150cm 380mm; core 320-500cm 90mm; wedge 620-700cm 350-20deg; shell 750-910cm 300mm"
  expected = """
    Part       Place cm  Diameter mm  Gross m³  Defects m³   Sound
    Section 1     0-300      420-390    0.3870      0.0305  92.10%
    Section 2   300-600      390-360    0.3319      0.0115  96.54%
    Section 3   600-900      360-330    0.2810      0.0350  87.56%
    Trim        900-910
    Log           0-910      420-330    0.9999      0.0770  92.30%

    The handbook asks for 50.00% sound wood. This log is accepted.
    To pay: 0.9229 m³

    """
  expect run_explain(tally_of(rows), "T2 1") == report(expected)
}

test "explain shows the working for a rejected log, by its handbook's rounding and threshold" {
  book = `{"trim_cm": 10, "length_step_cm": 10, "max_section_cm": 300,`
    + `"diameter_step_mm": 10, "diameter_rounding": "half_up", "min_sound_percent": 62.5}`
  rows = """
    A,1,310,300,300,
    B,1,735,385,305,core 0-735cm 250mm; wedge 600-735cm 350-20deg
    """
  expected = """
    Part       Place cm  Diameter mm  Gross m³  Defects m³   Sound
    Section 1     0-240      390-360    0.2655      0.1178  55.62%
    Section 2   240-480      360-330    0.2248      0.1178  47.58%
    Section 3   480-720      330-310    0.1932      0.1207  37.52%
    Trim        720-735
    Log           0-735      385-305    0.6835      0.3563  47.86%

    The handbook asks for 62.50% sound wood. This log is too defective.
    To pay: 0.0000 m³

    """
  expect run_explain(tally_of(rows), "B 1", book) == report(expected)
}
