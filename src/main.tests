// These tests run the real main on a simulated machine.
import server/scenarios { CommandResult, run_command, start_command }
import ./samples { handbook_json, rates_json, tally_csv }

with scenarios

// What's in tally.csv, book.json and rates.json.
data Files { tally: Str = tally_csv, book: Str = handbook_json, rates: Str = rates_json }

fn with_files(files: Files, scene: fn()) {
  disk = [("tally.csv", files.tally), ("book.json", files.book), ("rates.json", files.rates)]
  scenarios.run(main, autostart: false, files: disk.map(file => (file.0, file.1.bytes)), scene)
}

fn run_logvol(arguments: Str, files: Files = Files {}) -> CommandResult {
  var ended = CommandResult {}
  with_files(files, () => { ended = run_command(arguments) })
  ended
}

fn run_measure(tally: Str, book: Str = handbook_json) -> CommandResult {
  run_logvol("measure book.json tally.csv", Files { tally, book })
}

fn run_explain(tally: Str, load_and_log: Str, book: Str = handbook_json) -> CommandResult {
  run_logvol("explain book.json tally.csv {load_and_log}", Files { tally, book })
}

fn run_compare(tally: Str) -> CommandResult {
  run_logvol("compare book.json tally.csv", Files { tally })
}

fn run_chart(tally: Str, options: Str = "") -> CommandResult {
  run_logvol("chart book.json tally.csv {options}", Files { tally })
}

fn run_pay(tally: Str, options: Str = "", rates: Str = rates_json) -> CommandResult {
  run_logvol("pay book.json tally.csv rates.json {options}", Files { tally, rates })
}

fn tally_of(rows: Str) -> Text { "load,log,length_cm,butt_mm,top_mm,defects\n{rows}\n" }

fn crew_tally_of(rows: Str) -> Text { "crew,{tally_of(rows)}" }

fn report(stdout: Str) -> CommandResult { CommandResult { stdout } }

fn refusal(message: Str) -> CommandResult {
  CommandResult { exit_code: 1, stderr: "logvol: {message}\n" }
}

test "measure prints a ticket for each truckload" {
  expected = """
    Load North
    Log    Length cm  Gross m³  Defects m³    Sound  Paid m³
    1            410    0.1257      0.0000  100.00%   0.1257
    2            610    0.5153      0.0879   82.93%   0.4274
    Total               0.6410      0.0879            0.5531

    Load South
    Log    Length cm  Gross m³  Defects m³   Sound  Paid m³
    1            410    0.2827      0.1178  58.33%   0.1649
    2            410    0.2827      0.1809  36.00%   0.0000  too defective
    3             15    0.0000      0.0000       -   0.0000  too short
    Total               0.5654      0.2987           0.1649

    To pay: 0.7180 m³, from 5 logs

    """
  expect run_measure(tally_csv) == report(expected)
}

test "explain shows one log's sections and trim" {
  expected = """
    Part       Place cm  Diameter mm  Gross m³  Defects m³    Sound
    Section 1     0-300      360-330    0.2810      0.0879   68.71%
    Section 2   300-600      330-300    0.2343      0.0000  100.00%
    Trim        600-610
    Log           0-610      360-299    0.5153      0.0879   82.93%

    The handbook asks for 50.00% sound wood. This log is accepted.
    To pay: 0.4274 m³

    """
  expect run_explain(tally_csv, "North 2") == report(expected)
  expect run_explain(tally_csv, "South 2").stdout.contains("is too defective")
  expect run_explain(tally_csv, "North 3") == refusal("tally.csv has no log 3 in load North")
}

test "explain finds a log by names that were copied with their spaces" {
  expect run_explain(tally_csv, "' North' '2\u{a0}'") == run_explain(tally_csv, "North 2")
}

test "a split costs the wood where it lies, so the true sound share decides" {
  rows = """
    A,1,310,400,300,wedge 140-300cm 0-360deg
    A,2,310,400,300,wedge 0-145cm 0-360deg
    A,3,310,400,300,wedge 75-225cm 0-360deg
    A,4,310,400,300,wedge 74-224cm 0-360deg
    A,5,310,400,300,wedge 0-310cm 350-80deg
    A,6,310,300,400,wedge 0-160cm 0-360deg
    """
  expected = """
    Load A
    Log    Length cm  Gross m³  Defects m³   Sound  Paid m³
    1            310    0.2974      0.1388  53.33%   0.1586
    2            310    0.2974      0.1636  44.98%   0.0000  too defective
    3            310    0.2974      0.1487  50.00%   0.1487
    4            310    0.2974      0.1490  49.91%   0.0000  too defective
    5            310    0.2974      0.0744  75.00%   0.2230
    6            310    0.2908      0.1355  53.40%   0.1553
    Total               1.7778      0.8100           0.6856

    To pay: 0.6856 m³, from 6 logs

    """
  expect run_measure(tally_of(rows)) == report(expected)
}

test "a core costs its own area, cut off at the bark where it lies" {
  rows = """
    A,1,310,400,300,core 0-100cm 120mm
    A,2,310,400,300,core 200-300cm 120mm
    A,3,310,400,300,core 0-60cm 350mm
    A,4,310,400,300,core 120-240cm 350mm
    A,5,310,400,300,core 240-300cm 350mm
    A,6,310,400,300,wedge 240-300cm 0-360deg
    """
  expected = """
    Load A
    Log    Length cm  Gross m³  Defects m³   Sound  Paid m³
    1            310    0.2974      0.0113  96.19%   0.2861
    2            310    0.2974      0.0113  96.19%   0.2861
    3            310    0.2974      0.0578  80.58%   0.2396
    4            310    0.2974      0.1107  62.78%   0.1867
    5            310    0.2974      0.0468  84.28%   0.2506
    6            310    0.2974      0.0468  84.28%   0.2506
    Total               1.7844      0.2847           1.4997

    To pay: 1.4997 m³, from 6 logs

    """
  expect run_measure(tally_of(rows)) == report(expected)
}

test "explain follows the taper in sections of different lengths" {
  rows = "T1,9,725,452,318,core 0-290cm 150mm; wedge 0-120cm 330-60deg; wedge 80-330cm 20-110deg; wedge 650-725cm 180-270deg"
  expected = """
    Part       Place cm  Diameter mm  Gross m³  Defects m³   Sound
    Section 1     0-240      452-408    0.3494      0.1264  63.82%
    Section 2   240-480      408-364    0.2818      0.0350  87.60%
    Section 3   480-710      364-320    0.2122      0.0126  94.09%
    Trim        710-725
    Log           0-725      452-318    0.8434      0.1739  79.38%

    The handbook asks for 50.00% sound wood. This log is accepted.
    To pay: 0.6695 m³

    """
  expect run_explain(tally_of(rows), "T1 9") == report(expected)
}

test "defects follow the taper of the largest log, in the longest sections" {
  rows = "A,1,20000,20000,9000,wedge 0-3000cm 0-200deg; core 2000-15000cm 13000mm; wedge 19000-20000cm 10-20deg"
  expected = """
    Load A
    Log    Length cm    Gross m³  Defects m³   Sound     Paid m³
    1          20000  35401.3853  21234.2955  40.01%  14167.0898
    Total             35401.3853  21234.2955          14167.0898

    To pay: 14167.0898 m³, from 1 log

    """
  book = `{"trim_cm": 1, "length_step_cm": 1, "max_section_cm": 10000,`
    + `"diameter_step_mm": 1, "diameter_rounding": "half_even", "min_sound_percent": 30}`
  expect run_measure(tally_of(rows), book) == report(expected)
}

test "a shell costs the wood outside its diameter, and can reject a log" {
  rows = """
    T1,1,410,300,300,shell 0-200cm 240mm
    T1,2,410,300,300,shell 0-410cm 300mm
    T1,3,410,300,300,shell 400-410cm 100mm
    T1,4,410,300,300,shell 0-410cm 213mm
    T1,5,410,300,300,shell 0-410cm 212mm
    T1,6,410,300,300,shell 0-200cm 1mm
    """
  expected = """
    Load T1
    Log    Length cm  Gross m³  Defects m³    Sound  Paid m³
    1            410    0.2827      0.0509   82.00%   0.2318
    2            410    0.2827      0.0000  100.00%   0.2827
    3            410    0.2827      0.0000  100.00%   0.2827
    4            410    0.2827      0.1402   50.41%   0.1425
    5            410    0.2827      0.1415   49.93%   0.0000  too defective
    6            410    0.2827      0.1413   50.00%   0.1414
    Total               1.6962      0.4739            1.0811

    To pay: 1.0811 m³, from 6 logs

    """
  expect run_measure(tally_of(rows)) == report(expected)
}

test "a shell follows the taper, whichever end is wider" {
  rows = """
    T3,1,310,200,262,shell 100-310cm 230mm
    T3,2,510,300,250,shell 0-100cm 260mm; shell 100-220cm 250mm
    """
  expected = """
    Load T3
    Log    Length cm  Gross m³  Defects m³   Sound  Paid m³
    1            310    0.1268      0.0093  92.72%   0.1175
    2            510    0.2993      0.0330  88.97%   0.2663
    Total               0.4261      0.0423           0.3838

    To pay: 0.3838 m³, from 2 logs

    """
  expect run_measure(tally_of(rows)) == report(expected)
}

test "explain shows a shell only where the log is wider than it" {
  rows = "T1,7,610,400,278,shell 0-610cm 360mm"
  expected = """
    Part       Place cm  Diameter mm  Gross m³  Defects m³    Sound
    Section 1     0-300      400-340    0.3247      0.0245   92.44%
    Section 2   300-600      340-280    0.2286      0.0000  100.00%
    Trim        600-610
    Log           0-610      400-278    0.5532      0.0245   95.56%

    The handbook asks for 50.00% sound wood. This log is accepted.
    To pay: 0.5287 m³

    """
  expect run_explain(tally_of(rows), "T1 7") == report(expected)
}

test "explain shows shells beside other defects" {
  rows = "T2,1,910,420,330,shell 0-150cm 380mm; core 320-500cm 90mm; wedge 620-700cm 350-20deg; shell 750-910cm 300mm"
  expected = """
    Part       Place cm  Diameter mm  Gross m³  Defects m³   Sound
    Section 1     0-300      420-390    0.3870      0.0305  92.10%
    Section 2   300-600      390-360    0.3319      0.0115  96.54%
    Section 3   600-900      360-330    0.2810      0.0350  87.56%
    Trim        900-910
    Log           0-910      420-330    0.9999      0.0770  92.30%

    The handbook asks for 50.00% sound wood. This log is accepted.
    To pay: 0.9229 m³

    """
  expect run_explain(tally_of(rows), "T2 1") == report(expected)
}

test "compare shows what shells cost under Defects" {
  rows = """
    T1,1,410,305,285,shell 0-200cm 240mm
    T2,1,510,356,305,core 0-120cm 80mm; shell 300-510cm 280mm
    T3,1,410,305,285,shell 0-410cm 150mm
    """
  expected = """
    Load   Logs  Book m³  Old m³  Old - book        %  Rounding    Taper  Defects
    T1        1   0.2235  0.2827     +0.0592  +26.49%   +0.0093  -0.0011  +0.0510
    T2        1   0.3924  0.4479     +0.0555  +14.14%   +0.0250  -0.0039  +0.0344
    T3        1   0.0000  0.2827     +0.2827      n/a   +0.0093   0.0000  +0.2734
    Total     3   0.6159  1.0133     +0.3974  +64.52%   +0.0436  -0.0050  +0.3588

    A plus means that the old routine paid more. The last three columns split the
    difference by cause, in m³. Taper includes trim, and Defects includes rejections.

    """
  expect run_compare(tally_of(rows)) == report(expected)
}

test "a shell counts toward a log's grade" {
  rows = """
    West,T1,1,410,300,300,shell 0-200cm 240mm
    West,T1,2,410,300,300,shell 0-410cm 240mm
    West,T1,3,410,300,300,shell 0-410cm 200mm
    """
  expected = """
    Crew West
    Load   Grade  Logs  Paid m³  Price  Amount
    T1     Saw       1   0.2318  18.50    4.29
    T1     Pulp      1   0.1810   9.25    1.67
    Total            2   0.4128           5.96
    Rejected: log 3 of load T1, too defective

    To pay: 5.96 for 0.4128 m³, from 2 logs
    Held: 0.0000 m³, from 0 logs
    Rejected: 1 log

    """
  expect run_pay(crew_tally_of(rows)) == report(expected)
}

test "a shell that's wider than its log refuses the tally" {
  expect run_measure(tally_of("T1,1,410,300,280,shell 0-200cm 301mm")) == refusal(
    "tally.csv, line 2: the defect `shell 0-200cm 301mm` has to be at least 1 mm wide, and no wider than the log"
  )
}

test "a shell in another column refuses the tally" {
  tally = """
    load,log,length_cm,butt_mm,top_mm,defects,note
    T1,1,410,300,280,core 0-100cm 50mm,shell 200-300cm 240mm
    """
  expect run_measure(tally) == refusal(
    "tally.csv, line 2: the defect `shell 200-300cm 240mm` belongs in the defects column, with `;` between defects"
  )
}

test "a shell in the middle of a note refuses the tally" {
  tally = """
    load,log,length_cm,butt_mm,top_mm,defects,note
    A,1,410,300,300,,"burnt, shell 0–400cm 150mm"
    """
  expect run_measure(tally) == refusal(
    "tally.csv, line 2: the defect `burnt, shell 0–400cm 150mm` belongs in the defects column, with `;` between defects"
  )
}

test "compare sets each load beside the old routine's total" {
  expected = """
    Load   Logs  Book m³  Old m³  Old - book         %  Rounding    Taper  Defects
    North     2   0.5531  0.5640     +0.0109    +1.97%   +0.0142  -0.0037  +0.0004
    South     3   0.1649  0.0000     -0.1649  -100.00%    0.0000   0.0000  -0.1649
    Total     5   0.7180  0.5640     -0.1540   -21.45%   +0.0142  -0.0037  -0.1645

    A plus means that the old routine paid more. The last three columns split the
    difference by cause, in m³. Taper includes trim, and Defects includes rejections.

    """
  expect run_compare(tally_csv) == report(expected)
}

test "compare shows nothing under Rounding for a log that the old routine culls" {
  rows = """
    A,38,615,247,181,core 0-615cm 145mm; wedge 0-111cm 260-350deg
    B,1,410,254,234,core 0-400cm 171mm
    C,1,615,247,181,
    D,1,615,247,181,core 0-200cm 80mm
    """
  expected = """
    Load   Logs  Book m³  Old m³  Old - book         %  Rounding    Taper  Defects
    A         1   0.1121  0.1160     +0.0039    +3.48%    0.0000  -0.0036  +0.0075
    B         1   0.0953  0.0000     -0.0953  -100.00%    0.0000  -0.0002  -0.0951
    C         1   0.2194  0.2281     +0.0087    +3.97%   +0.0123  -0.0036   0.0000
    D         1   0.2093  0.2180     +0.0087    +4.16%   +0.0122  -0.0036  +0.0001
    Total     4   0.6361  0.5621     -0.0740   -11.63%   +0.0245  -0.0110  -0.0875

    A plus means that the old routine paid more. The last three columns split the
    difference by cause, in m³. Taper includes trim, and Defects includes rejections.

    """
  expect run_compare(tally_of(rows)) == report(expected)
}

test "chart shows the difference by diameter and length" {
  expected = """
    How much more the old routine paid: Rounding alone is a percentage of its own
    unrounded pay, and Whole difference is a percentage of what the book pays

    Diameter  Logs           Rounding alone                  Whole difference
    20-30 cm     1  +10.18%            │██████████  +10.18%            │██
    30-40 cm     4   +0.33%            │▌           -28.16%      ▐█████│

    Length
    0-3 m        1      n/a                             n/a
    3-6 m        3  +10.18%            │██████████  -52.34%  ██████████│
    6-9 m        1   +0.33%            │▌            -0.44%            │

    Rounding alone  0-3 m    3-6 m   6-9 m
    20-30 cm            ·  +10.18%       ·
    30-40 cm          n/a      n/a  +0.33%

    Whole difference  0-3 m     3-6 m   6-9 m
    20-30 cm              ·   +10.18%       ·
    30-40 cm            n/a  -100.00%  -0.44%

    By diameter, the old rounding most favored 20-30 cm (1 log), at +10.18%.
    By length, the old rounding most favored 3-6 m (3 logs), at +10.18%.

    """
  expect run_chart(tally_csv, "--diameter-class 10 --length-class 300") == report(expected)
  expect run_chart(tally_csv, "--length-class 0").exit_code == 2
}

test "a log that a shell rejects doesn't turn the chart's finding" {
  rows = """
    A,1,410,205,195,
    A,2,410,305,295,
    A,3,410,305,295,shell 0-410cm 200mm
    """
  expected = """
    How much more the old routine paid: Rounding alone is a percentage of its own
    unrounded pay, and Whole difference is a percentage of what the book pays

    Diameter  Logs           Rounding alone                   Whole difference
    20-25 cm     1  +10.18%            │██████████   +10.18%            │█
    30-35 cm     2   +6.79%            │██████▌     +113.51%            │██████████

    Length
    4-6 m        3   +7.41%            │███████▌     +81.71%            │███████

    Rounding alone    4-6 m
    20-25 cm        +10.18%
    30-35 cm         +6.79%

    Whole difference     4-6 m
    20-25 cm           +10.18%
    30-35 cm          +113.51%

    By diameter, the old rounding most favored 20-25 cm (1 log), at +10.18%.
    By length, the old rounding most favored 4-6 m (3 logs), at +7.41%.

    """
  expect run_chart(tally_of(rows)) == report(expected)
}

test "the chart's Rounding alone leaves out culls, but not what the book rejects" {
  rows = """
    A,1,410,255,245,
    A,2,310,405,295,
    A,3,310,405,295,wedge 0-145cm 0-360deg
    A,4,310,405,295,wedge 0-310cm 0-270deg
    A,5,610,455,445,wedge 0-610cm 0-270deg
    """
  expected = """
    How much more the old routine paid: Rounding alone is a percentage of its own
    unrounded pay, and Whole difference is a percentage of what the book pays

    Diameter  Logs          Rounding alone                  Whole difference
    25-30 cm     1  +8.20%            │██████████   +7.71%            │█▌
    35-40 cm     3  +5.83%            │███████     +56.01%            │██████████
    45-50 cm     1     n/a                             n/a

    Length
    2-4 m        3  +5.83%            │███████     +56.01%            │██████████
    4-6 m        1  +8.20%            │██████████   +7.71%            │█▌
    6-8 m        1     n/a                             n/a

    Rounding alone   2-4 m   4-6 m  6-8 m
    25-30 cm             ·  +8.20%      ·
    35-40 cm        +5.83%       ·      ·
    45-50 cm             ·       ·    n/a

    Whole difference    2-4 m   4-6 m  6-8 m
    25-30 cm                ·  +7.71%      ·
    35-40 cm          +56.01%       ·      ·
    45-50 cm                ·       ·    n/a

    By diameter, the old rounding most favored 25-30 cm (1 log), at +8.20%.
    By length, the old rounding most favored 4-6 m (1 log), at +8.20%.

    """
  expect run_chart(tally_of(rows)) == report(expected)
}

const sample_tally: Str = embed "../examples/tally.csv"

test "one log that the old routine would cull doesn't turn the sample's finding" {
  lines = run_chart(sample_tally).stdout.lines().map(line => "{line}")
  finding = lines.last() else panic("the chart is empty")
  expect finding.starts_with("By length, the old rounding most favored 10-12 m (")
  expect finding.ends_with("at +2.27%.")
  expect lines.first_where(line => line.starts_with("6-8 m"))?.words().get(3) == "+2.13%"
}

test "bad input is named, and nothing is printed" {
  expect run_logvol("measure x tally.csv") == refusal("x: no such file or folder")
  expect run_measure(tally_csv, book: handbook_json.replace(": 300", ": 5"))
    == refusal("book.json: max_section_cm is less than length_step_cm")
  expect run_measure("{tally_csv}\nSouth,4,0,300,300,")
    == refusal("tally.csv, line 7: length_cm: must be 1 to 20000")
  expect run_logvol("measure book.json").exit_code == 2
}

const joined_rows = "a cell has both a line break and a comma: write out any ditto marks, "
  + "or take the commas or the line breaks out of that cell"

test "ditto marks don't hide a log when one of their rows lacks a comma" {
  tally = """
    load,log,length_cm,butt_mm,top_mm,defects,note
    A,1,410,300,300,,wet
    A,2,410,300,300,,"
    A,3,410,300,300,"

    """
  expect run_measure(tally) == refusal("tally.csv, line 3: {joined_rows}")
}

test "ditto marks don't hide a crew when one of their rows has a wrapped cell" {
  tally = """
    crew,load,log,length_cm,butt_mm,top_mm,defects,note
    West,A,1,410,300,300,,wet
    West,A,2,410,300,300,"core 0-100cm 80mm;
    wedge 0-100cm 0-30deg","
    East,A,3,410,300,300,,"

    """
  expect run_pay(tally, "--csv") == refusal("tally.csv, line 3: {joined_rows}")
}

test "a good tally is measured, whatever its notes, names and other headings" {
  tally = """
    load,log,length_cm,butt_mm,top_mm,defects,"Felling
    date",crew,block,note,truck,note
    Shell 1-2 MMC,1,410,300,300,,2027-01-08,Core 2-North,B4,Shell 24-7 station,7,"wet, bent"
    Shell 1-2 MMC,2,410,300,300,"core 0-100cm 80mm;
    wedge 0-100cm 0-30deg",2027-01-08,West,B4,"wet
    bent",7,
    Core 12-3,1,410,300,300,,2027-01-08,West,B4,score 20 cm from the butt,7,shell 2-inch deep

    """
  expected = """
    Load Shell 1-2 MMC
    Log    Length cm  Gross m³  Defects m³    Sound  Paid m³
    1            410    0.2827      0.0000  100.00%   0.2827
    2            410    0.2827      0.0105   96.28%   0.2722
    Total               0.5654      0.0105            0.5549

    Load Core 12-3
    Log    Length cm  Gross m³  Defects m³    Sound  Paid m³
    1            410    0.2827      0.0000  100.00%   0.2827
    Total               0.2827      0.0000            0.2827

    To pay: 0.8376 m³, from 3 logs

    """
  expect run_measure(tally) == report(expected)
}

test "a repeated heading that's read refuses the tally, and is named" {
  tally = """
    load,log,length_cm,butt_mm,top_mm,defects,top_mm
    A,1,410,300,300,,280

    """
  expect run_measure(tally)
    == refusal("tally.csv, line 1: there's more than one column named top_mm")
}

test "every command refuses a tally with look-alike names" {
  command = each("measure", "compare", "chart", "explain")
  arguments = "{command} book.json tally.csv{if command == "explain" { " T1 7" } else { "" }}"
  tags = tally_of("T1,7,310,400,300,\nT1,8,410,300,260,\nT1,07,310,400,300,")
  expect run_logvol(arguments, Files { tally: tags })
    == refusal("tally.csv, line 4: log 07 of load T1 looks like log 7 on line 2")

  loads = tally_of("T1,7,310,400,300,\nT2,7,410,300,260,\nt01,8,310,400,300,")
  expect run_logvol(arguments, Files { tally: loads })
    == refusal("tally.csv, line 4: load t01 looks like load T1 on line 2")
}

test "names that don't look alike are paid, and keep their capitals and zeros" {
  rows = """
    T1,7,310,400,300,
    T1,70,310,400,300,
    T1,101,310,400,300,
    T1,11,310,400,300,
    t10,07,410,300,260,
    t10,a0,410,300,260,
    t10,A,410,300,260,
    """
  expected = """
    Load T1
    Log    Length cm  Gross m³  Defects m³    Sound  Paid m³
    7            310    0.2974      0.0000  100.00%   0.2974
    70           310    0.2974      0.0000  100.00%   0.2974
    101          310    0.2974      0.0000  100.00%   0.2974
    11           310    0.2974      0.0000  100.00%   0.2974
    Total               1.1896      0.0000            1.1896

    Load t10
    Log    Length cm  Gross m³  Defects m³    Sound  Paid m³
    07           410    0.2469      0.0000  100.00%   0.2469
    a0           410    0.2469      0.0000  100.00%   0.2469
    A            410    0.2469      0.0000  100.00%   0.2469
    Total               0.7407      0.0000            0.7407

    To pay: 1.9303 m³, from 7 logs

    """
  expect run_measure(tally_of(rows)) == report(expected)
}

test "explain doesn't find a log by a look-alike name" {
  expect run_explain(tally_csv, "north 2") == refusal("tally.csv has no log 2 in load north")
  expect run_explain(tally_csv, "North 02") == refusal("tally.csv has no log 02 in load North")
}

test "names can't send escapes to the terminal" {
  run = run_measure("{tally_csv}\n\x1b[2J,\x1b[2J,410,300,300,")
  expect run.exit_code == 0 and not run.stdout.contains("\x1b")
}

test "a reader that goes away ends the tool with 141" {
  with_files(Files {}, () => {
    process = start_command("measure book.json tally.csv")
    process.close_output()
    expect process.wait_for_exit(1m) == 141
  })
}

test "pay prints a statement for each crew" {
  rows = """
    West,T2,1,610,255,211,
    East,T1,1,552,352,292,core 0-247cm 133mm
    West,T1,2,1155,419,297,
    East,T2,2,610,3000,250,
    East,T2,3,430,185,143,
    West,T2,4,794,383,281,
     West ,T2,5,610,400,340,
    West,T1,3,310,400,300,wedge 0-145cm 0-360deg
    East,T1,4,15,300,200,
    East,T1,5,310,100,79,
    """
  expected = """
    Crew West
    Load   Grade  Logs  Paid m³  Price  Amount
    T2     Saw       2   1.3330  18.50   24.66
    T2     Pulp      1   0.2592   9.25    2.40
    T1     Saw       1   1.1649  18.50   21.55
    Total            4   2.7571          48.61
    Rejected: log 3 of load T1, too defective

    Crew East
    Load   Grade  Logs  Paid m³  Price  Amount
    T2     Pulp      1   0.0894   9.25    0.83
    T1     Saw       1   0.4086  18.50    7.56
    Total            2   0.4980           8.39
    Held: log 2 of load T2, taper, 17.1053 m³
    Rejected: log 4 of load T1, too short
    Held: log 5 of load T1, no grade, 0.0193 m³

    To pay: 57.00 for 3.2551 m³, from 6 logs
    Held: 17.1246 m³, from 2 logs
    Rejected: 2 logs

    """
  expect run_pay(crew_tally_of(rows)) == report(expected)
}

test "pay --csv prints a row for each crew" {
  rows = """
    West,T2,1,610,255,211,
    "Ng, Li",T1,1,552,352,292,core 0-247cm 133mm
    West,T1,2,1155,419,297,
    "Ng, Li",T2,2,610,3000,250,
    "Ng, Li",T2,3,430,185,143,
    West,T2,4,794,383,281,
     West ,T2,5,610,400,340,
    West,T1,3,310,400,300,wedge 0-145cm 0-360deg
    "Ng, Li",T1,4,15,300,200,
    "Ng, Li",T1,5,310,100,79,
    North,T3,1,310,300,300,wedge 0-310cm 0-181deg
    """
  expected = """
    crew,paid_logs,paid_m3,amount,held_logs,held_m3,rejected_logs
    West,4,2.7571,48.61,0,0.0000,1
    "Ng, Li",2,0.4980,8.39,2,17.1246,1
    North,0,0.0000,0.00,0,0.0000,1

    """
  expect run_pay(crew_tally_of(rows), "--csv") == report(expected)
}

const readme: Str = embed "../README.md"
const sample_crews: Str = embed "../examples/crews.csv"

test "the README's example of pay runs as shown" {
  run = run_pay(sample_crews, each("", "--csv"))
  expect run.exit_code == 0
  expect readme.replace("\n    ", "\n").contains("\n\n{run.stdout}\n")
}

test "pay grades and holds logs exactly at the limits" {
  rows = """
    West,A,1,410,290,250,wedge 0-410cm 0-90deg
    West,B,1,409,290,250,
    West,C,1,410,249,290,
    West,D,1,410,290,250,wedge 0-410cm 0-90deg; core 0-1cm 1mm
    West,E,1,500,450,250,
    West,F,1,500,250,451,
    West,G,1,500,120,79,
    """
  expected = """
    Crew West
    Load   Grade  Logs  Paid m³  Price  Amount
    A      Saw       1   0.1722  18.50    3.19
    B      Pulp      1   0.2251   9.25    2.08
    C      Pulp      1   0.2263   9.25    2.09
    D      Pulp      1   0.1722   9.25    1.59
    E      Saw       1   0.4953  18.50    9.16
    Total            5   1.2911          18.11
    Held: log 1 of load F, taper, 0.4846 m³
    Held: log 1 of load G, no grade, 0.0394 m³

    To pay: 18.11 for 1.2911 m³, from 5 logs
    Held: 0.5240 m³, from 2 logs
    Rejected: 0 logs

    """
  expect run_pay(crew_tally_of(rows)) == report(expected)
}

test "pay holds a log for its length, after rejection and before taper" {
  rows = """
    West,A,1,410,300,280,
    West,A,2,4100,300,280,
    West,A,3,1500,400,280,
    West,A,4,1501,400,280,
    East,A,5,1600,3000,280,
    East,A,6,4100,300,280,wedge 0-4100cm 0-270deg
    East,A,7,410,3000,280,
    """
  expected = """
    Crew West
    Load   Grade  Logs  Paid m³  Price  Amount
    A      Saw       2   1.6348  18.50   30.24
    Total            2   1.6348          30.24
    Held: log 2 of load A, length, 2.7037 m³
    Held: log 4 of load A, length, 1.3704 m³

    Crew East
    Load   Grade  Logs  Paid m³  Price  Amount
    Total            0   0.0000           0.00
    Held: log 5 of load A, length, 41.9560 m³
    Rejected: log 6 of load A, too defective
    Held: log 7 of load A, taper, 11.5644 m³

    To pay: 30.24 for 1.6348 m³, from 2 logs
    Held: 57.5945 m³, from 4 logs
    Rejected: 1 log

    """
  expect run_pay(crew_tally_of(rows)) == report(expected)
}

test "pay rounds each row once, and lists a crew with nothing paid" {
  rows = """
    West,A,1,310,200,180,
    West,A,2,310,210,190,
    West,A,3,310,232,200,
    East,A,4,19,300,300,
    """
  expected = """
    Crew West
    Load   Grade  Logs  Paid m³  Price  Amount
    A      Any       3   0.2913  50.00   14.57
    Total            3   0.2913          14.57

    Crew East
    Load   Grade  Logs  Paid m³  Price  Amount
    Total            0   0.0000           0.00
    Rejected: log 4 of load A, too short

    To pay: 14.57 for 0.2913 m³, from 3 logs
    Held: 0.0000 m³, from 0 logs
    Rejected: 1 log

    """
  rates = `{"max_taper_mm_per_m": 40, "grades": [{"name": "Any", "price": 50}]}`
  expect run_pay(crew_tally_of(rows), rates: rates) == report(expected)
}

test "pay prints its closing lines for a tally with no logs" {
  expected = """
    To pay: 0.00 for 0.0000 m³, from 0 logs
    Held: 0.0000 m³, from 0 logs
    Rejected: 0 logs

    """
  expect run_pay(crew_tally_of("")) == report(expected)
}

test "pay names a bad file, and prints nothing" {
  expect run_pay(tally_csv) == refusal("tally.csv, line 1: there's no column named crew")
  expect run_pay(crew_tally_of("Gang 7,T1,1,410,290,250,\ngang 07,T2,1,410,290,250,"))
    == refusal("tally.csv, line 3: crew gang 07 looks like crew Gang 7 on line 2")
  expect run_pay(crew_tally_of("West,T1,7,410,290,250,\nEast,T1,07,410,290,250,"))
    == refusal("tally.csv, line 3: log 07 of load T1 looks like log 7 on line 2")

  tally = crew_tally_of("West,T1,1,410,290,250,")
  expect run_logvol("pay book.json tally.csv x", Files { tally })
    == refusal("x: no such file or folder")
  expect run_logvol("pay book.json tally.csv", Files { tally }).exit_code == 2

  rates =
    `{"max_taper_mm_per_m": 40, "grades": [{"name": "Pulp", "price": 9.25, "min_diameter_mm": 80},`
      + `{"name": "Saw", "price": 18.5, "min_diameter_mm": 250, "min_length_cm": 400,`
      + `"min_sound_percent": 75}]}`
  expect run_pay(tally, rates: rates)
    == refusal("rates.json: no log can reach grade Saw, since grade Pulp takes it first")
}

test "names in a statement can't send escapes to the terminal" {
  names = "\x1b[2J,\x1b[2J,\x1b[2J"
  rows = "{names}1,410,300,300,\n{names}2,410,3000,300,\n{names}3,15,300,300,"
  run = run_pay(crew_tally_of(rows), each("", "--csv"), rates_json.replace("Saw", `\u001b[2J`))
  expect run.exit_code == 0 and not run.stdout.contains("\x1b")
}

test "measure ignores crews, even blank or look-alike ones" {
  rows = """
    West,T1,1,410,290,250,
    west,T1,2,610,3000,250,
    ,T1,3,410,290,250,
    """
  expected = """
    Load T1
    Log    Length cm  Gross m³  Defects m³    Sound  Paid m³
    1            410    0.2297      0.0000  100.00%   0.2297
    2            610   17.1053      0.0000  100.00%  17.1053
    3            410    0.2297      0.0000  100.00%   0.2297
    Total              17.5647      0.0000           17.5647

    To pay: 17.5647 m³, from 3 logs

    """
  expect run_measure(crew_tally_of(rows)) == report(expected)
}
