# Log Volumes by the Book

`logvol` works out how much usable wood harvest crews are paid for. It reads a measuring handbook
and a tally, which lists each log's length, end diameters and defects. The sample tally
examples/small.csv has two truckloads:

    load,log,length_cm,butt_mm,top_mm,defects
    T1,1,610,255,211,
    T1,2,552,352,292,core 0-247cm 133mm
    T2,1,410,300,300,shell 0-200cm 240mm
    T2,2,310,400,300,wedge 0-310cm 0-200deg

Build the program, which needs Stet and a C compiler, and measure that tally:

    stet build -o tmp/logvol
    tmp/logvol measure examples/handbook.json examples/small.csv

It prints a ticket for each load:

    Load T1
    Log    Length cm  Gross m³  Defects m³    Sound  Paid m³
    1            610    0.2592      0.0000  100.00%   0.2592
    2            552    0.4429      0.0343   92.25%   0.4086
    Total               0.7021      0.0343            0.6678

    Load T2
    Log    Length cm  Gross m³  Defects m³   Sound  Paid m³
    1            410    0.2827      0.0509  82.00%   0.2318
    2            310    0.2974      0.1652  44.44%   0.0000  too defective
    Total               0.5801      0.2161           0.2318

    To pay: 0.8996 m³, from 4 logs

Each log is divided into tapered sections, which make its gross volume, and a little unpaid trim at
its top. Rotten cores, split wedges and charred or rotten shells are deducted where they lie. The
last log is rejected, since this handbook asks for at least 50% sound wood.

## The commands
Each command takes a handbook and a tally, prints one report, and changes no file.

| Command | What it does |
|-|-|
| `measure HANDBOOK TALLY` | It prints a ticket for each truckload. |
| `explain HANDBOOK TALLY LOAD LOG` | It shows one log's sections and trim. |
| `pay HANDBOOK TALLY RATES` | It grades the logs, and writes each crew a statement in money. |
| `compare HANDBOOK TALLY` | It sets each load's total beside that of the company's old routine. |
| `chart HANDBOOK TALLY` | It shows which sizes of log the old routine favored. |

For example, this shows the working for the log with a core above:

    tmp/logvol explain examples/handbook.json examples/small.csv T1 2

The program exits with 1 for a bad file or an unknown log, 2 for a bad command line, and 3 if output
was lost. If you move it, keep the folder logvol.foreign beside it.

## Paying crews
`pay` needs a tally with a `crew` column, and a file of rates. This example has two crews.

    tmp/logvol pay examples/handbook.json examples/crews.csv examples/rates.json

    Crew West
    Load   Grade  Logs  Paid m³  Price  Amount
    T2     Saw       2   1.3330  18.50   24.66
    T2     Pulp      1   0.2592   9.25    2.40
    T1     Saw       1   1.1649  18.50   21.55
    Total            4   2.7571          48.61
    Rejected: log 3 of load T1, too defective

    Crew East
    Load   Grade  Logs  Paid m³  Price  Amount
    T2     Pulp      1   0.0894   9.25    0.83
    T1     Saw       1   0.4086  18.50    7.56
    Total            2   0.4980           8.39
    Held: log 2 of load T2, taper, 17.1053 m³
    Rejected: log 4 of load T1, too short
    Held: log 5 of load T1, no grade, 0.0193 m³

    To pay: 57.00 for 3.2551 m³, from 6 logs
    Held: 17.1246 m³, from 2 logs
    Rejected: 2 logs

With `--csv`, it prints only this:

    crew,paid_logs,paid_m3,amount,held_logs,held_m3,rejected_logs
    West,4,2.7571,48.61,0,0.0000,1
    East,2,0.4980,8.39,2,17.1246,1

That's for payroll to import. Before you open it in a spreadsheet, read "Limits" below.

The first of these rules that applies to a log decides what it earns:
1. It's rejected if the book calls it too short or too defective.
2. It's held for `length` if its measured length is greater than the rates allow, as when 410 is
   typed as 4100.
3. It's held for `taper` if its measured ends differ by more than the rates allow, as they do above,
   where a butt of 300 was typed as 3000.
4. It's paid at the first grade whose three minimums it meets. Equal is enough.
5. It's held for `no grade`.

A held log earns nothing until someone corrects the files, and doesn't change the exit code. Each
row's amount is its volume times its price, rounded half up to 0.01. Totals add the printed figures.

## Comparing with the old routine
The company's old C routine rounds diameters twice, and subtracts overlapping defects separately.
The copy in legacy/ was written from the spec's description of it. `compare` splits each load's
difference by its cause, into Rounding, Taper and Defects, and `chart` shows it by the logs' size.

    tmp/logvol compare examples/handbook.json examples/tally.csv
    tmp/logvol chart examples/handbook.json examples/tally.csv

For that tally, which is made up, the chart includes these bars. It goes on with bars by length, and
grids of diameter by length. `--diameter-class CM` and `--length-class CM` set the classes' widths.

    Diameter  Logs          Rounding alone                 Whole difference
    10-15 cm    32  +4.50%            │██████████  -0.29%          ██│
    15-20 cm    49  +2.58%            │█████▌      -0.81%       █████│
    20-25 cm    57  +3.62%            │████████    +1.64%            │██████████
    25-30 cm    33  +1.64%            │███▌        +0.06%            │▌
    30-35 cm    42  +2.04%            │████▌       +1.01%            │██████
    35-40 cm    46  +1.58%            │███▌        +0.56%            │███▌
    40-45 cm    41  +1.55%            │███▌        +0.63%            │████

Rounding twice adds 3 mm to a diameter on average, which is worth most on a thin log. But the old
routine also takes a log for a cylinder, which costs long, thin logs more than that. "Rounding
alone" is how much more the old routine pays than it does on exact mean diameters, as a percentage
of that unrounded pay. It leaves out logs that the old routine culls on either diameter, since
that's a rejection, and it never depends on the handbook or on shells. "Whole difference" is a
percentage of what the book pays. Each is `n/a` if it would be a percentage of nothing.

## The handbook
This is a JSON file, like [examples/handbook.json](examples/handbook.json). Every figure is needed.
The method is fixed. A log tapers evenly from end to end, and each section's volume is its length
times the mean of its two ends' areas, which is Smalian's formula.

| Figure | Meaning |
|-|-|
| `trim_cm` | The least that's left unpaid at the top of a log |
| `length_step_cm` | Sections come in whole steps, and what's left over is trim too |
| `max_section_cm` | A longer log is divided |
| `diameter_step_mm` | Each section's end diameters are rounded once, to a multiple of this |
| `diameter_rounding` | `down`, `half_up` or `half_even` |
| `min_sound_percent` | A log with a smaller sound share is rejected. It may have two decimal places |

## The rates
This is a JSON file, like [examples/rates.json](examples/rates.json), with `max_taper_mm_per_m` and
a list of `grades`. The taper is how far a log's ends may differ for each meter of its measured
length. The rates may also give `max_length_cm`, the longest measured length that's paid. Without
it, no log is held for its length. A grade's minimums may be left out too, and are then zero.

| A grade's | Meaning |
|-|-|
| `name` | No two may be the same, or look alike |
| `price` | For a cubic meter, from 0 to 1,000,000. It may have two decimal places |
| `min_diameter_mm` | Applies to the narrower measured end |
| `min_length_cm` | Applies to the length without trim, which is that of the sections |
| `min_sound_percent` | Applies to the exact sound share. It may have two decimal places |

Put the stricter grades first. A grade whose three minimums are each at least those of one earlier
grade refuses the rates, since no log could reach it.

## The tally
This is a CSV file with these columns, in any order. Numbers are whole. Other columns are ignored,
apart from the checks for ditto marks and misplaced defects below, and may share a heading. A
repeated heading that the command reads refuses the tally.

    load,log,length_cm,butt_mm,top_mm,defects
    T1,23,610,240,194,core 0-234cm 89mm; wedge 0-334cm 95-140deg

A defect's place is counted from the butt. A core is a cylinder of the given diameter around the
pith. A wedge reaches from pith to bark, and runs clockwise between two bearings, so `350-20deg` is
30 degrees wide. Put `;` between defects.

A shell is charred or rotten wood under the bark, and is written like `shell 0-150cm 240mm`. The
figure is the diameter inside the damage, as it's measured on a cut end. As for a core, it can be
from 1 mm to that of the log's wider end.
- Each centimeter of a shell costs the wood outside a cylinder of that diameter, or nothing where
  the log is no wider than that. On a 300 mm log with no taper, a 240 mm shell along half of the
  paid length takes 18%. Wood that's also in another defect is deducted only once.
- It shows under Defects, and counts toward the sound share, rejection and the grade. A grade's
  diameter and the taper check still use the measured ends.
- The old routine never knew of shells, so `compare` and `chart` give it each log without them.

Names that differ only in capitals or leading zeros, such as `T1` and `t01`, look alike. A tally is
refused if it has two look-alike loads, or two look-alike tags in one load.

`pay` also needs a `crew` column, and refuses a blank crew or two that look alike. A load may have
several crews. The other commands ignore that column.

### Ditto marks
CSV makes one cell of all that lies between two ditto marks (`"`), which could hide a log. So **a
cell may have line breaks or commas, but not both.** A heading or a cell with both refuses the
tally, which gives the line where its row begins.

That rule misses two quotes with no comma between them, one in a row's last cell and one in the next
row's first. The joined row is still refused for its number of cells, unless the two rows together
lack just enough commas. So one more kind of cell is refused: one that has line breaks, a blank
first and last line, and four or more cells on each side, as two such ditto marks would make.

### Misplaced defects
A defect in another column, as it would be after a comma, wouldn't be deducted. So in every column
but `defects`, a row's cell refuses the tally if it has both of these, anywhere:
- the word `core`, `wedge` or `shell`, followed by a digit
- a digit, followed by the word `cm`, `mm` or `deg`

Capitals don't matter, white space may come between the word and the digit, and a word has no letter
directly before or after it. So `burnt, shell 0–400cm 150mm` is refused, and `Shell 24-7 station`
passes. A harmless note that has both, such as `core 2 is 30 cm long`, has to be reworded.

## What's proved
The proofs of volumes and money begin with the logs as they were read, and end before anything is
printed. Most of reading, and all of printing, is only tested.

These are proved for every handbook and log:
- Wood spoiled by two defects is deducted only once. A section loses just the wood that at least one
  defect reaches, and never more than it holds. That wood follows the taper between the section's
  rounded diameters, a centimeter at a time.
- Adding a shell, or any other defect, never changes a log's gross volume, and never raises the
  volume that the book pays.
- A log's sections lie end to end, follow its taper, and with the trim add up exactly to its
  measured length. The trim is less than one step over the handbook's.
- A section's diameters are rounded once, in the handbook's way, even when they're halfway.
- A log is rejected as too defective when the unrounded sound share of its sections is below the
  threshold, and only then. An accepted log is paid its sound volume, to the nearest 0.0001 m³.
- In `measure`, each log is in its own load, once. Each total is the sum of its logs' volumes, and
  the loads' pay adds up to the whole tally's.
- In `compare` and `chart`, the old routine can't change a log's book volume. Each count and volume
  for a load, a size class or the whole tally is the sum of its own logs'. The loads' log counts,
  book volumes and old volumes add up to the whole tally's, and so do the classes'.
- Rounding, Taper and Defects add up to the difference, since Defects is what the other two leave.
- A log's Rounding, and the unrounded pay that the chart divides that by, depend only on the old
  routine's answers for the log, and not on what the book makes of it.

These are proved for `pay`, with any rates:
- Each log is rejected, held or paid by the five rules under "Paying crews", with its taper and its
  sound share compared exactly. A log that's longer than the rates allow earns nothing.
- Every log is paid, held or rejected once, under its own crew. The paid and held volumes add up
  exactly to what `measure` pays for the same logs.
- A crew has one row for each load and grade in which it has paid logs. The row has just those logs,
  at that grade's price, and its amount is their volume times the price, rounded half up to a cent.
  The rows' amounts add up exactly to the crew's, and the crews' to the total.
- A crew's money is the same in any two tallies that have the same logs of that crew, whatever their
  order and whatever other crews brought. The code that works it out can't call the old routine.

These are proved of every file that's accepted:
- The name of a load, a log, a crew or a grade is never blank.
- No two loads look alike, and no load has the same tag twice or two that look alike, even under
  different crews. In `pay`, no two crews look alike.
- A row's log has as many defects as its `defects` cell lists. None runs past the log's end, and no
  core or shell is wider than the log's wider end.
- In that cell, `core` is read as a core, `shell` as a shell and `wedge` as a wedge. A core or a
  shell has the diameter that was written.
- The rates have at least one grade, and no two names that look alike. No grade has minimums that
  are each at least those of one earlier grade.

## What's only tested
- The rest of reading the files is tested: that good files are accepted, that every row becomes a
  log with its own crew, each defect's place and a wedge's bearings, and the figures in the handbook
  and the rates. Generated tallies are written out and read back.
- Tests check that ditto marks never hide a log, by trying one in each cell of two rows, whole or
  short.
- Tests check that a defect in the wrong column is noticed, by the rule under "Misplaced defects".
- How a name is tidied, and which names look alike, is tested on generated spellings.
- All printing and drawing is only tested. What `measure` and `explain` print is read back for
  generated logs. What `pay` prints, and in which order, is compared with a plain model.
- In `compare` and `chart`, tests check that a log goes in the right load and size class with its
  own old volume, and that a difference goes under the right cause. They also check the percentages,
  and which class the chart calls most favored. Generated tallies are charted under other handbooks
  and without their shells, and have to get the same Rounding alone bars, grid and findings.
- Tests check the constant that turns exact units into cubic meters, and that sections are as few
  and as equal as they can be.
- The old routine, in legacy/, is only tested, and so is the rule that it's given no shells. It runs
  in a sandbox, and the number and range of its answers are checked on every call.

## Limits
Some slips in a tally go unnoticed:
- A tally has no closing count, so a file that was cut short may be accepted. Check the number of
  logs that `measure` prints on its last line. Even that misses a file that's cut within its last
  row, which keeps its count of logs. There `West` can become `We`, or 280 become 28.
- A log that's entered again under a name that doesn't look alike is paid twice. These are different
  names: `7` and `７`, `7` and `7.0`, `T-1` and `T–1`, `T1` and `T 1`, a Latin and a Cyrillic A, and
  a name with and without a control character.
- A ditto mark that a spreadsheet saved is the name `"`.
- Two stray quotes with text beside them, as in `"wet`, can join two short rows if one is in a row's
  last cell and the other is in the next row's first.
- A misplaced defect is missed if it has no unit (`core 0-100 50`), has something between its kind
  and its number (`core: 0-100cm`, `shell at 0-400cm`), is in other words (`rot 0-100cm`), or has
  its kind and its units in different cells. That wood is paid as sound.

Some answers may surprise you:
- A shell is set against rounded diameters, so a 299 mm shell on a 299 mm log takes 0.67% under the
  sample handbook.
- A defect can raise the money that a log earns, if a later grade has a higher price.
- The old routine culls some logs that are exactly half sound, by floating-point error.
- `pay --csv` leaves names as they are. **If you open it in a spreadsheet, have it read the crew
  column as text.** Otherwise it may run a name such as `=A1` as a formula, and show `007` as 7.

The program itself has these limits:
- A log can be up to 200 m long and 20 m thick.
- Arithmetic overflow is checked at run time. `compare` can panic on an absurd tally, such as 1.6
  million rejected logs of 200 m by 20 m beside one paid twig.
- Without the folder logvol.foreign, even `measure` and `pay` exit with 2.
- Three million logs take about 5 seconds and 1.1 GB, or up to 8 seconds and 2.3 GB if each has a
  load or a statement's row of its own. A shell on every log adds about a second and 0.4 GB.

## Working on it
`stet prove` proves the claims, and `stet test --scripts` runs the tests. [NOTES.md](NOTES.md) has
the rules that must always hold, and the finer ones that this page leaves out.

src/main.stet reads the files and picks a report. src/tally.stet reads a tally, with the help of the
modules in src/tally/. src/scaling.stet measures one log, and src/payroll.stet works out the money.
A module's tests are beside it, and those that run whole commands are in src/commands/.
