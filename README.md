# Log Volumes by the Book

`logvol` works out what harvest crews are paid for. It follows a measuring handbook, dividing each
log into tapered sections and trim, and deducting rotten cores, split wedges and charred or rotten
shells where they lie. It grades the logs, and writes each crew a statement in money. It can also
run the company's old C routine on the same logs, and show which sizes that one favored. The old
routine, in legacy/, was written from the spec's description of it.

## Running it
Building needs a C compiler. Keep the folder tmp/logvol.foreign beside the program.

    stet build -o tmp/logvol
    tmp/logvol measure examples/handbook.json examples/tally.csv        # a ticket for each truckload
    tmp/logvol explain examples/handbook.json examples/tally.csv T1 23  # one log's sections
    tmp/logvol compare examples/handbook.json examples/tally.csv        # load totals, old and new
    tmp/logvol chart examples/handbook.json examples/tally.csv          # the difference by size

On the sample tally, which is made up, the chart includes this, and then grids of diameter by
length. `--diameter-class CM` and `--length-class CM` set the widths of the classes.

    Diameter  Logs          Rounding alone                 Whole difference
    10-15 cm    32  +4.50%            │██████████  -0.29%          ██│
    15-20 cm    49  +2.58%            │█████▌      -0.81%       █████│
    20-25 cm    57  +3.62%            │████████    +1.64%            │██████████
    25-30 cm    33  +1.64%            │███▌        +0.06%            │▌
    30-35 cm    42  +2.04%            │████▌       +1.01%            │██████
    35-40 cm    46  +1.58%            │███▌        +0.56%            │███▌
    40-45 cm    41  +1.55%            │███▌        +0.63%            │████

Rounding twice adds 3 mm to a diameter on average, which is worth most on a thin log. But the old
routine also takes a log for a cylinder, which costs long, thin logs more than that. "Rounding
alone" is how much more the old routine pays than it does on exact mean diameters, as a percentage
of that unrounded pay. It leaves out logs that the old routine culls on either diameter, since
that's a rejection, and it never depends on the handbook or on shells. "Whole difference" is a
percentage of what the book pays. Each is `n/a` if it would be a percentage of nothing.

It exits with 1 for a bad file or an unknown log, 2 for a bad command line, and 3 if output was lost.

## Paying crews
`pay` needs a tally with a `crew` column, and a file of rates.

    tmp/logvol pay examples/handbook.json examples/crews.csv examples/rates.json

    Crew West
    Load   Grade  Logs  Paid m³  Price  Amount
    T2     Saw       2   1.3330  18.50   24.66
    T2     Pulp      1   0.2592   9.25    2.40
    T1     Saw       1   1.1649  18.50   21.55
    Total            4   2.7571          48.61
    Rejected: log 3 of load T1, too defective

    Crew East
    Load   Grade  Logs  Paid m³  Price  Amount
    T2     Pulp      1   0.0894   9.25    0.83
    T1     Saw       1   0.4086  18.50    7.56
    Total            2   0.4980           8.39
    Held: log 2 of load T2, taper, 17.1053 m³
    Rejected: log 4 of load T1, too short
    Held: log 5 of load T1, no grade, 0.0193 m³

    To pay: 57.00 for 3.2551 m³, from 6 logs
    Held: 17.1246 m³, from 2 logs
    Rejected: 2 logs

With `--csv`, it prints only this:

    crew,paid_logs,paid_m3,amount,held_logs,held_m3,rejected_logs
    West,4,2.7571,48.61,0,0.0000,1
    East,2,0.4980,8.39,2,17.1246,1

That's for payroll to import, so names stay as they are. **If you open it in a spreadsheet, have it
read the crew column as text.** Otherwise it may run a name such as `=A1` as a formula, and show
`007` as 7.

The first of these that applies to a log decides:
1. It's rejected if the book calls it too short or too defective.
2. It's held for `length` if its measured length is greater than the rates allow, as when 410 is
   typed as 4100.
3. It's held for `taper` if its measured ends differ by more than the rates allow, as they do above,
   where a butt of 300 was typed as 3000.
4. It's paid at the first grade whose three minimums it meets. Equal is enough.
5. It's held for `no grade`.

A held log earns nothing until someone corrects the files, and doesn't change the exit code. Each
row's amount is its volume times its price, rounded half up to 0.01. Totals add the printed figures.

## The handbook
This is a JSON file, like [examples/handbook.json](examples/handbook.json). Every figure is needed.
The method is fixed: an even taper from end to end, and Smalian's formula for each section.

| Figure | Meaning |
|-|-|
| `trim_cm` | The least that's left unpaid at the top of a log |
| `length_step_cm` | Sections come in whole steps, and what's left over is trim too |
| `max_section_cm` | A longer log is divided |
| `diameter_step_mm` | Each section's end diameters are rounded once, to a multiple of this |
| `diameter_rounding` | `down`, `half_up` or `half_even` |
| `min_sound_percent` | A log with a smaller sound share is rejected. It may have two decimal places |

## The rates
This is a JSON file, like [examples/rates.json](examples/rates.json), with `max_taper_mm_per_m` and
a list of `grades`. The taper is how far a log's ends may differ for each meter of its measured
length. The rates may also give `max_length_cm`, the longest measured length that's paid. Without
it, no log is held for its length. A grade's minimums may be left out too, and are then zero.

| A grade's | Meaning |
|-|-|
| `name` | No two may be the same, or look alike |
| `price` | For a cubic meter, from 0 to 1,000,000. It may have two decimal places |
| `min_diameter_mm` | Applies to the narrower measured end |
| `min_length_cm` | Applies to the length without trim, which is that of the sections |
| `min_sound_percent` | Applies to the exact sound share. It may have two decimal places |

Put the stricter grades first. A grade whose three minimums are each at least those of one earlier
grade refuses the rates, since no log could reach it.

## The tally
This is a CSV file with these columns, in any order. Numbers are whole. Other columns are ignored,
apart from the checks for ditto marks and misplaced defects below, and may share a heading. A
repeated heading that the command reads refuses the tally.

    load,log,length_cm,butt_mm,top_mm,defects
    T1,23,610,240,194,core 0-234cm 89mm; wedge 0-334cm 95-140deg

A defect's place is counted from the butt. A core is a cylinder of the given diameter around the
pith. A wedge reaches from pith to bark, and runs clockwise between two bearings, so `350-20deg` is
30 degrees wide. Put `;` between defects.

A shell is charred or rotten wood under the bark, and is written like `shell 0-150cm 240mm`. The
figure is the diameter inside the damage, as it's measured on a cut end. As for a core, it can be
from 1 mm to that of the log's wider end.
- Each centimeter of a shell costs the wood outside a cylinder of that diameter, or nothing where
  the log is no wider than that. On a 300 mm log with no taper, a 240 mm shell along half of the
  paid length takes 18%. Wood that's also in another defect is deducted only once.
- It shows under Defects, and counts toward the sound share, rejection and the grade. A grade's
  diameter and the taper check still use the measured ends.
- The old routine never knew of shells, so `compare` and `chart` give it each log without them.

Names that differ only in capitals or leading zeros, such as `T1` and `t01`, look alike. A tally is
refused if it has two look-alike loads, or two look-alike tags in one load.

`pay` also needs a `crew` column, and refuses a blank crew or two that look alike. A load may have
several crews. The other commands ignore that column.

A tally has no closing count, so a file that was cut short may go unnoticed. Check the number of
logs that `measure` prints on its last line.

### Ditto marks
CSV makes one cell of all that lies between two ditto marks (`"`), which could hide a log. So **a
cell may have line breaks or commas, but not both.** A heading or a cell with both refuses the
tally, which gives the line where its row begins.

That rule misses two quotes with no comma between them, one in a row's last cell and one in the next
row's first. The joined row is still refused for its number of cells, unless the two rows together
lack just enough commas. So one more kind of cell is refused: one that has line breaks, a blank
first and last line, and four or more cells on each side, as two such ditto marks would make. Two
such quotes with text beside them, as in `"wet`, can still join two short rows unnoticed.

### Misplaced defects
A defect in another column, as it would be after a comma, wouldn't be deducted. So in every column
but `defects`, a row's cell refuses the tally if it has both of these, anywhere:
- the word `core`, `wedge` or `shell`, followed by a digit
- a digit, followed by the word `cm`, `mm` or `deg`

Capitals don't matter, white space may come between the word and the digit, and a word has no letter
directly before or after it. So `burnt, shell 0–400cm 150mm` is refused, and `Shell 24-7 station`
passes. A harmless note that has both, such as `core 2 is 30 cm long`, has to be reworded.

That rule misses a defect with no unit (`core 0-100 50`), with something between its kind and its
number (`core: 0-100cm`, `shell at 0-400cm`), in other words (`rot 0-100cm`), or with its kind and
its units in different cells. That wood is paid as sound.

## What's proved
The proofs of volumes and money begin with the logs as they were read, and end before anything is
printed. Most of reading, and all of printing, is only tested.

For every handbook and log:
- Wood spoiled by two defects is deducted only once. A section loses just the wood that at least one
  defect reaches, and never more than it holds. That wood follows the taper between the section's
  rounded diameters, a centimeter at a time.
- Adding a shell, or any other defect, never changes a log's gross volume, and never raises the
  volume that the book pays. It can still raise the money, if a later grade has a higher price.
- A log's sections lie end to end, follow its taper, and with the trim add up exactly to its
  measured length. The trim is less than one step over the handbook's.
- A section's diameters are rounded once, in the handbook's way, even when they're halfway.
- A log is rejected as too defective when the unrounded sound share of its sections is below the
  threshold, and only then. An accepted log is paid its sound volume, to the nearest 0.0001 m³.
- In `measure`, each log is in its own load, once. Each total is the sum of its logs' volumes, and
  the loads' pay adds up to the whole tally's.
- In `compare` and `chart`, the old routine can't change a log's book volume. Each count and volume
  for a load, a size class or the whole tally is the sum of its own logs'. The loads' log counts,
  book volumes and old volumes add up to the whole tally's, and so do the classes'.
- Rounding, Taper and Defects add up to the difference, since Defects is what the other two leave.
- A log's Rounding, and the unrounded pay that the chart divides that by, depend only on the old
  routine's answers for the log, and not on what the book makes of it.

For `pay`, with any rates:
- Each log is rejected, held or paid by the five rules under "Paying crews", with its taper and its
  sound share compared exactly. A log that's longer than the rates allow earns nothing.
- Every log is paid, held or rejected once, under its own crew. The paid and held volumes add up
  exactly to what `measure` pays for the same logs.
- A crew has one row for each load and grade in which it has paid logs. The row has just those logs,
  at that grade's price, and its amount is their volume times the price, rounded half up to a cent.
  The rows' amounts add up exactly to the crew's, and the crews' to the total.
- A crew's money is the same in any two tallies that have the same logs of that crew, whatever their
  order and whatever other crews brought. The code that works it out can't call the old routine.

For files that are accepted:
- The name of a load, a log, a crew or a grade is never blank.
- No two loads look alike, and no load has the same tag twice or two that look alike, even under
  different crews. In `pay`, no two crews look alike.
- A row's log has as many defects as its `defects` cell lists. None runs past the log's end, and no
  core or shell is wider than the log's wider end.
- In that cell, `core` is read as a core, `shell` as a shell and `wedge` as a wedge. A core or a
  shell has the diameter that was written.
- The rates have at least one grade, and no two names that look alike. No grade has minimums that
  are each at least those of one earlier grade.

## What's only tested
- The rest of reading the files: that good files are accepted, that every row becomes a log with
  its own crew, each defect's place and a wedge's bearings, and the figures in the handbook and the
  rates. Generated tallies are written out and read back.
- That ditto marks never hide a log. One is tried in each cell of two rows, whole or short.
- That a defect in the wrong column is noticed, by the rule under "Misplaced defects".
- How a name is tidied, and which names look alike. A log that's entered again under a name that
  doesn't look alike is paid twice.
- All printing and drawing. What `measure` and `explain` print is read back for generated logs.
  What `pay` prints, and in which order, is compared with a plain model.
- In `compare` and `chart`: that a log goes in the right load and size class with its own old
  volume, that a difference goes under the right cause, the percentages, and which class the chart
  calls most favored. Generated tallies are charted under other handbooks and without their shells,
  and have to get the same Rounding alone bars, grid and findings.
- The constant that turns exact units into cubic meters, and that sections are as few and as equal
  as they can be.
- The old routine, in legacy/, and that it's given no shells. It runs in a sandbox, and the number
  and range of its answers are checked on every call.

Arithmetic overflow is checked at run time. Three million logs take about 5 seconds and 1.1 GB, or
1.4 GB if each is a load of its own. `pay` takes 1.2 GB, or up to 8 seconds and 2.3 GB if each log
has a row of its own. A shell on every log adds about a second and 0.4 GB.
