# Log Volumes by the Book

`logvol` works out what harvest crews are paid for. It follows a measuring handbook, dividing each
log into tapered sections and trim, and deducting rotten cores and split wedges where they lie. It
can also run the company's old C routine on the same logs, and show which sizes that one favored.
The old routine, in legacy/, was written from the spec's description of it.

## Running it
Building needs a C compiler. Keep the folder tmp/logvol.foreign beside the program.

    stet build -o tmp/logvol
    tmp/logvol measure examples/handbook.json examples/tally.csv        # a ticket for each truckload
    tmp/logvol explain examples/handbook.json examples/tally.csv T1 23  # one log's sections
    tmp/logvol compare examples/handbook.json examples/tally.csv        # load totals, old and new
    tmp/logvol chart examples/handbook.json examples/tally.csv          # the difference by size

On the sample tally, which is made up, the chart includes this, and then grids of diameter by
length. `--diameter-class CM` and `--length-class CM` set the widths of the classes.

    Diameter  Logs          Rounding alone                 Whole difference
    10-15 cm    32  +4.29%            │██████████  -0.29%          ██│
    15-20 cm    49  +2.49%            │██████      -0.81%       █████│
    20-25 cm    57  +3.52%            │████████    +1.64%            │██████████
    25-30 cm    33  +1.61%            │████        +0.06%            │▌
    30-35 cm    42  +2.02%            │████▌       +1.01%            │██████
    35-40 cm    46  +1.57%            │███▌        +0.56%            │███▌
    40-45 cm    41  +1.54%            │███▌        +0.63%            │████

Rounding twice adds 3 mm to a diameter on average, which is worth most on a thin log. But the old
routine also takes a log for a cylinder, which costs long, thin logs more than that. "Rounding
alone" is what the old routine pays, less what it pays when it's given the exact mean diameter.
It's zero for a log that the old routine culls on either diameter, since that's a rejection.

It exits with 1 for a bad file or an unknown log, 2 for a bad command line, and 3 if output was lost.

## The handbook
This is a JSON file, like [examples/handbook.json](examples/handbook.json). Every figure is needed.
The method is fixed: an even taper from end to end, and Smalian's formula for each section.

| Figure | Meaning |
|-|-|
| `trim_cm` | The least that's left unpaid at the top of a log |
| `length_step_cm` | Sections come in whole steps, and what's left over is trim too |
| `max_section_cm` | A longer log is divided |
| `diameter_step_mm` | Each section's end diameters are rounded once, to a multiple of this |
| `diameter_rounding` | `down`, `half_up` or `half_even` |
| `min_sound_percent` | A log with a smaller sound share is rejected. It may have two decimal places |

## The tally
This is a CSV file with these columns, in any order. Others are ignored. Numbers are whole.

    load,log,length_cm,butt_mm,top_mm,defects
    T1,23,610,240,194,core 0-234cm 89mm; wedge 0-334cm 95-140deg

A defect's place is counted from the butt. A core is a cylinder of the given diameter around the
pith. A wedge reaches from pith to bark, and runs clockwise between two bearings, so `350-20deg` is
30 degrees wide. Put `;` between defects. One that's found in another column, as it would be after a
comma, refuses the tally.

Names that differ only in capitals or leading zeros, such as `T1` and `t01`, look alike. A tally is
refused if it has two look-alike loads, or two look-alike tags in one load.

A tally has no closing count, so a file that was cut short may go unnoticed. Check the number of
logs that `measure` prints on its last line.

## What's proved
For every handbook and log:
- Wood spoiled by two defects is deducted only once. A section's deduction is just the wood that at
  least one defect reaches, and is never more than the section holds. That wood follows the
  taper: each centimeter has the area at its middle, a core stops at that centimeter's bark, and the
  centimeters add up to the section's gross volume.
- A log's sections lie end to end, follow its taper, and with the trim add up exactly to its
  measured length. The trim is less than one step over the handbook's.
- A section's diameters are rounded once, in the handbook's way, even when they're halfway.
- A log is rejected as too defective when the unrounded sound share of its sections is below the
  threshold, and only then. An accepted log is paid its sound volume, to the nearest 0.0001 m³.
- Once a row has been split into cells, its log has as many defects as its `defects` cell lists, and
  none runs past its end. A core's width is accepted just when it's from 1 mm to that of the log's
  wider end.
- The name of a load or a log is never blank.
- A tally that's accepted has no two look-alike loads, and no two look-alike tags in one load. Which
  names look alike is only tested, as is that a tally with no such pair is accepted.
- In `measure`, each log is in its own load, once. Each total is the sum of its logs' volumes, and
  the loads' pay adds up to the whole tally's. Putting those figures on the ticket is only tested.
- In a comparison, each log's book volume is the same whatever the old routine answers. The loads'
  log counts, book volumes and old volumes add up to the whole tally's, and so do the size classes'.
  Every figure for a load, a class or the whole tally, including each cause, is the sum of its own
  logs'. The three causes add up to the difference, since Defects is what the other two leave.

## What's only tested
- The rest of reading the files: that every row becomes a log, how a name is tidied, and each
  defect's place and bearings. Generated tallies are written out and read back, and so are ones with
  blank rows, stray quotes, misplaced defects, and disguised or look-alike names.
- All printing and drawing. What `measure` and `explain` print is read back for generated logs.
- That a log goes in the right load and size class, and a difference under the right cause.
- The constant that turns exact units into cubic meters, and that sections are as few and as equal
  as they can be.
- The old routine, in legacy/. It runs in a sandbox, and the number and range of its answers are
  checked on every call.

Arithmetic overflow is checked at run time. Three million logs take about 5 seconds and 1.1 GB, or
1.4 GB if each is a load of its own.
