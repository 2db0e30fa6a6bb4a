# Notes

## Open questions for the owner
None.

## Rules that must always hold
1. Wood spoiled by two defects is deducted only once.
2. A defect costs the crew only the wood where it lies, and never more wood than the log has.
3. A log's section lengths and trim add up exactly to its measured length.
4. A log is rejected as too defective only when its sound share falls below the handbook's
   threshold.
5. Every log counts once in its truckload's total, and once in the chart.
6. What a crew is owed by the book never depends on the old routine.
7. No log is paid twice under look-alike names.

## Other rules
- Trim is taken once for a log, at its top.
- A log gets the fewest sections that the handbook allows, as equal as whole steps can be, with the
  longer ones at the butt.
- A log with no room for the trim and one step is "too short", and is paid nothing. One whose
  diameters round to zero is accepted, with no volume.
- A defect in the trim costs nothing.
- A section's cross-sectional area changes evenly from one rounded end to the other, and each
  centimeter has the area at its middle. In each centimeter, split degrees lose all their wood. In
  the others, the widest core takes its own area, cut off at that centimeter's bark. None of this is
  rounded.
- The threshold applies to the whole log without its trim, and not to each section. A sound share
  is shown rounded down, so a rejected log never looks as if it met the threshold.
- Each log's volumes are rounded to 0.0001 m³ before they're added, so tickets add up as printed.
  `explain` rounds each section separately, so its rows can differ from the log's in the last place.
- One bad row refuses the whole tally. That includes a tag that's repeated within a load, a defect
  that runs past the end of its log, and a core that's wider than both ends. Blank rows are skipped,
  wherever they are and however many cells they have.
- A quoted cell may have several lines. But if two lines of a row each have commas enough for a whole
  row, it's refused, since stray quotes such as ditto marks would otherwise hide logs.
- Names of loads and logs that read the same are the same, in the tally and on the command line.
  Invisible characters and the spaces around a name are dropped, any gap inside it is one space, and
  it doesn't matter how an accent was typed. Names are printed with their capitals and leading
  zeros, and `explain` needs those as they were written.
- Two names look alike if they then differ only in capitals, in leading zeros of any run of digits,
  or both. So `T1` and `t01` do, as do `1.5` and `1.05`, but `a0` and `A` don't. Every command
  refuses a tally with two look-alike loads, or two look-alike tags in one load, and gives both
  spellings and both lines.
- Digits may be in any script. Capitals follow Unicode's default rules, so `ß` looks like `ss` and
  `SS`, but the Turkish `İ` and `ı` look like neither `i` nor `I`.
- A load's rows needn't be together, and loads are listed in the order that they first appear.
- A log may be wider at the top than at the butt. It can be up to 200 m long and 20 m thick.
- A log that the old routine culls, on its rounded diameter or on the exact one, has zero under
  Rounding, in `compare` and in `chart`. One whose diameter rounds to zero is a cull only if it has
  a core.
- In a comparison, Taper is the old routine's unrounded gross volume less the book's, or nothing
  for a log that the book rejects as too defective. So it also holds any difference in trim, and the
  handbook's own rounding. Defects is what's left after Rounding and Taper.
- The chart classes a log by its measured length and the mean of its measured ends. A class includes
  its lower bound. Its percentage is of the class's whole book volume, and is "n/a" if that's zero.
  A dot in a grid means that there are no such logs. Each column of bars has its own scale.
