# Notes

## Rules that must always hold
1. Wood spoiled by two defects is deducted only once, even if one of them is a shell.
2. A defect costs the crew only the wood where it lies, and never more wood than the log has. Adding
   a shell never changes a log's gross volume, and never raises the volume that the book pays.
3. A log's section lengths and trim add up exactly to its measured length.
4. A log is rejected as too defective only when its sound share falls below the handbook's
   threshold.
5. Every log counts exactly once, or the tally is refused. Ditto marks never hide a log, and none is
   paid twice under look-alike names. A log counts once in its truckload's total, and once in the
   chart. In `pay`, it's paid, held or rejected once, under its own crew, and the paid and held
   volumes add up exactly to what `measure` pays.
6. What a crew is owed, in wood or in money, depends only on its own logs, the handbook and the
   rates: never on the old routine, other crews or the order of rows.
7. Each amount in a statement's rows is within half a cent of its volume times its price, and the
   crews' amounts add up exactly to the total.
8. A log longer than the rates allow earns nothing.
9. The chart's Rounding alone percentages and findings never depend on the handbook or on shells.

## Other rules
These are the ones that neither SPEC.md nor README.md gives.

### Measuring
- If a log's sections can't all be the same length, the longer ones are at the butt.
- A log with no room for the trim and one step is "too short", and is paid nothing. One whose
  diameters round to zero is accepted, with no volume.
- A defect in the trim costs nothing.
- A section's cross-sectional area changes evenly from one rounded end to the other, and each
  centimeter has the area at its middle. A core is cut off at that centimeter's bark. None of this
  is rounded.
- A sound share is shown rounded down, so a rejected log never looks as if it met the threshold.
- Each log's volumes are rounded to 0.0001 m³ before they're added, so tickets add up as printed.
  `explain` rounds each section separately, so its rows can differ from the log's in the last place.

### Reading a tally
- One bad row refuses the whole tally. Stray quotes are reported before any other fault in the
  headings or the rows.
- Blank rows are skipped, wherever they are and however many cells they have.
- A load's rows needn't be together, and loads are listed in the order that they first appear.
- A log may be wider at the top than at the butt.
- A carriage return alone inside quotes counts as a line break.
- A defect that can't be read is refused with an example: of a shell if it begins with that word,
  and otherwise of a core and a wedge.
- In the rule for a misplaced defect, letters, digits and white space may be in any script, and a
  line break is white space. The message quotes the whole cell.

### Names
- Names of loads, logs, crews and grades that read the same are the same, in the files and on the
  command line. Invisible characters and the spaces around a name are dropped, any gap inside it is
  one space, and it doesn't matter how an accent was typed.
- Names are printed with their capitals and leading zeros, and `explain` needs those as they were
  written. A control character in a name is printed as `�`, even in CSV.
- In deciding whether names look alike, the leading zeros of every run of digits are ignored, in any
  script. So `1.5` looks like `1.05`, but `a0` doesn't look like `A`. Capitals follow Unicode's
  default rules, so `ß` looks like `ss` and `SS`, but the Turkish `İ` and `ı` look like neither `i`
  nor `I`.
- A tally that's refused for look-alike names gets a message with both spellings and both lines.

### Comparing and charting
- A log that the old routine culls, on its rounded diameter or on the exact one, has zero under
  Rounding in `compare`. One whose diameter rounds to zero is a cull only if it has a core.
- Taper is the old routine's unrounded gross volume less the book's, or nothing for a log that the
  book rejects as too defective. So it also holds any difference in trim, and the handbook's own
  rounding. What shells cost goes under Defects.
- The chart classes a log by its measured length and the mean of its measured ends. A class includes
  its lower bound. Its count of logs, in a finding too, includes culls and rejected logs. A dot in a
  grid means that there are no such logs. Each column of bars has its own scale.
- Rounding alone is worked out from each log's old volumes after they're rounded to 0.0001 m³.

### Paying
- A percentage in the handbook or the rates can't be over 100.
- A `max_length_cm` of 0 holds every log that isn't rejected, and one of `null` refuses the rates.
- A log has "no volume", and so counts as wholly sound for a grade, only if all its diameters round
  to zero. One that's merely too small to show in 0.0001 m³ has its own sound share.
- Paid logs have their row in a statement even if they have no volume or the price is zero. A crew
  with nothing paid still has its statement.
- A statement's crews and loads are in the order that they first appear in the whole tally, counting
  held and rejected logs. Its grades are in the rates' order, and its unpaid logs in the tally's.
- The closing lines of `pay` count logs as `measure` does, as in `1,000 logs`. The tables and the
  CSV have no such commas.
