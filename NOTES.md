# Notes

## Open questions for the owner
1. Is it right to refuse one kind of cell that has no comma? The rule about line breaks and commas
   misses a ditto mark that ends one row with another that begins the next, if the joined row has as
   many cells as the headings. That would hide a log, and break rules 5, 8 and 12. We kept those, so
   a cell that could be such a pair refuses the tally too. README.md describes it.

## Rules that must always hold
1. Wood spoiled by two defects is deducted only once, even if one of them is a shell.
2. A defect costs the crew only the wood where it lies, and never more wood than the log has.
3. A log's section lengths and trim add up exactly to its measured length.
4. A log is rejected as too defective only when its sound share falls below the handbook's
   threshold.
5. Every log counts once in its truckload's total, and once in the chart.
6. What a crew is owed by the book never depends on the old routine.
7. No log is paid twice under look-alike names.
8. In `pay`, every log is paid, held or rejected exactly once, under its own crew. Paid and held
   volumes add up exactly to what `measure` pays.
9. A crew's money depends only on its own logs, the handbook and the rates: never on other crews,
   the order of rows or the old routine.
10. Each row's amount is within half a cent of its volume times its price, and the crews' amounts
    add up exactly to the total.
11. Adding a shell to a log never changes its gross volume, and never raises the volume that the
    book pays.
12. Ditto marks never hide a log: it's counted, or the tally is refused.
13. The chart's Rounding alone percentages and findings never depend on the handbook or on shells.
14. A log longer than the rates allow earns nothing.

## Other rules
- Trim is taken once for a log, at its top.
- A log gets the fewest sections that the handbook allows, as equal as whole steps can be, with the
  longer ones at the butt.
- A log with no room for the trim and one step is "too short", and is paid nothing. One whose
  diameters round to zero is accepted, with no volume.
- A defect in the trim costs nothing.
- A section's cross-sectional area changes evenly from one rounded end to the other, and each
  centimeter has the area at its middle. In each centimeter, split degrees lose all their wood. In
  the others, the widest core takes its own area, cut off at that centimeter's bark, and the shell
  with the smallest diameter takes all that's outside that diameter. If the two meet, nothing is
  left. None of this is rounded.
- The threshold applies to the whole log without its trim, and not to each section. A sound share
  is shown rounded down, so a rejected log never looks as if it met the threshold.
- Each log's volumes are rounded to 0.0001 m³ before they're added, so tickets add up as printed.
  `explain` rounds each section separately, so its rows can differ from the log's in the last place.
- One bad row refuses the whole tally. That includes a tag that's repeated within a load, a defect
  that runs past the end of its log, and a core or a shell that's wider than both ends. Blank rows
  are skipped, wherever they are and however many cells they have.
- A carriage return alone inside quotes counts as a line break. Stray quotes are reported before any
  other fault in the headings or the rows.
- In the rule for a defect in another column, letters, digits and white space may be in any script,
  and a line break is white space. The message quotes the whole cell.
- Names of loads, logs, crews and grades that read the same are the same, in the files and on the
  command line. Invisible characters and the spaces around a name are dropped, any gap inside it is
  one space, and it doesn't matter how an accent was typed. Names are printed with their capitals
  and leading zeros, and `explain` needs those as they were written. A control character in a name
  is printed as `�`, even in CSV.
- Two names look alike if they then differ only in capitals, in leading zeros of any run of digits,
  or both. So `T1` and `t01` do, as do `1.5` and `1.05`, but `a0` and `A` don't. Every command
  refuses a tally with two look-alike loads, or two look-alike tags in one load, and gives both
  spellings and both lines. `pay` does the same for two look-alike crews, in any loads.
- Digits may be in any script. Capitals follow Unicode's default rules, so `ß` looks like `ss` and
  `SS`, but the Turkish `İ` and `ı` look like neither `i` nor `I`.
- A load's rows needn't be together, and loads are listed in the order that they first appear.
- A log may be wider at the top than at the butt. It can be up to 200 m long and 20 m thick.
- A log that the old routine culls, on its rounded diameter or on the exact one, has zero under
  Rounding in `compare`. One whose diameter rounds to zero is a cull only if it has a core.
- A defect that can't be read is refused with an example: of a shell if it begins with that word,
  and otherwise of a core and a wedge.
- In a comparison, Taper is the old routine's unrounded gross volume less the book's, or nothing
  for a log that the book rejects as too defective. So it also holds any difference in trim, and the
  handbook's own rounding. Defects is what's left after Rounding and Taper, so it holds what shells
  cost.
- The chart classes a log by its measured length and the mean of its measured ends. A class includes
  its lower bound. Its count of logs, in a finding too, includes culls and rejected logs. A dot in a
  grid means that there are no such logs. Each column of bars has its own scale.
- Rounding alone is worked out from each log's old volumes after they're rounded to 0.0001 m³.
- A load may have several crews, but they share its tags, so two crews can't both have its log 7.
- A grade's length is the sum of the log's sections. With 10 cm of trim and steps of 10 cm, a 419 cm
  log counts as 400 cm and not 409.
- As in the handbook, a percentage in the rates can't be over 100.
- A `max_length_cm` of 0 holds every log that isn't rejected, and one of `null` refuses the rates.
- A log has "no volume", and so counts as wholly sound for a grade, only if all its diameters round
  to zero. One that's merely too small to show in 0.0001 m³ has its own sound share.
- A crew has a row for each load and grade in which it has paid logs, even if they have no volume or
  the price is zero. A crew with nothing paid still has its statement.
- A statement's crews and loads are in the order that they first appear in the whole tally, counting
  held and rejected logs. Its grades are in the rates' order, and its unpaid logs in the tally's.
- The closing lines of `pay` count logs as `measure` does, as in `1,000 logs`. The tables and the
  CSV have no such commas.
