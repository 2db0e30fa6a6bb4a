# Notes

## Open questions for the owner
- **Is this the company's handbook?** None came with the spec. So the handbook is a file that the
  user supplies, with the trim, the section length, the rounding and the threshold. The method is
  fixed: an even taper from end to end, and Smalian's formula for each section.
- **Is this the company's old routine?** None came with the spec either, so legacy/ was written
  from the spec's description. Its trim (10 cm), its cull (under half sound) and its rounding (to
  whole centimeters, halves up) are guesses, and every comparison depends on them.
- **Is trim allowed once for a log, or once for each section?** It's taken once, at the top end.

## Rules that must always hold
1. Wood spoiled by two defects is deducted only once.
2. A defect costs the crew only the wood where it lies, and never more wood than the log has.
3. A log's section lengths and trim add up exactly to its measured length.
4. A log is rejected as too defective only when its sound share falls below the handbook's
   threshold.
5. Every log counts once in its truckload's total, and once in the chart.
6. What a crew is owed by the book never depends on the old routine.
