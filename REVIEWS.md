# Reviews

## 2027-01-09, at 107ead7
**Tried.** An exact model, written apart from the code, agreed with `measure`, `pay --csv`, the
totals of `compare`, the diameter rows of `chart` and a sample of `explain`'s sections, on 6,000
random logs with overlapping cores, wedges and shells under 150 handbooks. About 150 odd files
covered limits, quotes, line endings, encodings, look-alike names, misplaced defects, bad JSON and
files cut short. I also tried links, pipes, a full disk, one log with 4,000 defects (0.7 s), three
million logs with shells (up to 5.3 s and 1.5 GB), and the build from before shells. I found no
wrong volume or amount for a log that was read. Everything below uses the sample handbook.

### Bugs, worst first
**1. Shells turn the chart's finding on which sizes the old rounding favored.**

    load,log,length_cm,butt_mm,top_mm,defects
    A,1,410,205,195,
    A,2,410,305,295,
    A,3,410,305,295,shell 0-410cm 200mm

- Right: rounding most favored 20-25 cm, at +10.18%, against +6.79% for each 30-35 cm log. That's
  what `chart` says without the shell. The old routine never sees a shell, so its pay and its
  rounding are the same with it, and SPEC.md asks which sizes that rounding favored.
- Did: "the old rounding most favored 30-35 cm (2 logs), at +13.58%", twice what it added to either.
- On the sample tally, two burnt logs in 300 are enough. Give log 37 of T1 `shell 0-732cm 250mm` and
  log 24 of T2 `shell 0-798cm 250mm`. The finding by length goes from 10-12 m to 6-8 m, at +2.25%,
  though Rounding in `compare` stays at +2.5246.
- The figures do follow NOTES.md's rule for a class's percentage, so that rule is in question too.
  The owner had the same wrong finding mended when a cull caused it (ab9b0e2).

**2. Ditto marks can still hide a log, if one of their rows lacks a comma.**

    load,log,length_cm,butt_mm,top_mm,defects,note
    A,1,410,300,300,,wet
    A,2,410,300,300,,"
    A,3,410,300,300,"

- Right: refuse the tally, as either slip does alone. One bad row refuses it, and every log counts.
- Did: `measure` exits with 0 and "To pay: 0.5654 m³, from 2 logs". Log 3 is gone, with no warning.
- With no note column, the rows `",2,410,300,300` and `",3,410,300,300,` lose log 2 in the same way.

**3. Some tallies with no shell are newly refused.**
- Input: a clean log, `A,1,410,300,300,`, with the note `Shell 24-7 station`, or with its load named
  `Shell 1-2 MMC`.
- Right: 0.2827 m³, as the build at 7d3af6e pays for both. The ticket and rule 12 of NOTES.md say
  that a tally with no shell gets the same answers as before.
- Did: exits with 1, saying that the text "belongs in the defects column". Open question 2 in
  NOTES.md admits the note. The load's name isn't admitted anywhere.

**4. A wrapped heading refuses a good tally.**

    load,log,length_cm,butt_mm,top_mm,defects,"Felling
    date",species,block,driver,truck,note
    A,1,410,300,300,,2027-01-08,pine,B4,Ann,7,

- Right: 0.2827 m³, as when the heading is on one line. NOTES.md lets a cell have several lines
  unless two have commas enough for a whole row. A row here has 11 commas, and these have 6 and 5.
- Did: exits with 1, and "line 1: a quote on this line takes in the rows below it".

### Gaps for the owner to decide
1. **A misplaced defect can be paid as sound wood.** It's noticed only at the start of a cell or
   after a `;`. With `shell 0-400cm 150mm` on a note's second line, or after `burnt, ` or `charred `,
   a 410 cm by 300 mm log is paid 0.2827 m³. In the defects column, that shell rejects it. So too for
   a second defect that follows a comma and has an en dash, as in `shell 0–400cm 150mm`.
2. **Counting the logs, as README.md advises, misses a file that's cut within its last row.** A last
   cell of `West` cut to `We` pays a new crew, and a `top_mm` of 280 cut to 28 is measured as 28.
3. **A ditto mark that a spreadsheet saved is a name.** A crew cell of `""""` pays a crew called `"`.
4. **Some names that read alike are paid twice:** `7` and `７`, `T-1` and `T–1`, `T1` and `T 1`, and
   `A1` with a Latin or a Cyrillic A. NOTES.md's rule doesn't call these look-alikes.
5. **A shell as wide as the measured log can cost wood,** since it's set against rounded diameters.
   `A,1,410,299,299,shell 0-410cm 299mm` is 99.33% sound. The ticket says that it costs nothing
   where it's "as wide as the log or wider".
6. **A shell can raise the money,** if a later grade has a higher price. With grades of 5.00 for 90%
   sound and then 20.00, a clean log earns 1.41, and 4.64 with `shell 0-200cm 240mm`.
7. **`compare` can panic within the limits,** though on no real tally: 1.6 million logs of 200 m by
   20 m that shells reject, beside one twig that's paid, under a handbook with no trim.
