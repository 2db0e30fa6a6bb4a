# Reviews

## 2027-01-09, at 107ead7
**Tried.** An exact model, written apart from the code, agreed with `measure`, `pay --csv`, the
totals of `compare`, the diameter rows of `chart` and a sample of `explain`'s sections, on 6,000
random logs with overlapping cores, wedges and shells under 150 handbooks. About 150 odd files
covered limits, quotes, line endings, encodings, look-alike names, misplaced defects, bad JSON and
files cut short. I also tried links, pipes, a full disk, one log with 4,000 defects (0.7 s), three
million logs with shells (up to 5.3 s and 1.5 GB), and the build from before shells. I found no
wrong volume or amount for a log that was read. Everything below uses the sample handbook.

### Bugs, worst first
**1. Shells turn the chart's finding on which sizes the old rounding favored.**

    load,log,length_cm,butt_mm,top_mm,defects
    A,1,410,205,195,
    A,2,410,305,295,
    A,3,410,305,295,shell 0-410cm 200mm

- Right: rounding most favored 20-25 cm, at +10.18%, against +6.79% for each 30-35 cm log. That's
  what `chart` says without the shell. The old routine never sees a shell, so its pay and its
  rounding are the same with it, and SPEC.md asks which sizes that rounding favored.
- Did: "the old rounding most favored 30-35 cm (2 logs), at +13.58%", twice what it added to either.
- On the sample tally, two burnt logs in 300 are enough. Give log 37 of T1 `shell 0-732cm 250mm` and
  log 24 of T2 `shell 0-798cm 250mm`. The finding by length goes from 10-12 m to 6-8 m, at +2.25%,
  though Rounding in `compare` stays at +2.5246.
- The figures do follow NOTES.md's rule for a class's percentage, so that rule is in question too.
  The owner had the same wrong finding mended when a cull caused it (ab9b0e2).

**2. Ditto marks can still hide a log, if one of their rows lacks a comma.**

    load,log,length_cm,butt_mm,top_mm,defects,note
    A,1,410,300,300,,wet
    A,2,410,300,300,,"
    A,3,410,300,300,"

- Right: refuse the tally, as either slip does alone. One bad row refuses it, and every log counts.
- Did: `measure` exits with 0 and "To pay: 0.5654 m³, from 2 logs". Log 3 is gone, with no warning.
- With no note column, the rows `",2,410,300,300` and `",3,410,300,300,` lose log 2 in the same way.

**3. Some tallies with no shell are newly refused.**
- Input: a clean log, `A,1,410,300,300,`, with the note `Shell 24-7 station`, or with its load named
  `Shell 1-2 MMC`.
- Right: 0.2827 m³, as the build at 7d3af6e pays for both. The ticket and rule 12 of NOTES.md say
  that a tally with no shell gets the same answers as before.
- Did: exits with 1, saying that the text "belongs in the defects column". Open question 2 in
  NOTES.md admits the note. The load's name isn't admitted anywhere.

**4. A wrapped heading refuses a good tally.**

    load,log,length_cm,butt_mm,top_mm,defects,"Felling
    date",species,block,driver,truck,note
    A,1,410,300,300,,2027-01-08,pine,B4,Ann,7,

- Right: 0.2827 m³, as when the heading is on one line. NOTES.md lets a cell have several lines
  unless two have commas enough for a whole row. A row here has 11 commas, and these have 6 and 5.
- Did: exits with 1, and "line 1: a quote on this line takes in the rows below it".

### Gaps for the owner to decide
1. **A misplaced defect can be paid as sound wood.** It's noticed only at the start of a cell or
   after a `;`. With `shell 0-400cm 150mm` on a note's second line, or after `burnt, ` or `charred `,
   a 410 cm by 300 mm log is paid 0.2827 m³. In the defects column, that shell rejects it. So too for
   a second defect that follows a comma and has an en dash, as in `shell 0–400cm 150mm`.
2. **Counting the logs, as README.md advises, misses a file that's cut within its last row.** A last
   cell of `West` cut to `We` pays a new crew, and a `top_mm` of 280 cut to 28 is measured as 28.
3. **A ditto mark that a spreadsheet saved is a name.** A crew cell of `""""` pays a crew called `"`.
4. **Some names that read alike are paid twice:** `7` and `７`, `T-1` and `T–1`, `T1` and `T 1`, and
   `A1` with a Latin or a Cyrillic A. NOTES.md's rule doesn't call these look-alikes.
5. **A shell as wide as the measured log can cost wood,** since it's set against rounded diameters.
   `A,1,410,299,299,shell 0-410cm 299mm` is 99.33% sound. The ticket says that it costs nothing
   where it's "as wide as the log or wider".
6. **A shell can raise the money,** if a later grade has a higher price. With grades of 5.00 for 90%
   sound and then 20.00, a clean log earns 1.41, and 4.64 with `shell 0-200cm 240mm`.
7. **`compare` can panic within the limits,** though on no real tally: 1.6 million logs of 200 m by
   20 m that shells reject, beside one twig that's paid, under a handbook with no trim.

## 2027-01-09, second review, at 037c8d9
The code is the same as in the review above, so its findings still stand.

**Tried.** I looked where that review didn't. A separate model, given `measure`'s volumes, agreed
with every row of `compare` and every row, bar, grid and finding of `chart`, on 11,310 random logs
under 400 handbooks and various class widths. I compared the reader with another CSV reader on
20,000 damaged tallies, and tried odd headings, numbers in JSON, command lines, closed streams and a
missing logvol.foreign. Nothing was slow: 16,384 columns, a million blank rows, 5,000 grades,
sections of 1 cm, or six million logs in `compare` (10 s). I found no panic, and no wrong volume or
amount for a log that was read. Everything below uses the sample handbook and rates.

### Bugs, worst first
Bugs 1 and 2 are new ways to the harm of bugs 2 and 1 above, so mend each pair together.

**1. Ditto marks hide a log, with no comma missing, if one of their rows has a wrapped cell.**

    crew,load,log,length_cm,butt_mm,top_mm,defects,note
    West,A,1,410,300,300,,wet
    West,A,2,410,300,300,"core 0-100cm 80mm;
    wedge 0-100cm 0-30deg","
    East,A,3,410,300,300,,"

- Right: refuse the tally, as ditto marks do when no cell is wrapped. Every log counts once (rules 5
  and 8). With `wet` for each ditto mark, East is paid 5.23.
- Did: `pay --csv` exits with 0 and lists only West. Log 3 and its crew are gone, with no warning.
- A two-line note before a column of ditto marks does the same in `measure`. README.md admits this
  loss only for a row that lacks a comma.

**2. A log that the book rejects turns the chart's finding, with no shell in the tally.**

    load,log,length_cm,butt_mm,top_mm,defects
    A,1,410,255,245,
    A,2,310,405,295,
    A,3,310,405,295,wedge 0-145cm 0-360deg

- Right: rounding most favored 25-30 cm, at +8.16%. It added under 6% to each of the 35-40 cm logs,
  and without the wedge `chart` gives that class +5.66%.
- Did: "the old rounding most favored 35-40 cm (2 logs), at +8.59%".
- With only log 3 and a clean `A,1,410,300,300,`, it says that "the old rounding favored no class",
  while `compare` shows +0.0087 under Rounding.
- On the sample tally, changing only `min_sound_percent` to 90 moves the finding by length from
  10-12 m to 6-8 m. The old routine never sees the handbook, and Rounding stays at +2.5246.
- As before, the figures follow NOTES.md's rule for percentages, so that rule is in question too.

**3. Columns that should be ignored can refuse a good tally.**
- Input: a clean log, `A,1,410,300,300,`, with two more columns that are both headed `note`. Or the
  same log with a `crew` of `Core 2-North`.
- Right: `measure` pays 0.2827 m³. README.md says that other columns are ignored, and that every
  command but `pay` ignores the crew. `Core 2-North` is a name, as `Shell 1-2` is there.
- Did: exits with 1. It says "two columns have the same name", without saying which, or that the
  crew's name is a defect that "belongs in the defects column".

### Gaps for the owner to decide
1. **A slip in the length is paid in full.** `4100` for `410`, on a 300-280 mm log, earns 50.02 and
   not 4.89. Nothing holds a 41 m log, and the longer length loosens the taper check too.
2. **The old routine culls some logs that are exactly half sound, by floating-point error.** With
   `wedge 0-400cm 0-90deg; wedge 0-400cm 180-270deg` on a 410 cm log with no taper, it pays at 210
   and 240 mm, but not at 220 or 230 mm. `compare` shows -100% under Defects for those, as if size
   mattered. legacy/ was written from the spec, so the company's own routine may not do this.
3. **A control character makes a new name.** Tag `7`, and `7` with a DEL after it, are both paid. A
   file that ends in `West` and DOS's Ctrl-Z pays a crew `West�`. Two crews that differ only in a
   control character get two rows with the same name in `pay --csv`.
4. **Tags `7` and `7.0` are both paid,** though `410.0` is read as 410 in a column of numbers. An
   export that writes numbers that way can do the same to tags.
5. **`measure` and `pay` won't start without logvol.foreign,** though neither uses the old routine.
   They exit with 2, which README.md gives for a bad command line.
