# Notes

## Open questions
- **Should ditto marks in three or more columns stop the run too?** Two rows such as
  `B,",",",0.05,70` are valid CSV for one row, and no cell of it has a row's commas. Such cells have
  to be read as CSV, and no row may be left out unannounced, so the run warns and goes on. The class
  may then be wrong, and the exit code doesn't show it.
- **Does a sample that's 100% finer than 1 mm span the 2 mm cutoff?** Its value at 2 mm can only be
  100%, but the spec refuses measurements that don't span the cutoffs, so it's refused. The same
  goes for 0% at a size above the clay cutoff. Adding the row for the cutoff gets it accepted.
- **Is a table of plain minimums and maximums enough?** Not for the USDA triangle, where sand and
  loamy sand have sloping edges, so a bound may also be a sum such as `silt + 1.5 * clay < 15`. The
  rough ranges that textbooks print overlap each other, and a table of those is refused.
- **Should names that differ only in case be the same?** They aren't, since a lab's `A` and `a` may
  be two samples. So a row that's mistyped as `b` is left out of `B`, which can still get a class,
  and a different one. The only sign is an extra sample `b`, which is refused. That goes too for
  names that only look alike, such as the two ways to encode `é`. In the table, `Sandy Loam` on one
  line and `sandy loam` on another are two classes, with no warning. The alternatives are to merge
  such names, or to refuse a file that has both.
- **Should a stray quote in an unused column stop the run?** A sieve that's noted as `3/8"`, in a
  cell that isn't itself in quotes, makes the CSV invalid, so the file is refused with that line's
  number. Allowing it would help with files typed by hand, but could hide a cell that was split.
- **Is usda.txt right?** It agrees with a second version of the rules, in the tests, but
  nobody has compared either with a published copy.

## Rules that must always hold
1. Every valid sample gets exactly one class, and its shares are within that class's bounds.
2. A sample on a boundary or a corner always gets the class that the tie rule gives, however its
   numbers were written and whatever order its rows are in.
3. Sand, silt and clay come from interpolating on a logarithmic size scale, with gravel left out.
4. The three shares that I'm shown total exactly 100%.
5. Rounding never changes the class: if I look up the printed shares in the table, I find the
   printed class.
6. A sample whose measurements contradict each other, or don't span the cutoffs, is refused with a
   reason, and no other sample is affected.
7. No row of measurements is left out of the results without my being told.

## Other rules
- Samples are printed in the order of their first rows. Names are trimmed, and their case matters.
- A diameter may be repeated within a sample only with the same percentage.
- One bad row refuses its whole sample, and only the first reason is given.
- A row with no sample name or the wrong number of cells stops the run before any output, since it
  can't be pinned on one sample. A row of only spaces and commas is skipped, wherever it is.
- The checks for a hidden row cover the headings too, and a lone CR counts as a line's end.
- Headings may be in any case and order. Only the three that are used mustn't be repeated.
- A percentage may end in `%`. Decimal commas aren't read.
- In a class's name, any run of spaces, of any kind, counts as one plain space.
- A line of the class table that no soil can meet is refused, as a likely typing mistake.
- Of two roundings that are as close, the one that rounds clay up wins, and then silt.
- If no rounding of up to 50 places keeps the class, the shares are printed as fractions, such as
  `100/3`. That takes a corner or an edge that decimals can't express, or a sample that misses a
  corner only after the 50th place.
- In the output, a control character becomes U+FFFD, and a cell that a spreadsheet would run as a
  formula gets a `'` before it.
