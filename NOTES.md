# Notes

## Open questions
None.

## Rules that must always hold
1. Every valid sample gets exactly one class, and its shares are within that class's bounds.
2. A sample on a boundary or a corner always gets the class that the tie rule gives, however its
   numbers were written and whatever order its rows are in. Adding up and scaling fractions is
   exact, so it never moves a sample off a boundary.
3. Sand, silt and clay come from interpolating on a logarithmic size scale, with gravel left out.
4. The shares that I'm shown total exactly 100%, whether there are three or four, and none is
   negative.
5. Rounding never changes the class: if I look up the printed shares in the table, I find the
   printed class. If the sand is split, I add up its two shares first.
6. A sample whose measurements contradict each other, or don't span the cutoffs, is refused with a
   reason, and no other sample is affected. One that has reached 100% or 0% spans the cutoffs
   beyond, and gets exactly the result that it would with their rows written out. No other sample
   spans a cutoff that it doesn't reach.
7. No row of measurements, and no column of a wide sheet, is left out of the results without my
   being told. There's one limit: ditto marks on a line that's short of a cell can hide a row.
8. A row of a wide sheet gets exactly the shares and class that its measurements would get if
   written one to a row, whatever its units and the order of its columns.
9. Splitting the sand never changes a sample's silt, clay or class, or whether it's refused.
10. A warning never changes the output or the exit code.

## Other rules
### Rows and cells
- Headings may be in any case and order. Only the three that are used mustn't be repeated, or with
  `--wide` only `sample`.
- Headings, names and other cells are trimmed, so one of only spaces is empty. A row of only spaces
  and commas is skipped, wherever it is.
- A percentage may end in `%`, but a cell of only `%` is unreadable, even in a wide sheet. Decimal
  commas aren't read.
- A diameter may be repeated within a sample only with the same percentage. That includes two
  columns of percent finer for one size.
- One bad row refuses its whole sample, and only the first reason is given.
- A row with no sample name or the wrong number of cells stops the run before any output, since it
  can't be pinned on one sample.
- A second row of headings is reported as that even if it also has no name or the wrong number of
  cells, or begins with a byte-order mark. A heading that could be two ranges counts as one there.
- The checks for a hidden row cover the headings too, and a lone CR counts as a line's end.

### Size headings
- A size in microns with more than 27 decimal places stops the run, since it can't be written in
  millimeters and mustn't be rounded.
- A point that belongs to a size is never given to the label instead, so `sand .2-.2 mm` and
  `Fr .0.02-2 mm` stop the run. The opening brackets that can come before one are `(`, `[` and `{`.
- A heading holds a number with a unit even if a hyphen, an underscore, `(` or `[` comes between
  them, as in `passing 2 (mm)`, unless the number ends a word, as in `D50 (mm)`. A unit is a whole
  word, so `10 mmol` has none.

### The scheme and the options
- In a class's name, any run of spaces, of any kind, counts as one plain space.
- A line of the class table that no soil can meet is refused, as a likely typing mistake.
- The size for `--split-sand` is trimmed, as a cell is, and is checked before any sample is read.

### Rounding
- Of two roundings that are as close, the one that rounds clay up wins, and then silt.
- The two sand shares are rounded last, and of two ways that are as close, the one that rounds the
  finer sand up wins. A tie that needs interpolated amounts to cancel, between different pairs of
  sieves, may instead be settled by the logarithms' last bits, in the same way each time.
- If no rounding of up to 50 places keeps the class, the shares are printed as fractions, such as
  `100/3`. That takes a corner or an edge that decimals can't express, or a sample that misses a
  corner only after the 50th place.

### The output and the warnings
- Samples are printed in the order of their first rows, and a control character becomes U+FFFD.
- Warnings come before the results: first the list of ignored columns, then those about names, in
  the order of the later name's first row, and then those about rows that may be fractions, in the
  rows' order. A run that's stopped by an option or a file that can't be used gives none.
- An ignored column is listed even if all its cells are empty. A repeated heading is listed once for
  each of its columns.
