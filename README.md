# soil-texture

Turns soil particle size measurements into USDA texture classes. It interpolates each sample on a
logarithmic size scale, leaves out the gravel, and prints the shares of sand, silt and clay with the
class.

    stet release -o out/soil-texture
    out/soil-texture --scheme usda.txt example.csv

prints

    sample,sand,silt,clay,class,refusal
    north field,40.0,43.0,17.0,loam,
    river bank,71.5,21.1,7.4,sandy loam,
    on the line,40.0,33.0,27.0,clay loam,
    mixed up,,,,,35% finer than 0.002 mm contradicts 30% finer than 0.05 mm
    sieves only,,,,,no measurement at or below the 0.002 mm cutoff

With no file of samples, it reads standard input. `--decimals N` shows N places in place of one,
`--wide` reads [a sheet with a row for each sample](#a-row-for-each-sample), and `--split-sand SIZE`
shows [the sand as two shares](#splitting-the-sand).
It exits with 0 if every sample got a class, 1 if any was refused (as here), 2 if an option or a
whole file can't be used, and 3 if the output couldn't be written. A closed pipe, as with `| head`,
ends it quietly with 141.

## The samples
A UTF-8 CSV file with a row for each measurement, so that every sample can have its own diameters.
Rows with the same name are one sample, in any order. Other columns are ignored.

    sample,diameter_mm,percent_finer
    north field,0.002,17
    north field,0.05,60
    north field,2,100

Percentages are of the whole sample. Numbers are read exactly, with up to 8 digits before the point
and 30 after, so `0.05`, `.050` and `5e-2` are the same. A sample is refused if a number is
unreadable or out of range, if its measurements contradict each other, if they don't reach both the
clay and the sand cutoff, or if it's all gravel.

You can stop sieving once everything passes. If a sample's largest diameter has exactly 100% finer,
so has every cutoff above it, and if its smallest has exactly 0%, so has every cutoff below it.
Nothing else is extended, so 99.9% at 1 mm doesn't reach the sand cutoff. A sample with 0% at or
above the sand cutoff is all gravel.

Names that differ only in the case of the letters A to Z are separate samples, as the horizons `Ab`
and `AB` are, but each later one gets a warning on standard error. It doesn't change the output or
the exit code. Any other mistyped name makes a separate sample, with no warning.

    soil-texture: warning: samples B and b differ only in case

Keep each sheet in its own file. A later row that has `diameter_mm` or `percent_finer`, in any case,
under either of those headings looks like a second row of headings. It stops the run before any
output, with its line, even if it matches the first row. Headings that are worded differently, or
that all fall in other columns, aren't noticed, and the rows below are read under the first ones.

A cell that holds a quote has to be in quotes itself, with that quote doubled, so write a `3/8"`
sieve as `"3/8"""`. A bare one stops the run, even in a column that's ignored.

Don't use `"` as a ditto mark, since CSV reads everything from one quote to the next as a single
cell. A quoted cell, in any column, that runs over a line's end and holds at least as many commas as
separate the headings may be hiding a row, so it stops the run, with the line on which its row
begins. That limits a real note too: under four headings, a note of several lines can have at most
two commas. A note of one line can have any number.

Ditto marks in three or more columns can hide a row without any one cell having that many commas.
So the run also stops wherever two lines that each have a row's commas were read as one row. Neither
check is sure to notice a line that also has too few cells.

## A row for each sample
With `--wide`, the file has a `sample` column and a column for each size, in any order. Each row
gives one row of results, even if its name repeats. Cells are read as percentages are above, and the
leftmost bad one refuses its sample. The other refusals, the warning about names and the checks on
quotes are the same too.

A size heading is `<SIZE UNIT`, `SIZE-SIZE UNIT` or `>SIZE UNIT`, perhaps in round brackets, and
perhaps after a label that has no digit, `<` or `>`. The unit is `mm`, `um` or `µm`, in either case.
A range's sizes may come in either order, with a hyphen or an en dash, and `0-2um` means `<2um`. Any
other heading that holds `<`, `>` or a number with one of those units, or that begins with a digit
or a point, stops the run, as `passing 0.075mm` does. **The remaining columns are ignored,** even
`Sand` or `No. 200`. One warning on standard error lists them all, from left to right, and gives a
blank heading by its place, counting from 1. It doesn't change the output or the exit code.

    soil-texture: warning: ignored columns: 'depth', column 3, 'No. 200'

A point just before a range's first digit belongs to the size if it begins the heading, or follows a
space or an opening bracket, as in `silt .002-.05 mm`. So `Fr .2-0.02 mm` ends at 0.2 mm, whatever
was meant. After anything else, a heading that could be two ranges, such as `Fr.2-0.02 mm`, stops
the run: write `Fr. 2-0.02 mm` or `Fr 0.2-0.02 mm`. `Fr.0.02-0.002 mm` can only be one, and is read.

A heading such as `pH (<2 mm)` has the form of a size, so it's read as one. **Rename such a column,**
for example to `pH`.

A later row that has a size heading in any of the size columns looks like a second row of headings,
and stops the run. A cell such as `<0.1` or `Clay` only refuses its sample, so a second sheet that's
headed like that, or has no headings, is still read under the first one's.

If every size heading is a `<`, each cell is the **percent finer**. An empty one wasn't measured.

    sample,<1um,<2um,<4um,<50um,<2mm
    north field,,17,,60,100
    on the line,20,,34,60,100

Fractions that are headed by their upper sizes, as in `Clay (<2um),Silt (<50um),Sand (<2mm)`, can't
be told from a stony soil's percent finer, and are read as that. **Head them with ranges.** A row
gets a warning if its filled cells are all sound, total from 99 to 101, and none is exactly 100,
even if it's then refused. So a stony soil may get one, and fractions get none if one is 100 or they
have another total, as they may with gravel on top. It doesn't change the output or the exit code.

    soil-texture: warning: line 2 totals about 100%, so its cells may be fractions, not percent finer

Otherwise each cell is a **fraction**: the percentage within its heading's sizes.

    sample,depth,Clay (<2 µm),Silt (2-63 µm),Sand (63-2000 µm),Gravel (>2 mm)
    pit 1,0-20,18,42,40,12
    pit 1,20-45,9,27,24,40

From fine to coarse, the headings have to be one `<`, any ranges and at most one `>`, with no gap or
overlap, or the run stops. A row is refused if a cell is empty, or unless its cells total from 99 to
101, either with or without the `>` column. Its measurements are the running totals, as exact
percentages of the total of all its cells. So with no `>` column, or 0 in it, the curve ends at 100%.

## Splitting the sand
`--split-sand SIZE` shows the sand above and below SIZE millimeters, in place of the `sand` column.
At 0.1, the finer share is the USDA's very fine sand.

    out/soil-texture --scheme usda.txt --split-sand 0.1 example.csv

prints

    sample,coarser_sand,finer_sand,silt,clay,class,refusal
    north field,32.5,7.5,43.0,17.0,loam,
    river bank,59.6,11.9,21.1,7.4,sandy loam,
    on the line,32.5,7.5,33.0,27.0,clay loam,
    mixed up,,,,,,35% finer than 0.002 mm contradicts 30% finer than 0.05 mm
    sieves only,,,,,,no measurement at or below the 0.002 mm cutoff

SIZE is written as a diameter is. It has to be above the scheme's silt cutoff and below its sand
cutoff, or the run stops. The amount finer than it is interpolated as it is for a cutoff, so the lab
needn't have used that sieve. Both shares are percentages of the soil without its gravel. They have
their row's decimals, and add up to the sand that would be shown without the option. The rest of the
row doesn't change.

## The scheme
The scheme file has the three size cutoffs, in millimeters, and the class table. [usda.txt](usda.txt)
is the whole USDA system, and has lines like these:

    cutoff clay: 0.002
    class loam:       7 <= clay < 27, 28 <= silt < 50, sand <= 52
    class loamy sand: silt + 1.5 * clay >= 15, silt + 2 * clay < 30

**usda.txt hasn't been compared with a published copy.**

A soil has to meet all the conditions on a line, and a class may have several lines. Names that
differ in case are two classes. `#` starts a comment. A table that leaves any soil without a class,
or in which two classes share more than an edge or a corner, as the rough ranges in textbooks do, is
refused with an example of such a soil.

## The tie rule
**A sample on a boundary or corner goes to the first class in the table whose conditions it meets.**
`<=` and `>=` include the boundary, and `<` and `>` don't. In usda.txt only one class includes each
boundary: the one with more clay, more silt or less sand. So exactly 27% clay is clay loam, not loam.

There's no tolerance. Shares are exact fractions, apart from the logarithms, which are good for 50
places and keep exact ratios exact: 0.002 mm is precisely halfway from 0.001 to 0.004.

## Rounding
The class is decided before rounding. Each share is then rounded up or down, in the closest way that
totals 100 and has the same class, so a loam with 26.96% clay shows 26.9. If there's no such way, as
can happen beside a corner, that row gets more decimals.

## What's proved, and what isn't
The proofs start from the numbers and bounds that were read, and stop before anything is printed.
They take the logarithms as computed, and don't rule out a stop with an internal error.

Proved, for any cutoffs and any table, of the shares of sand, silt and clay:
- A sample is refused exactly when it has a bad row, two of its measurements contradict each other,
  it's all gravel, or it doesn't span the cutoffs. To span them, it has to go down to the clay
  cutoff or to 0%, and up to the sand cutoff or to 100%. Every other sample gets a class.
- Two measurements that are named as contradictory are the sample's, and do contradict each other.
- If a sample has reached 100% or 0%, writing out its rows for the cutoffs beyond doesn't change its
  class, its shares or whether it's refused.
- A table that's accepted has a class for every soil, including those on edges and corners. A line
  is refused as impossible only if no soil meets it.
- The class is that of the first line whose bounds hold the unrounded shares, and equal shares get
  the same class. Neither a sample's name nor the order of its rows changes its shares or its class.
- The amount at a cutoff lies between the nearest measurements, on the straight line that the
  computed logarithms give, or else is the 100% or 0% at which the curve ended. The shares are those
  amounts' exact proportions without gravel.
- The shares never contradict a measurement. If all three cutoffs were measured, that makes them
  exactly the measured ones.
- A row of fractions passes the check on its total exactly when that's from 99 to 101, with or
  without the `>` column. The fractions are added up exactly, and if they go from fine to coarse,
  their running totals can't contradict each other. Putting them in that order is only tested.
- Two samples whose measurements are the same percentages of different totals are both refused, or
  get the same class and unrounded shares. That they're printed the same is only tested.
- Rounded shares total exactly 100, and rounding moves each by less than one in the last place.
  No rounding that keeps the class moves them less in total, and a row gets extra decimals only if
  every rounding with fewer would change its class.

Proved of `--split-sand`, for any size between the silt and sand cutoffs:
- It never changes whether a sample is refused, or its silt, clay or class.
- Neither share of sand is negative, before or after rounding.
- Unrounded, the two total exactly the sand, and the coarser never contradicts a measurement. If
  SIZE and the sand cutoff were measured, that makes it exactly the measured one.
- Rounded, they total exactly the rounded sand, and each has moved by less than one in the last
  place.

Checked on every call:
- The rounded shares have the same class as the unrounded ones.
- Four facts that the proofs rely on: the computed logarithms keep sizes in order, the amounts at
  the three cutoffs are in order, an edge crosses the outline of an area at most twice, and a common
  divisor leaves no remainder. If one were false, the program would stop, and not give a wrong
  class.

Only tested:
- Reading the numbers, the options and the two files, and so that a number's spelling doesn't matter.
- Reading a wide sheet: its headings and units, that every column is read or named as ignored, that
  its fractions join, and that each row gets the result that its measurements would if written one
  to a row.
- That a second row of headings, or a heading that could be two ranges, stops the run.
- That quotes can't hide a row that has all its cells without an error.
- Grouping rows by name, and that each sample gets the row that it would on its own.
- Printing the results: that each column, including the two of a split sand, shows the share that
  was proved. Also the warnings and the exit codes.
- Which reason a refusal gives, and that it's the same with the sand split, or with the rows beyond
  100% or 0% written out.
- The logarithms' accuracy, and so the precise value of an interpolated share, and that a sample
  which interpolates exactly onto a boundary is found to be on it.
- That no valid sample stops the program, even with the closest or furthest sizes and cutoffs.
- Which of two equally close roundings wins, including a tie between the two shares of sand.
- Where the amount at SIZE lies between its two measurements, and that the shares of sand are
  rounded in the closest way. Also that they're the same in a wide sheet, or with the rows beyond
  100% or 0% written out.
- Finding a table's overlaps and impossible lines, that a sound table is accepted, and that an
  example soil shows its flaw. The generated tables have sloping edges too.
- That usda.txt is the USDA triangle, at every half percent, against a second version of the rules.
