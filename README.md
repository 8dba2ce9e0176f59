# soil-texture

Soil labs don't all measure at the same particle sizes. This command brings their results onto the
USDA texture system. It interpolates each sample on a logarithmic size scale, leaves out the gravel,
and prints the shares of sand, silt and clay with the class, such as loam or silty clay.

## Classifying samples
Build the program, and run it on the example in this folder:

    stet release -o out/soil-texture
    out/soil-texture --scheme usda.txt example.csv

It prints a row for each sample, with either its class or the reason that it was refused:

    sample,sand,silt,clay,class,refusal
    north field,40.0,43.0,17.0,loam,
    river bank,71.5,21.1,7.4,sandy loam,
    on the line,40.0,33.0,27.0,clay loam,
    mixed up,,,,,35% finer than 0.002 mm contradicts 30% finer than 0.05 mm
    sieves only,,,,,no measurement at or below the 0.002 mm cutoff

[usda.txt](usda.txt) is [the scheme](#the-scheme), which gives the size cutoffs and the classes.
[example.csv](example.csv) holds the samples, as a UTF-8 CSV file with a row for each measurement:

    sample,diameter_mm,percent_finer
    north field,0.002,17
    north field,0.05,60
    north field,2,100

Rows with the same name are one sample, in any order, and every sample can have its own diameters.
Percentages are of the whole sample, and other columns are ignored. Numbers are read exactly, so
`0.05`, `.050` and `5e-2` are the same.

A sample is refused if a number is unreadable or out of range, if its measurements contradict each
other, if they don't reach both the clay and the sand cutoff, or if it's all gravel. You can stop
sieving once everything passes: if a sample's largest diameter has exactly 100% finer, so has every
cutoff above it, and if its smallest has exactly 0%, so has every cutoff below it. A sample with 0%
at or above the sand cutoff is all gravel.

With no file of samples, the program reads standard input. `--decimals N` shows N places in place of
one, `--wide` reads [a sheet with a row for each sample](#a-row-for-each-sample), and
`--split-sand SIZE` shows [the sand as two shares](#splitting-the-sand).

It exits with 0 if every sample got a class, 1 if any was refused (as here), 2 if an option or a
whole file can't be used, and 3 if the output couldn't be written. A closed pipe, as with `| head`,
ends it quietly with 141. Warnings and the count of refused samples go to standard error. A warning
never changes the output or the exit code.

Some mistakes in a sheet go unnoticed, so read [the limits](#limits) before you rely on a result.

## Boundaries and rounding
**The tie rule: a sample on a boundary or corner goes to the first class in the table whose
conditions it meets.** `<=` and `>=` include the boundary, and `<` and `>` don't. In usda.txt only
one class includes each boundary: the one with more clay, more silt or less sand. So exactly 27%
clay is clay loam, not loam.

There's no tolerance. Shares are exact fractions, apart from the logarithms, which are good for 50
places and keep exact ratios exact: 0.002 mm is precisely halfway from 0.001 to 0.004.

The class is decided before rounding. Each share is then rounded up or down, in the closest way that
totals 100 and has the same class, so a loam with 26.96% clay shows 26.9. If there's no such way, as
can happen beside a corner, that row gets more decimals.

## A row for each sample
With `--wide`, the file has a `sample` column and a column for each size, in any order. Each row
gives one row of results, even if its name repeats. Each cell is a percentage, and the leftmost bad
one refuses its sample. The other refusals are the same as without `--wide`.

If every size heading is a `<`, each cell is the **percent finer**. An empty one wasn't measured.

    sample,<1um,<2um,<4um,<50um,<2mm
    north field,,17,,60,100
    on the line,20,,34,60,100

Otherwise each cell is a **fraction**: the percentage within its heading's sizes.

    sample,depth,Clay (<2 µm),Silt (2-63 µm),Sand (63-2000 µm),Gravel (>2 mm)
    pit 1,0-20,18,42,40,12
    pit 1,20-45,9,27,24,40

From fine to coarse, the fractions have to be one `<`, any ranges and at most one `>`, with no gap
or overlap, or the run stops. A row is refused if a cell is empty, or unless its cells total from 99
to 101, either with or without the `>` column. Its measurements are the running totals, as exact
percentages of the total of all its cells. So with no `>` column, or 0 in it, the curve ends at
100%.

A size heading is `<SIZE UNIT`, `SIZE-SIZE UNIT` or `>SIZE UNIT`, perhaps in round brackets, and
perhaps after a label that has no digit, `<` or `>`. The unit is `mm`, `um` or `µm`, in either case.
A range's sizes may come in either order, with a hyphen or an en dash, and `0-2um` means `<2um`. Any
other heading that holds `<`, `>` or a number with one of those units, or that begins with a digit
or a point, stops the run, as `passing 0.075mm` does. **The remaining columns are ignored,** even
`Sand` or `No. 200`. One warning lists them all, from left to right, and gives a blank heading by
its place, counting from 1:

    soil-texture: warning: ignored columns: 'depth', column 3, 'No. 200'

## Splitting the sand
`--split-sand SIZE` shows the sand above and below SIZE millimeters, in place of the `sand` column.
At 0.1, the finer share is the USDA's very fine sand.

    out/soil-texture --scheme usda.txt --split-sand 0.1 example.csv

This prints:

    sample,coarser_sand,finer_sand,silt,clay,class,refusal
    north field,32.5,7.5,43.0,17.0,loam,
    river bank,59.6,11.9,21.1,7.4,sandy loam,
    on the line,32.5,7.5,33.0,27.0,clay loam,
    mixed up,,,,,,35% finer than 0.002 mm contradicts 30% finer than 0.05 mm
    sieves only,,,,,,no measurement at or below the 0.002 mm cutoff

SIZE is written as a diameter is. It has to be above the scheme's silt cutoff and below its sand
cutoff, or the run stops. The amount finer than it is interpolated as it is for a cutoff, so the lab
needn't have used that sieve. Both shares are percentages of the soil without its gravel. They have
their row's decimals, and add up to the sand that would be shown without the option. The rest of the
row doesn't change.

## The scheme
The scheme file has the three size cutoffs, in millimeters, and the class table. usda.txt is the
whole USDA system, and has lines like these:

    cutoff clay: 0.002
    class loam:       7 <= clay < 27, 28 <= silt < 50, sand <= 52
    class loamy sand: silt + 1.5 * clay >= 15, silt + 2 * clay < 30

A soil has to meet all the conditions on a line, and a class may have several lines. Names that
differ in case are two classes. `#` starts a comment. A table that leaves any soil without a class,
or in which two classes share more than an edge or a corner, as the rough ranges in textbooks do, is
refused with an example of such a soil.

## Limits
**usda.txt hasn't been compared with a published copy.**

### Numbers
A number can have up to 8 digits before the point and 30 after. A curve is only extended from
exactly 100% or 0%, so 99.9% at 1 mm doesn't reach the sand cutoff. Nothing notices microns under
`diameter_mm` once a curve reaches 0% or 100%, or a file that's cut short inside its last number.

### Names
A mistyped name makes a separate sample. Nothing notices that the intended sample lost a row, which
can change its class. Names that differ only in the case of the letters A to Z are separate samples
too, as the horizons `Ab` and `AB` are, but each later one gets a warning:

    soil-texture: warning: samples B and b differ only in case

Without `--wide`, two depths under one name are one sample. Nothing notices that if their
measurements don't contradict each other.

In the output, a cell that a spreadsheet would run as a formula gets a `'` before it. The `'` can
also go inside a name, after a comma or a semicolon, so `plot 3,+N` becomes `plot 3,'+N`.

### Two sheets in one file
Keep each sheet in its own file. A later row that looks like a second row of headings stops the run
before any output, with its line, even if it matches the first row. That's a row with `diameter_mm`
or `percent_finer`, in any case, under either of those headings, or with `--wide`, a row with a size
heading in any size column.

Headings that are worded differently, or that all fall in other columns, aren't noticed, and nor is
a second sheet with no headings. Its rows are read under the first sheet's. With `--wide`, a cell
such as `<0.1` or `Clay` only refuses its own sample.

### Quotes
In either layout, a cell that holds a quote has to be in quotes itself, with that quote doubled, so
write a `3/8"` sieve as `"3/8"""`. A bare one stops the run, even in a column that's ignored.

Don't use `"` as a ditto mark, since CSV reads everything from one quote to the next as a single
cell, which can hide a row. The run stops, with the line on which the row begins, if a quoted cell
in any column runs over a line's end and holds at least as many commas as separate the headings. It
also stops if two lines that each have a row's commas were read as one row, as happens with ditto
marks in three or more columns. Neither check is sure to notice a line that also has too few cells.

That limits a real note too: under four headings, a note of several lines can have at most two
commas. A note of one line can have any number.

### Headings with `--wide`
Fractions that are headed by their upper sizes, as in `Clay (<2um),Silt (<50um),Sand (<2mm)`, can't
be told from a stony soil's percent finer, and are read as that. **Head them with ranges.** A row
gets a warning if its filled cells are all sound, total from 99 to 101, and none is exactly 100,
even if it's then refused. So a stony soil may get one, and fractions get none if one is 100 or they
have another total, as they may with gravel on top.

    soil-texture: warning: line 2 totals about 100%, so its cells may be fractions, not percent finer

A heading such as `pH (<2 mm)` has the form of a size, so it's read as one. **Rename such a
column,** for example to `pH`.

A point just before a range's first digit belongs to the size if it begins the heading, or follows a
space or an opening bracket, as in `silt .002-.05 mm`. So `Fr .2-0.02 mm` ends at 0.2 mm, whatever
was meant. After anything else, a heading that could be two ranges, such as `Fr.2-0.02 mm`, stops
the run: write `Fr. 2-0.02 mm` or `Fr 0.2-0.02 mm`. `Fr.0.02-0.002 mm` can only be one, and is read.

## What's proved, and what's only tested
The proofs hold for any cutoffs and any table. They start from the numbers that were read, stop
before anything is printed, and take the logarithms as computed. They don't rule out a stop with an
internal error.

**These rules are proved:**
- A sample is refused exactly when it has a bad row, two of its measurements contradict each other,
  it's all gravel, or it doesn't span the cutoffs. Two measurements that are named as contradictory
  are its own, and do contradict each other.
- Every other sample gets the class of the first line whose bounds hold its unrounded shares. An
  accepted table has a class for every soil, and a line is called impossible only if no soil meets
  it.
- The amount at each cutoff is on the straight line between the nearest measurements, or is the 100%
  or 0% at which the curve ended. The shares are those amounts' exact proportions without gravel,
  and never contradict a measurement.
- Neither a sample's name nor the order of its rows changes its shares or its class. Writing out its
  rows beyond 100% or 0% changes neither those nor whether it's refused. Two samples with the same
  percentages of different totals are both refused, or get the same class and unrounded shares.
- A row of fractions passes the check on its total exactly when that's from 99 to 101, with or
  without the `>` column. They're added up exactly, and once they're in order of size, their running
  totals can't contradict each other.
- Rounded shares total exactly 100, and each moves by less than one in the last place. No rounding
  that keeps the class is closer, and a row gets extra decimals only if fewer would change its
  class.
- Splitting the sand never changes a sample's silt, clay or class, or whether it's refused. The two
  shares are never negative and total the sand, before and after rounding, which moves each by less
  than one in the last place. Unrounded, the coarser never contradicts a measurement.

**Some things are checked on every call.** A rounding is only used if it has the sample's class. The
program also stops, and doesn't give a wrong class, if one of four facts that the proofs rely on is
false: the logarithms keep sizes in order, the amounts at the cutoffs are in order, an edge crosses
an area's outline at most twice, and a common divisor leaves no remainder.

**Everything else is only tested.** That includes all the reading: the numbers and their spellings,
the options, the scheme, headings and units, the checks on quotes and second sheets, grouping rows
by name, and joining and ordering fractions. So it's only tested that no row or column is lost, that
one sample can't affect another, and that a wide row gets the result that its measurements would if
written one to a row. It includes all the printing too: that each column shows the share that was
proved, which reason a refusal gives, the warnings and the exit codes.

The logarithms' accuracy is only tested, and so is the precise value of an interpolated share, even
one that falls exactly on a boundary. So are which of two equally close roundings wins, where the
amount at SIZE lies between its measurements, and that the two sands are rounded in the closest way
and aren't changed by rows beyond 100% or 0%. Tests also check that no valid sample stops the
program, that a table's overlaps and impossible lines are found, that an example soil shows its
flaw, and that a sound table is accepted. They compare usda.txt with a second version of the USDA's
rules, at every half percent.

## Working on the code
`stet prove --thorough` proves the claims, and `stet test --thorough --scripts` runs the tests.
[NOTES.md](NOTES.md) has the rules that must always hold, and the finer points of behavior.

In src/, long.stet and wide.stet read the two layouts into samples. For each sample, report.stet has
interpolation.stet find the shares, tables.stet name the class, rounding.stet round them, and
sand_split.stet divide the sand. Most lemmas are in src/proofs/. A module's tests are beside it, and
those of the whole command are in src/main.tests and src/command/.
