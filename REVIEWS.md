# Reviews

## 2027-01-06, at 9c97ffd
One small bug, in the last digit of a split sand. It changes no class.

### What I tried
- 112,000 rows, long, wide and as fractions, against a separate model with 130 digits. They used
  common sieves, amounts on and beside class boundaries, 8 sizes for `--split-sand`, and 0, 1, 2 and
  45 decimals. All agreed on the shares, the class and whether they're refused.
- Odd numbers, names, headings, line ends and encodings, and SIZE at and just inside each cutoff.
- Files joined or cut short, usda.txt cut at every byte, links, pipes, a full disk, and the program's
  own output as its input.
- A sample of a million rows, a sheet of 100,000 fractions, 10,000 samples of 120 sizes and a table
  of 1,275 classes. None took over 7 s. A slow reader got all of 50,000 warnings.

### Bug: a tie within one pair of sieves can round the finer sand down
With `--scheme usda.txt --split-sand 0.06`:

    sample,diameter_mm,percent_finer
    A,0.002,10
    A,0.0072,20
    A,0.72,100

The right answer is `A,43.1,3.2,43.7,10.0,loam,`. The two shares are 43.167… and 3.167…, exactly 40
apart, since 0.06² / (0.05 × 0.0072) is 10 and 0.72 / 0.0072 is 100. So the two ways to total 46.3
are as close, and NOTES.md says that the finer sand goes up. Its exception is for amounts between
different pairs of sieves, but here only one pair is interpolated.

The program printed `A,43.2,3.1,43.7,10.0,loam,`. I chose these sizes to make the tie. All 277 ties
among the generated samples above went the right way.

### For the owner to decide
These follow README.md, NOTES.md or a ticket, so I don't count them as bugs, but each could mislead.
The likeliest come first.

1. **Fractions that are headed by their upper sizes are read as percent finer.** Under
   `sample,Clay (<2um),Silt (<50um),Sand (<2mm)`, the row `B,30,32,38` is a clay loam. It's taken to
   be 62% gravel, and gives `B,15.8,5.3,78.9,clay,` with no warning. Should a row of percent finer
   whose cells total about 100 get one?
2. **A mistyped name changes the class of the sample that loses the row.** Take the five
   measurements in 4 below, of a silt loam named `B1`, with `B 1` on the 0.05 mm row. `B 1` is
   refused, but nothing points at `B1`, which is now a loam.
3. **A second sheet below the first is read under the first one's headings.** After a sheet headed
   `sample,<2um,2-50um,50-2000um`, add `sample,50-2000um,2-50um,<2um` and `B,70,20,10`. That heading
   row is refused as a sample, so the exit code is 1, but the sandy loam B is printed as a clay.
   Should a second row of headings stop the run?
4. **Ditto marks can still lose a measurement, if the first line leaves off an empty last cell.**
   README.md names this gap, but rule 7 in NOTES.md has no exception. This silt loam (30.0, 55.0,
   15.0) gives `B,48.4,36.6,15.0,loam,` with exit code 0 and no warning:

       sample,diameter_mm,percent_finer,method,notes
       B,0.002,15,h,x
       B,0.02,40,"
       B,0.05,70,",
       B,0.25,72,s,x
       B,2,100,s,x

5. **A size heading with none of the digits 0 to 9 is ignored with no warning,** as `½ mm` and the
   full-width `＜５０μｍ` are. That's also at odds with rule 7. With `--split-sand 0.25`, under
   `sample,<2um,<50um,passing ¼ mm,<2mm`, the row `A,17,60,95,100` shows sands of 22.5 and 17.5,
   where 5.0 and 35.0 were measured.
6. **A file that's cut short inside its last number is accepted.** After `A,2,100` and `A,0.05,60`,
   cutting `A,0.002,30` to `A,0.002,3` turns a clay loam into a silt loam. The only sign is the
   missing line end, which many sound files lack too.
7. **In a row that's printed as fractions, interpolated sands look exact.** With a table that has a
   class for exactly a third of each, the fractions `33,33,33` split at 0.1 give two sands with about
   100 digits above and below the line. I never saw this with usda.txt.

## 2027-01-06, a second look, at 5682518
No new bug. The misrounded tie above is still there, and standard sieves can cause it too.

### What I tried
The review above mostly varied the samples, so I mostly varied the scheme.
- 5,029 generated tables, against an exact model. They had sloping and shared edges, classes that
  are only a line or a point, and edges moved by as little as 1e-29. The same 1,854 were refused, and
  each example soil or impossible line was a true one.
- 156,000 samples under the other tables, with 8 sets of cutoffs that aren't the USDA's, many on an
  edge or a corner. Their classes, roundings and split sands all matched a model with 200 digits.
  The programs from `stet build` and `stet release` printed the same.
- 8,846 ties between the two sands, found by a search of 46 common sizes under 6 sets of cutoffs.
- Mistyped conditions, odd class names, huge exponents, and schemes with other line ends and spaces.
  Repeated and malformed options, swapped files, and file names that aren't UTF-8.
- Labels that run into a size, headings of two lines, blank headings, and names that look like formulas.
- Input that comes a byte at a time, nonblocking pipes, and closed standard streams.

### The same bug, with standard sieves
Change the cutoffs in usda.txt to 0.004 for clay and 0.0625 for silt, and use `--split-sand 0.075`:

    sample,diameter_mm,percent_finer
    A,0.004,10
    A,0.045,12
    A,0.18,100

The right answer is `A,55.5,11.6,22.9,10.0,sandy loam,`. The sands are 55.573… and 11.573…, and differ
by exactly half of the 88% between the two sieves, since 0.0625 × 0.18 / 0.075² is 2 and 0.18 / 0.045
is 4. So it's a tie, and the finer sand should go up.

The program printed `A,55.6,11.5,22.9,10.0,sandy loam,`. Of the ties that I found, 39 went wrong, all
with these sizes, and so none with the USDA's cutoffs.

### For the owner to decide
These go on from the list above. I don't count them as bugs, since each follows a written rule or is
covered by none. Those that change a class come first.

8. **A label's last point can shrink a size tenfold.** Under
   `sample,Fr.<0.002 mm,Fr.0.02-0.002 mm,Fr.2-0.02 mm`, the sand is read as ending at .2 mm, as
   NOTES.md says, and the fractions still join. `A,15,20,65` gives `A,39.1,45.9,15.0,loam,` with no
   warning. With a space after each `Fr.`, it's `A,52.1,32.9,15.0,sandy loam,`. Should a heading that
   can be read both ways stop the run?
9. **A column of measurements with no size in its heading is dropped with no warning,** despite rule 7
   in NOTES.md. Under `sample,<2um,,<2mm`, where `<50um` was left blank, the silt loam `A,15,70,100`
   is a loam. Under `sample,<2um,2-50um,Sand`, most rows are refused for their total, but the silty
   clay loam `A,39.7,59.4,0.9` passes as a silty clay.
10. **Microns in place of millimeters aren't refused once a curve reaches 0% or 100%.** A loam with 0,
    17, 60 and 100% at 0.01, 2, 50 and 2000, under `diameter_mm`, gives `A,69.6,30.4,0.0,sandy loam,`.
    With cutoffs of 2, 50 and 2000 in the scheme, README.md's `north field` is 100% clay.
11. **Two depths of one pit can merge, without `--wide`.** Give `P` 17, 60 and 100% at 0.002, 0.05 and
    2 mm, and then, with another value in a `depth` column, 85 and 100% at 0.063 and 2 mm. There's one
    row of results, and the exit code is 0. With `--wide`, each depth would get its own row.
12. **A class that's only a line or a point may never be given.** Add `class special: 17 <= clay <= 17`
    at the end of usda.txt. It's accepted with no warning, though by the tie rule no soil can get it.
13. **A `'` can be put inside a name.** `plot 3,+N,-P` is printed as `plot 3,'+N,'-P`, so it no longer
    matches the lab's sheet. NOTES.md only mentions a `'` before a cell.
14. **A table with a line for each whole percent takes about a minute, on every run.** The USDA
    triangle as 5,151 lines such as `class sandy clay loam: 22 <= clay < 23, 5 <= silt < 6` took from
    37 to 68 s with example.csv, depending on the lines' order.
