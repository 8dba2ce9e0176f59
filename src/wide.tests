import random
import unicode
import ./helpers {
  doubt, file_problem, input_header, measurement, row_problem, second_headings, typed_sheet,
}

test "each row is a sample, with a measurement for each cell that isn't empty" {
  expect read("<2mm,depth, Sample ,<2um\n100,0-20,A,17 %\n , ,\n\u{a0},x,B,1e1\n90,,A,\n").samples
    == [
      Sample { name: "A", measurements: [measurement("2:100"), measurement("0.002:17")] },
      Sample { name: "B", measurements: [measurement("0.002:10")] },
      Sample { name: "A", measurements: [measurement("2:90")] },
    ]
}

test "ranges from 0 are percent finer, and a repeated size keeps both its columns" {
  expect read("sample,0-2um,0-2mm,0-2um\nA,17,100,18").samples[0].measurements
    == [measurement("0.002:17"), measurement("2:100"), measurement("0.002:18")]
}

test "the leftmost bad cell refuses its sample, with its line and heading" {
  start = "sample, Sand (<2 MM) ,<2um\n\n"
  expect row_problem(read(start + "A,n/a,101")) == "line 3: Sand (<2 MM) 'n/a' isn't a number"
  expect row_problem(read(start + "A,100.01,n/a"))
    == "line 3: Sand (<2 MM) '100.01' isn't from 0 to 100"
  expect row_problem(read(start + "A,,-1%")) == "line 3: <2um '-1%' isn't from 0 to 100"
  expect row_problem(read(start + "A,100,%")) == "line 3: <2um is blank"
}

test "each later spelling of a name is warned of once, and a repeat isn't" {
  expect read("sample,<2um\npit,1\npit,2\nPit,3\nPit,x\nPIT,5\npit,6\n").warnings
    == ["samples pit and Pit differ only in case", "samples pit and PIT differ only in case"]
}

test "one warning lists the ignored columns from left to right, before those about names" {
  text = "No. 200,sample,depth,<2um, passing 75 microns ,CaCO₃,No. 200,\u{a0}\n"
    + "a,A,1,2,3,4,5,\n,a,,2,,,,\n"
  expect read(text).warnings == [
    "ignored columns: 'No. 200', 'depth', 'passing 75 microns', 'CaCO₃', 'No. 200', column 8",
    "samples A and a differ only in case",
  ]

  expect read("sample,<2um,2-50um,Sand,D50 (mm)").warnings
    == ["ignored columns: 'Sand', 'D50 (mm)'"]
}

type Heading = size | blank | other(Text)
type SomeHeadings = List<Heading> where it.size <= 6

fn Heading.written(self) -> Text {
  match self {
    :size => "<50um"
    :blank => ""
    :other(text) => unicode.words(text).join(" ")
  }
}

// A column is read if a change to its cell changes the sample.
test "every column is either read or named as ignored, whatever its heading" (
  drawn: SomeHeadings,
  seed: u64,
) {
  var all = drawn.map(heading => heading.written()) + ["sample", "<2um"], rng = random.new(seed)
  rng.shuffle(edit all)
  first_row = all.map(heading => "\"{heading.replace(`"`, `""`)}\"").join(",") + "\n"
  if file_problem(read, first_row) != "none" { return }

  sheet = read(first_row + all.map(_ => "1").join(","))
  var unread = List<Text>()
  for at, heading in all {
    changed = List.filled_by(all.size, column => if column == at { "2" } else { "1" })
    if read(first_row + changed.join(",")).samples == sheet.samples {
      unread.push(if heading.is_empty() { "column {at + 1}" } else { "'{heading}'" })
    }
  }

  expect sheet.warnings
    == if unread.is_empty() { [] } else { ["ignored columns: {unread.join(", ")}"] }
}

test "a doubt is about the filled cells, if all are sound, and follows the other warnings" {
  hair = "0".repeat(29) + "1"
  rows = [
    "a,30,,69%",
    "A,,99.5,",
    "unreadable,30,70,x",
    "out of range,30,71,-1",
    "whole,0,1,1e2",
    "over,1,50,50.{hair}",
    "under,0,49,49.{"9".repeat(30)}",
    "\n\"two\nlines\",51,50,0",
    "empty,,,",
  ]

  expect read("sample,<2um,<50um,0-2mm\n" + rows.join("\n")).warnings
    == ["samples a and A differ only in case", doubt(2), doubt(3), doubt(10)]
}

// In tenths of a percent. A total is within or just outside what's accepted of fractions.
type NearHundred = Int where 985 <= it <= 1015
type Tenths = Int where 0 <= it <= 1000
type Cuts = List<Tenths> where 1 <= it.size <= 5

test "a row is doubted as percent finer just when it would pass as fractions, and has no 100" (
  total: NearHundred,
  cuts: Cuts,
) {
  ends = [0] + cuts.map(cut => min(cut, total)).sorted() + [total]
  cells = List.filled_by(ends.size - 1, at => ends[at + 1] - ends[at])
  row = "A," + cells.map(cell => "{cell}e-1").join(",")
  ranges = List.filled_by(cells.size, at => "{at}-{at + 1}mm").join(",")
  upper_sizes = List.filled_by(cells.size, at => "<{at + 1}mm").join(",")
  as_fractions = read("sample,{ranges}\n{row}")
  is_doubtful = as_fractions.samples[0].first_bad_row is none and not cells.has(1000)
  expect as_fractions.warnings.is_empty()
  expect read("sample,{upper_sizes}\n{row}").warnings == if is_doubtful { [doubt(2)] } else { [] }
}

test "a heading such as pH (<2 mm) is read as a size, with no warning" {
  expect read("sample,pH (<2 mm)\nA,7") == read("sample,<2mm\nA,7")
}

test "a sheet needs one column of names and a size heading, but no rows" {
  expect file_problem(read, each("", "<2um,name")) == "the first row has no column called sample"
  expect file_problem(read, "sample,<2um,SAMPLE") == "line 1: two columns have the same name"
  expect file_problem(read, each("sample", input_header + "A,2,100"))
    == "the first row has no size heading, such as <2 um or 2-63 um"
  expect read("sample,<2um,note,note,,").samples.is_empty()
}

test "a row that can't be pinned on a sample spoils the file" {
  expect file_problem(read, "sample,<2um\nA,1\n ,2") == "line 3: the sample has no name"
  expect file_problem(read, "sample,<2um\n" + each("A", "A,1,5"))
    == "line 2: a row has a different number of cells than the header"
  expect file_problem(read, "sample,<2um,sieve\nA,1,3/8\"")
    == "line 2: an unquoted cell contains a quote"
}

table Cell | written: Str       | is_size: Bool {
  below    | "<2um"             | true
  range    | " Silt (63–2 µM) " | true
  above    | ">2 MM"            | true
  unclear  | "Fr.2-0.02 mm"     | true
  empty    | ""                 | false
  number   | "17"               | false
  trace    | "<0.1"             | false
  depth    | "0-20"             | false
  sieve    | "2mm"              | false
  name     | "sample"           | false
  long     | "percent_finer"    | false
}

type Cells = List<Cell> where 1 <= it.size <= 5

test "a row of any length is taken for headings just when a size column holds a size" (
  cells: Cells,
  seed: u64,
) {
  var first_row = ["sample", "note", "<2um", each("<50um", "2-50um")], rng = random.new(seed)
  rng.shuffle(edit first_row)
  var is_seen = false
  for at, cell in cells.first_items(first_row.size) {
    if cell.is_size and first_row[at].ends_with("um") { is_seen = true }
  }

  text = first_row.join(",") + "\n1,1,1,1\n" + cells.map(cell => cell.written).join(",")
  expect (file_problem(read, text) == "line 3: {second_headings}") == is_seen
}

test "a heading may have two lines" {
  expect read("sample,\"Clay\n(<2 µm)\",\"Fines\r\n(<2 mm)\"\nA,17,100")
    == read("sample,<2um,<2mm\nA,17,100")
}

test "fractions are added up from fine to coarse, whatever their columns' order" {
  expect read("63-2um,>2mm,sample,0-2um,2-0.063mm\n42,12,A,18,40%").samples == [
    Sample {
      name: "A",
      measurements: [measurement("0.002:18"), measurement("0.063:60"), measurement("2:100")],
      whole: Number.read("112"),
    },
  ]
}

test "fractions that don't join spoil the file, and the headings beside the fault are quoted" {
  expect file_problem(read, "sample,>2mm,2-2000um") == "the fractions leave a gap below '2-2000um'"
  expect file_problem(read, "sample,>2mm") == "the fractions leave a gap below '>2mm'"
  expect file_problem(read, "sample,>2mm,2-1000um,<2um")
    == "the fractions '2-1000um' and '>2mm' leave a gap"
  expect file_problem(read, "sample,<2um,<50um,50-2000um")
    == "the fractions '<2um' and '<50um' overlap"
  expect file_problem(read, "sample,<2um,2-63um,50-2000um")
    == "the fractions '2-63um' and '50-2000um' overlap"
  expect file_problem(read, "sample,<2um,2-50um,50-2um")
    == "the fractions '2-50um' and '50-2um' overlap"
  expect file_problem(read, "sample,<2mm,>2mm,>4mm") == "the fractions '>2mm' and '>4mm' overlap"
  expect file_problem(read, "sample,<2mm,>2mm,2-4mm") == "the fractions '>2mm' and '2-4mm' overlap"
}

// Size 4 stands for no upper size.
type Mark = Int where 0 <= it <= 4
data Marks { from: Mark, to: Mark } where from < to and to - from < 4
type SomeMarks = List<Marks> where 1 <= it.size <= 4

test "fractions are accepted just when they cover each size once, up to the largest" (
  ranges: SomeMarks,
) {
  written: List<Text> =
    ranges.map(range => if range.to == 4 { ">{range.from}mm" } else { "{range.from}-{range.to}mm" })
  largest = ranges.map(range => range.to).sorted()[ranges.size - 1]
  covers = List.filled_by(largest, size => ranges.count(range => range.from <= size < range.to))
  expect (file_problem(read, "sample," + written.join(",")) == "none")
    == (ranges.all(range => range.from == 0) or covers.all(count => count == 1))
}

test "the leftmost empty or bad fraction is named, before any fault in the total" {
  start = "sample,>2mm,2-2000um,<2um\n"
  expect row_problem(read(start + "A, ,x,5")) == "line 2: no value for >2mm"
  expect row_problem(read(start + "A,0,x,")) == "line 2: 2-2000um 'x' isn't a number"
  expect row_problem(read(start + "A,0,100.5,0")) == "line 2: 2-2000um '100.5' isn't from 0 to 100"
  expect row_problem(read(start + "A,0,5,-5")) == "line 2: <2um '-5' isn't from 0 to 100"
  expect row_problem(read(start + "A,0,5,5")) == "line 2: the fractions total 10%"
}

type Width = Int where 2 <= it <= 8

test "no row is lost unannounced, whichever columns have ditto marks" (
  width: Width,
  is_marked: [Bool; 8],
  seed: u64,
) {
  var typed = typed_sheet("sample,<2um\nA,10\nB,20\nC,30", width, seed)
  first = each(1..4)
  for row in first..=each(first..4) {
    for column in 0..width {
      if is_marked[column] { typed[row][column] = `"` }
    }
  }

  sheet = read(typed.map(row => row.join(",") + "\n").join("")) catch _ { return }
  expect sheet.samples.size == 3
}
