import random
import ./helpers {
  file_problem, input_header, input_headings, measurement, row_in_a_cell, row_problem,
  second_headings, typed_sheet,
}

test "rows are grouped by sample, wherever they are" {
  expect read(input_header + "B,2,100\nA,2,90\n B ,0.05, 40 %\n").samples == [
    Sample { name: "B", measurements: [measurement("2:100"), measurement("0.05:40")] },
    Sample { name: "A", measurements: [measurement("2:90")] },
  ]
}

test "names are trimmed, but their case and their inner spaces matter" {
  batch = read(
    input_header + "A,2,1\na,2,2\n\u{a0}A\t,2,3\npit 1,2,4\npit1,2,5\npit  1,2,6\n1,2,7\n01,2,8\n"
  )
  expect batch.samples.map(sample => sample.name).join("|") == "A|a|pit 1|pit1|pit  1|1|01"
}

test "each name that differs only in the case of A to Z is paired once with the earliest" {
  names = ["aB", "x", "Ab", " Ab ", "X", "AB", "aB", "Ab", "é", "É", "a B", "[", "\{"]
  expect read(input_header + names.map(name => "{name},2,100\n").join("")).warnings == [
    "samples aB and Ab differ only in case",
    "samples x and X differ only in case",
    "samples aB and AB differ only in case",
  ]
}

test "a spreadsheet's export is read" {
  text =
    "\u{feff}Percent_Finer,lab, Sample ,diameter_mm,,\r\n,,,,,\r\n5,x,\"pit 1, top\",2E-03,,\r\n"
  expect read(text).samples
    == [Sample { name: "pit 1, top", measurements: [measurement("0.002:5")] }]
}

test "a blank row is skipped, however many cells and spaces it has" {
  blank = each("", "  ", "\t", ",", ",,", " , , ", ",,,,", "\u{a0},,")
  expect read(input_header + "A,2,100\n{blank}\nA,1,90\n{blank}")
    == read(input_header + "A,2,100\nA,1,90\n")
  expect row_problem(read(input_header + "{blank}\nA,,5")) == "line 3: diameter_mm is blank"
}

test "any kind of space may come before a percent sign" {
  space = each(" ", "\u{a0}", "\u{202f}")
  expect read(input_header + "A,2,90{space}%") == read(input_header + "A,2,90")
}

test "a sample keeps its first bad row" {
  expect row_problem(read(input_header + "A,2,100\nA,0,5\nA,x,5\n"))
    == "line 3: a diameter of 0 mm isn't above 0"
  expect row_problem(read(input_header + "A,2,100.01")) == "line 2: 100.01% isn't from 0 to 100"
  expect row_problem(read(input_header + "A,2,-1")) == "line 2: -1% isn't from 0 to 100"
  expect row_problem(read(input_header + "A,2,")) == "line 2: percent_finer is blank"
  expect row_problem(read(input_header + "A,<0.002,5"))
    == "line 2: diameter_mm '<0.002' isn't a number"
}

test "of two faults in a row, an unreadable number is named first, and then the diameter" {
  expect row_problem(read(input_header + "A,x,{each("y", "101")}"))
    == "line 2: diameter_mm 'x' isn't a number"
  expect row_problem(read(input_header + "A,0,y")) == "line 2: percent_finer 'y' isn't a number"
  expect row_problem(read(input_header + "A,0,101")) == "line 2: a diameter of 0 mm isn't above 0"
}

test "a row that can't be pinned on a sample spoils the file" {
  expect file_problem(read, input_header + "A,2,100\n,0.05,40\n")
    == "line 3: the sample has no name"
  expect file_problem(read, input_header + each("A,0,05,40\n", "A,0.05\n"))
    == "line 2: a row has a different number of cells than the header"
}

test "a stray quote spoils the file, even in an unused column" {
  expect file_problem(read, "{input_headings},sieve\nA,9.5,100,3/8\"")
    == "line 2: an unquoted cell contains a quote"
}

test "a cell of several lines spoils the file once it has as many commas as the headings" {
  (notes, commas, line_end) = (each(1..4), each(0..8), each("\n", "\r\n", "\r"))
  headings = input_headings + ",note".repeat(notes)
  start = "{headings}\nA,2,100" + ",".repeat(notes)
  expect file_problem(read, start + "\"wet{",".repeat(commas)}{line_end}\"")
    == if commas >= headings.count(",") { "line 2: {row_in_a_cell}" } else { "none" }
  expect file_problem(read, start + "\"wet{",".repeat(commas)}\"") == "none"
}

test "a hidden row is reported where its row begins, and before that row's other faults" {
  headings = "{input_headings},site,note"
  expect file_problem(read, "{headings}\nA,1,90,,\"a\nb\"\n\nA,2,100,\"c\nd\",\"\nA,4,100,,\"")
    == "line 5: {row_in_a_cell}"
  expect file_problem(read, "{headings}\nA,1,90,\"\nA,2,100,,\"") == "line 2: {row_in_a_cell}"
  expect file_problem(read, "\n{headings},\"\nA,2,100,,,\"") == "line 2: {row_in_a_cell}"
}

test "notes of several lines are read unless two of the lines could be rows" {
  headings = "site,{input_headings},note\n"
  row = each(
    "\"a, b, c, d, e\",A,2,100,\"f, g, h, i, j\"",
    "\"north\nfield\",A,2,100,\"wet, dark,\nsticky\"",
    "\"a, b, c, d, e\",A,2,100,\"wet\nf, g, h, i\"",
  )
  expect read(headings + row) == read(input_header + "A,2,100")
}

test "the three columns are required, but samples aren't" {
  expect file_problem(read, "") == "the first row has no column called sample"
  expect file_problem(read, "sample,diameter_um,percent_finer")
    == "the first row has no column called diameter_mm"
  expect file_problem(read, "{input_headings},Percent_Finer")
    == "line 1: two columns have the same name"
  expect read(each("", "\n", "\u{feff}\r\n") + input_header).samples.is_empty()
}

test "a blank row above the headings is skipped too" {
  blank = each(",,", "  ", " , ,\r", "\u{feff},,,,")
  expect read("{blank}\n{input_header}A,2,100\n") == read(input_header + "A,2,100\n")
  expect file_problem(read, "{blank}\n{input_header},2,100") == "line 3: the sample has no name"
}

test "other columns are ignored, even if two have the same heading" {
  expect read("sample,diameter_mm,unit,percent_finer,Unit\nA,2,mm,100,%\n")
    == read(input_header + "A,2,100\n")
}

test "a heading is trimmed as any other cell is" {
  expect read("sample\u{a0},diameter_mm,percent_finer\nA,2,100\n")
    == read(input_header + "A,2,100\n")
}

// The ways in which two sheets with the same measurements can differ.
table Padding | written: Str {
  nothing     | ""
  spaces      | "  "
  tab         | "\t"
  no_break    | "\u{a0}"
  narrow      | "\u{202f}"
}

table Unused | written: Str {
  empty      | ""
  note       | "note"
  capital    | "Note"
  similar    | "sample id"
  number     | "7"
}

type Few = Int where 0 <= it <= 4
type UnusedColumns = List<Unused> where it.size <= 4

// Blank rows, each as its number of commas and what its cells hold.
type BlankRows = List<(Few, Padding)> where it.size <= 2

test "a sheet's samples don't depend on its columns' order, other columns, padding or blank rows" (
  unused: UnusedColumns,
  blanks: [BlankRows; 4],
  paddings: [Padding; 4],
  is_from_windows: Bool,
  seed: u64,
) {
  sheet: List<List<Text>> = [
    ["Sample", "diameter_MM", "percent_finer"],
    ["B", "2", "100"],
    ["A", "2", "90"],
    ["B", "0.05", "40%"],
  ]

  var order = List.filled_by(3 + unused.size, at => at), rng = random.new(seed)
  rng.shuffle(edit order)
  var lines = List<Text>()
  for at, row in sheet {
    for (commas, padding) in blanks[at] {
      lines.push("{padding.written},".repeat(commas) + padding.written)
    }

    cells = row + unused.map(cell => Text(cell.written))
    pad = paddings[at].written
    lines.push(order.map(column => "{pad}{cells[column]}{pad}").join(","))
  }

  text = if is_from_windows { "\u{feff}" + lines.join("\r\n") } else { lines.join("\n") }
  expect read(text).samples == [
    Sample { name: "B", measurements: [measurement("2:100"), measurement("0.05:40")] },
    Sample { name: "A", measurements: [measurement("2:90")] },
  ]
}

// What someone who isn't thinking of CSV's rules might type in a cell.
table Mark | written: Str {
  ditto    | `"`
  word     | "wet"
  opening  | `"wet`
  inches   | `3/8"`
  quoted   | `"wet"`
}

type Width = Int where 3 <= it <= 8

const one_sample = input_header + "A,0.002,15\nA,0.05,70\nA,2,100"

fn expect_no_silent_loss(sheet: [List<Text>]) {
  batch = read(sheet.map(row => row.join(",")).join(each("\n", "\r\n", "\r"))) catch _ { return }
  expect batch.samples.any(sample => sample.first_bad_row is not none)
    or batch.samples.sum(sample => sample.measurements.size) == sheet.size - 1
}

test "no row is lost unannounced, whatever quotes a column has" (
  width: Width,
  marks: [Mark?; 4],
  seed: u64,
) {
  var sheet = typed_sheet(one_sample, width, seed)
  column = each(0..width)
  for at, mark in marks {
    if mark is some(typed) { sheet[at][column] = typed.written }
  }

  expect_no_silent_loss(sheet)
}

test "no row is lost unannounced, whichever columns have ditto marks" (
  width: Width,
  is_marked: [Bool; 8],
  seed: u64,
) {
  var sheet = typed_sheet(one_sample, width, seed)
  first = each(0..4)
  for row in first..each(first + 1..=4) {
    for column in 0..width {
      if is_marked[column] { sheet[row][column] = Mark.ditto.written }
    }
  }

  expect_no_silent_loss(sheet)
}

// A spreadsheet's export may begin with a byte-order mark, which joining files leaves in.
test "a second sheet spoils the file if it has a number's heading in a column of numbers" (
  widths: [Width; 2],
  seeds: [u64; 2],
) {
  (first, second) =
    (typed_sheet(one_sample, widths[0], seeds[0]), typed_sheet(one_sample, widths[1], seeds[1]))
  shared_columns = List.filled_by(min(widths[0], widths[1]), at => [first[0][at], second[0][at]])
  is_seen = shared_columns.any(pair => pair.all(heading => heading is not "sample" | "note"))
  below = second.map(row => row.join(" ,")).join("\n")
  text = first.map(row => row.join(",") + "\n").join("")
    + each("", "\u{feff}")
    + each(below, below.upper_ascii())
  expect (file_problem(read, text) == "line 5: {second_headings}") == is_seen
}
