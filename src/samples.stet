// Reads a CSV file that has a row for each measurement, and groups the rows by sample.
import csv
import unicode
import ./curves { Diameter, Measurement, Percent }
import ./numbers { Number }

// A sample with a bad row is refused whole, since leaving the row out could change its class.
pub data Sample { name: Text, measurements: List<Measurement> = [], first_bad_row: BadRow? = none }

pub data BadRow { line: Int, problem: Text }

pub BadRow is Shown {
  fn text(self) -> Text { "line {@line}: {@problem}" }
}

// The samples are in the order of their first rows. A warning changes none of them.
pub data Sheet { samples: List<Sample>, warnings: List<Text> }

// A mistake that can't be pinned on one sample.
pub data BadFile { message: Text }

table Column | heading: Str {
  sample     | "sample"
  diameter   | "diameter_mm"
  finer      | "percent_finer"
}

pub fn read(text: Str) -> Sheet {
  read_rows(text) catch csv.ParseError(e) {
    fail BadFile { message: "line {e.line}: {e.kind.message()}" }
  }
}

// Where each column is in a row, and how many cells a row has.
data Layout { positions: List<Size>, width: Size }

// Only the columns that are used need headings of their own.
fn read_layout(edit reader: csv.Reader) -> Layout {
  headings: List<Text> = if next_row(edit reader) {
    check_for_hidden_row(reader, reader.row.size)
    reader.row.map(cell => unicode.trim(cell).lower_ascii())
  } else {
    []
  }

  positions: List<Size> = Column.all.map(column => {
    if headings.count(heading => heading == column.heading) > 1 {
      fail csv.ParseError { line: reader.line, kind: :duplicate_column }
    }

    headings.find_where(heading => heading == column.heading)
      else fail BadFile { message: "the first row has no column called {column.heading}" }
  })

  Layout { positions, width: headings.size }
}

// Moves to the next row that isn't blank, or returns false if there's none.
fn next_row(edit reader: csv.Reader) -> Bool {
  while reader.next() {
    if reader.row.any(cell => not unicode.trim(cell).is_empty()) { return true }
  }

  false
}

const line_ends = ascii_set("\r\n")

// A lone quote on each of two rows, such as a ditto mark, is valid CSV for one cell of two lines.
// The file can't say which was meant, so a cell that has room for a row is refused.
fn check_for_hidden_row(reader: csv.Reader, width: Size) {
  if not reader.row.any(cell => has_line_end(cell)) { return }

  doubt = "line {reader.line}: a quote may be hiding a row"
  if reader.row.any(cell => has_line_end(cell) and has_row_of_commas(cell, width)) {
    fail BadFile { message: "{doubt}: a cell runs over a line's end and has a row's commas" }
  }

  // Ditto marks in three or more columns share the hidden commas out among several cells.
  lines = reader.row.join(",")
  if lines.split_in(line_ends).count(line => has_row_of_commas(line, width)) > 1 {
    fail BadFile {
      message: "{doubt}: several lines that each have a row's commas were read as one",
    }
  }
}

fn has_line_end(text: Str) -> Bool { text.find_in(line_ends) is not none }
fn has_row_of_commas(text: Str, width: Size) -> Bool { text.count(",") >= width - 1 }

fn read_rows(text: Str) -> Sheet {
  // A reader that knew the headings would refuse a blank row for having too few cells.
  var reader = csv.reader(text, ','), samples = Map<Text, Sample>()
  layout = read_layout(edit reader)
  while next_row(edit reader) {
    check_for_hidden_row(reader, layout.width)
    if reader.row.size != layout.width {
      fail csv.ParseError { line: reader.line, kind: :wrong_cell_count }
    }

    name = layout.cell(reader.row, :sample)
    if name.is_empty() {
      fail BadFile { message: "line {reader.line}: the sample has no name" }
    }

    edit sample = samples.get_or_insert(name, Sample { name })
    measurement = read_measurement(reader, layout) catch bad_row {
      if sample.first_bad_row is none { sample.first_bad_row = bad_row }
      continue
    }

    sample.measurements.push(measurement)
  }

  Sheet { samples: samples.values(), warnings: case_warnings(samples.keys()) }
}

// Such names stay apart, since Ab and AB are different soil horizons, but one may be a slip.
fn case_warnings(names: [Text]) -> List<Text> {
  var earliest_by_lower = Map<Text, Text>(), warnings = List<Text>()
  for name in names {
    earliest = earliest_by_lower.get_or_insert(name.lower_ascii(), name)
    if earliest != name {
      warnings.push("samples {earliest} and {name} differ only in case")
    }
  }

  warnings
}

fn read_measurement(reader: csv.Reader, layout: Layout) -> Measurement {
  size = read_number(layout.cell(reader.row, :diameter), :diameter, reader.line)
  percent =
    read_number(unicode.trim(layout.cell(reader.row, :finer).trim_suffix("%")), :finer, reader.line)
  diameter = Diameter.of(size)
    else fail BadRow { line: reader.line, problem: "a diameter of {size} mm isn't above 0" }
  finer = Percent.of(percent)
    else fail BadRow { line: reader.line, problem: "{percent}% isn't from 0 to 100" }
  Measurement { diameter, finer }
}

fn read_number(text: Str, column: Column, line: Int) -> Number {
  if text.is_empty() { fail BadRow { line, problem: "{column.heading} is blank" } }
  Number.read(text) catch e {
    fail BadRow { line, problem: "{column.heading} '{text}' {e.message}" }
  }
}

fn Layout.cell(self, row: [Text], column: Column) -> Str {
  unicode.trim(row[@positions[Int(column)]])
}
