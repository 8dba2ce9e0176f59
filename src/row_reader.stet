// Reads the rows of a CSV file of samples, with the checks that keep any from being lost.
import csv
import unicode

// A file may begin with this, so joining two can leave it in a cell.
const byte_order_mark = "\u{feff}"

// A mistake that can't be pinned on one sample.
pub data BadFile { message: Text }

// Headings and cells are trimmed, and blank rows are skipped.
pub type RowReader { reader: csv.Reader, pub readonly headings: List<Text> }

pub fn RowReader.new(text: Str) -> RowReader {
  // A reader that knew the headings would refuse a blank row for having too few cells.
  var reader = csv.reader(text, ',')
  if not next_filled_row(edit reader) { return RowReader { reader, headings: [] } }
  check_for_hidden_row(reader, reader.row.size)
  headings = reader.row.map(cell => Text(unicode.trim(cell)))
  RowReader { reader, headings }
}

// Finds the column that has this heading, in any case. Other columns' headings may be repeated.
pub fn RowReader.column(self, lower_case: Str) -> Size {
  if @headings.count(heading => heading.lower_ascii() == lower_case) > 1 {
    fail bad_line(@line(), csv.ErrorKind.duplicate_column.message().text())
  }

  @headings.find_where(heading => heading.lower_ascii() == lower_case)
    else fail BadFile { message: "the first row has no column called {lower_case}" }
}

// Moves to the next row, or returns false if there's none. A heading in a column of numbers may
// begin another sheet, whose columns needn't be in the same order, or as many.
pub fn RowReader.next(edit self, number_columns: [Size], is_heading: fn(Str) -> Bool) -> Bool {
  if not next_filled_row(edit @reader) { return false }
  check_for_hidden_row(@reader, @headings.size)
  for column in number_columns {
    if column < @reader.row.size and is_heading(@cell(column).trim_prefix(byte_order_mark)) {
      fail bad_line(@line(), "this looks like a second row of headings")
    }
  }

  if @reader.row.size != @headings.size {
    fail bad_line(@line(), csv.ErrorKind.wrong_cell_count.message().text())
  }

  true
}

// The line on which the row begins.
pub fn RowReader.line(self) -> Size { @reader.line }

pub fn RowReader.cell(self, column: Size) -> Str { unicode.trim(@reader.row[column]) }

pub fn RowReader.sample_name(self, column: Size) -> Str {
  name = @cell(column)
  if name.is_empty() { fail bad_line(@line(), "the sample has no name") }
  name
}

fn bad_line(line: Size, problem: Str) -> BadFile { BadFile { message: "line {line}: {problem}" } }

fn next_filled_row(edit reader: csv.Reader) -> Bool {
  loop {
    has_row = reader.next() catch e { fail bad_line(e.line, e.kind.message().text()) }
    if not has_row { return false }
    if reader.row.any(cell => not unicode.trim(cell).is_empty()) { return true }
  }
}

const line_ends = ascii_set("\r\n")

// A lone quote on each of two rows, such as a ditto mark, is valid CSV for one cell of two lines.
// The file can't say which was meant, so a cell that has room for a row is refused.
fn check_for_hidden_row(reader: csv.Reader, width: Size) {
  if not reader.row.any(cell => has_line_end(cell)) { return }

  doubt = "a quote may be hiding a row"
  if reader.row.any(cell => has_line_end(cell) and has_row_of_commas(cell, width)) {
    fail bad_line(reader.line, "{doubt}: a cell runs over a line's end and has a row's commas")
  }

  // Ditto marks in three or more columns share the hidden commas out among several cells.
  lines = reader.row.join(",")
  if lines.split_in(line_ends).count(line => has_row_of_commas(line, width)) > 1 {
    fail bad_line(
      reader.line,
      "{doubt}: several lines that each have a row's commas were read as one",
    )
  }
}

fn has_line_end(text: Str) -> Bool { text.find_in(line_ends) is not none }
fn has_row_of_commas(text: Str, width: Size) -> Bool { text.count(",") >= width - 1 }
