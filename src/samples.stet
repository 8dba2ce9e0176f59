// Reads a CSV file that has a row for each measurement, and groups the rows by sample.
import csv
import unicode
import ./curves { Diameter, Measurement, Percent }
import ./numbers { Number }

// A sample with a bad row is refused whole, since leaving the row out could change its class.
pub data Sample { name: Text, measurements: List<Measurement> = [], first_bad_row: BadRow? = none }

pub data BadRow { line: Int, problem: Text }

pub BadRow is Shown {
  fn text(self) -> Text { "line {@line}: {@problem}" }
}

// A mistake that can't be pinned on one sample.
pub data BadFile { message: Text }

table Column | heading: Str {
  sample     | "sample"
  diameter   | "diameter_mm"
  finer      | "percent_finer"
}

// The samples are in the order of their first rows.
pub fn read(text: Str) -> List<Sample> {
  read_rows(text) catch csv.ParseError(e) {
    fail BadFile { message: "line {e.line}: {e.kind.message()}" }
  }
}

fn read_rows(text: Str) -> List<Sample> {
  var reader = csv.named_reader(text, ',')
  reader.rename_columns(name => name.trim().lower_ascii())
  for column in Column.all {
    if not reader.names.any(name => name == column.heading) {
      fail BadFile { message: "the first row has no column called {column.heading}" }
    }
  }

  var samples = Map<Text, Sample>()
  while reader.next() {
    if reader.row.all(cell => cell.is_blank()) { continue }
    name = cell_of(reader, :sample)
    if name.is_empty() {
      fail BadFile { message: "line {reader.line}: the sample has no name" }
    }

    edit sample = samples.get_or_insert(name, Sample { name })
    measurement = read_measurement(reader) catch bad_row {
      if sample.first_bad_row is none { sample.first_bad_row = bad_row }
      continue
    }

    sample.measurements.push(measurement)
  }

  samples.values()
}

fn read_measurement(reader: csv.Reader) -> Measurement {
  size = read_number(cell_of(reader, :diameter), :diameter, reader.line)
  percent = read_number(cell_of(reader, :finer).trim_suffix("%").trim(), :finer, reader.line)
  diameter = Diameter.of(size)
    else fail BadRow { line: reader.line, problem: "a diameter of {size} mm isn't above 0" }
  finer = Percent.of(percent)
    else fail BadRow { line: reader.line, problem: "{percent}% isn't from 0 to 100" }
  Measurement { diameter, finer }
}

fn read_number(text: Str, column: Column, line: Int) -> Number {
  if text.is_empty() { fail BadRow { line, problem: "{column.heading} is blank" } }
  Number.read(text) catch e {
    fail BadRow { line, problem: "{column.heading} '{text}' {e.message}" }
  }
}

fn cell_of(reader: csv.Reader, column: Column) -> Str {
  unicode.trim(reader.get(column.heading) else panic("the first row has every column"))
}
