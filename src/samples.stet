// Reads a CSV file that has a row for each measurement, and groups the rows by sample.
import unicode
import ./curves { Diameter, Measurement, Percent, WholeAmount }
import ./numbers { Number }
import ./row_reader { RowReader }

// A sample with a bad row is refused whole, since leaving the row out could change its class.
pub data Sample {
  name: Text,
  measurements: List<Measurement> = [],
  whole: WholeAmount = numbers.hundred,  // the amount that counts as 100%
  first_bad_row: BadRow? = none,
}

pub data BadRow { line: Int, problem: Text }

pub BadRow is Shown {
  fn text(self) -> Text { "line {@line}: {@problem}" }
}

// The samples are in the order of their first rows. A warning changes none of them.
pub data Sheet { samples: List<Sample>, warnings: List<Text> }

table Column | heading: Str {
  sample     | "sample"
  diameter   | "diameter_mm"
  finer      | "percent_finer"
}

// Where each column is in a row.
data Layout { positions: List<Size> }

pub fn read(text: Str) -> Sheet {
  var reader = RowReader(text), samples = Map<Text, Sample>()
  layout = Layout { positions: Column.all.map(column => reader.column(column.heading)) }
  number_columns = [layout.position(:diameter), layout.position(:finer)]
  while reader.next(number_columns, is_number_heading) {
    name = reader.sample_name(layout.position(:sample))
    edit sample = samples.get_or_insert(name, Sample { name })
    measurement = read_measurement(reader, layout) catch bad_row {
      if sample.first_bad_row is none { sample.first_bad_row = bad_row }
      continue
    }

    sample.measurements.push(measurement)
  }

  Sheet { samples: samples.values(), warnings: case_warnings(samples.keys()) }
}

fn is_number_heading(cell: Str) -> Bool {
  [Column.diameter, Column.finer].any(column => cell.equals_no_case_ascii(column.heading))
}

// Such names stay apart, since Ab and AB are different soil horizons, but one may be a slip.
pub fn case_warnings(names: [Text]) -> List<Text> {
  var earliest_by_lower = Map<Text, Text>(), warnings = List<Text>()
  for name in names {
    earliest = earliest_by_lower.get_or_insert(name.lower_ascii(), name)
    if earliest != name {
      warnings.push("samples {earliest} and {name} differ only in case")
    }
  }

  warnings
}

fn read_measurement(reader: RowReader, layout: Layout) -> Measurement {
  line = reader.line()
  size = read_number(reader.cell(layout.position(:diameter)), Column.diameter.heading, line)
  percent = read_percent(reader.cell(layout.position(:finer)), Column.finer.heading, line)
  diameter = Diameter.of(size)
    else fail BadRow { line, problem: "a diameter of {size} mm isn't above 0" }
  finer = Percent.of(percent) else fail BadRow { line, problem: "{percent}% isn't from 0 to 100" }
  Measurement { diameter, finer }
}

pub fn read_percent(text: Str, heading: Str, line: Int) -> Number {
  read_number(unicode.trim(text.trim_suffix("%")), heading, line)
}

fn read_number(text: Str, heading: Str, line: Int) -> Number {
  if text.is_empty() { fail BadRow { line, problem: "{heading} is blank" } }
  Number.read(text) catch e {
    fail BadRow { line, problem: "{heading} '{text}' {e.message}" }
  }
}

fn Layout.position(self, column: Column) -> Size { @positions[Int(column)] }
