// Reads a CSV file that has a row for each sample and a column for each size.
import ./curves { Diameter, Measurement, Percent }
import ./headings { SizeRange }
import ./row_reader { BadFile, RowReader }
import ./samples { BadRow, Sample, Sheet }

data SizeColumn { position: Size, heading: Text, range: SizeRange }

pub fn read(text: Str) -> Sheet {
  var reader = RowReader(text), found = List<Sample>()
  name_column = reader.column("sample")
  columns = size_columns(reader.headings)
  if columns.first_where(column => column.range.from.units > 0) is some(column) {
    fail BadFile { message: "the heading '{column.heading}' is a fraction, which isn't read yet" }
  }

  while reader.next() {
    name = reader.sample_name(name_column)
    sample = read_percent_finer(name, reader, columns) catch bad_row {
      Sample { name, first_bad_row: bad_row }
    }

    found.push(sample)
  }

  names = Set.of(found.map(sample => sample.name))
  Sheet { samples: found, warnings: samples.case_warnings(names.keys()) }
}

// From left to right.
fn size_columns(all_headings: [Text]) -> List<SizeColumn> {
  var columns = List<SizeColumn>()
  for position, heading in all_headings {
    sizes = headings.read(heading) catch e {
      fail BadFile { message: "the heading '{heading}' {e.message}" }
    }

    if sizes is some(range) { columns.push(SizeColumn { position, heading, range }) }
  }

  if columns.is_empty() {
    fail BadFile { message: "the first row has no size heading, such as <2 um or 2-63 um" }
  }

  columns
}

fn read_percent_finer(name: Str, reader: RowReader, columns: [SizeColumn]) -> Sample {
  var measurements = List<Measurement>()
  for column in columns {
    if read_cell(reader, column) is some(finer) {
      diameter: Diameter = column.range.to else panic("every heading is a size to be below")
      measurements.push(Measurement { diameter, finer })
    }
  }

  Sample { name, measurements }
}

// Returns none for an empty cell.
fn read_cell(reader: RowReader, column: SizeColumn) -> Percent? {
  (text, line) = (reader.cell(column.position), reader.line())
  if text.is_empty() { return none }
  percent = samples.read_percent(text, column.heading, line)
  Percent.of(percent)
    else fail BadRow { line, problem: "{column.heading} '{text}' isn't from 0 to 100" }
}
