// Reads a CSV file that has a row for each measurement, and groups the rows by sample.
import ./curves { Diameter, Measurement }
import ./numbers { Number }
import ./row_reader { RowReader }
import ./samples { BadRow, NotPercent, Sample, Sheet }
import ./warnings

const diameter_heading = "diameter_mm"
const finer_heading = "percent_finer"

pub fn read(text: Str) -> Sheet {
  var reader = RowReader(text), by_name = Map<Text, Sample>()
  name_column = reader.column("sample")
  diameter_column = reader.column(diameter_heading)
  finer_column = reader.column(finer_heading)
  while reader.next([diameter_column, finer_column], is_number_heading) {
    name = reader.sample_name(name_column)
    edit sample = by_name.get_or_insert(name, Sample { name })
    measurement = read_measurement(reader, diameter_column, finer_column) catch bad_row {
      if sample.first_bad_row is none { sample.first_bad_row = bad_row }
      continue
    }

    sample.measurements.push(measurement)
  }

  Sheet { samples: by_name.values(), warnings: warnings.about_names(by_name.keys()) }
}

fn is_number_heading(cell: Str) -> Bool {
  cell.equals_no_case_ascii(diameter_heading) or cell.equals_no_case_ascii(finer_heading)
}

fn read_measurement(reader: RowReader, diameter_column: Size, finer_column: Size) -> Measurement {
  line = reader.line()
  size = samples.read_number(reader.cell(diameter_column), diameter_heading, line)
  finer = samples.read_percent(reader.cell(finer_column), finer_heading, line) catch NotPercent(e) {
    _ = diameter_of(size, line)  // If both numbers are out of range, the diameter is the reason.
    fail BadRow { line, problem: "{e.number}% isn't from 0 to 100" }
  }

  Measurement { diameter: diameter_of(size, line), finer }
}

fn diameter_of(size: Number, line: Int) -> Diameter {
  Diameter.of(size) else fail BadRow { line, problem: "a diameter of {size} mm isn't above 0" }
}
