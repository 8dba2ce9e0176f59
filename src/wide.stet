// Reads a CSV file that has a row for each sample and a column for each size.
import ./curves { Diameter, Measurement, Percent }
import ./fractions { Fraction }
import ./headings { SizeRange }
import ./numbers { Number }
import ./row_reader { BadFile, RowReader }
import ./samples { BadRow, NotPercent, Sample, Sheet }
import ./warnings

data SizeColumn { position: Size, heading: Text, range: SizeRange }

// A column of percent finer, and the size that its `<` heading gives.
data Sieve { column: SizeColumn, diameter: Diameter }

// What a sheet's cells hold. Either list is from left to right.
type Kind = percent_finer(List<Sieve>) | fractions(List<SizeColumn>)

pub fn read(text: Str) -> Sheet {
  var reader = RowReader(text), found = List<Sample>(), doubts = List<Text>()
  name_column = reader.column("sample")
  columns = size_columns(reader.headings)
  kind = kind_of(columns)
  positions = columns.map(column => column.position)
  while reader.next(positions, headings.is_size) {
    name = reader.sample_name(name_column)
    sample = read_sample(name, reader, kind) catch bad_row {
      found.push(Sample { name, first_bad_row: bad_row })
      continue
    }

    if kind is :percent_finer(_) {
      doubts += warnings.about_total(reader.line(), sample.measurements)
    }

    found.push(sample)
  }

  ignored = warnings.about_columns(reader.headings, Set.of(positions + [name_column]))
  similar = warnings.about_names(Set.of(found.map(sample => sample.name)).keys())
  Sheet { samples: found, warnings: ignored + similar + doubts }
}

// From left to right.
fn size_columns(all_headings: [Text]) -> List<SizeColumn> {
  var columns = List<SizeColumn>()
  for position, heading in all_headings {
    sizes = headings.read(heading) catch e {
      fail BadFile { message: "the heading '{heading}' {e.message}" }
    }

    if sizes is some(range) { columns.push(SizeColumn { position, heading, range }) }
  }

  if columns.is_empty() {
    fail BadFile { message: "the first row has no size heading, such as <2 um or 2-63 um" }
  }

  columns
}

fn kind_of(columns: [SizeColumn]) -> Kind {
  sieves = columns.filter_map(column => Sieve { column, diameter: try column.range.less_than() })
  if sieves.size == columns.size { return :percent_finer(sieves) }
  check_that_fractions_join(columns)
  :fractions(columns)
}

// They have to join end to end, or their running totals wouldn't be percent finer.
fn check_that_fractions_join(columns: [SizeColumn]) {
  in_order = columns.sorted_by(column => column.range.from.units)
  if in_order[0].range.less_than() is none {
    fail BadFile { message: "the fractions leave a gap below '{in_order[0].heading}'" }
  }

  for at in 1..in_order.size {
    (finer, coarser) = (in_order[at - 1], in_order[at])
    if finer.range.to == coarser.range.from { continue }
    is_gap = finer.range.to is some(end) and end.units < coarser.range.from.units
    fault = if is_gap { "leave a gap" } else { "overlap" }
    fail BadFile { message: "the fractions '{finer.heading}' and '{coarser.heading}' {fault}" }
  }
}

fn read_sample(name: Str, reader: RowReader, kind: Kind) -> Sample {
  match kind {
    :percent_finer(sieves) => read_percent_finer(name, reader, sieves)
    :fractions(columns) => read_fractions(name, reader, columns)
  }
}

fn read_percent_finer(name: Str, reader: RowReader, sieves: [Sieve]) -> Sample {
  var measurements = List<Measurement>()
  for sieve in sieves {
    if read_cell(reader, sieve.column) is some(finer) {
      measurements.push(Measurement { diameter: sieve.diameter, finer })
    }
  }

  Sample { name, measurements }
}

fn read_fractions(name: Str, reader: RowReader, columns: [SizeColumn]) -> Sample {
  line = reader.line()
  var sized = List<Fraction>(), oversize: Percent = Number { units: 0 }
  for column in columns {
    percent = read_cell(reader, column)
      else fail BadRow { line, problem: "no value for {column.heading}" }
    match column.range.to {
      some(up_to) => sized.push(Fraction { up_to, percent })
      none => oversize = percent
    }
  }

  sized.sort_by(fraction => fraction.up_to.units)
  totals = fractions.add_up(sized, oversize) catch e { fail BadRow { line, problem: "{e}" } }
  Sample { name, measurements: totals.measurements, whole: totals.whole }
}

// Returns none for an empty cell.
fn read_cell(reader: RowReader, column: SizeColumn) -> Percent? {
  (text, line) = (reader.cell(column.position), reader.line())
  if text.is_empty() { return none }
  samples.read_percent(text, column.heading, line) catch NotPercent(_) {
    fail BadRow { line, problem: "{column.heading} '{text}' isn't from 0 to 100" }
  }
}
