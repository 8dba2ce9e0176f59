// Short ways to write test data, and the texts that several files' tests expect.
import random
import scan
import ./conditions
import ./curves { Curve, Measurement }
import ./interpolation { Cutoffs }
import ./numbers { Number }
import ./regions { Region }
import ./row_reader { BadFile }
import ./samples { Sheet }
import ./schemes { Scheme }

pub const input_headings = "sample,diameter_mm,percent_finer"
pub const input_header = input_headings + "\n"
pub const output_header = "sample,sand,silt,clay,class,refusal\n"
pub const cutoff_lines = "cutoff clay: 0.002\ncutoff silt: 0.05\ncutoff sand: 2\n"

pub const second_headings = "this looks like a second row of headings"

pub const row_in_a_cell =
  "a quote may be hiding a row: a cell runs over a line's end and has a row's commas"

pub const rows_read_as_one =
  "a quote may be hiding a row: several lines that each have a row's commas were read as one"

pub fn doubt(line: Int) -> Text {
  "line {line} totals about 100%, so its cells may be fractions, not percent finer"
}

const usda_bytes: [u8] = embed "../usda.txt"

pub fn usda_text() -> Text { usda_bytes.utf8() else panic("usda.txt is UTF-8") }
pub fn usda() -> Scheme { schemes.read(usda_text()) }

pub fn usda_cutoffs() -> Cutoffs {
  Cutoffs { clay: Number.read("0.002"), silt: Number.read("0.05"), sand: Number.read("2") }
}

// Reads a diameter and the percentage finer than it, as in "0.002:15".
pub fn measurement(text: Str) -> Measurement {
  (diameter, some(finer)) = text.cut(':') else panic("a measurement has a colon")
  Measurement { diameter: Number.read(diameter), finer: Number.read(finer) }
}

pub fn curve(text: Str, whole: Str = "100") -> Curve {
  Curve.of(text.words().map(word => measurement(word)), Number.read(whole))
}

// Reads rows such as "heavy: clay >= 40".
pub fn rows(lines: [Str]) -> List<Region> {
  var regions = List<Region>()
  for at, line in lines {
    (class, some(text)) = line.cut(':') else panic("a row has a colon")
    var scanner = scan.new(text)
    regions.push(Region { class, line: at + 1, bounds: conditions.read_bounds(edit scanner) })
  }

  regions
}

// Why a layout's `read` can't use the file, or "none".
pub fn file_problem(read: fn(Str) -> Sheet fails BadFile, text: Str) -> Text {
  _ = read(text) catch e { return e.message }
  "none"
}

// The bad row that refuses a sheet's first sample, or "none".
pub fn row_problem(sheet: Sheet) -> Text {
  bad_row = sheet.samples[0].first_bad_row else return "none"
  "{bad_row}"
}

// The cells of each line, filled out with notes to `width` columns, which are in a random order.
pub fn typed_sheet(text: Str, width: Size, seed: u64) -> List<List<Text>> {
  var order = List.filled_by(width, at => at), rng = random.new(seed)
  rng.shuffle(edit order)
  text.lines().map(line => {
    cells = (line + ",note".repeat(width - 1 - line.count(","))).split(',').list()
    order.map(column => Text(cells[column]))
  })
}
