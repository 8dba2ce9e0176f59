// Reads the size headings of a wide sheet, such as `Silt (2-63 µm)`.
//
//   heading = label measure  |  label "(" measure [")"]
//   measure = sizes unit
//   sizes   = "<" size  |  ">" size  |  size dash size
//
// A label has no digit, `<` or `>`, and may be empty. Spaces may come between any two parts.
import scan
import unicode
import ./characters { digits, digits_and_point, letters }
import ./curves { Diameter }
import ./numbers { Number }

// In millimeters. A `<` heading is from 0, and a `>` heading has no upper size.
pub data SizeRange { from: Number, to: Number? }
  where if to is some(upper) { 0 <= from.units < upper.units } else { from.units > 0 }

// The size in a `<` heading, or in a range from 0, which means the same. Any other has none.
pub fn SizeRange.less_than(self) -> Diameter? {
  if @from.units == 0 { @to } else { none }
}

pub table BadHeading | message: Str {
  malformed          | "isn't a size above 0 in a form such as <2 um, 2-63 um or >2 mm"
  too_precise        | "has a size that would have more than 30 decimal places in mm"
  ambiguous          | "could be two ranges: put a space after a label's point, or a 0 before a size's"
}

table Unit | per_millimeter: Int {
  mm       | 1
  um       | 1000
}

const signs = ascii_set("<>")
const label_ends = ascii_set("0123456789<>")

// What can come between a number and its unit, which labs write as `(mm)` or `[mm]`.
const before_a_unit = ascii_set(" -_([")

// A label's point ends a word, so one after a space or any opening bracket has to begin a size.
const before_a_size_point = ascii_set(" ([\{")

// Returns none for a column that's to be ignored. It fails for one that may have been meant as a
// size, since leaving that out could change a class.
pub fn read(heading: Str) -> SizeRange? {
  text = normalized(heading)
  if not may_be_size(text) { return none }

  label_end = text.find_in(label_ends) else fail BadHeading.malformed
  if text[..label_end].ends_with(".") and text[label_end].is_digit() {
    return read_after_point(text, label_end - 1)
  }

  read_after_label(text, label_end)
}

// Whether a cell holds a size heading, even one that could be two ranges.
pub fn is_size(cell: Str) -> Bool {
  // Every unit has an m, so this saves reading each number as a heading.
  if not cell.has('m') and not cell.has('M') { return false }
  range = read(cell) catch e { return e is :ambiguous }
  range is not none
}

// In lower case, with single plain spaces, and with u for the micro sign or the Greek mu.
fn normalized(heading: Str) -> Text {
  unicode.words(heading).join(" ").lower_ascii().replace("\u{b5}", "u").replace("\u{3bc}", "u")
}

// A heading that passes this is either read or refused. Any other is ignored.
fn may_be_size(text: Str) -> Bool {
  has_sign = text.find_in(signs) is not none
  begins_with_number = text.get(0) is some(first) and digits_and_point.has(first)
  has_sign or begins_with_number or has_number_with_unit(text)
}

fn has_number_with_unit(text: Str) -> Bool {
  var scanner = scan.new(text)
  loop {
    _ = scanner.eat_until_one_of(digits)
    if scanner.is_at_end() { return false }

    // `passing 2 (mm)` is a size, but `d50 (mm)` is a name and its unit.
    is_in_word = text.get(scanner.offset() - 1) is some(before) and letters.has(before)
    scanner.skip_while(digits_and_point)
    scanner.skip_while(if is_in_word { " " } else { before_a_unit })
    if Unit.from_name(scanner.eat_while(letters)) is not none { return true }
  }
}

// The point begins the size in `silt .002-.05 mm`, ends the label in `fr.0.002-0.05 mm`, and could
// do either in `fr.2-0.02 mm`.
fn read_after_point(text: Str, point: Size) -> SizeRange {
  if point == 0 or before_a_size_point.has(text[point - 1]) { return read_after_label(text, point) }

  with_point = read_after_label(text, point) catch :malformed {
    return read_after_label(text, point + 1)
  }

  without_point = read_after_label(text, point + 1) catch :malformed { return with_point }
  if with_point != without_point { fail BadHeading.ambiguous }
  with_point
}

fn read_after_label(text: Str, label_end: Size) -> SizeRange {
  measure = without_brackets(text, label_end)
  unit = Unit.all.first_where(unit => measure.ends_with(unit.name)) else fail BadHeading.malformed
  read_sizes(measure.trim_suffix(unit.name), unit)
}

// What follows the label. The lists of brackets above only find where a size or a unit begins, but
// this decides which forms are read. Only round ones are, so `silt [2-63 um]` stops the run.
fn without_brackets(text: Str, label_end: Size) -> Str {
  (label, rest) = (text[..label_end], text[label_end..])
  if label.trim().ends_with("(") { rest.trim_suffix(")").trim() } else { rest }
}

fn read_sizes(text: Str, unit: Unit) -> SizeRange {
  if text.strip_prefix("<") is some(size) {
    SizeRange { from: Number { units: 0 }, to: read_diameter(size, unit) }
  } else if text.strip_prefix(">") is some(size) {
    SizeRange { from: read_diameter(size, unit), to: none }
  } else {
    read_range(text, unit)
  }
}

// The two sizes may come in either order, and one may be 0.
fn read_range(text: Str, unit: Unit) -> SizeRange {
  (first, second) = cut_at_dash(text)
  (one, other) = (read_size(first, unit), read_size(second, unit))
  if one == other { fail BadHeading.malformed }
  if one.units < other.units {
    SizeRange { from: one, to: other }
  } else {
    SizeRange { from: other, to: one }
  }
}

// A hyphen after an `e` is an exponent's sign, as in `2e-3-5e-2`.
fn cut_at_dash(range: Str) -> (Str, Str) {
  if range.cut_text("\u{2013}") is (first, some(second)) { return (first, second) }
  for at in 1..range.size {
    if range[at] == '-' and range[at - 1] != 'e' { return (range[..at], range[at + 1..]) }
  }

  fail BadHeading.malformed
}

fn read_diameter(text: Str, unit: Unit) -> Diameter {
  Diameter.of(read_size(text, unit)) else fail BadHeading.malformed
}

// Returns millimeters. A size is never rounded, which could move it onto a cutoff.
fn read_size(text: Str, unit: Unit) -> Number {
  size = Number.read(text.trim()) catch _ { fail BadHeading.malformed }
  if size.units < 0 { fail BadHeading.malformed }
  if size.units % unit.per_millimeter != 0 { fail BadHeading.too_precise }
  Number { units: size.units / unit.per_millimeter }
}
