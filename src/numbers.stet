// Exact decimal numbers. Every number is reduced to its value as it's read, so nothing later can
// depend on how it was written.
import decimal

const places = 30
const max_whole_digits = 8
const one_in_units: i128 = 1_000_000_000_000_000_000_000_000_000_000

// A count of units of 10^-30, which is room for all the digits that a spreadsheet exports.
pub data Number { units: i128 }

pub const one = Number { units: one_in_units }
pub const hundred = Number { units: 100 * one_in_units }

pub table NumberError | message: Str {
  malformed           | "isn't a number"
  too_large           | "has more than 8 digits before the point"
  too_precise         | "has more than 30 decimal places"
}

// Reads a number such as 12, -0.50, .05 or 2e-3. It's never rounded.
pub fn Number.read(text: Str) -> Number {
  written = decimal.split(text) else fail NumberError.malformed
  (digits, exponent) = written.significant()
  if exponent < -places { fail NumberError.too_precise }
  if digits.size + exponent > max_whole_digits { fail NumberError.too_large }

  var units: i128 = 0
  for digit in digits.bytes { units = units * 10 + (digit - '0') }
  for _ in 0..exponent + places { units *= 10 }
  Number { units: if written.is_negative { -units } else { units } }
}

pub Number is Shown {
  fn text(self) -> Text {
    sign = if @units < 0 { "-" } else { "" }
    sign + text_of_units(@units.abs().text())
  }
}

// Writes a count of units, given as its digits, as the number that it stands for.
pub fn text_of_units(digits: Str) -> Text { with_point(digits, places).without_trailing_zeros() }

// Puts a point before the last `decimals` digits, so that "5" with 2 decimals is "0.05".
pub fn with_point(digits: Str, decimals: Size) -> Text {
  if decimals == 0 { return digits }
  padded = digits.pad_start(decimals + 1, '0')
  point = padded.size - decimals
  "{padded[..point]}.{padded[point..]}"
}
