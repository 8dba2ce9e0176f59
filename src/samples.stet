// What both layouts of a sheet are read into, and how both read a cell's number.
import unicode
import ./curves { Measurement, Percent, WholeAmount }
import ./numbers { Number }

// A sample with a bad row is refused whole, since leaving the row out could change its class.
pub data Sample {
  name: Text,
  measurements: List<Measurement> = [],
  whole: WholeAmount = numbers.hundred,  // the amount that counts as 100%
  first_bad_row: BadRow? = none,
}

pub data BadRow { line: Int, problem: Text }

pub BadRow is Shown {
  fn text(self) -> Text { "line {@line}: {@problem}" }
}

// The samples are in the order of their first rows. A warning changes none of them.
pub data Sheet { samples: List<Sample>, warnings: List<Text> }

pub fn read_number(text: Str, heading: Str, line: Int) -> Number {
  if text.is_empty() { fail BadRow { line, problem: "{heading} is blank" } }
  Number.read(text) catch e {
    fail BadRow { line, problem: "{heading} '{text}' {e.message}" }
  }
}

// Each layout words this in its own way.
pub data NotPercent { number: Number }

pub fn read_percent(text: Str, heading: Str, line: Int) -> Percent {
  number = read_number(unicode.trim(text.trim_suffix("%")), heading, line)
  Percent.of(number) else fail NotPercent { number }
}
