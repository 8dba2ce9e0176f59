// soil-texture --scheme FILE [--decimals N] [--wide] [--split-sand SIZE] [SAMPLES]
import cli
import io
import system
import unicode
import ./curves { Diameter }
import ./interpolation { Cutoffs }
import ./long
import ./numbers { Number }
import ./report { Report }
import ./rounding { Decimals }
import ./row_reader
import ./schemes
import ./wide

// Finds each soil sample's shares of sand, silt and clay, and its texture class. SAMPLES is a CSV
// file with the columns sample, diameter_mm and percent_finer, or else standard input is read.
// A sample on a boundary goes to the first class in the scheme whose conditions it meets.
data Options {
  file: cli.FileOrDash?,
  scheme: cli.File,        // the size cutoffs and the class table, such as usda.txt
  decimals: Decimals = 1,  // decimal places to show
  wide: Bool,              // read a row for each sample, with columns such as <2um or 2-63um
  split_sand: Text?,       // show the sand as two shares, above and below this size in mm
}

Options is cli.Cli {
  file as "SAMPLES",
  scheme as "-s --scheme FILE",
  decimals as "-d --decimals N",
  split_sand as "--split-sand SIZE"
}

data Failure { exit_code: u8, message: Text }

const some_refused: u8 = 1
const bad_input: u8 = 2
const output_lost: u8 = 3

fn read_text(path: Path?, name: Str) -> Text {
  bytes = io.reader_or_stdin(path).read_all() catch e {
    fail Failure { exit_code: bad_input, message: e.unquoted() }
  }

  bytes.into_text() else fail bad_file(name, "the text isn't UTF-8")
}

fn bad_file(name: Str, problem: Str) -> Failure {
  Failure { exit_code: bad_input, message: "{name}: {problem}" }
}

fn read_split_size(text: Str, cutoffs: Cutoffs) -> Diameter {
  size = Number.read(unicode.trim(text)) catch e { fail bad_split_size(text, e.message) }
  if not cutoffs.is_within_sand(size) {
    limits = "above the {cutoffs.silt} mm silt cutoff and below the {cutoffs.sand} mm sand cutoff"
    fail bad_split_size(text, "has to be {limits}")
  }

  size
}

fn bad_split_size(text: Str, problem: Str) -> Failure {
  Failure { exit_code: bad_input, message: "--split-sand '{text}' {problem}" }
}

fn run(options: Options) {
  scheme_name = options.scheme.text()
  scheme = schemes.read(read_text(options.scheme.path(), scheme_name)) catch schemes.BadScheme(e) {
    fail bad_file(scheme_name, e.message)
  }

  split_at = options.split_sand.map(size => read_split_size(size, scheme.cutoffs))
  file = if options.file is some(named) { named.file() } else { none }
  file_name = file?.text() else "standard input"
  text = read_text(file?.path(), file_name)
  sheet = (if options.wide {
    wide.read(text)
  } else {
    long.read(text)
  }) catch row_reader.BadFile(e) {
    fail bad_file(file_name, e.message)
  }

  // These come first, so that a closed pipe can't lose them.
  for warning in sheet.warnings {
    Log.line("soil-texture: warning: {system.unquoted_line(warning)}")
  }

  results = Report.of(sheet.samples, scheme, options.decimals, split_at)
  io.with_stdout(print => print(results.text)) catch e {
    fail Failure { exit_code: output_lost, message: "the output is incomplete: {e.text()}" }
  }

  if results.refused > 0 {
    message = "refused {results.refused.with_commas()} of {sheet.samples.size.with_noun("sample")}"
    fail Failure { exit_code: some_refused, message }
  }
}

fn main() -> u8 {
  options = cli.read<Options>("soil-texture") catch e { return cli.report(e) }
  run(options) catch failure {
    return io.report(failure.exit_code, "soil-texture: {system.unquoted_line(failure.message)}")
  }

  0
}
