// Classifies samples, and writes a CSV row for each.
import csv
import printf
import ./curves { Curve }
import ./interpolation
import ./rounding { Decimals }
import ./samples { Sample }
import ./schemes { Scheme }
import ./tables { Texture }

pub data Report { text: Text, refused: Size }

pub fn Report.of(samples: [Sample], scheme: Scheme, decimals: Decimals) -> Report {
  var writer = csv.Writer.for_people(',', line_ending: :lf), refused = 0
  write_row(edit writer, ["sample", "sand", "silt", "clay", "class", "refusal"])
  for sample in samples {
    texture = classify(sample, scheme, decimals) catch reason {
      write_row(edit writer, [sample.name, "", "", "", "", "{reason}"])
      refused += 1
      continue
    }

    [sand, silt, clay] = texture.shares.texts()
    write_row(edit writer, [sample.name, sand, silt, clay, texture.class, ""])
  }

  Report { text: writer.take_text(), refused }
}

fn classify(sample: Sample, scheme: Scheme, decimals: Decimals) -> Texture {
  if sample.first_bad_row is some(bad_row) { fail bad_row }
  mix = interpolation.mix_of(Curve.of(sample.measurements), scheme.cutoffs)
  scheme.classes.classify(mix, decimals)
}

// Names come from other people's files, and mustn't be able to control the terminal.
fn write_row(edit writer: csv.Writer, cells: [Text]) {
  writer.write_row(cells.map(cell => printf.replace_control_chars(cell)))
}
