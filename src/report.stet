// Classifies samples, and writes a CSV row for each.
part proofs/report

import csv
import printf
import ./curves { Curve, Diameter }
import ./interpolation { Cutoffs }
import ./regions { class_at }
import ./rounding { Decimals }
import ./samples { Sample }
import ./sand_split
import ./schemes { Scheme }
import ./tables { Texture }

pub data Report { text: Text, refused: Size }

spec fn is_valid(sample: Sample, cutoffs: Cutoffs) -> Bool {
  sample.first_bad_row is none
    and curves.is_consistent(sample.measurements)
    and interpolation.spans(sample.measurements, sample.whole, cutoffs)
    and not interpolation.is_all_gravel(sample.measurements, cutoffs)
}

// With `split_at`, the sand is shown as two shares, above and below that size.
pub fn Report.of(
  samples: [Sample],
  scheme: Scheme,
  decimals: Decimals,
  split_at: Diameter? = none,
) -> Report {
  claim result.refused == samples.count(sample => not is_valid(sample, scheme.cutoffs))

  sands: List<Text> = if split_at is none { ["sand"] } else { ["coarser_sand", "finer_sand"] }
  var writer = csv.Writer.for_people(',', line_ending: :lf), refused = 0
  write_row(edit writer, ["sample"] + sands + ["silt", "clay", "class", "refusal"])
  for sample in samples {
    row = row_of(sample, scheme, decimals, split_at) catch reason {
      write_row(edit writer, [sample.name] + List.filled(sands.size, "") + ["", "", "", "{reason}"])
      refused += 1
      continue
    }

    write_row(edit writer, [sample.name] + row.sands + [row.silt, row.clay, row.class, ""])
  }

  Report { text: writer.take_text(), refused }
}

// What's printed for a sample that gets a class.
data Row { sands: List<Text>, silt: Text, clay: Text, class: Text }

fn row_of(sample: Sample, scheme: Scheme, decimals: Decimals, split_at: Diameter?) -> Row {
  // Whatever the split, it changes neither the verdict nor the silt, the clay or the class.
  claim succeeds == is_valid(sample, scheme.cutoffs)
  claim if succeeds {
    unsplit = classify(sample, scheme, decimals)
    texts = unsplit.shares.texts()
    result.silt == texts[1] and result.clay == texts[2] and result.class == unsplit.class
  }

  texture = classify(sample, scheme, decimals)
  [sand, silt, clay] = texture.shares.texts()
  size = split_at else return Row { sands: [sand], silt, clay, class: texture.class }
  curve = Curve.of(sample.measurements, sample.whole)
  split = sand_split.split_sand(curve, scheme.cutoffs, size)
  proof rounding.any_split_can_be_shown(
    texture.shares,
    interpolation.mix_of(curve, scheme.cutoffs),
    decimals,
    split,
  )
  [coarser, finer] = texture.shares.split_texts(split)
  Row { sands: [coarser, finer], silt, clay, class: texture.class }
}

fn classify(sample: Sample, scheme: Scheme, decimals: Decimals) -> Texture {
  claim succeeds == is_valid(sample, scheme.cutoffs)
  claim if succeeds {
    mix = interpolation.mix_of(Curve.of(sample.measurements, sample.whole), scheme.cutoffs)
    interpolation.agrees_with(mix, sample.measurements, scheme.cutoffs)
      and result.shares.show(mix, decimals)
      and result.shares == rounding.round(mix, scheme.classes.regions, decimals)
      and class_at(scheme.classes.regions, mix) == result.class
      and class_at(scheme.classes.regions, result.shares.mix) == result.class
  }

  if sample.first_bad_row is some(bad_row) { fail bad_row }
  mix = interpolation.mix_of(Curve.of(sample.measurements, sample.whole), scheme.cutoffs)
  scheme.classes.classify(mix, decimals)
}

// Names come from other people's files, and mustn't be able to control the terminal.
fn write_row(edit writer: csv.Writer, cells: [Text]) {
  writer.write_row(cells.map(cell => printf.replace_control_chars(cell)))
}
