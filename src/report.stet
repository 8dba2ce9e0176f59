// Classifies samples, and writes a CSV row for each.
part proofs/report

import csv
import printf
import ./curves { Curve, Diameter }
import ./interpolation { Cutoffs }
import ./mixes { Mix }
import ./regions { class_at }
import ./rounding { Decimals }
import ./samples { Sample }
import ./sand_split
import ./schemes { Scheme }
import ./tables { Texture }

pub data Report { text: Text, refused: Size }

// With `split_at`, the sand is shown as two shares, above and below that size.
pub fn Report.of(
  samples: [Sample],
  scheme: Scheme,
  decimals: Decimals,
  split_at: Diameter? = none,
) -> Report {
  claim result.refused == samples.count(sample => not is_valid(sample, scheme.cutoffs))

  headings = Row.headings(is_split: split_at is not none)
  var writer = csv.Writer.for_people(',', line_ending: :lf), refused = 0
  write_row(edit writer, headings)
  for sample in samples {
    row = row_of(sample, scheme, decimals, split_at) catch reason {
      refused += 1
      Row { sample: sample.name, sands: headings.sands.map(_ => ""), refusal: "{reason}" }
    }

    write_row(edit writer, row)
  }

  Report { text: writer.take_text(), refused }
}

// One line of the output: the headings, a result or a refusal.
data Row {
  sample: Text,
  sands: List<Text>,  // one share, or two if the sand is split
  silt: Text = "",
  clay: Text = "",
  class: Text = "",
  refusal: Text = "",
}

fn Row.headings(is_split: Bool) -> Row {
  sands: List<Text> = if is_split { ["coarser_sand", "finer_sand"] } else { ["sand"] }
  Row { sample: "sample", sands, silt: "silt", clay: "clay", class: "class", refusal: "refusal" }
}

fn write_row(edit writer: csv.Writer, take row: Row) {
  cells = [row.sample] + row.sands + [row.silt, row.clay, row.class, row.refusal]

  // Names come from other people's files, and mustn't be able to control the terminal.
  writer.write_row(cells.map(cell => printf.replace_control_chars(cell)))
}

fn row_of(sample: Sample, scheme: Scheme, decimals: Decimals, split_at: Diameter?) -> Row {
  // Whatever the split, it changes neither the verdict nor the silt, the clay or the class.
  claim succeeds == is_valid(sample, scheme.cutoffs)
  claim if succeeds {
    unsplit = classify(sample, scheme, decimals).texture
    texts = unsplit.shares.texts()
    result.silt == texts[1] and result.clay == texts[2] and result.class == unsplit.class
  }

  Classified { curve, texture } = classify(sample, scheme, decimals)
  [sand, silt, clay] = texture.shares.texts()
  sands: List<Text> = if split_at is some(size) {
    split = sand_split.split_sand(curve, scheme.cutoffs, size)
    spec mix = interpolation.mix_of(curve, scheme.cutoffs)
    proof rounding.any_split_can_be_shown(texture.shares, mix, decimals, split)
    [coarser, finer] = texture.shares.split_texts(split)
    [coarser, finer]
  } else {
    [sand]
  }

  Row { sample: sample.name, sands, silt, clay, class: texture.class }
}

// A sample's texture, and the curve that it was read from.
data Classified { curve: Curve, texture: Texture }

fn classify(sample: Sample, scheme: Scheme, decimals: Decimals) -> Classified {
  claim succeeds == is_valid(sample, scheme.cutoffs)
  claim if succeeds {
    mix = interpolation.mix_of(Curve.of(sample.measurements, sample.whole), scheme.cutoffs)
    texture = result.texture
    interpolation.agrees_with(mix, sample.measurements, scheme.cutoffs)
      and texture.shares.show(mix, decimals)
      and texture.shares == rounding.round(mix, scheme.classes.regions, decimals)
      and class_at(scheme.classes.regions, mix) == texture.class
      and class_at(scheme.classes.regions, texture.shares.mix) == texture.class
  }

  claim if succeeds { result.curve == Curve.of(sample.measurements, sample.whole) }

  if sample.first_bad_row is some(bad_row) { fail bad_row }
  curve = Curve.of(sample.measurements, sample.whole)
  mix = interpolation.mix_of(curve, scheme.cutoffs)
  Classified { curve, texture: scheme.classes.classify(mix, decimals) }
}

spec fn is_valid(sample: Sample, cutoffs: Cutoffs) -> Bool {
  sample.first_bad_row is none
    and curves.is_consistent(sample.measurements)
    and interpolation.spans(sample.measurements, sample.whole, cutoffs)
    and not interpolation.is_all_gravel(sample.measurements, cutoffs)
}
