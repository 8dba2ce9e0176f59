import decimal
import random
import ./helpers { usda }

fn report_of(rows: [Text]) -> Text {
  text = "sample,diameter_mm,percent_finer\n" + rows.join("\n")
  Report.of(samples.read(text), usda(), 1).text
}

type Spelling = plain | padded | exponent | signed

fn Spelling.write(self, thousandths: Int) -> Text {
  plain = decimal.text(thousandths, 3)
  match self {
    :plain => plain.without_trailing_zeros()
    :padded => " 00{plain}000 "
    :exponent => "{thousandths}E-03"
    :signed => "+{plain}"
  }
}

// Every point where three or more USDA classes meet, or where a boundary bends or ends.
table Corner | clay: Int | silt: Int | class: Str {
  a          | 0         | 15        | "loamy sand"
  b          | 10        | 0         | "loamy sand"
  c          | 0         | 30        | "sandy loam"
  d          | 15        | 0         | "sandy loam"
  e          | 0         | 50        | "silt loam"
  f          | 7         | 50        | "silt loam"
  g          | 7         | 41        | "loam"
  h          | 20        | 28        | "loam"
  i          | 20        | 0         | "sandy clay loam"
  j          | 27        | 28        | "clay loam"
  k          | 27        | 50        | "clay loam"
  l          | 27        | 53        | "silty clay loam"
  m          | 27        | 73        | "silty clay loam"
  n          | 0         | 80        | "silt"
  o          | 12        | 80        | "silt loam"
  p          | 12        | 88        | "silt loam"
  q          | 35        | 0         | "sandy clay"
  r          | 35        | 20        | "clay loam"
  s          | 40        | 15        | "clay"
  t          | 55        | 0         | "clay"
  u          | 40        | 40        | "silty clay"
  v          | 60        | 40        | "silty clay"
  w          | 40        | 60        | "silty clay"
}

type FinePercent = Int where 1 <= it <= 100

test "a corner gets its class whatever the spelling, order, gravel and sieves" (
  fine: FinePercent,
  spellings: [Spelling; 8],
  is_interpolated: Bool,
  seed: u64,
) {
  var rows = List<Text>(), expected = List<Text>(), rng = random.new(seed)
  for corner in Corner.all {
    // Diameters are in microns, and amounts in thousandths of a percent of the whole sample.
    clay = corner.clay * fine * 10
    silt = (corner.clay + corner.silt) * fine * 10
    var points: List<(Int, Int)> = [(2, clay), (50, silt), (2000, fine * 1000)]
    if is_interpolated {
      // 2 microns is a third of the way from 1 to 8.
      step = min(clay, (silt - clay) / 2)
      points[0] = (1, clay - step)
      points.push((8, clay + 2 * step))
    }

    for at, (size, finer) in points {
      rows.push(
        "{corner.name},{spellings[2 * at].write(size)},{spellings[2 * at + 1].write(finer)}"
      )
    }

    sand = 100 - corner.clay - corner.silt
    expected.push("{corner.name},{sand}.0,{corner.silt}.0,{corner.clay}.0,{corner.class},")
  }

  rng.shuffle(edit rows)
  expect report_of(rows).lines()[1..].sorted().join("\n") == expected.join("\n")
}

test "a sample that misses a boundary by the last decimal place isn't on it" {
  almost = "33." + "9".repeat(30)
  expect report_of(["A,0.001,20", "A,0.004,{almost}", "A,0.05,60", "A,2,100"])
    .ends_with("A,40.0,33.1,26.9,loam,\n")
}

test "the closest and the furthest diameters that can be written" {
  tiny = "0." + "0".repeat(29) + "1"
  huge = "9".repeat(8) + "." + "9".repeat(30)
  expect report_of(["A,{tiny},0", "A,{huge},{tiny}"]).ends_with("A,5.3,4.6,90.1,clay,\n")
  below = "0.001" + "9".repeat(27)
  above = "0.002" + "0".repeat(26) + "1"

  // The curve of a logarithm puts 0.002 just over halfway.
  expect report_of(["A,{below},0", "A,{above},70", "A,0.05,70", "A,2,70"])
    .ends_with("A,0.0,50.0,50.0,silty clay,\n")
  expect report_of(["A,{below},0", "A,{above},60", "A,0.05,60", "A,2,75"])
    .ends_with("A,20.0,39.9,40.1,clay,\n")
}
