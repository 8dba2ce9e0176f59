import big
import decimal
import random
import ./helpers { input_header, output_header, usda }
import ./long
import ./numbers { Number }
import ./wide

fn report_of(rows: [Text], split_at: Diameter? = none) -> Text {
  text = input_header + rows.join("\n")
  Report.of(long.read(text).samples, usda(), 1, split_at).text
}

// Takes the size columns, each as its heading and its cell, and puts them in a random order.
fn wide_report_of(
  name: Str,
  columns: [(Text, Text)],
  scheme: Scheme,
  edit rng: random.Rng,
  split_at: Diameter? = none,
) -> Text {
  var all: List<(Text, Text)> = copy columns
  all.extend([("sample", name), ("depth", "0-20")])
  rng.shuffle(edit all)
  text = all.map(column => column.0).join(",") + "\n" + all.map(column => column.1).join(",")
  Report.of(wide.read(text).samples, scheme, 1, split_at).text
}

type Spelling = plain | padded | exponent | signed

fn Spelling.write(self, thousandths: Int) -> Text {
  plain = decimal.text(thousandths, 3)
  match self {
    :plain => plain.without_trailing_zeros()
    :padded => " 00{plain}000 "
    :exponent => "{thousandths}E-03"
    :signed => "+{plain}"
  }
}

// Every point where three or more USDA classes meet, or where a boundary bends or ends.
table Corner | clay: Int | silt: Int | class: Str {
  a          | 0         | 15        | "loamy sand"
  b          | 10        | 0         | "loamy sand"
  c          | 0         | 30        | "sandy loam"
  d          | 15        | 0         | "sandy loam"
  e          | 0         | 50        | "silt loam"
  f          | 7         | 50        | "silt loam"
  g          | 7         | 41        | "loam"
  h          | 20        | 28        | "loam"
  i          | 20        | 0         | "sandy clay loam"
  j          | 27        | 28        | "clay loam"
  k          | 27        | 50        | "clay loam"
  l          | 27        | 53        | "silty clay loam"
  m          | 27        | 73        | "silty clay loam"
  n          | 0         | 80        | "silt"
  o          | 12        | 80        | "silt loam"
  p          | 12        | 88        | "silt loam"
  q          | 35        | 0         | "sandy clay"
  r          | 35        | 20        | "clay loam"
  s          | 40        | 15        | "clay"
  t          | 55        | 0         | "clay"
  u          | 40        | 40        | "silty clay"
  v          | 60        | 40        | "silty clay"
  w          | 40        | 60        | "silty clay"
}

type FinePercent = Int where 1 <= it <= 100

test "a corner gets its class whatever the spelling, order, gravel and sieves" (
  fine: FinePercent,
  spellings: [Spelling; 8],
  is_interpolated: Bool,
  seed: u64,
) {
  var rows = List<Text>(), expected = List<Text>(), rng = random.new(seed)
  for corner in Corner.all {
    // Diameters are in microns, and amounts in thousandths of a percent of the whole sample.
    clay = corner.clay * fine * 10
    silt = (corner.clay + corner.silt) * fine * 10
    var points: List<(Int, Int)> = [(2, clay), (50, silt), (2000, fine * 1000)]
    if is_interpolated {
      // 2 microns is a third of the way from 1 to 8.
      step = min(clay, (silt - clay) / 2)
      points[0] = (1, clay - step)
      points.push((8, clay + 2 * step))
    }

    for at, (size, finer) in points {
      rows.push(
        "{corner.name},{spellings[2 * at].write(size)},{spellings[2 * at + 1].write(finer)}"
      )
    }

    sand = 100 - corner.clay - corner.silt
    expected.push("{corner.name},{sand}.0,{corner.silt}.0,{corner.clay}.0,{corner.class},")
  }

  rng.shuffle(edit rows)
  expect report_of(rows).lines()[1..].sorted().join("\n") == expected.join("\n")
}

// What a lab's fractions may total, and its gravel, in tenths of a percent.
type LabTotal = Int where 990 <= it <= 1010
type Gravel = Int where 0 <= it < 990

test "a corner gets its class whatever its fractions total, with or without the gravel" (
  total: LabTotal,
  gravel: Gravel,
  seed: u64,
) {
  var rng = random.new(seed)
  scheme = usda()
  fines = each(total, total - gravel)
  for corner in Corner.all {
    sand = 100 - corner.clay - corner.silt
    columns: List<(Text, Text)> = [
      ("<2um", "{corner.clay * fines}e-3"),
      ("2-50um", "{corner.silt * fines}e-3"),
      ("0.05-2mm", "{sand * fines}e-3"),
      (">2mm", "{gravel}e-1"),
    ]

    expect wide_report_of(corner.name, columns, scheme, edit rng).lines()[1]
      == "{corner.name},{sand}.0,{corner.silt}.0,{corner.clay}.0,{corner.class},"
  }
}

test "a sample that misses a boundary by the last decimal place isn't on it" {
  almost = "33." + "9".repeat(30)
  expect report_of(["A,0.001,20", "A,0.004,{almost}", "A,0.05,60", "A,2,100"])
    .ends_with("A,40.0,33.1,26.9,loam,\n")
}

test "the closest and the furthest diameters that can be written" {
  tiny = "0." + "0".repeat(29) + "1"
  huge = "9".repeat(8) + "." + "9".repeat(30)
  expect report_of(["A,{tiny},0", "A,{huge},{tiny}"]).ends_with("A,5.3,4.6,90.1,clay,\n")
  below = "0.001" + "9".repeat(27)
  above = "0.002" + "0".repeat(26) + "1"

  // The curve of a logarithm puts 0.002 just over halfway.
  expect report_of(["A,{below},0", "A,{above},70", "A,0.05,70", "A,2,70"])
    .ends_with("A,0.0,50.0,50.0,silty clay,\n")
  expect report_of(["A,{below},0", "A,{above},60", "A,0.05,60", "A,2,75"])
    .ends_with("A,20.0,39.9,40.1,clay,\n")
}

test "a sample that misses a corner by less than 50 places is shown as fractions" {
  // A hair over 50% is finer than 2 mm, which leaves the clay under 27% and the silt under 50%.
  (nines, last) = ("9".repeat(30), "0".repeat(29) + "1")
  row = report_of(["A,0.002,13.5", "A,0.05,38.5", "A,1.{nines},49.{nines}", "A,2.{last},50.{last}"])
  expect row.count("/") == 3 and row.ends_with(",loam,\n")
}

// The expected digits are from Python's decimal module.
test "shares are right to 50 places, even between the closest diameters" {
  stem = "9".repeat(8) + "." + "9".repeat(29)
  cutoffs = Cutoffs {
    clay: Number.read("{stem}3"),
    silt: Number.read("{stem}5"),
    sand: Number.read("{stem}8"),
  }

  sample = Sample { name: "A", measurements: helpers.curve("{stem}2:0 {stem}9:100").points }
  expect classify(sample, Scheme { ..usda(), cutoffs }, 50).texture.shares.texts() == [
    "49.99999999999999999999999999999999999925000000000000",
    "33.33333333333333333333333333333333333366666666666667",
    "16.66666666666666666666666666666666666708333333333333",
  ]
}

// The expected digits are from Python's decimal module.
test "the shares of sand are right to 50 places" {
  sample = Sample {
    name: "A",
    measurements: helpers.curve("0.002:10 0.02:30 0.63:70 4.75:95").points,
  }

  expect row_of(sample, usda(), 50, Number.read("0.1")).sands == [
    "42.27426882285205411922527952742564712122700908961124",
    "9.53374047868687509599219933659643252009517050300550",
  ]
}

test "sand that's split evenly between two irrational amounts is a tie" {
  cutoffs = Cutoffs { ..usda().cutoffs, silt: Number.read("0.02") }
  sample = Sample { name: "A", measurements: helpers.curve("0.002:10 0.009:20 6.3:90").points }
  for decimals in 0..=50 {
    sands = row_of(sample, Scheme { ..usda(), cutoffs }, decimals, Number.read("0.2")).sands
    extra = units_of(sands[1], decimals).sub(units_of(sands[0], decimals))
    expect extra.to_int() is some(0 | 1)
  }
}

type Ratio = Int where 2 <= it <= 6
type Nudge = Int where 8 <= it <= 1000
type Step = Int where 0 <= it < 8
data Steps { silt: Step, split: Step } where silt < split

// The curve rises by 5% at each of 16 steps between two sieves. Nudging the split off its step
// makes both sands irrational, and nudging the cutoffs twice in all cancels that in their
// difference.
test "sands that are a whole percentage apart within one pair of sieves tie, at any decimals" (
  ratio: Ratio,
  nudge: Nudge,
  steps: Steps,
) {
  sand_nudges = each(0..=2)
  even_step = 2 * steps.split - steps.silt

  // With the sand cutoff nudged, the whole is irrational too, and only equal sands can tie.
  sand_step = if sand_nudges == 0 { 16 } else { even_step }
  cutoffs = Cutoffs {
    clay: Number { units: 1 },
    silt: size_at(ratio, steps.silt, nudge, 2 - sand_nudges),
    sand: size_at(ratio, sand_step, nudge, sand_nudges),
  }

  (below, above) = (size_at(ratio, 0, nudge, 0), size_at(ratio, 16, nudge, 0))
  points = helpers.curve("{cutoffs.clay}:10 {below}:20 {above}:100").points
  (sample, scheme) = (Sample { name: "A", measurements: points }, Scheme { ..usda(), cutoffs })
  for decimals in 0..=8 {
    sands = row_of(sample, scheme, decimals, size_at(ratio, steps.split, nudge, 1)).sands
    shown = (sands[0].cut('.').1 else "").size
    true_gap = big.Integer.from_int(10).pow(shown).mul_int(5 * (sand_step - even_step))
    shown_gap = units_of(sands[0], decimals).sub(units_of(sands[1], decimals))
    expect true_gap.sub(shown_gap).to_int() is some(0 | 1)
  }
}

// Each step multiplies a size by `ratio`, and each nudge by (nudge + 1) / nudge.
fn size_at(ratio: Ratio, step: Int, nudge: Nudge, nudges: Int) -> Diameter {
  Number { units: ratio.pow(step) * (nudge + 1).pow(nudges) * nudge.pow(2 - nudges) }
}

table Name | written: Str {
  upper    | "A"
  lower    | "a"
  longer   | "A1"
  other    | "B"
}

// Some rows of one sample, and what becomes of a sample that has no others. Two of these for the
// same sample may complete or contradict each other.
table Rows     | cells: Str                | outcome: Str {
  loam         | "0.002,17 0.05,60 2,100"  | "loam,"
  clay         | "0.001,50 0.02,70 4,100"  | "clay,"
  hydrometer   | "0.001,10 0.02,40"        | "no measurement at or above the 0.05 mm cutoff"
  sieves       | "0.063,75 2,100"          | "no measurement at or below the 0.002 mm cutoff"
  falling      | "0.002,9 2,8"             | "9% finer than 0.002 mm contradicts 8% finer than 2 mm"
  gravel       | "0.002,0 2,0"             | "all gravel: nothing is finer than 2 mm"
  unreadable   | "0.002,17 0.05,n/a 2,100" | "line 3: percent_finer 'n/a' isn't a number"
  out_of_range | "0.002,17 2,100 4,101"    | "line 4: 101% isn't from 0 to 100"
}

fn Rows.named(self, name: Name) -> List<Text> {
  @cells.words().map(cells => "{name.written},{cells}")
}

test "a sample on its own gets a class or a reason" {
  rows = each(Rows.all)
  expect report_of(rows.named(:upper)).ends_with(",{rows.outcome}\n")
}

type Batch = List<(Name, Rows)> where it.size <= 8

test "each sample gets the row that it would on its own, in the order of first rows" (
  batch: Batch,
  seed: u64,
) {
  var rows = batch.flat_map(((name, some_rows)) => some_rows.named(name)), rng = random.new(seed)
  rng.shuffle(edit rows)
  var names = List<Text>()
  for row in rows { names.push_unique(row.cut(',').0) }

  var expected = Text(output_header)
  for name in names {
    // The other samples' rows are left blank, so that a bad row keeps its line number.
    alone: List<Text> = rows.map(row => if row.cut(',').0 == name { row } else { ",," })
    expected.add("{report_of(alone).lines()[1]}\n")
  }

  expect report_of(rows) == expected
}

// Sizes in microns on, between and beyond the cutoffs, and percentages at and beside the ends.
const sieves = [1, 2, 5, 20, 50, 63, 425, 2000, 4750]
const amounts = ["0", "0.1", "37", "99.9", "100"]
type SieveIndex = Int where 0 <= it < sieves.size
type AmountIndex = Int where 0 <= it < amounts.size
type Readings = List<(SieveIndex, AmountIndex)> where 1 <= it.size <= 4

// The sizes in order, and their percentages: either in order too, or as they were drawn.
fn each_curve(readings: Readings) -> (List<Int>, List<Str>) {
  sizes = readings.map(reading => sieves[reading.0]).sorted()
  drawn = readings.map(reading => reading.1)
  (sizes, each(drawn.sorted(), drawn).map(at => amounts[at]))
}

// No split, or one that's on a sieve or between two.
fn each_split() -> Diameter? {
  size = each("", "0.063", "0.25")
  if size.is_empty() { none } else { Number.read(size) }
}

test "splitting the sand leaves the rest of the row, and its two shares total it" (
  readings: Readings,
  decimals: Decimals,
) {
  (sizes, percents) = each_curve(readings)
  rows = List.filled_by(sizes.size, at => "A,{sizes[at]}e-3,{percents[at]}\n").join("")
  ends = each("", "A,0.0005,0\nA,9.5,100\n")
  found = long.read(input_header + rows + ends).samples
  scheme = usda()
  whole = Report.of(found, scheme, decimals)
  before = whole.text.lines()[1].split(',').list()
  for size in ["0.05" + "0".repeat(27) + "1", "0.063", "0.25", "1." + "9".repeat(30)] {
    split = Report.of(found, scheme, decimals, Number.read(size))
    after = split.text.lines()[1].split(',').list()
    expect split.refused == whole.refused and after[3..] == before[2..]
    if whole.refused == 0 {
      expect units_of(after[1], decimals).add(units_of(after[2], decimals))
        == units_of(before[1], decimals)
    } else {
      expect after[..3] == ["A", "", ""]
    }
  }
}

// Reads a printed share, which can't have a sign.
fn units_of(share: Str, fewest_decimals: Int) -> big.Integer {
  expect share[0].is_digit() and (share.cut('.').1 else "").size >= fewest_decimals
  big.Integer.parse_decimal(share.replace(".", "")) else panic("it's a number")
}

test "a sample gets the row that it would with its rows beyond 100% or 0% written out" (
  readings: Readings,
) {
  (sizes, percents) = each_curve(readings)
  rows = List.filled_by(sizes.size, at => "A,{sizes[at]}e-3,{percents[at]}")
  last = sizes.size - 1
  var written_out = copy rows
  for cutoff in [2, 50, 2000] {
    if cutoff < sizes[0] and percents[0] == "0" { written_out.push("A,{cutoff}e-3,0") }
    if cutoff > sizes[last] and percents[last] == "100" { written_out.push("A,{cutoff}e-3,100") }
  }

  split_at = each_split()
  expect report_of(rows, split_at) == report_of(written_out, split_at)
}

// A heading's sizes, given in microns, in either unit.
fn in_any_unit(microns: [Int], edit rng: random.Rng) -> Text {
  (places, unit) = if rng.below(2) == 0 { (0, "µm") } else { (3, "mm") }
  microns.map(size => decimal.text(size, places)).join("-") + unit
}

test "a wide row of percent finer gets the row that its measurements would, one to a row" (
  readings: Readings,
  seed: u64,
) {
  (sizes, percents) = each_curve(readings)
  var rows = List<Text>(), columns: List<(Text, Text)> = [("<3um", "")], rng = random.new(seed)
  for at, size in sizes {
    rows.push("A,{size}e-3,{percents[at]}")
    columns.push(("<{in_any_unit([size], edit rng)}", percents[at]))
  }

  split_at = each_split()
  expect wide_report_of("A", columns, usda(), edit rng, split_at) == report_of(rows, split_at)
}

// Tenths of a percent. No fraction is over 99%, which scaling could put out of range.
type Tenths = Int where 10 <= it <= 990

test "a row of fractions gets the row that its running totals would, one to a row" (
  readings: [Tenths?; 9],
  ends_at_100: Bool,
  total: LabTotal,
  seed: u64,
) {
  var points = List<(Int, Int)>()
  for at, reading in readings {
    if reading is some(finer) { points.push((sieves[at], finer)) }
  }

  if points.size < 2 { return }
  var percents = points.map(point => point.1).sorted(), rng = random.new(seed)
  if ends_at_100 { percents[points.size - 1] = 1000 }
  var rows = List<Text>(), columns = List<(Text, Text)>(), size_before = 0, finer_before = 0
  for at, (size, _) in points {
    rows.push("A,{size}e-3,{percents[at]}e-1")
    cell = "{(percents[at] - finer_before) * total}e-4"
    columns.push((in_any_unit([size_before, size], edit rng), cell))
    size_before = size
    finer_before = percents[at]
  }

  if not ends_at_100 or each(false, true) {
    columns.push((">{in_any_unit([size_before], edit rng)}", "{(1000 - finer_before) * total}e-4"))
  }

  split_at = each_split()
  expect wide_report_of("A", columns, usda(), edit rng, split_at) == report_of(rows, split_at)
}

// Any size and any percentage that can be written, as counts of their last decimal place.
type SizeUnits = i128 where 1 <= it <= 99_999_999_999_999_999_999_999_999_999_999_999_000
type PercentUnits = i128 where 1 <= it <= 100_000_000_000_000_000_000_000_000_000_000

// The claims say nothing about a call that panics, as one would if the logarithms were too coarse.
test "a valid sample gets a class, however close or far apart its sizes and the cutoffs are" (
  anchors: [SizeUnits; 3],
  percents: [PercentUnits; 5],
  seed: u64,
) {
  var sizes = List<Number>(), rng = random.new(seed)
  for anchor in anchors.sorted() {
    for step in 0..5 { sizes.push_unique(Number { units: anchor + step }) }
  }

  var measured = List.filled_by(3, _ => rng.below(sizes.size)) + [0, sizes.size - 1]
  measured.sort()
  measured.dedup()
  var sample = Sample { name: "A" }
  for at, size in measured {
    finer = Number { units: percents.sorted()[at] }
    sample.measurements.push(curves.Measurement { diameter: sizes[size], finer })
  }

  rng.shuffle(edit sizes)
  chosen = sizes[..3].sorted_by(size => size.units)
  cutoffs = Cutoffs { clay: chosen[0], silt: chosen[1], sand: chosen[2] }
  scheme = Scheme { ..usda(), cutoffs }
  expect classify(sample, scheme, 1) succeeds
  for size in sizes.filter(size => cutoffs.is_within_sand(size)) {
    expect row_of(sample, scheme, 1, size) succeeds
  }
}
