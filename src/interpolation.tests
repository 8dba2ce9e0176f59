import ./helpers { curve, usda_cutoffs }
import ./sand_split { split_sand }

fn usda_mix(text: Str) -> Mix { mix_of(curve(text), usda_cutoffs()).reduced() }

test "measurements at the cutoffs are used as they are" {
  expect usda_mix("0.002:17 0.02:30 0.05:60 2:100") == Mix.of(40, 43, 17)
}

test "gravel is left out" {
  expect usda_mix("0.002:10 0.05:20 2:30 20:100") == Mix.of(1, 1, 1)
  expect usda_mix(each("0.002:0 2:0 4:100", "0.001:0 4:0")) fails AllGravel { .. }
  expect usda_mix("0.002:0 1:0 4:100") == Mix.of(1, 0, 0)
}

test "a cutoff that's a half or a third of the way along gives an exact share" {
  expect usda_mix("0.001:20 0.004:34 0.05:60 2:100") == Mix.of(40, 33, 27)
  expect usda_mix("0.001:20 0.008:41 0.05:60 2:100") == Mix.of(40, 33, 27)
}

test "irrational amounts that cancel give an exact share" {
  // With t = log 2 / log 5, 10 + 10 t is finer than 0.002 mm, and 50 + 50 t than 2 mm.
  same = usda_mix("0.001:10 0.005:20 0.05:30 1:50 5:100")
  expect same.clay.mul_int(5) == same.total()

  // Here the clay is 10 + 10 u, where u = log 4 / log 6 is twice the log 2 / log 6 at 2 mm.
  double = usda_mix("0.0005:10 0.003:20 0.05:22 1:25 6:75")
  expect double.clay.mul_int(5) == double.total().mul_int(2)
}

// A plain version, in floats. The points are in order, and span the cutoff.
fn model_finer(points: [(F64, F64)], cutoff: F64) -> F64 {
  at = points.find_where(point => point.0 >= cutoff) else panic("the points span the cutoff")
  (d1, p1) = points[at]
  if d1 == cutoff { return p1 }
  (d0, p0) = points[at - 1]
  p0 + (p1 - p0) * (cutoff / d0).ln() / (d1 / d0).ln()
}

table Sieve | microns: Int {
  a         | 2
  b         | 3
  c         | 20
  d         | 47
  e         | 50
  f         | 63
  g         | 250
  h         | 1180
  i         | 2000
  j         | 2360
}

type Whole = Int where 1 <= it <= 100

// Any three cutoffs from 1 to 4750, in microns. They may all be between the same two sieves.
type Microns = Int where 1 <= it <= 4750
data Sizes { clay: Microns, silt: Microns, sand: Microns } where clay < silt < sand

type TenthsAlong = Int where 1 <= it <= 9

fn millimeters(size: Microns) -> Diameter { Number.read("{size}e-3") }

test "matches a model in floats, at the USDA's cutoffs or any others" (
  readings: List<(Sieve, Whole)>,
  first: Whole,
  last: Whole,
  others: Sizes,
  tenths_along: TenthsAlong,
) {
  chosen = each(Sizes { clay: 2, silt: 50, sand: 2000 }, others)
  cutoffs = Cutoffs {
    clay: millimeters(chosen.clay),
    silt: millimeters(chosen.silt),
    sand: millimeters(chosen.sand),
  }

  var sizes = readings.map(reading => reading.0.microns) + [1, 4750]
  sizes.sort()
  sizes.dedup()
  percents = (readings.map(reading => reading.1) + [first, last]).sorted()
  var text = "", points = List<(F64, F64)>()
  for at, size in sizes {
    text.add("{size}e-3:{percents[at]} ")
    points.push((F64(size), F64(percents[at])))
  }

  mix = mix_of(curve(text), cutoffs).reduced()
  clay = model_finer(points, F64(chosen.clay))
  silt = model_finer(points, F64(chosen.silt))
  sand = model_finer(points, F64(chosen.sand))
  for (part, expected) in [(mix.clay, clay), (mix.silt, silt - clay), (mix.sand, sand - silt)] {
    share = part.divide_to_float(mix.total()) else panic("a share is at most 1")
    expect (share - expected / sand).abs() < 1e-12
  }

  // In tenths of a micron: somewhere in the sand, or on a sieve that's within it.
  within = sizes.filter(size => chosen.silt < size < chosen.sand).map(size => 10 * size)
  for size in within + [10 * chosen.silt + tenths_along * (chosen.sand - chosen.silt)] {
    split = split_sand(curve(text), cutoffs, Number.read("{size}e-4"))
    middle = model_finer(points, F64(size) / 10.0)
    for (part, expected) in [(split.finer, middle - silt), (split.coarser, sand - middle)] {
      share = part.divide_to_float(split.total) else panic("a share is at most 1")
      expect (share - expected / sand).abs() < 1e-12
    }

    expect split.coarser.add(split.finer).mul(mix.total()) == mix.sand.mul(split.total)
  }
}
