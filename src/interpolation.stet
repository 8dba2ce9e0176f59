// Turns a grading curve into shares of sand, silt and clay.
part proofs/interpolation, proofs/implied_rows, proofs/scaling

import big { Integer }
import ./curves { Bracket, Curve, Diameter, Measurement, WholeAmount }
import ./logarithms { Scale }
import ./mixes { Mix }
import ./numbers { Number }
import ./quotients { Quotient, is_between, is_quotient, on_line, over_one_denominator }

// The largest diameter of each kind of particle. Anything larger than sand is gravel.
pub data Cutoffs { clay: Diameter, silt: Diameter, sand: Diameter }
  where clay.units < silt.units < sand.units

pub fn Cutoffs.is_within_sand(self, size: Number) -> Bool { @silt.units < size.units < @sand.units }

pub data AllGravel { cutoff: Diameter }

pub AllGravel is Shown {
  fn text(self) -> Text { "all gravel: nothing is finer than {@cutoff} mm" }
}

// Reads the amount at a cutoff off the straight line across its bracket, on a log size scale.
pub fn finer_than(cutoff: Diameter, bracket: Bracket, scale: Scale) -> Quotient {
  spec below = bracket.below
  spec above = bracket.above

  proved require below.diameter.units <= cutoff.units <= above.diameter.units
  proved require below.finer.units <= above.finer.units

  claim is_between(result, below.finer.units, above.finer.units)

  // It has risen by the same fraction of the bracket as the cutoff is along it.
  claim if below.finer != above.finer {
    risen = result.top.value() - below.finer.units * result.bottom.value()
    rise = (above.finer.units - below.finer.units) * result.bottom.value()
    along = scale.distance(below.diameter.units, cutoff.units).value()
    rest = scale.distance(cutoff.units, above.diameter.units).value()
    risen * (along + rest) == rise * along
  }

  low = Integer.from_i128(bracket.below.finer.units)
  high = Integer.from_i128(bracket.above.finer.units)
  if low == high { return Quotient { top: low, bottom: Integer.from_int(1) } }

  from_low = scale.distance(bracket.below.diameter.units, cutoff.units)
  to_high = scale.distance(cutoff.units, bracket.above.diameter.units)
  on_line(low, high, from_low, to_high)
}

// The shares of the soil without its gravel.
pub fn mix_of(curve: Curve, cutoffs: Cutoffs) -> Mix {
  claim (fails curves.NotSpanned) == not spans(curve.points, curve.whole, cutoffs)
  claim succeeds
    == (spans(curve.points, curve.whole, cutoffs) and not is_all_gravel(curve.points, cutoffs))

  // No share contradicts anything that was measured.
  claim if succeeds { agrees_with(result, curve.points, cutoffs) }

  // The shares are the proportions of what's read off the curve at the cutoffs themselves.
  claim if succeeds {
    logs = scale_of(curve, cutoffs)
    has_proportions(
      result,
      finer_than(cutoffs.clay, curve.bracket(cutoffs.clay), logs),
      finer_than(cutoffs.silt, curve.bracket(cutoffs.silt), logs),
      finer_than(cutoffs.sand, curve.bracket(cutoffs.sand), logs),
    )
  }

  clay = curve.bracket(cutoffs.clay)
  silt = curve.bracket(cutoffs.silt)
  sand = curve.bracket(cutoffs.sand)
  if sand.above.finer.units == 0 { fail AllGravel { cutoff: cutoffs.sand } }

  scale = scale_of(curve, cutoffs)
  up_to_clay = finer_than(cutoffs.clay, clay, scale)
  up_to_silt = finer_than(cutoffs.silt, silt, scale)
  up_to_sand = finer_than(cutoffs.sand, sand, scale)
  mix = without_gravel(up_to_clay, up_to_silt, up_to_sand)

  // Each amount lies between its neighbors, so it's in order with all the other measurements too.
  prove agrees_with(mix, curve.points, cutoffs) by {
    neighbors_are_enough(up_to_clay, curve, cutoffs.clay, clay)
    neighbors_are_enough(up_to_silt, curve, cutoffs.silt, silt)  // The same holds for the silt,
    neighbors_are_enough(up_to_sand, curve, cutoffs.sand, sand)  // and for the sand.
    points = curve.points
    fines = mix.clay.value() + mix.silt.value()
    total = fines + mix.sand.value()
    quotient_fits(
      mix.clay.value(),
      total,
      up_to_clay,
      up_to_sand,
      points,
      cutoffs.clay,
      cutoffs.sand,
    )
    quotient_fits(fines, total, up_to_silt, up_to_sand, points, cutoffs.silt, cutoffs.sand)
  }

  mix
}

// Takes the amounts that are finer than the three cutoffs.
pub fn without_gravel(clay: Quotient, silt: Quotient, sand: Quotient) -> Mix {
  claim has_proportions(result, clay, silt, sand)

  // The parts aren't reduced, so scaling the amounts scales them alike.
  spec fines = result.clay.value() + result.silt.value()
  claim result.clay.value() == clay.top.value() * silt.bottom.value() * sand.bottom.value()
    and fines == silt.top.value() * clay.bottom.value() * sand.bottom.value()
    and fines + result.sand.value() == sand.top.value() * clay.bottom.value() * silt.bottom.value()

  (up_to_clay, up_to_silt, up_to_sand) = over_one_denominator(clay, silt, sand)
  Mix { sand: up_to_sand.sub(up_to_silt), silt: up_to_silt.sub(up_to_clay), clay: up_to_clay }
}

// The three cutoffs share a scale, since a tie can depend on ratios at more than one of them.
pub fn scale_of(curve: Curve, cutoffs: Cutoffs) -> Scale { Scale.of(sizes_used(curve, cutoffs)) }

fn sizes_used(curve: Curve, cutoffs: Cutoffs) -> List<logarithms.Positive> {
  sizes_around(cutoffs.clay, curve.bracket(cutoffs.clay))
    + sizes_around(cutoffs.silt, curve.bracket(cutoffs.silt))
    + sizes_around(cutoffs.sand, curve.bracket(cutoffs.sand))
}

pub fn sizes_around(cutoff: Diameter, bracket: Bracket) -> List<logarithms.Positive> {
  [bracket.below.diameter.units, cutoff.units, bracket.above.diameter.units]
}

pub spec fn spans(points: [Measurement], whole: WholeAmount, cutoffs: Cutoffs) -> Bool {
  curves.reaches_down_to(points, cutoffs.clay) and curves.reaches_up_to(points, whole, cutoffs.sand)
}

pub spec fn is_all_gravel(points: [Measurement], cutoffs: Cutoffs) -> Bool {
  any point in points {
    point.diameter.units >= cutoffs.sand.units and point.finer.units == 0
  }
}

// Whether part / whole could be the amount finer than `cutoff`, out of that finer than `sand`. Each
// amount is at least what passed a smaller sieve, and at most what passed a larger one. So if both
// sizes were measured, only one share fits.
pub spec fn fits(
  part: Int,
  whole: Int,
  points: [Measurement],
  cutoff: Diameter,
  sand: Diameter,
) -> Bool {
  every a in points {
    every b in points {
      (if a.diameter.units <= cutoff.units and b.diameter.units >= sand.units {
        part * b.finer.units >= whole * a.finer.units
      })
        and (if a.diameter.units >= cutoff.units and b.diameter.units <= sand.units {
          part * b.finer.units <= whole * a.finer.units
        })
    }
  }
}

pub spec fn agrees_with(mix: Mix, points: [Measurement], cutoffs: Cutoffs) -> Bool {
  total = mix.sand.value() + mix.silt.value() + mix.clay.value()
  fits(mix.clay.value(), total, points, cutoffs.clay, cutoffs.sand)
    and fits(mix.clay.value() + mix.silt.value(), total, points, cutoffs.silt, cutoffs.sand)
}

// Whether the clay share is clay / sand, and the clay and silt shares together are silt / sand.
spec fn has_proportions(mix: Mix, clay: Quotient, silt: Quotient, sand: Quotient) -> Bool {
  total = mix.sand.value() + mix.silt.value() + mix.clay.value()
  is_quotient(mix.clay.value(), total, clay, sand)
    and is_quotient(mix.clay.value() + mix.silt.value(), total, silt, sand)
}
