// Turns a grading curve into shares of sand, silt and clay.
import big { Integer }
import ./curves { Bracket, Curve, Diameter }
import ./logarithms { Scale }
import ./mixes { Mix }

// The largest diameter of each kind of particle. Anything larger than sand is gravel.
pub data Cutoffs { clay: Diameter, silt: Diameter, sand: Diameter }
  where clay.units < silt.units < sand.units

pub data AllGravel { cutoff: Diameter }

pub AllGravel is Shown {
  fn text(self) -> Text { "all gravel: nothing is finer than {@cutoff} mm" }
}

data Fraction { top: Integer, bottom: Integer } where bottom.sign() > 0

pub fn mix_of(curve: Curve, cutoffs: Cutoffs) -> Mix {
  clay = curve.bracket(cutoffs.clay)
  silt = curve.bracket(cutoffs.silt)
  sand = curve.bracket(cutoffs.sand)
  if sand.above.finer.units == 0 { fail AllGravel { cutoff: cutoffs.sand } }

  // The three cutoffs share a scale, since a tie can depend on ratios at more than one of them.
  var diameters: List<logarithms.Positive> = []
  for (bracket, cutoff) in [(clay, cutoffs.clay), (silt, cutoffs.silt), (sand, cutoffs.sand)] {
    diameters.extend([bracket.below.diameter.units, cutoff.units, bracket.above.diameter.units])
  }

  scale = Scale.of(diameters)
  without_gravel(
    finer_than(cutoffs.clay, clay, scale),
    finer_than(cutoffs.silt, silt, scale),
    finer_than(cutoffs.sand, sand, scale),
  )
}

// Reads the percentage at a cutoff off the straight line across its bracket, on a log size scale.
fn finer_than(cutoff: Diameter, bracket: Bracket, scale: Scale) -> Fraction {
  low = Integer.from_i128(bracket.below.finer.units)
  high = Integer.from_i128(bracket.above.finer.units)
  if low == high { return Fraction { top: low, bottom: Integer.from_int(1) } }

  from_low = scale.distance(bracket.below.diameter.units, cutoff.units)
  to_high = scale.distance(cutoff.units, bracket.above.diameter.units)
  Fraction { top: low.mul(to_high).add(high.mul(from_low)), bottom: from_low.add(to_high) }
}

// Takes the amounts that are finer than the three cutoffs.
fn without_gravel(clay: Fraction, silt: Fraction, sand: Fraction) -> Mix {
  // The clay share is clay / sand, and the clay and silt shares together are silt / sand.
  spec total = result.sand.value() + result.silt.value() + result.clay.value()
  claim is_quotient(result.clay.value(), total, clay, sand)
  claim is_quotient(result.clay.value() + result.silt.value(), total, silt, sand)

  up_to_clay = clay.top.mul(silt.bottom).mul(sand.bottom)
  up_to_silt = silt.top.mul(clay.bottom).mul(sand.bottom)
  up_to_sand = sand.top.mul(clay.bottom).mul(silt.bottom)
  Mix { sand: up_to_sand.sub(up_to_silt), silt: up_to_silt.sub(up_to_clay), clay: up_to_clay }
}

// Whether part / whole is a / b.
spec fn is_quotient(part: Int, whole: Int, a: Fraction, b: Fraction) -> Bool {
  part * a.bottom.value() * b.top.value() == whole * a.top.value() * b.bottom.value()
}
