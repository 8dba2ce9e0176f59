// Why amounts that lie between their neighbors give shares that agree with every measurement.
part of interpolation

spec fn is_in_order(amount: Fraction, points: [Measurement], cutoff: Diameter) -> Bool {
  every point in points {
    measured = point.finer.units * amount.bottom.value()
    (point.diameter.units > cutoff.units or measured <= amount.top.value())
      and (point.diameter.units < cutoff.units or measured >= amount.top.value())
  }
}

proof fn neighbors_are_enough(amount: Fraction, curve: Curve, cutoff: Diameter, bracket: Bracket) {
  require curve.bracket(cutoff) returns found and found == bracket
  require is_between(amount, bracket.below.finer.units, bracket.above.finer.units)

  claim is_in_order(amount, curve.points, cutoff)
}

proof fn quotient_fits(
  part: Int,
  whole: Int,
  amount: Fraction,
  fines: Fraction,
  points: [Measurement],
  cutoff: Diameter,
  sand: Diameter,
) {
  require is_quotient(part, whole, amount, fines), part >= 0, whole > 0
  require is_in_order(amount, points, cutoff), is_in_order(fines, points, sand)

  claim fits(part, whole, points, cutoff, sand)

  prove every a in points {
    every b in points {
      (if a.diameter.units <= cutoff.units and b.diameter.units >= sand.units {
        part * b.finer.units >= whole * a.finer.units
      })
        and (if a.diameter.units >= cutoff.units and b.diameter.units <= sand.units {
          part * b.finer.units <= whole * a.finer.units
        })
    }
  } by {
    quotient_grows(part, whole, amount, fines, a.finer.units, b.finer.units)

    // The upper limit is the lower limit of the reciprocal.
    quotient_grows(whole, part, fines, amount, b.finer.units, a.finer.units)
  }
}

// If a is at least `low` and b is at most `high`, then a / b is at least low / high.
proof fn quotient_grows(part: Int, whole: Int, a: Fraction, b: Fraction, low: Int, high: Int) {
  require is_quotient(part, whole, a, b), part >= 0, whole >= 0

  claim if low * a.bottom.value() <= a.top.value() and b.top.value() <= high * b.bottom.value() {
    part * high >= whole * low
  } by {
    mul_monotonic(low * a.bottom.value(), a.top.value(), whole * b.bottom.value())
    mul_monotonic(b.top.value(), high * b.bottom.value(), part * a.bottom.value())
  }
}
