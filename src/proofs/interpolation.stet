// Why amounts that lie between their neighbors give shares that agree with every measurement.
part of interpolation

pub spec fn is_in_order(amount: Quotient, points: [Measurement], cutoff: Diameter) -> Bool {
  every point in points {
    measured = point.finer.units * amount.bottom.value()
    (point.diameter.units > cutoff.units or measured <= amount.top.value())
      and (point.diameter.units < cutoff.units or measured >= amount.top.value())
  }
}

pub proof fn neighbors_are_enough(
  amount: Quotient,
  curve: Curve,
  cutoff: Diameter,
  bracket: Bracket,
) {
  require curve.bracket(cutoff) returns found and found == bracket
  require is_between(amount, bracket.below.finer.units, bracket.above.finer.units)

  claim is_in_order(amount, curve.points, cutoff)
}

pub proof fn quotient_fits(
  part: Int,
  whole: Int,
  amount: Quotient,
  fines: Quotient,
  points: [Measurement],
  cutoff: Diameter,
  sand: Diameter,
) {
  require is_quotient(part, whole, amount, fines), part >= 0, whole > 0
  require is_in_order(amount, points, cutoff), is_in_order(fines, points, sand)

  claim fits(part, whole, points, cutoff, sand)

  prove every a in points {
    every b in points {
      (if a.diameter.units <= cutoff.units and b.diameter.units >= sand.units {
        part * b.finer.units >= whole * a.finer.units
      })
        and (if a.diameter.units >= cutoff.units and b.diameter.units <= sand.units {
          part * b.finer.units <= whole * a.finer.units
        })
    }
  } by {
    quotients.quotient_grows(part, whole, amount, fines, a.finer.units, b.finer.units)

    // The upper limit is the lower limit of the reciprocal.
    quotients.quotient_grows(whole, part, fines, amount, b.finer.units, a.finer.units)
  }
}
