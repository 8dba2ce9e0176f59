// Why amounts that lie between their neighbors give shares that agree with every measurement.
part of interpolation

spec fn is_in_order(amount: Fraction, points: [Measurement], cutoff: Diameter) -> Bool {
  every point in points {
    measured = point.finer.units * amount.bottom.value()
    (point.diameter.units > cutoff.units or measured <= amount.top.value())
      and (point.diameter.units < cutoff.units or measured >= amount.top.value())
  }
}

proof fn neighbors_are_enough(amount: Fraction, curve: Curve, cutoff: Diameter, bracket: Bracket) {
  require curve.bracket(cutoff) returns found and found == bracket
  require is_between(amount, bracket.below.finer.units, bracket.above.finer.units)

  claim is_in_order(amount, curve.points, cutoff)
}

proof fn quotient_fits(
  part: Int,
  whole: Int,
  amount: Fraction,
  fines: Fraction,
  points: [Measurement],
  cutoff: Diameter,
  sand: Diameter,
) {
  require is_quotient(part, whole, amount, fines), part >= 0, whole > 0
  require is_in_order(amount, points, cutoff), is_in_order(fines, points, sand)

  claim fits(part, whole, points, cutoff, sand)

  prove every a in points {
    every b in points {
      (if a.diameter.units <= cutoff.units and b.diameter.units >= sand.units {
        part * b.finer.units >= whole * a.finer.units
      })
        and (if a.diameter.units >= cutoff.units and b.diameter.units <= sand.units {
          part * b.finer.units <= whole * a.finer.units
        })
    }
  } by {
    quotient_grows(part, whole, amount, fines, a.finer.units, b.finer.units)

    // The upper limit is the lower limit of the reciprocal.
    quotient_grows(whole, part, fines, amount, b.finer.units, a.finer.units)
  }
}

// If a is at least `low` and b is at most `high`, then a / b is at least low / high.
proof fn quotient_grows(part: Int, whole: Int, a: Fraction, b: Fraction, low: Int, high: Int) {
  require is_quotient(part, whole, a, b), part >= 0, whole >= 0

  claim if low * a.bottom.value() <= a.top.value() and b.top.value() <= high * b.bottom.value() {
    part * high >= whole * low
  } by {
    mul_monotonic(low * a.bottom.value(), a.top.value(), whole * b.bottom.value())
    mul_monotonic(b.top.value(), high * b.bottom.value(), part * a.bottom.value())
  }
}

proof fn implied_rows_keep_the_bracket(
  full: Curve,
  short: Curve,
  cutoffs: Cutoffs,
  cutoff: Diameter,
) {
  require is_written_out(full.points, short.points, short.whole, cutoffs), full.whole == short.whole
  require cutoff == cutoffs.clay or cutoff == cutoffs.silt or cutoff == cutoffs.sand

  claim if full.bracket(cutoff) returns one and short.bracket(cutoff) returns other { one == other }
}

spec fn is_same_amount(
  a: Fraction,
  a_whole: WholeAmount,
  b: Fraction,
  b_whole: WholeAmount,
) -> Bool {
  a.bottom.value() == b.bottom.value()
    and a.top.value() * b_whole.units == b.top.value() * a_whole.units
}

proof fn scaling_keeps_the_amount(a: Curve, b: Curve, cutoff: Diameter, scale: Scale) {
  require curves.have_same_percentages(a.points, a.whole, b.points, b.whole)

  claim if a.bracket(cutoff) returns a_ends
      and b.bracket(cutoff) returns b_ends
      and finer_than(cutoff, a_ends, scale) returns one
      and finer_than(cutoff, b_ends, scale) returns other {
    is_same_amount(one, a.whole, other, b.whole)
  }

  curves.scaling_keeps_the_bracket(a, b, cutoff)
  if a.bracket(cutoff) returns one and b.bracket(cutoff) returns other {
    scaled_ends_give_a_scaled_amount(one, a.whole, other, b.whole, cutoff, scale)
  }
}

proof fn scaled_ends_give_a_scaled_amount(
  a: Bracket,
  a_whole: WholeAmount,
  b: Bracket,
  b_whole: WholeAmount,
  cutoff: Diameter,
  scale: Scale,
) {
  require curves.is_same_point(a.below, a_whole, b.below, b_whole)
  require curves.is_same_point(a.above, a_whole, b.above, b_whole)
  require a.below.diameter.units <= cutoff.units <= a.above.diameter.units
  require a.below.finer.units <= a.above.finer.units, b.below.finer.units <= b.above.finer.units

  claim if finer_than(cutoff, a, scale) returns one and finer_than(cutoff, b, scale) returns other {
    is_same_amount(one, a_whole, other, b_whole)
  }

  prove (a.below.finer == a.above.finer) == (b.below.finer == b.above.finer)

  if a.below.finer != a.above.finer
      and finer_than(cutoff, a, scale) returns one
      and finer_than(cutoff, b, scale) returns other
      and scale.distance(a.below.diameter.units, cutoff.units) returns along
      and scale.distance(cutoff.units, a.above.diameter.units) returns rest {
    prove one.bottom.value() == along.value() + rest.value()
      and other.bottom.value() == one.bottom.value()
    prove one.top.value()
      == a.below.finer.units * rest.value() + a.above.finer.units * along.value()
    prove other.top.value()
      == b.below.finer.units * rest.value() + b.above.finer.units * along.value()
  }
}

proof fn scaled_amounts_give_scaled_parts(
  a_clay: Fraction,
  a_silt: Fraction,
  a_sand: Fraction,
  a_whole: WholeAmount,
  b_clay: Fraction,
  b_silt: Fraction,
  b_sand: Fraction,
  b_whole: WholeAmount,
) {
  require is_same_amount(a_clay, a_whole, b_clay, b_whole)
  require is_same_amount(a_silt, a_whole, b_silt, b_whole)
  require is_same_amount(a_sand, a_whole, b_sand, b_whole)

  claim if without_gravel(a_clay, a_silt, a_sand) returns one
      and without_gravel(b_clay, b_silt, b_sand) returns other {
    is_scaled(one, a_whole, other, b_whole)
  }

  // Each top is multiplied by the other two bottoms, which are the same on both sides.
  product_keeps_scale(
    a_clay,
    a_whole,
    b_clay,
    b_whole,
    a_silt.bottom.value(),
    a_sand.bottom.value(),
  )
  product_keeps_scale(
    a_silt,
    a_whole,
    b_silt,
    b_whole,
    a_clay.bottom.value(),
    a_sand.bottom.value(),
  )
  product_keeps_scale(
    a_sand,
    a_whole,
    b_sand,
    b_whole,
    a_clay.bottom.value(),
    a_silt.bottom.value(),
  )
}

proof fn product_keeps_scale(
  a: Fraction,
  a_whole: WholeAmount,
  b: Fraction,
  b_whole: WholeAmount,
  x: Int,
  y: Int,
) {
  require is_same_amount(a, a_whole, b, b_whole)

  claim a.top.value() * x * y * b_whole.units == b.top.value() * x * y * a_whole.units
}
