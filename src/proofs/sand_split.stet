// Why the amount at a size within the sand lies between those at the sand's two cutoffs.
part of sand_split

proof fn sand_is_in_order(clay: Quotient, silt: Quotient, sand: Quotient) {
  claim if interpolation.without_gravel(clay, silt, sand) returns _ {
    is_at_most(silt, sand) and sand.top.value() > 0
  }

  if interpolation.without_gravel(clay, silt, sand) returns mix {
    gap = sand.top.value() * silt.bottom.value() - silt.top.value() * sand.bottom.value()
    prove gap * clay.bottom.value() == mix.sand.value()
  }
}

proof fn same_quotient_is_same_sand(split: SandSplit, mix: Mix, silt: Quotient, sand: Quotient) {
  spec whole = mix.sand.value() + mix.silt.value() + mix.clay.value()
  spec total = split.total.value()
  spec rest = total - split.coarser.value() - split.finer.value()

  require is_quotient(mix.clay.value() + mix.silt.value(), whole, silt, sand)
  require is_quotient(rest, total, silt, sand), sand.top.value() > 0

  claim split.is_sand_of(mix)

  equal_ratios(
    mix.clay.value() + mix.silt.value(),
    whole,
    rest,
    total,
    silt.top.value() * sand.bottom.value(),
    silt.bottom.value() * sand.top.value(),
  )
}

// If a / b and c / d are both top / bottom, they're equal.
proof fn equal_ratios(a: Int, b: Int, c: Int, d: Int, top: Int, bottom: Int) {
  require a * bottom == b * top, c * bottom == d * top, bottom > 0

  claim a * d == c * b
}

// Amounts at two sizes are in order if one of the sizes was measured, or is implied.
proof fn measurement_separates(curve: Curve, small: Diameter, large: Diameter, scale: Scale) {
  require small.units <= large.units

  claim if curve.bracket(small) returns first
      and curve.bracket(large) returns second
      and (first.above.diameter == small or second.below.diameter == large)
      and finer_than(small, first, scale) returns a
      and finer_than(large, second, scale) returns b {
    is_at_most(a, b)
  }

  if curve.bracket(small) returns first
      and curve.bracket(large) returns second
      and (first.above.diameter == small or second.below.diameter == large)
      and finer_than(small, first, scale) returns a
      and finer_than(large, second, scale) returns b {
    quotients.limit_separates(
      a,
      if first.above.diameter == small {
        first.above.finer.units
      } else {
        second.below.finer.units
      },
      b,
    )
  }
}

// Each end is a cutoff, or else the measurement nearest to `size` on that side.
proof fn ends_are_in_order(
  curve: Curve,
  cutoffs: Cutoffs,
  size: Diameter,
  from: Diameter,
  to: Diameter,
  scale: Scale,
) {
  require cutoffs.silt.units < size.units < cutoffs.sand.units
  require curve.bracket(size) returns bracket
    and from.units == max(bracket.below.diameter.units, cutoffs.silt.units)
    and to.units == min(bracket.above.diameter.units, cutoffs.sand.units)

  claim if curve.bracket(size) returns bracket
      and curve.bracket(cutoffs.silt) returns at_silt
      and curve.bracket(cutoffs.sand) returns at_sand
      and curve.bracket(from) returns at_from
      and curve.bracket(to) returns at_to
      and finer_than(cutoffs.silt, at_silt, scale) returns silt
      and finer_than(cutoffs.sand, at_sand, scale) returns sand
      and finer_than(from, at_from, scale) returns low
      and finer_than(to, at_to, scale) returns high
      and is_at_most(silt, sand) {
    is_at_most(silt, low)
      and is_at_most(low, high)
      and is_at_most(high, sand)
      and is_in_bracket(low, bracket)
      and is_in_bracket(high, bracket)
  }

  brackets_nest(curve, size, from)
  brackets_nest(curve, size, to)
  amounts_nest(curve, size, from, scale)
  amounts_nest(curve, size, to, scale)
  measurement_separates(curve, cutoffs.silt, from, scale)
  measurement_separates(curve, from, to, scale)
  measurement_separates(curve, to, cutoffs.sand, scale)
}

// A size within another's bracket is at one of its ends, or else has the same bracket.
proof fn brackets_nest(curve: Curve, size: Diameter, other: Diameter) {
  claim if curve.bracket(size) returns outer
      and outer.below.diameter.units <= other.units <= outer.above.diameter.units
      and curve.bracket(other) returns inner {
    if other == outer.below.diameter {
      inner.below == outer.below and inner.above == outer.below
    } else if other == outer.above.diameter {
      inner.below == outer.above and inner.above == outer.above
    } else {
      inner == outer
    }
  }
}

// So its amount is within the other's bracket too.
proof fn amounts_nest(curve: Curve, size: Diameter, other: Diameter, scale: Scale) {
  claim if curve.bracket(size) returns outer
      and outer.below.diameter.units <= other.units <= outer.above.diameter.units
      and curve.bracket(other) returns inner
      and finer_than(other, inner, scale) returns amount {
    is_in_bracket(amount, outer)
  }

  brackets_nest(curve, size, other)
}

proof fn stays_in_bracket(low: Quotient, middle: Quotient, high: Quotient, bracket: Bracket) {
  claim if is_at_most(low, middle)
      and is_at_most(middle, high)
      and is_in_bracket(low, bracket)
      and is_in_bracket(high, bracket) {
    is_in_bracket(middle, bracket)
  } by {
    mul_monotonic(
      bracket.below.finer.units * low.bottom.value(),
      low.top.value(),
      middle.bottom.value(),
    )
    mul_monotonic(
      high.top.value(),
      bracket.above.finer.units * high.bottom.value(),
      middle.bottom.value(),
    )
  }
}
