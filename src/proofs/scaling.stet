// Why the same percentages, out of different whole amounts, give the same verdict and shares.
part of interpolation

pub proof fn scaling_keeps_the_verdict(
  a: [Measurement],
  a_whole: WholeAmount,
  b: [Measurement],
  b_whole: WholeAmount,
  cutoffs: Cutoffs,
) {
  require curves.have_same_percentages(a, a_whole, b, b_whole)

  claim spans(a, a_whole, cutoffs) == spans(b, b_whole, cutoffs)
  claim is_all_gravel(a, cutoffs) == is_all_gravel(b, cutoffs)
}

pub proof fn scaling_keeps_the_shares(a: Curve, b: Curve, cutoffs: Cutoffs) {
  require curves.have_same_percentages(a.points, a.whole, b.points, b.whole)

  claim if mix_of(a, cutoffs) returns one and mix_of(b, cutoffs) returns other {
    is_scaled(one, a.whole, other, b.whole)
  }

  curves.scaling_keeps_the_bracket(a, b, cutoffs.clay)
  curves.scaling_keeps_the_bracket(a, b, cutoffs.silt)
  curves.scaling_keeps_the_bracket(a, b, cutoffs.sand)
  if mix_of(a, cutoffs) returns _ and mix_of(b, cutoffs) returns _ {
    scale = scale_of(a, cutoffs)
    prove scale == scale_of(b, cutoffs)
    scaling_keeps_the_amount(a, b, cutoffs.clay, scale)
    scaling_keeps_the_amount(a, b, cutoffs.silt, scale)
    scaling_keeps_the_amount(a, b, cutoffs.sand, scale)
    scaled_amounts_give_scaled_parts(
      finer_than(cutoffs.clay, a.bracket(cutoffs.clay), scale),
      finer_than(cutoffs.silt, a.bracket(cutoffs.silt), scale),
      finer_than(cutoffs.sand, a.bracket(cutoffs.sand), scale),
      a.whole,
      finer_than(cutoffs.clay, b.bracket(cutoffs.clay), scale),
      finer_than(cutoffs.silt, b.bracket(cutoffs.silt), scale),
      finer_than(cutoffs.sand, b.bracket(cutoffs.sand), scale),
      b.whole,
    )
  }
}

// Whether each part is the same fraction of its whole in both mixes.
pub spec fn is_scaled(a: Mix, a_whole: WholeAmount, b: Mix, b_whole: WholeAmount) -> Bool {
  a.sand.value() * b_whole.units == b.sand.value() * a_whole.units
    and a.silt.value() * b_whole.units == b.silt.value() * a_whole.units
    and a.clay.value() * b_whole.units == b.clay.value() * a_whole.units
}

spec fn is_same_amount(
  a: Quotient,
  a_whole: WholeAmount,
  b: Quotient,
  b_whole: WholeAmount,
) -> Bool {
  a.bottom.value() == b.bottom.value()
    and a.top.value() * b_whole.units == b.top.value() * a_whole.units
}

proof fn scaling_keeps_the_amount(a: Curve, b: Curve, cutoff: Diameter, scale: Scale) {
  require curves.have_same_percentages(a.points, a.whole, b.points, b.whole)

  claim if a.bracket(cutoff) returns a_ends
      and b.bracket(cutoff) returns b_ends
      and finer_than(cutoff, a_ends, scale) returns one
      and finer_than(cutoff, b_ends, scale) returns other {
    is_same_amount(one, a.whole, other, b.whole)
  }

  curves.scaling_keeps_the_bracket(a, b, cutoff)
  if a.bracket(cutoff) returns one and b.bracket(cutoff) returns other {
    scaled_ends_give_a_scaled_amount(one, a.whole, other, b.whole, cutoff, scale)
  }
}

proof fn scaled_ends_give_a_scaled_amount(
  a: Bracket,
  a_whole: WholeAmount,
  b: Bracket,
  b_whole: WholeAmount,
  cutoff: Diameter,
  scale: Scale,
) {
  require curves.is_same_point(a.below, a_whole, b.below, b_whole)
  require curves.is_same_point(a.above, a_whole, b.above, b_whole)
  require a.below.diameter.units <= cutoff.units <= a.above.diameter.units
  require a.below.finer.units <= a.above.finer.units, b.below.finer.units <= b.above.finer.units

  claim if finer_than(cutoff, a, scale) returns one and finer_than(cutoff, b, scale) returns other {
    is_same_amount(one, a_whole, other, b_whole)
  }

  prove (a.below.finer == a.above.finer) == (b.below.finer == b.above.finer)

  if a.below.finer != a.above.finer
      and finer_than(cutoff, a, scale) returns one
      and finer_than(cutoff, b, scale) returns other
      and scale.distance(a.below.diameter.units, cutoff.units) returns along
      and scale.distance(cutoff.units, a.above.diameter.units) returns rest {
    prove one.bottom.value() == along.value() + rest.value()
      and other.bottom.value() == one.bottom.value()
    prove one.top.value()
      == a.below.finer.units * rest.value() + a.above.finer.units * along.value()
    prove other.top.value()
      == b.below.finer.units * rest.value() + b.above.finer.units * along.value()
  }
}

proof fn scaled_amounts_give_scaled_parts(
  a_clay: Quotient,
  a_silt: Quotient,
  a_sand: Quotient,
  a_whole: WholeAmount,
  b_clay: Quotient,
  b_silt: Quotient,
  b_sand: Quotient,
  b_whole: WholeAmount,
) {
  require is_same_amount(a_clay, a_whole, b_clay, b_whole)
  require is_same_amount(a_silt, a_whole, b_silt, b_whole)
  require is_same_amount(a_sand, a_whole, b_sand, b_whole)

  claim if without_gravel(a_clay, a_silt, a_sand) returns one
      and without_gravel(b_clay, b_silt, b_sand) returns other {
    is_scaled(one, a_whole, other, b_whole)
  }

  // Each top is multiplied by the other two bottoms, which are the same on both sides.
  product_keeps_scale(
    a_clay,
    a_whole,
    b_clay,
    b_whole,
    a_silt.bottom.value(),
    a_sand.bottom.value(),
  )
  product_keeps_scale(
    a_silt,
    a_whole,
    b_silt,
    b_whole,
    a_clay.bottom.value(),
    a_sand.bottom.value(),
  )
  product_keeps_scale(
    a_sand,
    a_whole,
    b_sand,
    b_whole,
    a_clay.bottom.value(),
    a_silt.bottom.value(),
  )
}

proof fn product_keeps_scale(
  a: Quotient,
  a_whole: WholeAmount,
  b: Quotient,
  b_whole: WholeAmount,
  x: Int,
  y: Int,
) {
  require is_same_amount(a, a_whole, b, b_whole)

  claim a.top.value() * x * y * b_whole.units == b.top.value() * x * y * a_whole.units
}
