// A sample's grading curve: how much of the soil is finer than each measured diameter.
import ./numbers { Number }

pub type Diameter = Number where it.units > 0  // in millimeters
pub type Percent = Number where 0 <= it.units <= numbers.hundred.units
pub type Amount = Number where it.units >= 0
pub type WholeAmount = Number where it.units > 0

// `finer` is out of the sample's whole amount. That's 100 for percentages, but a lab's fractions
// are out of their own total, since dividing by it wouldn't be exact.
pub data Measurement { diameter: Diameter, finer: Amount }

// Only a contradiction shows these, and only percentages can contradict each other.
Measurement is Shown {
  fn text(self) -> Text { "{@finer}% finer than {@diameter} mm" }
}

pub data Contradiction { first: Measurement, second: Measurement }

pub Contradiction is Shown {
  fn text(self) -> Text { "{@first} contradicts {@second}" }
}

pub data NotSpanned { cutoff: Diameter, side: Side }
pub type Side = below | above

pub NotSpanned is Shown {
  fn text(self) -> Text { "no measurement at or {@side.name} the {@cutoff} mm cutoff" }
}

// Whatever passes one sieve also passes a sieve that's as large or larger.
pub spec fn is_consistent(measurements: [Measurement]) -> Bool {
  every a in measurements {
    every b in measurements {
      if a.diameter.units <= b.diameter.units { a.finer.units <= b.finer.units }
    }
  }
}

pub spec fn are_within(points: [Measurement], whole: WholeAmount) -> Bool {
  every point in points { point.finer.units <= whole.units }
}

pub type Curve { pub readonly points: List<Measurement>, pub readonly whole: WholeAmount }
  claim is_consistent(@points) and are_within(@points, @whole)

pub fn Curve.of(measurements: [Measurement], whole: WholeAmount) -> Curve {
  require measurements.all(point => point.finer.units <= whole.units)

  claim succeeds == is_consistent(measurements)
  claim if succeeds {
    is_permutation(result.points, measurements) and result.whole == whole
  }

  claim if succeeds {
    result.points.sorted((a, b) => a.diameter.units < b.diameter.units)
  }

  // The two measurements that a refusal names are the sample's, and do contradict each other.
  claim if fails Contradiction { first, second } {
    measurements.has(first) and measurements.has(second) and not is_consistent([first, second])
  }

  // Sorting by the percentage too makes the reported pair independent of the rows' order.
  points = measurements.sorted_by(point => (point.diameter.units, point.finer.units))
  for at in 1..points.size {
    first = points[at - 1]
    second = points[at]
    is_repeat = first.diameter == second.diameter
    if second.finer.units < first.finer.units or (is_repeat and first.finer != second.finer) {
      fail Contradiction { first, second }
    }
  }

  Curve { points, whole }
}

pub proof fn order_is_ignored(a: [Measurement], b: [Measurement], whole: WholeAmount) {
  require is_permutation(a, b), are_within(a, whole)

  claim if Curve.of(a, whole) returns one and Curve.of(b, whole) returns other { one == other }
}

// A curve that has come down to 0% stays there at every smaller size, and one that has come up to
// 100% stays there at every larger size.
pub spec fn reaches_down_to(points: [Measurement], size: Diameter) -> Bool {
  any point in points { point.diameter.units <= size.units or point.finer.units == 0 }
}

pub spec fn reaches_up_to(points: [Measurement], whole: WholeAmount, size: Diameter) -> Bool {
  any point in points { point.diameter.units >= size.units or point.finer == whole }
}

// Whether a row lies beyond an end of the curve that's at 100% or 0%, and has that percentage too.
pub spec fn is_implied(points: [Measurement], whole: WholeAmount, row: Measurement) -> Bool {
  is_above = every point in points { point.diameter.units < row.diameter.units }
  is_below = every point in points { point.diameter.units > row.diameter.units }
  (any point in points { point.finer == row.finer })
    and ((is_above and row.finer == whole) or (is_below and row.finer.units == 0))
}

// The nearest measurements on each side of a cutoff. If the cutoff was measured, both are at it.
// So are both if it's beyond an end that has reached 100% or 0%, as if its row had been written.
pub data Bracket { below: Measurement, above: Measurement }

pub fn Curve.bracket(self, cutoff: Diameter) -> Bracket {
  claim succeeds == (reaches_down_to(@points, cutoff) and reaches_up_to(@points, @whole, cutoff))
  claim if succeeds {
    result.below.diameter.units <= cutoff.units <= result.above.diameter.units
  }

  claim if succeeds {
    (@points.has(result.below) and @points.has(result.above))
      or (result.below == result.above and is_implied(@points, @whole, result.below))
  }

  claim if succeeds {
    every point in @points {
      size = point.diameter.units
      (size > cutoff.units or size <= result.below.diameter.units)
        and (size < cutoff.units or size >= result.above.diameter.units)
    }
  }

  smaller = @points.filter(point => point.diameter.units <= cutoff.units)
  larger = @points.filter(point => point.diameter.units >= cutoff.units)
  nearest_below = smaller.max_by(point => point.diameter.units)
  nearest_above = larger.min_by(point => point.diameter.units)
  match (nearest_below, nearest_above) {
    (some(below), some(above)) => Bracket { below, above }
    (some(largest), none) if largest.finer == @whole => Bracket.at(cutoff, largest.finer)
    (none, some(smallest)) if smallest.finer.units == 0 => Bracket.at(cutoff, smallest.finer)
    (none, _) => fail NotSpanned { cutoff, side: :below }
    (_, none) => fail NotSpanned { cutoff, side: :above }
  }
}

fn Bracket.at(diameter: Diameter, finer: Amount) -> Bracket {
  point = Measurement { diameter, finer }
  Bracket { below: point, above: point }
}

// Whether two measurements, each out of its own whole, are the same percentage at the same size.
pub spec fn is_same_point(
  a: Measurement,
  a_whole: WholeAmount,
  b: Measurement,
  b_whole: WholeAmount,
) -> Bool {
  a.diameter == b.diameter and a.finer.units * b_whole.units == b.finer.units * a_whole.units
}

pub spec fn have_same_percentages(
  a: [Measurement],
  a_whole: WholeAmount,
  b: [Measurement],
  b_whole: WholeAmount,
) -> Bool {
  (every one in a {
    any other in b { is_same_point(one, a_whole, other, b_whole) }
  })
    and every other in b {
      any one in a { is_same_point(one, a_whole, other, b_whole) }
    }
}

pub proof fn scaling_keeps_consistency(
  a: [Measurement],
  a_whole: WholeAmount,
  b: [Measurement],
  b_whole: WholeAmount,
) {
  require have_same_percentages(a, a_whole, b, b_whole)

  claim is_consistent(a) == is_consistent(b)
}

pub proof fn scaling_keeps_the_bracket(a: Curve, b: Curve, cutoff: Diameter) {
  require have_same_percentages(a.points, a.whole, b.points, b.whole)

  claim if a.bracket(cutoff) returns one and b.bracket(cutoff) returns other {
    is_same_point(one.below, a.whole, other.below, b.whole)
      and is_same_point(one.above, a.whole, other.above, b.whole)
  }
}
