// A sample's grading curve: how much of the soil is finer than each measured diameter.
import ./numbers { Number }

pub type Diameter = Number where it.units > 0  // in millimeters
pub type Percent = Number where 0 <= it.units <= numbers.hundred.units
pub data Measurement { diameter: Diameter, finer: Percent }

Measurement is Shown {
  fn text(self) -> Text { "{@finer}% finer than {@diameter} mm" }
}

pub data Contradiction { first: Measurement, second: Measurement }

pub Contradiction is Shown {
  fn text(self) -> Text { "{@first} contradicts {@second}" }
}

pub data NotSpanned { cutoff: Diameter, side: Side }
pub type Side = below | above

pub NotSpanned is Shown {
  fn text(self) -> Text { "no measurement at or {@side.name} the {@cutoff} mm cutoff" }
}

// Whatever passes one sieve also passes a sieve that's as large or larger.
pub spec fn is_consistent(measurements: [Measurement]) -> Bool {
  every a in measurements {
    every b in measurements {
      if a.diameter.units <= b.diameter.units { a.finer.units <= b.finer.units }
    }
  }
}

pub type Curve { pub readonly points: List<Measurement> }
  claim is_consistent(@points)

pub fn Curve.of(measurements: [Measurement]) -> Curve {
  claim succeeds == is_consistent(measurements)
  claim if succeeds { is_permutation(result.points, measurements) }
  claim if succeeds {
    result.points.sorted((a, b) => a.diameter.units < b.diameter.units)
  }

  // The two measurements that a refusal names are the sample's, and do contradict each other.
  claim if fails Contradiction { first, second } {
    measurements.has(first) and measurements.has(second) and not is_consistent([first, second])
  }

  // Sorting by the percentage too makes the reported pair independent of the rows' order.
  points = measurements.sorted_by(point => (point.diameter.units, point.finer.units))
  for at in 1..points.size {
    first = points[at - 1]
    second = points[at]
    is_repeat = first.diameter == second.diameter
    if second.finer.units < first.finer.units or (is_repeat and first.finer != second.finer) {
      fail Contradiction { first, second }
    }
  }

  Curve { points }
}

pub proof fn order_is_ignored(a: [Measurement], b: [Measurement]) {
  require is_permutation(a, b)

  claim if Curve.of(a) returns one and Curve.of(b) returns other { one == other }
}

// The nearest measurements on each side of a cutoff. If the cutoff was measured, both are at it.
pub data Bracket { below: Measurement, above: Measurement }

pub fn Curve.bracket(self, cutoff: Diameter) -> Bracket {
  claim succeeds
    == ((any point in @points { point.diameter.units <= cutoff.units })
      and (any point in @points { point.diameter.units >= cutoff.units }))
  claim if succeeds {
    @points.has(result.below)
      and @points.has(result.above)
      and result.below.diameter.units <= cutoff.units <= result.above.diameter.units
  }

  claim if succeeds {
    every point in @points {
      size = point.diameter.units
      (size > cutoff.units or size <= result.below.diameter.units)
        and (size < cutoff.units or size >= result.above.diameter.units)
    }
  }

  smaller = @points.filter(point => point.diameter.units <= cutoff.units)
  larger = @points.filter(point => point.diameter.units >= cutoff.units)
  below = smaller.max_by(point => point.diameter.units)
    else fail NotSpanned { cutoff, side: :below }
  above = larger.min_by(point => point.diameter.units) else fail NotSpanned { cutoff, side: :above }
  Bracket { below, above }
}
