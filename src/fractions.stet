// Adds up a sample's fractions, each the percentage between two sizes, into running totals.
import big { Integer }
import ./curves { Diameter, Measurement, Percent, WholeAmount }
import ./numbers { Number }

// What's between the size of the fraction before it and `up_to`.
pub data Fraction { up_to: Diameter, percent: Percent }

pub data RunningTotals { measurements: List<Measurement>, whole: WholeAmount }

// In a Number's units. With enough columns, it's too large to be a Number.
pub data BadTotal { units: Integer }

pub BadTotal is Shown {
  fn text(self) -> Text {
    "the fractions total {numbers.text_of_units(@units.decimal())}%"
  }
}

spec fn total_of(fractions: [Fraction]) -> Int { fractions.sum(fraction => fraction.percent.units) }

spec fn sizes_increase(fractions: [Fraction]) -> Bool {
  every at, fraction in fractions {
    every earlier in 0..at { fractions[earlier].up_to.units < fraction.up_to.units }
  }
}

spec fn is_from_99_to_101(units: Int) -> Bool {
  -numbers.one.units <= units - numbers.hundred.units <= numbers.one.units
}

// The fractions go from fine to coarse, and `oversize` is what's larger than the last of them.
pub fn add_up(fractions: [Fraction], oversize: Percent) -> RunningTotals {
  spec all_cells = total_of(fractions) + oversize.units

  claim succeeds == (is_from_99_to_101(all_cells) or is_from_99_to_101(total_of(fractions)))
  claim if fails BadTotal { units } { units.value() == all_cells }

  // Nothing is rounded, and no fraction is left out.
  claim if succeeds {
    result.whole.units == all_cells
      and result.measurements.size == fractions.size
      and every at, point in result.measurements {
        point.diameter == fractions[at].up_to and point.finer.units == total_of(fractions[..at + 1])
      }
  }

  // No sample is over 100%, or is refused for a contradiction that its lab never wrote.
  claim if succeeds { curves.are_within(result.measurements, result.whole) }
  claim if succeeds and sizes_increase(fractions) { curves.is_consistent(result.measurements) }

  var without_oversize = Integer.from_int(0)
  for fraction in fractions {
    without_oversize = without_oversize.add(Integer.from_i128(fraction.percent.units))
  }

  total = without_oversize.add(Integer.from_i128(oversize.units))
  if not is_near_hundred(total) and not is_near_hundred(without_oversize) {
    fail BadTotal { units: total }
  }

  var measurements = List<Measurement>(), units: i128 = 0
  for fraction in fractions {
    units += fraction.percent.units
    measurements.push(Measurement { diameter: fraction.up_to, finer: Number { units } })
  }

  RunningTotals { measurements, whole: Number { units: units + oversize.units } }
}

// Labs round their figures.
pub fn is_near_hundred(total: Integer) -> Bool {
  total.to_i128() is some(units) and 99 * numbers.one.units <= units <= 101 * numbers.one.units
}
