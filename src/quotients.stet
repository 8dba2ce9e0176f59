// Exact arithmetic on the amounts that are read off a curve, which needn't be whole numbers.
part proofs/quotients

import big { Integer }

// It isn't reduced, so equal amounts may have different tops and bottoms.
pub data Quotient { top: Integer, bottom: Integer } where bottom.sign() > 0

// The amount on the straight line from `low` to `high`, at these distances from its two ends.
pub fn on_line(low: Integer, high: Integer, from_low: Integer, to_high: Integer) -> Quotient {
  Quotient { top: low.mul(to_high).add(high.mul(from_low)), bottom: from_low.add(to_high) }
}

// As `on_line`, for ends that are quotients themselves.
pub fn blend(low: Quotient, high: Quotient, from_low: Integer, to_high: Integer) -> Quotient {
  proved require from_low.value() >= 0 and to_high.value() >= 0

  claim if is_at_most(low, high) { is_at_most(low, result) and is_at_most(result, high) }

  Quotient { top, bottom } =
    on_line(low.top.mul(high.bottom), high.top.mul(low.bottom), from_low, to_high)
  middle = Quotient { top, bottom: low.bottom.mul(high.bottom).mul(bottom) }
  proof mean_is_between(low, middle, high, from_low.value(), to_high.value())
  middle
}

// The tops that three amounts have once each is over the product of all three bottoms.
pub fn over_one_denominator(a: Quotient, b: Quotient, c: Quotient) -> (Integer, Integer, Integer) {
  claim result.0.value() == a.top.value() * b.bottom.value() * c.bottom.value()
    and result.1.value() == b.top.value() * a.bottom.value() * c.bottom.value()
    and result.2.value() == c.top.value() * a.bottom.value() * b.bottom.value()

  (
    a.top.mul(b.bottom).mul(c.bottom),
    b.top.mul(a.bottom).mul(c.bottom),
    c.top.mul(a.bottom).mul(b.bottom),
  )
}

pub spec fn is_at_most(a: Quotient, b: Quotient) -> Bool {
  a.top.value() * b.bottom.value() <= b.top.value() * a.bottom.value()
}

pub spec fn is_between(amount: Quotient, low: Int, high: Int) -> Bool {
  low * amount.bottom.value() <= amount.top.value() <= high * amount.bottom.value()
}

// Whether part / whole is a / b.
pub spec fn is_quotient(part: Int, whole: Int, a: Quotient, b: Quotient) -> Bool {
  part * a.bottom.value() * b.top.value() == whole * a.top.value() * b.bottom.value()
}
