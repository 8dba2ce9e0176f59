// Facts about the order of quotients.
part of quotients

proof fn mean_is_between(
  low: Quotient,
  mean: Quotient,
  high: Quotient,
  from_low: Int,
  to_high: Int,
) {
  spec low_top = low.top.value() * high.bottom.value()
  spec high_top = high.top.value() * low.bottom.value()

  require mean.top.value() == low_top * to_high + high_top * from_low, from_low >= 0, to_high >= 0
  require mean.bottom.value() == low.bottom.value() * high.bottom.value() * (from_low + to_high)

  claim if is_at_most(low, high) { is_at_most(low, mean) and is_at_most(mean, high) } by {
    mul_monotonic(low_top, high_top, from_low * low.bottom.value())
    mul_monotonic(low_top, high_top, to_high * high.bottom.value())
  }
}

pub proof fn order_carries(a: Quotient, b: Quotient, c: Quotient) {
  claim if is_at_most(a, b) and is_at_most(b, c) { is_at_most(a, c) }
}

pub proof fn limit_separates(a: Quotient, limit: Int, b: Quotient) {
  require a.top.value() <= limit * a.bottom.value(), limit * b.bottom.value() <= b.top.value()

  claim is_at_most(a, b)

  mul_monotonic(a.top.value(), limit * a.bottom.value(), b.bottom.value())
}

// If a is at least `low` and b is at most `high`, then a / b is at least low / high.
pub proof fn quotient_grows(part: Int, whole: Int, a: Quotient, b: Quotient, low: Int, high: Int) {
  require is_quotient(part, whole, a, b), part >= 0, whole >= 0

  claim if low * a.bottom.value() <= a.top.value() and b.top.value() <= high * b.bottom.value() {
    part * high >= whole * low
  } by {
    mul_monotonic(low * a.bottom.value(), a.top.value(), whole * b.bottom.value())
    mul_monotonic(b.top.value(), high * b.bottom.value(), part * a.bottom.value())
  }
}
