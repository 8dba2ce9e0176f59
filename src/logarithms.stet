// Logarithms that are approximate, but for which log(a * b) = log(a) + log(b) holds exactly.
//
// That's what keeps an interpolated sample on a boundary. 0.002 is exactly halfway from 0.001 to
// 0.004, but only if log 4 is exactly twice log 2, and logarithms that are rounded one by one
// don't promise that at any precision. So the numbers are split into factors that have nothing in
// common, only those factors' logarithms are rounded, and the rest are exact sums of them.
import big { Integer }

// The closest diameters that can be written differ by 1 part in 10^38, and 320 bits leave the
// logarithm of their ratio with over 50 good digits.
const fraction_bits = 320
const log_of_two = log_of_ratio(Integer.from_int(2), Integer.from_int(1))

pub type Positive = i128 where it > 0

// The logarithms of a set of numbers. They're only additive within one Scale.
pub type Scale { unit: Positive, factors: List<Factor> }
data Factor { value: Positive, log: Integer }

pub fn Scale.of(numbers: [Positive]) -> Scale {
  require not numbers.is_empty()

  Scale.spanning(numbers, ratios: [])
}

// Each of `ratios` is a product of the scale's factors too.
fn Scale.spanning(numbers: [Positive], ratios: [i128]) -> Scale {
  // Only ratios matter, and dividing out what the numbers share usually leaves them small.
  var unit = numbers[0]
  for number in numbers { unit = gcd(unit, number) }
  factors = coprime_factors(numbers.map(number => number / unit) + ratios)
  Scale { unit, factors: factors.map(value => Factor { value, log: natural_log(value) }) }
}

// A scale that also has `numbers`, and in which this one's distances keep their exact proportions.
// One that was made afresh could split a factor, and its parts' logarithms wouldn't quite add up.
pub fn Scale.including(self, numbers: [Positive]) -> Scale {
  var wider = Scale.spanning([@unit] + numbers, ratios: @factors.map(factor => factor.value))
  var stretch = Integer.from_int(1)
  for factor in @factors {
    // One part takes up the error, and it's in none of the other factors. It may occur several
    // times in this one, so the whole scale is stretched to share the error out exactly.
    error = factor.log.mul(stretch).sub(wider.log(factor.value))
    at = wider.factors.find_where(part => factor.value % part.value == 0)
      else panic("a factor is a product of the new ones")
    times = times_divisible(factor.value, wider.factors[at].value)
    for edit part in wider.factors { part.log = part.log.mul_int(times) }
    stretch = stretch.mul_int(times)
    wider.factors[at].log = wider.factors[at].log.add(error)
  }

  wider
}

// Returns ln(to / from) in units of 2^-320, or smaller ones after `including`. Both have to be
// among the scale's numbers.
pub fn Scale.distance(self, from: Positive, to: Positive) -> Integer {
  claim (result.value() > 0) == (to > from) and (result.value() < 0) == (to < from)

  distance = @log(to / @unit).sub(@log(from / @unit))
  if distance.sign() != (to - from).sign() { panic("the logarithms keep numbers in order") }
  distance
}

fn Scale.log(self, ratio: i128) -> Integer {
  var rest = ratio, sum = Integer.from_int(0)
  for factor in @factors {
    while rest >= factor.value and rest % factor.value == 0 {
      rest /= factor.value
      sum = sum.add(factor.log)
    }
  }

  if rest != 1 { panic("the number is one of the scale's") }
  sum
}

fn times_divisible(number: Positive, divisor: Positive) -> Int {
  if number % divisor == 0 { 1 + times_divisible(number / divisor, divisor) } else { 0 }
}

// Returns numbers above 1 that share no divisor, and of which each of `numbers` is a product.
// Primes would do too, but finding those could take years.
fn coprime_factors(numbers: [i128]) -> List<i128> {
  var factors = List<i128>(), pending = copy numbers
  while pending.pop() is some(number) {
    if number == 1 { continue }
    if factors.find_where(factor => gcd(factor, number) > 1) is some(at) {
      factor = factors.swap_remove(at)
      common = gcd(factor, number)
      pending.extend([common, factor / common, number / common])
    } else {
      factors.push(number)
    }
  }

  factors
}

fn gcd(a: Positive, b: Positive) -> Positive {
  var divisor: i128 = a, rest: i128 = b
  while rest != 0 { rest = replace(edit divisor, rest) % rest }
  divisor
}

fn natural_log(number: Positive) -> Integer {
  whole = Integer.from_i128(number)
  doublings = whole.magnitude.bit_length() - 1
  log_of_two.mul_int(doublings).add(log_of_ratio(whole, Integer.from_int(1).shl(doublings)))
}

// ln(a / b) = 2 (z + z^3 / 3 + z^5 / 5 + ...), where z = (a - b) / (a + b). It converges quickly
// for b <= a <= 2 b.
fn log_of_ratio(a: Integer, b: Integer) -> Integer {
  z = quotient(a.sub(b).shl(fraction_bits), a.add(b))
  z_squared = z.mul(z).shr(fraction_bits)
  var sum = Integer.from_int(0), power = copy z, exponent = 1
  while not power.is_zero() {
    sum = sum.add(quotient(power, Integer.from_int(exponent)))
    power = power.mul(z_squared).shr(fraction_bits)
    exponent += 2
  }

  sum.mul_int(2)
}

fn quotient(dividend: Integer, divisor: Integer) -> Integer {
  dividend.div_rounded(divisor, :down) else panic("the divisor is positive")
}
