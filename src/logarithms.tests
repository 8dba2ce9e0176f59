// The first 80 decimal places of ln(number), without the point.
fn digits_of_log(number: Positive) -> Text {
  log = Scale.of([1, number]).distance(1, number)
  log.mul(Integer.from_int(10).pow(80)).shr(fraction_bits).decimal()
}

// The expected digits are from Python's decimal module.
test "logarithms match a reference to 80 places" {
  expect digits_of_log(1) == "0"
  expect digits_of_log(2)
    == "69314718055994530941723212145817656807550013436025525412068000949339362196969471"
  expect digits_of_log(63)
    == "414313472639153268789584321728823113893206584522736009192877881721256844918928720"
  expect digits_of_log(99_999_999_999_999_999_999_999_999_999_999_999_999)
    == "8749823353377373599268367527800583988883185656789337308926646023676775916773934424"
}

type Small = Int where 1 <= it <= 1_000_000_000

test "equal ratios are exactly equal distances" (a: Small, b: Small, c: Small, d: Small) {
  scale = Scale.of([a * c, a * d, b * c, b * d])
  expect scale.distance(a * c, a * d) == scale.distance(b * c, b * d)
}

test "a geometric mean is exactly halfway" (a: Small, b: Small, other: Positive) {
  scale = Scale.of([a * a, other, a * b, b * b])
  expect scale.distance(a * a, a * b).mul_int(2) == scale.distance(a * a, b * b)
}

test "a larger number is further along, however close it is" (number: Positive, other: Positive) {
  if number == 1 { return }
  expect Scale.of([number, number - 1, other]).distance(number - 1, number).sign() == 1
}

type Power = Int where 1 <= it <= 3

test "including a number keeps the old distances in exact proportion, even if it splits a factor" (
  a: Small,
  b: Small,
  power: Power,
  other: Positive,
) {
  var product: i128 = b
  for _ in 0..power { product *= a }
  scale = Scale.of([1, product, other])
  wider = scale.including([a])
  expect wider.distance(1, product).mul(scale.distance(1, other))
    == wider.distance(1, other).mul(scale.distance(1, product))
}
