test "every spelling of a number has the same value" {
  spelling = each("0.05", ".05", "+0.050", "00.05", "5e-2", "5E-02", "0.0005e2", "500e-4")
  expect Number.read(spelling) == Number { units: one.units / 20 }
}

test "zeros don't count toward the limits" {
  zeros = "0".repeat(100)
  expect Number.read("{zeros}100.{zeros}") == hundred
  expect Number.read(each("0", "-0.0", "0e999999", "0e-999999")) == Number { units: 0 }
}

test "the largest and the smallest numbers are read exactly" {
  text = each("99999999." + "9".repeat(30), "-0." + "0".repeat(29) + "1", "100", "0", "2.5")
  expect "{Number.read(text)}" == text
}

test "a number that doesn't fit is refused, and not rounded" {
  expect Number.read(each("1e8", "-100000000", "1e99999999999999999999")) fails :too_large
  expect Number.read(each("1e-31", "1e-99999999999999999999")) fails :too_precise
}

test "other text is refused" {
  expect Number.read(each("", ".", "1,5", "5%", "nan", "inf", "1e", "1 2")) fails :malformed
}

test "a printed number reads back the same" (units: Int, shift: u32) {
  number = Number { units: i128(units) * shift }
  expect Number.read("{number}") == number
}

expect with_point("5", 2) == "0.05"
expect with_point("1000", 1) == "100.0"
expect with_point("40", 0) == "40"
