import ./helpers { measurement }

// Reads each upper size and its percentage, as in "0.002:18 2:82".
fn add_up_text(text: Str, oversize: Str) -> RunningTotals {
  points = text.words().map(word => measurement(word))
  fractions = points.map(point => Fraction { up_to: point.diameter, percent: point.finer })
  add_up(fractions, Number.read(oversize))
}

fn verdict(text: Str, oversize: Str) -> Text {
  _ = add_up_text(text, oversize) catch e { return "{e}" }
  "accepted"
}

test "the measurements are the running totals, out of the total of all the fractions" {
  expect add_up_text("0.002:18 0.063:0 2:81.5", "12") == RunningTotals {
    measurements: [measurement("0.002:18"), measurement("0.063:18"), measurement("2:99.5")],
    whole: Number.read("111.5"),
  }
}

test "a total from 99 to 101 is accepted, with or without the oversize" {
  expect verdict("1:50 2:{each(49, 50, 51)}", each("0", "0.5", "30", "100")) == "accepted"
  expect verdict("1:50 2:20", each("29", "30", "31")) == "accepted"
}

test "any other total is refused, however close, with the total of all the fractions" {
  (nines, last) = ("9".repeat(30), "0".repeat(29) + "1")
  expect verdict("1:50 2:48.{nines}", "0") == "the fractions total 98.{nines}%"
  expect verdict("1:50 2:20", "31.{last}") == "the fractions total 101.{last}%"
  expect verdict("1:50 2:48", "12") == "the fractions total 110%"
  expect verdict("1:0", "0") == "the fractions total 0%"
}

test "a total that's too large for a number is refused too" {
  full = Fraction { up_to: numbers.one, percent: numbers.hundred }
  _ = add_up(List.filled(2_000_000, full), numbers.one) catch e {
    expect "{e}" == "the fractions total 200000001%"
    return
  }

  panic("the total is refused")
}
