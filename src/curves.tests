import ./helpers { curve, measurement }

fn refusal(text: Str, cutoff: Str) -> Text {
  _ = curve(text).bracket(Number.read(cutoff)) catch e { return "{e}" }
  "accepted"
}

test "a percentage can't fall as the diameter grows" {
  expect refusal("2:100 0.05:30 0.002:35", "0.05")
    == "35% finer than 0.002 mm contradicts 30% finer than 0.05 mm"
}

test "a diameter may be repeated, but only with the same percentage" {
  expect refusal("0.05:30 5e-2:30.0", "0.05") == "accepted"
  expect refusal(each("0.05:30 5e-2:31", "5e-2:31 0.05:30"), "0.05")
    == "30% finer than 0.05 mm contradicts 31% finer than 0.05 mm"
}

test "a cutoff is bracketed by its nearest neighbors" {
  sample = curve("2:100 0.001:5 0.063:40 0.02:40")
  expect sample.bracket(Number.read("0.05"))
    == Bracket { below: measurement("0.02:40"), above: measurement("0.063:40") }
  expect sample.bracket(Number.read("2"))
    == Bracket { below: measurement("2:100"), above: measurement("2:100") }
}

test "a curve stays at 0% below its smallest size, and at 100% above its largest" {
  sample = curve("0.005:0 1:100")
  expect sample.bracket(Number.read("0.002"))
    == Bracket { below: measurement("0.002:0"), above: measurement("0.002:0") }
  expect sample.bracket(Number.read("2"))
    == Bracket { below: measurement("2:100"), above: measurement("2:100") }
}

test "nothing else is extended, however close it comes" {
  expect refusal(each("0.005:1e-30 1:100", "1:100"), "0.002")
    == "no measurement at or below the 0.002 mm cutoff"
  expect refusal(each("0.005:0 1:99.{"9".repeat(30)}", "0.005:0"), "2")
    == "no measurement at or above the 2 mm cutoff"
  expect refusal("", "2") == "no measurement at or below the 2 mm cutoff"
}

test "a curve has reached 100% at its own whole amount, and not at 100" {
  whole = each("99.6", "100.4")
  expect curve("0.002:10 1:{whole}", whole).bracket(Number.read("2"))
    == Bracket { below: measurement("2:{whole}"), above: measurement("2:{whole}") }
  expect curve("0.002:10 1:100", "100.4").bracket(Number.read("2")) fails NotSpanned { .. }
}
