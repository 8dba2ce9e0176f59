import ./helpers { curve, measurement }

fn refusal(text: Str, cutoff: Str) -> Text {
  _ = curve(text).bracket(Number.read(cutoff)) catch e { return "{e}" }
  "accepted"
}

test "a percentage can't fall as the diameter grows" {
  expect refusal("2:100 0.05:30 0.002:35", "0.05")
    == "35% finer than 0.002 mm contradicts 30% finer than 0.05 mm"
}

test "a diameter may be repeated, but only with the same percentage" {
  expect refusal("0.05:30 5e-2:30.0", "0.05") == "accepted"
  expect refusal(each("0.05:30 5e-2:31", "5e-2:31 0.05:30"), "0.05")
    == "30% finer than 0.05 mm contradicts 31% finer than 0.05 mm"
}

test "a cutoff is bracketed by its nearest neighbors" {
  sample = curve("2:100 0.001:5 0.063:40 0.02:40")
  expect sample.bracket(Number.read("0.05"))
    == Bracket { below: measurement("0.02:40"), above: measurement("0.063:40") }
  expect sample.bracket(Number.read("2"))
    == Bracket { below: measurement("2:100"), above: measurement("2:100") }
}

test "nothing is extrapolated, even from 0% or 100%" {
  expect refusal("0.005:0 1:100", "0.002") == "no measurement at or below the 0.002 mm cutoff"
  expect refusal("0.005:0 1:100", "2") == "no measurement at or above the 2 mm cutoff"
  expect refusal("", "2") == "no measurement at or below the 2 mm cutoff"
}
