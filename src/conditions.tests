import ./mixes { Mix }

fn allows(text: Str, mix: Mix) -> Bool {
  var scanner = scan.new(text)
  read_bounds(edit scanner).all(bound => bound.allows(mix))
}

fn problem(text: Str) -> Text {
  _ = allows(text, Mix.of(1, 1, 1)) catch e { return "{e.column}: {e.message}" }
  "none"
}

type Whole = Int where 0 <= it <= 100

test "conditions mean what they do in arithmetic" (clay: Whole, other: Whole, limit: Whole) {
  silt = min(other, 100 - clay)
  sand = 100 - clay - silt
  mix = Mix.of(sand, silt, clay)
  expect allows("clay < {limit}", mix) == (clay < limit)
  expect allows("Silt>={limit}", mix) == (silt >= limit)
  expect allows("{limit} > sand", mix) == (limit > sand)
  expect allows("7 <= clay <= {limit}, sand > 20", mix) == (7 <= clay <= limit and sand > 20)
  expect allows("silt + 1.5 * clay < {limit}", mix) == (2 * silt + 3 * clay < 2 * limit)
  expect allows("-sand + 5 >= clay - {limit}", mix) == (5 - sand >= clay - limit)
}

test "a sloping edge is exact, however it's written" {
  // Silt is 10% and clay is 10/3%.
  mix = Mix.of(26, 3, 1)
  sum = each("silt + 1.5 * clay", "15e-1*clay+silt", "100 - sand + .5 * clay")
  expect allows("15 <= {sum} <= 1.5E+1", mix)
  expect not allows("{sum} < 15", mix) and not allows("{sum} > 15", mix)
}

test "a mistake is reported with its column" {
  expect problem("") == "1: expected sand, silt or clay"
  expect problem("clay < 5, loam > 3") == "11: expected sand, silt or clay"
  expect problem("clay = 5") == "6: expected <, <=, > or >="
  expect problem("clay < 5 sand > 3") == "10: expected a comma"
  expect problem("clay < 1.2.3") == "8: 1.2.3 isn't a number"
}
