import decimal
import ./helpers { rows }

fn shown(mix: Mix, lines: [Str], decimals: Decimals = 1) -> Text {
  round(mix, rows(lines), decimals).texts().join(" ")
}

test "shares are rounded to the nearest that total 100" {
  expect shown(Mix.of(4004, 4296, 1700), []) == "40.0 43.0 17.0"
  expect shown(Mix.of(3334, 3333, 3333), []) == "33.4 33.3 33.3"
  expect shown(Mix.of(0, 1, 0), [], 2) == "0.00 100.00 0.00"
}

test "of two roundings that are as close, the finer particles are rounded up" {
  expect shown(Mix.of(1, 1, 1), [], 0) == "33 33 34"
  expect shown(Mix.of(1, 1, 4), []) == "16.6 16.7 66.7"
}

test "a share is rounded away from a boundary that would change its class" {
  mix = Mix.of(3304, 4000, 2696)
  expect shown(mix, []) == "33.0 40.0 27.0"
  expect shown(mix, ["heavy: clay >= 27", "light: clay < 27"]) == "33.1 40.0 26.9"
}

test "near a corner, more decimals are shown" {
  expect shown(Mix.of(4506, 2797, 2697), ["corner: clay < 27, silt < 28"]) == "45.06 27.97 26.97"
}

test "any number of decimals can be asked for" {
  for decimals in 1..=50 {
    threes = "3".repeat(decimals - 1)
    expect shown(Mix.of(1, 1, 1), [], decimals) == "33.{threes}3 33.{threes}3 33.{threes}4"
  }
}

test "a row gets just as many more decimals as its class needs" {
  // The clay is a third, and the class is the gap between its two roundings to fewer places.
  for needed in 2..=31 {
    threes = "3".repeat(needed - 2)
    sliver = rows(["sliver: 33.{threes}3 < clay < 33.{threes}4"])
    for asked in [0, needed - 1, needed, needed + 1] {
      expect round(Mix.of(1, 1, 1), sliver, asked).decimals == max(asked, needed)
    }
  }
}

test "a corner that no decimals can reach is shown as fractions" {
  expect shown(Mix.of(2, 2, 2), ["even: sand <= silt <= clay <= sand"]) == "100/3 100/3 100/3"
  expect shown(Mix.of(0, 4, 2), ["point: sand <= 0, silt <= 2 * clay <= silt"]) == "0 200/3 100/3"
}

test "away from boundaries, it's the largest remainder method" (sand: u16, silt: u16, clay: u16) {
  expected = decimal.split_by_weights(1000, [Int(clay), Int(silt), Int(sand)]) else return
  expect shown(Mix.of(sand, silt, clay), [])
    == expected.reversed().map(tenths => "{tenths / 10}.{tenths % 10}").join(" ")
}

test "the printed shares are the rounded ones, and total exactly 100" (
  parts: [u32; 3],
  decimals: Decimals,
) {
  if parts.all(part => part == 0) { return }
  shares = round(Mix.of(parts[0], parts[1], parts[2]), [], decimals)
  var printed = List<Integer>()
  for text in shares.texts() {
    expect (text.cut('.').1 else "").size == decimals
    printed.push(Integer.parse_decimal(text.replace(".", "")) else panic("it's a number"))
  }

  expect printed == [shares.mix.sand, shares.mix.silt, shares.mix.clay]
  expect printed[0].add(printed[1]).add(printed[2]).decimal() == "100" + "0".repeat(decimals)
}

// Takes the parts of coarser sand, finer sand, silt and clay.
fn shown_split(parts: [Size; 4], lines: [Str], decimals: Decimals = 1) -> Text {
  [coarser, finer, silt, clay] = parts
  mix = Mix.of(coarser + finer, silt, clay)
  shares = round(mix, rows(lines), decimals)
  split = SandSplit(Integer.from_int(coarser), Integer.from_int(finer), mix.total())
  "{shares.split_texts(split).join(" ")} {shares.texts()[1..].join(" ")}"
}

test "the two shares of sand total the sand that's shown, and a tie rounds the finer up" {
  expect shown_split([2804, 1203, 4293, 1700], []) == "28.1 12.0 42.9 17.0"
  expect shown_split([2806, 1207, 4287, 1700], []) == "28.0 12.1 42.9 17.0"
  expect shown_split([2805, 1205, 4290, 1700], []) == "28.0 12.1 42.9 17.0"
}

test "an empty share of sand stays 0, whichever way the class moves the sand" {
  expect shown_split([0, 5201, 3099, 1700], ["sandy: sand > 52"]) == "0.0 52.1 30.9 17.0"
  expect shown_split([5201, 0, 3099, 1700], ["sandy: sand > 52"]) == "52.1 0.0 30.9 17.0"
  expect shown_split([0, 5199, 3101, 1700], ["loamy: sand < 52"]) == "0.0 51.9 31.1 17.0"
  expect shown_split([5199, 0, 3101, 1700], ["loamy: sand < 52"]) == "51.9 0.0 31.1 17.0"
}

test "the shares of sand get their row's extra decimals, or its fractions" {
  expect shown_split([3000, 1506, 2797, 2697], ["corner: clay < 27, silt < 28"])
    == "30.00 15.06 27.97 26.97"
  even = ["even: sand <= silt <= clay <= sand"]
  expect shown_split([3, 1, 4, 4], even) == "25 25/3 100/3 100/3"
  expect shown_split([0, 4, 4, 4], even) == "0 100/3 100/3 100/3"
}

test "the shares of sand are the closest that total it, of all that could" (parts: [u8; 4]) {
  [coarser, finer, silt, clay] = [Int(parts[0]), Int(parts[1]), Int(parts[2]), Int(parts[3])]
  total = coarser + finer + silt + clay
  if total == 0 { return }

  // These classes make the sand be rounded down or up, however far that is.
  down = 100 * (coarser + finer) / total
  class = each("any: sand >= 0", "down: sand < {down + 1}", "up: sand > {down}")
  shares = round(Mix.of(coarser + finer, silt, clay), rows([class]), 0)
  sand = shares.mix.sand.to_int() else panic("it's at most 100")
  best = List.filled_by(sand + 1, at => sand - at).min_by(count => {
    errors = [(count * total - 100 * finer).abs(), ((sand - count) * total - 100 * coarser).abs()]
    errors[0] + errors[1]
  }) else panic("there's a way")

  expect shown_split([coarser, finer, silt, clay], [class], 0).starts_with("{sand - best} {best} ")
}
