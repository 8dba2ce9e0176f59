import decimal
import ./helpers { rows }

fn shown(mix: Mix, lines: [Str], decimals: Decimals = 1) -> Text {
  round(mix, rows(lines), decimals).texts().join(" ")
}

test "shares are rounded to the nearest that total 100" {
  expect shown(Mix.of(4004, 4296, 1700), []) == "40.0 43.0 17.0"
  expect shown(Mix.of(3334, 3333, 3333), []) == "33.4 33.3 33.3"
  expect shown(Mix.of(0, 1, 0), [], 2) == "0.00 100.00 0.00"
}

test "of two roundings that are as close, the finer particles are rounded up" {
  expect shown(Mix.of(1, 1, 1), [], 0) == "33 33 34"
  expect shown(Mix.of(1, 1, 4), []) == "16.6 16.7 66.7"
}

test "a share is rounded away from a boundary that would change its class" {
  mix = Mix.of(3304, 4000, 2696)
  expect shown(mix, []) == "33.0 40.0 27.0"
  expect shown(mix, ["heavy: clay >= 27", "light: clay < 27"]) == "33.1 40.0 26.9"
}

test "near a corner, more decimals are shown" {
  expect shown(Mix.of(4506, 2797, 2697), ["corner: clay < 27, silt < 28"]) == "45.06 27.97 26.97"
}

test "any number of decimals can be asked for" {
  for decimals in 1..=50 {
    threes = "3".repeat(decimals - 1)
    expect shown(Mix.of(1, 1, 1), [], decimals) == "33.{threes}3 33.{threes}3 33.{threes}4"
  }
}

test "a row gets just as many more decimals as its class needs" {
  // The clay is a third, and the class is the gap between its two roundings to fewer places.
  for needed in 2..=31 {
    threes = "3".repeat(needed - 2)
    sliver = rows(["sliver: 33.{threes}3 < clay < 33.{threes}4"])
    for asked in [0, needed - 1, needed, needed + 1] {
      expect round(Mix.of(1, 1, 1), sliver, asked).decimals == max(asked, needed)
    }
  }
}

test "a corner that no decimals can reach is shown as fractions" {
  expect shown(Mix.of(2, 2, 2), ["even: sand <= silt <= clay <= sand"]) == "100/3 100/3 100/3"
  expect shown(Mix.of(0, 4, 2), ["point: sand <= 0, silt <= 2 * clay <= silt"]) == "0 200/3 100/3"
}

test "away from boundaries, it's the largest remainder method" (sand: u16, silt: u16, clay: u16) {
  expected = decimal.split_by_weights(1000, [Int(clay), Int(silt), Int(sand)]) else return
  expect shown(Mix.of(sand, silt, clay), [])
    == expected.reversed().map(tenths => "{tenths / 10}.{tenths % 10}").join(" ")
}

test "the printed shares are the rounded ones, and total exactly 100" (
  parts: [u32; 3],
  decimals: Decimals,
) {
  if parts.all(part => part == 0) { return }
  shares = round(Mix.of(parts[0], parts[1], parts[2]), [], decimals)
  var printed = List<Integer>()
  for text in shares.texts() {
    expect (text.cut('.').1 else "").size == decimals
    printed.push(Integer.parse_decimal(text.replace(".", "")) else panic("it's a number"))
  }

  expect printed == [shares.mix.sand, shares.mix.silt, shares.mix.clay]
  expect printed[0].add(printed[1]).add(printed[2]).decimal() == "100" + "0".repeat(decimals)
}
