import ./helpers { curve, usda_cutoffs }
import ./numbers { Number }

// The coarser sand, the finer sand and the rest, as the smallest whole numbers in that proportion.
fn usda_split(text: Str, size: Str) -> Text {
  split = split_sand(curve(text), usda_cutoffs(), Number.read(size))
  rest = split.total.sub(split.coarser).sub(split.finer)
  parts = Mix { sand: split.coarser, silt: split.finer, clay: rest }.reduced()
  "{parts.sand}:{parts.silt}:{parts.clay}"
}

test "the sand is split exactly at a size that was measured, or is halfway between two" {
  expect usda_split("0.002:17 0.05:60 0.1:72 2:100", "0.1") == "7:3:15"
  expect usda_split("0.002:8 0.05:32 0.1:44 2:80 20:100", "0.1") == "9:3:8"
  expect usda_split("0.002:10 0.05:40 0.2:70 2:100", "0.1") == "9:3:8"
  expect usda_split("0.002:10 0.025:30 0.4:70 2:100", "0.1") == "5:1:4"
}

test "a flat curve, or one that has reached 100% or 0%, leaves a share of sand empty" {
  expect usda_split("0.002:30 0.05:94 0.075:100", "0.1") == "0:3:47"
  expect usda_split("0.25:0 0.5:60 2:100", each("0.1", "0.25")) == "1:0:0"
  expect usda_split(each("0.001:100", "0.002:10 0.02:50 4:50"), "0.1") == "0:0:1"
}

test "irrational amounts that cancel give an exact share of sand" {
  // 0.5 mm is as far from 0.2 to 0.63 as 0.05 mm is from 0.02 to 0.063, and both rise by 10.
  split = split_sand(
    curve("0.002:10 0.02:30 0.063:40 0.2:55 0.63:65 2:100"),
    usda_cutoffs(),
    Number.read("0.5"),
  )

  expect split.finer.mul_int(4) == split.total
}
