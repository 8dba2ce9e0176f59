import decimal
import ./helpers { cutoff_lines, usda, usda_text }
import ./mixes { Mix }

fn problem(text: Str) -> Text {
  _ = read(text) catch e { return e.message }
  "none"
}

// The USDA triangle as a chain of decisions, from the top down, in tenths of a percent.
fn model_class(sand: Int, silt: Int, clay: Int) -> Str {
  if clay >= 350 and sand > 450 { return "sandy clay" }
  if clay >= 400 {
    return if silt >= 400 { "silty clay" } else { "clay" }
  }

  if clay >= 270 and sand <= 200 { return "silty clay loam" }
  if clay >= 270 and sand <= 450 { return "clay loam" }
  if clay >= 200 and silt < 280 { return "sandy clay loam" }
  if silt >= 800 and clay < 120 { return "silt" }
  if silt >= 500 { return "silt loam" }
  if clay >= 70 and sand <= 520 { return "loam" }
  if silt + 2 * clay >= 300 { return "sandy loam" }
  if 2 * silt + 3 * clay >= 300 { "loamy sand" } else { "sand" }
}

test "usda.txt gives the USDA class at every half percent, including edges and corners" {
  classes = usda().classes
  for sand in 0..=1000 by 5 {
    for silt in 0..=1000 - sand by 5 {
      clay = 1000 - sand - silt
      expect regions.class_at(classes.regions, Mix.of(sand, silt, clay))
        == Text(model_class(sand, silt, clay))
    }
  }
}

test "whole percentages that are printed have the class that's printed" {
  classes = usda().classes
  for sand in 0..=1000 by 17 {
    for silt in 0..=1000 - sand by 3 {
      texture = classes.classify(Mix.of(sand, silt, 1000 - sand - silt), 0)
      tenths = texture.shares.texts().map(text => decimal.read(text, 1) else panic("it's a number"))
      expect tenths.sum() == 1000
      expect texture.class == model_class(sand, silt, 1000 - sand - silt)
      expect texture.class == model_class(tenths[0], tenths[1], tenths[2])
    }
  }
}

test "usda.txt has a gap without any one of its rows" {
  regions = usda().classes.regions
  for at in 0..regions.size {
    expect Table.of(regions[..at] + regions[at + 1..]) fails :gap(_)
  }
}

test "a file from Windows reads the same" {
  expect read("\u{feff}" + usda_text().replace("\n", "\r\n")).classes.regions
    == usda().classes.regions
}

test "the kind of space in a class's name doesn't make it another class" {
  name = each("sandy  loam", "sandy\u{a0}loam", "sandy loam\u{a0}", "\u{2003}sandy loam")
  expect read(usda_text().replace("sandy loam:      clay < 7", "{name}: clay < 7")).classes.regions
    == usda().classes.regions
}

test "names that differ in case are different classes" {
  scheme = read(cutoff_lines + "class loam: clay < 20\nclass Loam: clay >= 20")
  expect scheme.classes.regions.map(region => region.class).join(" ") == "loam Loam"
  expect problem(cutoff_lines + "class loam: clay < 21\nclass Loam: clay >= 20")
    .starts_with("loam (line 4) and Loam (line 5) overlap")
}

test "a mistake in the cutoffs is explained" {
  expect problem("") == "the clay cutoff is missing"
  expect problem(cutoff_lines + "cutoff silt: 0.06") == "line 4: the silt cutoff is given twice"
  expect problem(cutoff_lines.replace("0.05", each("2", "2e-3", "50")))
    == "the cutoffs have to increase from clay to silt to sand"
  expect problem("cutoff clay: 0") == "line 1, column 15: a cutoff has to be above 0"
  expect problem("cutoff clay: -1") == "line 1, column 14: expected a number"
  expect problem("cutoff loam: 1") == "line 1, column 1: a cutoff is for clay, silt or sand"
  expect problem("cutoff clay: 2 um").starts_with("line 1, column 16: ")
}

test "a mistake in the classes is explained" {
  expect problem("\nclass loam") == "line 2, column 11: expected a colon"
  expect problem(each("class: clay > 1", "class \u{a0}: clay > 1", "loam: clay > 1"))
    == "line 1, column 1: expected `cutoff NAME:` or `class NAME:`"
  expect problem("class a: clai > 1") == "line 1, column 10: expected sand, silt or clay"
  expect problem(cutoff_lines + "class a: clay < 100 # nearly")
    == "no class covers sand 0, silt 0, clay 100"
}

test "a damaged file is read or refused, without a panic" (position: u16, new_byte: u8?) {
  var bytes = usda_text().into_bytes()
  at = Int(position) % bytes.size
  if new_byte is some(byte) { bytes[at] = byte } else { bytes.truncate(at) }
  _ = problem(bytes.utf8_lossy())
}
