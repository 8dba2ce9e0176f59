import ./helpers { rows }

fn flaw(lines: [Str]) -> Text {
  _ = Table.of(rows(lines)) catch e { return "{e}" }
  "none"
}

test "classes may share an edge, and one class's rows may overlap" {
  expect flaw(["a: clay >= 40", "b: clay <= 40"]) == "none"
  expect flaw(["a: clay >= 40", "a: clay >= 30", "b: clay < 30"]) == "none"
}

test "a gap is found, even if it's a sliver, a line or a point" {
  expect flaw([]) == "no class covers sand 33, silt 33, clay 34"
  expect flaw(["a: clay > 40", "b: clay < 40"]) == "no class covers sand 30, silt 30, clay 40"
  expect flaw(["a: clay >= 40.000000000001", "b: clay <= 40"]).starts_with("no class covers")
  expect flaw(["a: clay < 100"]) == "no class covers sand 0, silt 0, clay 100"
  expect flaw(["a: sand > silt", "a: silt > clay", "a: clay > sand"])
    == "no class covers sand 100/3, silt 100/3, clay 100/3"
}

test "an overlap is found" {
  expect flaw(["a: clay >= 39", "b: clay <= 40"])
    .starts_with("a (line 1) and b (line 2) overlap at")
  expect flaw(["a: clay >= 39.999999999999", "b: clay <= 40"]).contains("overlap")
}

test "a row that no soil meets is a mistake" {
  expect flaw(["a: clay >= 0", each("b: 30 <= clay <= 20", "b: clay >= 60, sand > 40")])
    == "no soil can meet the conditions of b (line 2)"
}

// Generated tables draw their edges at multiples of 25%, so a grid of twelfths has a point in every
// corner, line and area that those make.
type Quarters = Int where 0 <= it <= 4
type Axis = sand | silt | clay
data Limit { axis: Axis, quarters: Quarters, is_upper: Bool, includes_edge: Bool }
type Limits = List<Limit> where 1 <= it.size <= 3
type Rows = List<Limits> where it.size <= 6

fn Limit.written(self) -> Text {
  symbol = (if @is_upper { "<" } else { ">" }) + (if @includes_edge { "=" } else { "" })
  "{@axis.name} {symbol} {@quarters * 25}"
}

fn Limit.allows(self, twelfths: [Int; 3]) -> Bool {
  share = twelfths[Int(@axis)]
  if share == @quarters * 3 { @includes_edge } else { (share < @quarters * 3) == @is_upper }
}

fn grid() -> List<[Int; 3]> {
  var points = List<[Int; 3]>()
  for sand in 0..=12 {
    for silt in 0..=12 - sand { points.push([sand, silt, 12 - sand - silt]) }
  }

  points
}

test "finds the flaws that trying every point of a grid does" (
  table_rows: Rows,
  is_one_class: Bool,
) {
  var lines = List<Text>()
  for at, limits in table_rows {
    lines.push("c{if is_one_class { 0 } else { at }}: {limits.map(l => l.written()).join(", ")}")
  }

  var has_gap = false, has_overlap = false
  for point in grid() {
    holders = table_rows.count(limits => limits.all(limit => limit.allows(point)))
    if holders == 0 { has_gap = true }
    if holders > 1 and not is_one_class and point.all(share => share % 3 != 0) {
      has_overlap = true
    }
  }

  has_impossible = table_rows.any(limits => {
    not grid().any(point => limits.all(limit => limit.allows(point)))
  })

  regions = rows(lines.map(line => line[..]))
  expect uncovered(regions).is_empty() == not has_gap
  _ = Table.of(regions) catch e {
    expect match e {
      :impossible(_) => has_impossible
      :overlap(_, _, _) => has_overlap
      :gap(_) => has_gap
    }

    return
  }

  expect not (has_gap or has_overlap or has_impossible)
}
