import ./helpers { rows, usda }

fn flaw(lines: [Str]) -> Text {
  _ = Table.of(rows(lines)) catch e { return "{e}" }
  "none"
}

test "classes may share an edge, and one class's rows may overlap" {
  expect flaw(["a: clay >= 40", "b: clay <= 40"]) == "none"
  expect flaw(["a: clay >= 40", "a: clay >= 30", "b: clay < 30"]) == "none"
}

test "a gap is found, even if it's a sliver, a line or a point" {
  expect flaw([]) == "no class covers sand 33, silt 33, clay 34"
  expect flaw(["a: clay > 40", "b: clay < 40"]) == "no class covers sand 30, silt 30, clay 40"
  expect flaw(["a: clay >= 40.000000000001", "b: clay <= 40"]).starts_with("no class covers")
  expect flaw(["a: clay < 100"]) == "no class covers sand 0, silt 0, clay 100"
  expect flaw(["a: sand > silt", "a: silt > clay", "a: clay > sand"])
    == "no class covers sand 100/3, silt 100/3, clay 100/3"
}

test "an overlap is found" {
  expect flaw(["a: clay >= 39", "b: clay <= 40"])
    .starts_with("a (line 1) and b (line 2) overlap at")
  expect flaw(["a: clay >= 39.999999999999", "b: clay <= 40"]).contains("overlap")
}

test "an overlap is found however far apart its two rows are" {
  regions = usda().classes.regions
  for region in regions {
    twin = Region { ..region, class: "twin" }
    expect Table.of([twin] + regions) fails :overlap(first, second, _)
      and [first, second] == [twin, region]
    expect Table.of(regions + [twin]) fails :overlap(first, second, _)
      and [first, second] == [region, twin]
  }
}

test "an overlap's example is in both classes, even if a condition holds for every soil" {
  expect flaw(["a: clay >= 39.9, sand + silt + clay <= 100", "b: clay <= 39.92"])
    .ends_with("clay 39.91")
}

test "a row that no soil meets is a mistake" {
  expect flaw(["a: clay >= 0", each("b: 30 <= clay <= 20", "b: clay >= 60, sand > 40")])
    == "no soil can meet the conditions of b (line 2)"
}

// Generated tables draw their edges at multiples of 25%, so a grid of twelfths has a point in every
// corner, line and area that those make.
type Quarters = Int where 0 <= it <= 4
type Axis = sand | silt | clay
data Limit { axis: Axis, quarters: Quarters, is_upper: Bool, includes_edge: Bool }
type Limits = List<Limit> where 1 <= it.size <= 3
type Rows = List<Limits> where it.size <= 6

fn Limit.written(self) -> Text {
  symbol = (if @is_upper { "<" } else { ">" }) + (if @includes_edge { "=" } else { "" })
  "{@axis.name} {symbol} {@quarters * 25}"
}

fn Limit.allows(self, twelfths: [Int; 3]) -> Bool {
  share = twelfths[Int(@axis)]
  if share == @quarters * 3 { @includes_edge } else { (share < @quarters * 3) == @is_upper }
}

fn grid() -> List<[Int; 3]> {
  var points = List<[Int; 3]>()
  for sand in 0..=12 {
    for silt in 0..=12 - sand { points.push([sand, silt, 12 - sand - silt]) }
  }

  points
}

test "finds the flaws that trying every point of a grid does" (
  table_rows: Rows,
  is_one_class: Bool,
) {
  var lines = List<Text>()
  for at, limits in table_rows {
    lines.push("c{if is_one_class { 0 } else { at }}: {limits.map(l => l.written()).join(", ")}")
  }

  var has_gap = false, has_overlap = false
  for point in grid() {
    holders = table_rows.count(limits => limits.all(limit => limit.allows(point)))
    if holders == 0 { has_gap = true }
    if holders > 1 and not is_one_class and point.all(share => share % 3 != 0) {
      has_overlap = true
    }
  }

  has_impossible = table_rows.any(limits => {
    not grid().any(point => limits.all(limit => limit.allows(point)))
  })

  regions = rows(lines.map(line => line[..]))
  expect uncovered(regions).is_empty() == not has_gap
  _ = Table.of(regions) catch e {
    expect match e {
      :impossible(_) => has_impossible
      :overlap(_, _, _) => has_overlap
      :gap(_) => has_gap
    }

    return
  }

  expect not (has_gap or has_overlap or has_impossible)
}

// An edge at any slope is where a weighted sum of the shares is zero. With small weights, edges
// often coincide, meet three at a point, or run through a corner or along a side of the triangle.
type Weight = Int where -3 <= it <= 3
type Edges = [[Weight; 3]; 4]

// Where a soil is: below (-1), on (0) or above (1) each edge.
type Place = List<Int>

fn place_of(mix: Mix, edges: Edges) -> Place {
  edges.map(edge => {
    mix.sand.mul_int(edge[0]).add(mix.silt.mul_int(edge[1])).add(mix.clay.mul_int(edge[2])).sign()
  })
}

// The points of the triangle where two of its sides or the edges cross.
fn crossings(edges: Edges) -> List<[Int; 3]> {
  var lines: List<[Weight; 3]> = [[1, 0, 0], [0, 1, 0], [0, 0, 1]], points = List<[Int; 3]>()
  lines.extend(edges)
  for a in lines {
    for b in lines {
      point = [a[1] * b[2] - a[2] * b[1], a[2] * b[0] - a[0] * b[2], a[0] * b[1] - a[1] * b[0]]
      common = point[0].gcd(point[1]).gcd(point[2])
      if common > 0 and point.all(part => part >= 0) {
        points.push_unique([point[0] / common, point[1] / common, point[2] / common])
      }
    }
  }

  points
}

// Every place that has a soil. Nothing is cut here: each corner, line or area that the edges make
// holds the sum of some three crossings.
fn places(edges: Edges) -> List<Place> {
  points = crossings(edges)
  var found = List<Place>()
  for first, a in points {
    for second, b in points[..=first] {
      for c in points[..=second] {
        mix = Mix.of(a[0] + b[0] + c[0], a[1] + b[1] + c[1], a[2] + b[2] + c[2])
        found.push_unique(place_of(mix, edges))
      }
    }
  }

  found
}

// Weights that are all zero draw no edge, as with `sand + silt + clay <= 100`.
fn is_off_edge(place: Place, edges: Edges, at: EdgeIndex) -> Bool {
  place[at] != 0 or edges[at].all(weight => weight == 0)
}

table Side | symbol: Str | lowest: Int | highest: Int {
  below    | "<"         | -1          | -1
  at_most  | "<="        | -1          | 0
  at_least | ">="        | 0           | 1
  above    | ">"         | 1           | 1
}

type EdgeIndex = Int where 0 <= it <= 3
type Conditions = List<(EdgeIndex, Side)> where 1 <= it.size <= 3
type SlopingRows = List<(Bool, Conditions)> where it.size <= 6

fn sloping_row(class: Str, conditions: [(EdgeIndex, Side)], edges: Edges) -> Text {
  written = conditions.map(((at, side)) => {
    [sand, silt, clay] = edges[at]
    "{sand} * sand + {silt} * silt + {clay} * clay {side.symbol} 0".replace("+ -", "- ")
  })

  "{class}: {written.join(", ")}"
}

fn meets(place: Place, conditions: [(EdgeIndex, Side)]) -> Bool {
  conditions.all(((at, side)) => side.lowest <= place[at] <= side.highest)
}

test "with sloping edges, finds the flaws that trying every place does, and a soil that shows each" (
  edges: Edges,
  table_rows: SlopingRows,
) {
  everywhere = places(edges)
  has_gap = everywhere.any(place => not table_rows.any(row => meets(place, row.1)))
  has_overlap = everywhere.any(place => {
    classes = table_rows.filter(row => meets(place, row.1)).map(row => row.0)
    is_area = every at in 0..edges.size { is_off_edge(place, edges, at) }
    is_area and classes.has(true) and classes.has(false)
  })

  are_possible = table_rows.map(row => everywhere.any(place => meets(place, row.1)))
  lines = table_rows.map(((class, conditions)) => sloping_row("{class}", conditions, edges))
  regions = rows(lines.map(line => line[..]))
  expect uncovered(regions).is_empty() == not has_gap
  _ = Table.of(regions) catch e {
    match e {
      :impossible(region) => expect not are_possible[region.line - 1]
      :overlap(first, second, soil) => {
        place = place_of(soil.mix, edges)
        both = table_rows[first.line - 1].1 + table_rows[second.line - 1].1
        expect first.class != second.class
        expect meets(place, both) and both.all(((at, _)) => is_off_edge(place, edges, at))
      }
      :gap(soil) => expect not table_rows.any(row => meets(place_of(soil.mix, edges), row.1))
    }

    return
  }

  expect not (has_gap or has_overlap or are_possible.has(false))
}

test "a class for each corner, line and area is accepted, and any one that's missing is found" (
  edges: Edges,
  choice: u16,
) {
  everywhere = places(edges)
  lines = everywhere.map(place => {
    var conditions = List<(EdgeIndex, Side)>()
    for at, sign in place {
      for side in Side.all {
        if side.lowest <= sign <= side.highest { conditions.push((at, side)) }
      }
    }

    sloping_row("{place}", conditions, edges)
  })

  var regions = rows(lines.map(line => line[..]))
  expect Table.of(regions) succeeds

  missing = Int(choice) % regions.size
  regions.remove(missing)
  expect Table.of(regions) fails :gap(soil) and place_of(soil.mix, edges) == everywhere[missing]
}
