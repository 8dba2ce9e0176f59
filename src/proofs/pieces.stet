// The geometry that shows that no soil is lost when a piece is cut.
//
// Everything is seen from one soil. An area holds it if every step of the outline turns the same
// way around it, and a line holds it if the ends are in opposite directions from it. Then:
// - `triangle_holds`: it starts in one of the triangle's pieces.
// - `line_splits`, `half_holds` and `line_holds`: after a split, it's in one of the parts.
// - `held_keeps_side`: it's on the same side of an edge as that part's corners, and so its example.
part of pieces

// Positive if going from a to b passes the soil counterclockwise, and 0 if the three are in line.
spec fn turn(a: Mix, b: Mix, soil: Mix) -> Int {
  opaque

  a.sand.value() * (b.silt.value() * soil.clay.value() - b.clay.value() * soil.silt.value())
    + a.silt.value() * (b.clay.value() * soil.sand.value() - b.sand.value() * soil.clay.value())
    + a.clay.value() * (b.sand.value() * soil.silt.value() - b.silt.value() * soil.sand.value())
}

spec fn total(mix: Mix) -> Int { mix.sand.value() + mix.silt.value() + mix.clay.value() }

// Positive if the corner is further inside the bound than the soil is, and 0 if they're level.
spec fn lead(bound: Bound, corner: Mix, soil: Mix) -> Int {
  opaque

  weighted_sum(bound, corner) * total(soil) - weighted_sum(bound, soil) * total(corner)
}

spec fn sign(number: Int) -> Int {
  if number > 0 { 1 } else if number < 0 { -1 } else { 0 }
}

spec fn side_of(bound: Bound, mix: Mix) -> Int {
  opaque

  claim -1 <= result <= 1

  sign(weighted_sum(bound, mix))
}

spec fn following(corners: [Mix], at: Int) -> Mix {
  require 0 <= at < corners.size

  if at + 1 < corners.size { corners[at + 1] } else { corners[0] }
}

spec fn goes_around(corners: [Mix], soil: Mix) -> Bool {
  every at in 0..corners.size { turn(corners[at], following(corners, at), soil) > 0 }
}

// Whether the soil is strictly between a and b, or all three are the same point.
spec fn is_between(a: Mix, b: Mix, soil: Mix) -> Bool {
  turn(a, b, soil) == 0
    and every bound: Bound { sign(lead(bound, a, soil)) == -sign(lead(bound, b, soil)) }
}

spec fn holds(corners: [Mix], soil: Mix) -> Bool {
  if corners.size > 2 { return goes_around(corners, soil) }
  corners.size > 0 and is_between(corners[0], corners[corners.size - 1], soil)
}

spec fn reaches(corners: [Mix], bound: Bound, side: Int) -> Bool {
  any corner in corners { side_of(bound, corner) == side }
}

spec fn straddles(corners: [Mix], bound: Bound) -> Bool {
  reaches(corners, bound, 1) and reaches(corners, bound, -1)
}

// Unless the corners straddle the edge, the soil is on their side, or on the edge if they all are.
spec fn keeps_side(corners: [Mix], bound: Bound, soil: Mix) -> Bool {
  straddles(corners, bound)
    or (reaches(corners, bound, 1) == (side_of(bound, soil) == 1)
      and reaches(corners, bound, -1) == (side_of(bound, soil) == -1))
}

// Whether the mix has the proportions of x of a and y of b.
spec fn is_blend(mix: Mix, a: Mix, x: Int, b: Mix, y: Int) -> Bool {
  opaque

  whole = x * total(a) + y * total(b)
  whole > 0
    and mix.sand.value() * whole == (x * a.sand.value() + y * b.sand.value()) * total(mix)
    and mix.silt.value() * whole == (x * a.silt.value() + y * b.silt.value()) * total(mix)
    and mix.clay.value() * whole == (x * a.clay.value() + y * b.clay.value()) * total(mix)
}

proof fn same_sign(a: Int, times_a: Int, b: Int, times_b: Int) {
  require a * times_a == b * times_b, times_a > 0, times_b > 0
  claim sign(a) == sign(b)
}

proof fn side_of_blend(mix: Mix, a: Mix, x: Int, b: Mix, y: Int, bound: Bound) {
  require is_blend(mix, a, x, b, y)

  spec sum = x * weighted_sum(bound, a) + y * weighted_sum(bound, b)
  claim side_of(bound, mix) == sign(sum)

  same_sign(weighted_sum(bound, mix), x * total(a) + y * total(b), sum, total(mix))
}

proof fn blend_keeps_side(corners: [Mix], a: Mix, b: Mix, mix: Mix, bound: Bound) {
  require keeps_side(corners, bound, a), is_blend(mix, a, 1, b, 1)
  claim keeps_side(corners + [b], bound, mix)

  side_of_blend(mix, a, 1, b, 1, bound)
  prove side_of(bound, b) == sign(weighted_sum(bound, b))
}

proof fn lead_follows_sides(bound: Bound, corner: Mix, soil: Mix) {
  claim if side_of(bound, corner) > side_of(bound, soil) { lead(bound, corner, soil) > 0 }
  claim if side_of(bound, corner) < side_of(bound, soil) { lead(bound, corner, soil) < 0 }
  claim if side_of(bound, corner) == 0 and side_of(bound, soil) == 0 {
    lead(bound, corner, soil) == 0
  }
}

proof fn turn_reverses(a: Mix, b: Mix, soil: Mix) { claim turn(a, b, soil) == -turn(b, a, soil) }

// The soil is the average of any three corners, if each is weighted by the turn of the other two.
proof fn leads_balance(a: Mix, b: Mix, c: Mix, bound: Bound, soil: Mix) {
  claim lead(bound, a, soil) * turn(b, c, soil) + lead(bound, c, soil) * turn(a, b, soil)
    == lead(bound, b, soil) * turn(a, c, soil)
}

// Going around a loop, this is a place where a true flag is followed by a false one.
spec fn end_of_run(flags: [Bool], on: Int, off: Int) -> Int {
  require 0 <= on < flags.size, 0 <= off < flags.size, flags[on], not flags[off]
  claim 0 <= result < flags.size
    and flags[result]
    and not flags[if result + 1 < flags.size { result + 1 } else { 0 }]
  decreases if on <= off { off - on } else { off - on + flags.size }

  next = if on + 1 < flags.size { on + 1 } else { 0 }
  if flags[next] { end_of_run(flags, next, off) } else { on }
}

// If a loop goes around a soil and one corner is ahead of it, another is behind it.
proof fn has_opposite(corners: [Mix], at: Int, bound: Bound, soil: Mix) {
  require goes_around(corners, soil), 0 <= at < corners.size, lead(bound, corners[at], soil) != 0
  claim any other in corners {
    sign(lead(bound, other, soil)) == -sign(lead(bound, corners[at], soil))
  }

  // A line from the corner through the soil leaves the loop between b and c.
  a = corners[at]
  previous = if at > 0 { at - 1 } else { corners.size - 1 }
  far = end_of_run(corners.map(corner => turn(a, corner, soil) >= 0), at, previous)
  b = corners[far]
  c = following(corners, far)
  leads_balance(a, b, c, bound, soil)
}

// Every soil in a piece is on the side of an edge that its corners are.
proof fn held_keeps_side(corners: [Mix], bound: Bound, soil: Mix) {
  require holds(corners, soil)
  claim keeps_side(corners, bound, soil)

  prove every at in 0..corners.size {
    if lead(bound, corners[at], soil) != 0 {
      any other in corners {
        sign(lead(bound, other, soil)) == -sign(lead(bound, corners[at], soil))
      }
    }
  } by {
    if corners.size > 2 { has_opposite(corners, at, bound, soil) }
  }

  prove every corner in corners {
    if side_of(bound, corner) != side_of(bound, soil) or side_of(bound, soil) == 0 {
      sign(lead(bound, corner, soil)) == sign(side_of(bound, corner) - side_of(bound, soil))
    }
  } by {
    lead_follows_sides(bound, corner, soil)
  }

  lead_follows_sides(bound, corners[0], soil)
}

spec fn are_opposite(a: Mix, b: Mix, bound: Bound) -> Bool {
  side_of(bound, a) != 0 and side_of(bound, a) == -side_of(bound, b)
}

spec fn is_crossing(a: Mix, middle: Mix, b: Mix, bound: Bound) -> Bool {
  are_opposite(a, b, bound)
    and side_of(bound, middle) == 0
    and is_blend(middle, a, weighted_sum(bound, b).abs(), b, weighted_sum(bound, a).abs())
}

proof fn blend_is_on_edge(a: Mix, middle: Mix, b: Mix, bound: Bound) {
  spec x = weighted_sum(bound, b).abs()
  spec y = weighted_sum(bound, a).abs()

  require are_opposite(a, b, bound), is_blend(middle, a, x, b, y)

  claim side_of(bound, middle) == 0

  side_of_blend(middle, a, x, b, y, bound)
}

proof fn blend_keeps_turn(mix: Mix, a: Mix, x: Int, b: Mix, y: Int, soil: Mix) {
  require is_blend(mix, a, x, b, y), x > 0, y > 0
  claim sign(turn(a, mix, soil)) == sign(turn(a, b, soil))
  claim sign(turn(mix, b, soil)) == sign(turn(a, b, soil))

  whole = x * total(a) + y * total(b)
  same_sign(turn(a, mix, soil), whole, turn(a, b, soil), y * total(mix))
  same_sign(turn(mix, b, soil), whole, turn(a, b, soil), x * total(mix))
}

proof fn crossing_keeps_turn(a: Mix, middle: Mix, b: Mix, bound: Bound, soil: Mix) {
  require is_crossing(a, middle, b, bound)
  claim sign(turn(a, middle, soil)) == sign(turn(a, b, soil))
  claim sign(turn(middle, b, soil)) == sign(turn(a, b, soil))

  blend_keeps_turn(middle, a, weighted_sum(bound, b).abs(), b, weighted_sum(bound, a).abs(), soil)
}

// Its sign says which way the second bound's edge is rotated from the first's.
spec fn rotation(first: Bound, second: Bound) -> Int {
  opaque

  first.sand.value() * (second.silt.value() - second.clay.value())
    + first.silt.value() * (second.clay.value() - second.sand.value())
    + first.clay.value() * (second.sand.value() - second.silt.value())
}

proof fn leads_give_turn(a: Mix, b: Mix, first: Bound, second: Bound, soil: Mix) {
  claim lead(first, a, soil) * lead(second, b, soil) - lead(first, b, soil) * lead(second, a, soil)
    == total(soil) * rotation(first, second) * turn(a, b, soil)
}

proof fn lead_of_blend(mix: Mix, a: Mix, x: Int, b: Mix, y: Int, bound: Bound, soil: Mix) {
  spec sum = x * lead(bound, a, soil) + y * lead(bound, b, soil)

  require is_blend(mix, a, x, b, y)

  claim sign(lead(bound, mix, soil)) == sign(sum)

  same_sign(lead(bound, mix, soil), x * total(a) + y * total(b), sum, total(mix))
}

// Seen from a soil on the line, the crossing lies toward the end that's across the edge.
proof fn lead_of_crossing(a: Mix, middle: Mix, b: Mix, bound: Bound, other: Bound, soil: Mix) {
  require is_crossing(a, middle, b, bound), is_between(a, b, soil)
  claim sign(lead(other, middle, soil))
    == if side_of(bound, soil) == 0 {
      0
    } else if side_of(bound, soil) == side_of(bound, a) {
      sign(lead(other, b, soil))
    } else {
      sign(lead(other, a, soil))
    }

  at_a = weighted_sum(bound, a)
  at_b = weighted_sum(bound, b)
  at_soil = weighted_sum(bound, soil)
  prove side_of(bound, a) == sign(at_a)
    and side_of(bound, b) == sign(at_b)
    and side_of(bound, soil) == sign(at_soil)
  lead_a = lead(other, a, soil)
  lead_b = lead(other, b, soil)
  sum = at_a * lead_b - at_b * lead_a
  toward_b = total(a) * lead_b - total(b) * lead_a
  prove sign(toward_b) == sign(lead_b)
  prove sum * total(soil) == at_soil * toward_b by { leads_give_turn(a, b, other, bound, soil) }
  same_sign(sum, total(soil), at_soil * toward_b, 1)
  prove sign(lead(other, middle, soil)) == if at_a > 0 { sign(sum) } else { -sign(sum) } by {
    lead_of_blend(middle, a, at_b.abs(), b, at_a.abs(), other, soil)
  }
}

proof fn line_splits(a: Mix, middle: Mix, b: Mix, bound: Bound) {
  require is_crossing(a, middle, b, bound)
  claim every soil: Mix {
    if is_between(a, b, soil) {
      is_between(a, middle, soil) or is_between(middle, b, soil) or is_between(middle, middle, soil)
    }
  } by {
    crossing_keeps_turn(a, middle, b, bound, soil)
    prove every other: Bound {
      sign(lead(other, middle, soil))
        == if side_of(bound, soil) == 0 {
          0
        } else if side_of(bound, soil) == side_of(bound, a) {
          sign(lead(other, b, soil))
        } else {
          sign(lead(other, a, soil))
        }
    } by {
      lead_of_crossing(a, middle, b, bound, other, soil)
    }
  }
}

// Whether the loop has a corner wherever it crosses the edge.
spec fn stops_at_edge(corners: [Mix], bound: Bound) -> Bool {
  every at in 0..corners.size { not are_opposite(corners[at], following(corners, at), bound) }
}

// Whether each step of a path, and then the step to `end`, turns around the soil and stops at the
// edge.
spec fn leads_to(path: [Mix], end: Mix, bound: Bound, soil: Mix) -> Bool {
  every at in 0..path.size {
    next = if at + 1 < path.size { path[at + 1] } else { end }
    turn(path[at], next, soil) > 0 and not are_opposite(path[at], next, bound)
  }
}

spec fn corners_on(wanted: Int, corners: [Mix], bound: Bound) -> [Mix] {
  corners.filter(corner => side_of(bound, corner) == 0 or side_of(bound, corner) == wanted)
}

// A corner that's across the edge from the soil can be skipped.
proof fn shortcut(a: Mix, b: Mix, c: Mix, bound: Bound, soil: Mix) {
  require turn(a, b, soil) > 0, turn(b, c, soil) > 0
  require are_opposite(b, soil, bound), not are_opposite(a, b, bound), not are_opposite(b, c, bound)
  claim turn(a, c, soil) > 0 and not are_opposite(a, c, bound)

  lead_follows_sides(bound, a, soil)
  lead_follows_sides(bound, b, soil)
  lead_follows_sides(bound, c, soil)
  leads_balance(a, b, c, bound, soil)
}

// A soil that's off the edge is in the half of the area on its side.
proof fn half_holds(corners: [Mix], bound: Bound, soil: Mix) {
  require corners.size > 0, goes_around(corners, soil), stops_at_edge(corners, bound)
  require side_of(bound, soil) != 0
  claim holds(corners_on(side_of(bound, soil), corners, bound), soil)
  decreases corners.size

  wanted = side_of(bound, soil)
  prove corners.size > 2 by {
    turn_reverses(corners[0], corners[corners.size - 1], soil)
    prove following(corners, corners.size - 1) == corners[0]
  }

  if corners.find_where(corner => side_of(bound, corner) == -wanted) is some(at) {
    previous = if at > 0 { at - 1 } else { corners.size - 1 }
    prove following(corners, previous) == corners[at]
    shortcut(corners[previous], corners[at], following(corners, at), bound, soil)
    rest = corners.without(at)
    prove every kept in 0..rest.size {
      turn(rest[kept], following(rest, kept), soil) > 0
        and not are_opposite(rest[kept], following(rest, kept), bound)
    } by {
      was = if kept < at { kept } else { kept + 1 }
      prove rest[kept] == corners[was]
      prove following(rest, kept) == following(corners, if was == previous { at } else { was })
    }

    half_holds(rest, bound, soil)
    prove corners_on(wanted, rest, bound) == corners_on(wanted, corners, bound)
  } else {
    prove corners_on(wanted, corners, bound) == corners
  }
}

// The corner at which the loop comes back to the edge from one side of it.
spec fn landing(corners: [Mix], bound: Bound, from: Int) -> Int {
  opaque

  require straddles(corners, bound), stops_at_edge(corners, bound), from == 1 or from == -1
  claim 0 <= result < corners.size
    and side_of(bound, corners[result]) == from
    and side_of(bound, following(corners, result)) == 0

  on = corners.find_where(corner => side_of(bound, corner) == from) else 0
  off = corners.find_where(corner => side_of(bound, corner) == -from) else 0
  end_of_run(corners.map(corner => side_of(bound, corner) == from), on, off)
}

proof fn lead_of_landing(a: Mix, b: Mix, bound: Bound, other: Bound, soil: Mix) {
  require turn(a, b, soil) > 0, side_of(bound, b) == 0, side_of(bound, soil) == 0
  claim if side_of(bound, a) == 1 { sign(lead(other, b, soil)) == sign(rotation(bound, other)) }
  claim if side_of(bound, a) == -1 { sign(lead(other, b, soil)) == -sign(rotation(bound, other)) }

  lead_follows_sides(bound, a, soil)
  lead_follows_sides(bound, b, soil)
  leads_give_turn(a, b, bound, other, soil)
  same_sign(
    lead(bound, a, soil) * lead(other, b, soil),
    1,
    rotation(bound, other),
    total(soil) * turn(a, b, soil),
  )
}

// A soil that's on the edge is between the two corners that are.
proof fn line_holds(corners: [Mix], bound: Bound, soil: Mix) {
  spec line = corners_on(0, corners, bound)

  require goes_around(corners, soil), stops_at_edge(corners, bound), straddles(corners, bound)
  require side_of(bound, soil) == 0, line.size <= 2

  claim holds(line, soil)

  inner = landing(corners, bound, 1)
  outer = landing(corners, bound, -1)
  a = following(corners, inner)
  b = following(corners, outer)
  prove every other: Bound { sign(lead(other, a, soil)) == -sign(lead(other, b, soil)) } by {
    lead_of_landing(corners[inner], a, bound, other, soil)
    lead_of_landing(corners[outer], b, bound, other, soil)
  }

  prove turn(a, b, soil) == 0 by {
    lead_follows_sides(bound, corners[inner], soil)
    lead_follows_sides(bound, a, soil)
    lead_follows_sides(bound, b, soil)
    leads_balance(corners[inner], a, b, bound, soil)
  }

  turn_reverses(a, b, soil)
}

spec fn has_parts(mix: Mix, sand: Int, silt: Int, clay: Int) -> Bool {
  mix.sand.value() == sand and mix.silt.value() == silt and mix.clay.value() == clay
}

proof fn blend_is_between(soil: Mix, a: Mix, x: Int, b: Mix, y: Int) {
  require is_blend(soil, a, x, b, y), x > 0, y > 0
  claim is_between(a, b, soil)

  blend_keeps_turn(soil, a, x, b, y, soil)
  prove every bound: Bound { sign(lead(bound, a, soil)) == -sign(lead(bound, b, soil)) } by {
    lead_of_blend(soil, a, x, b, y, bound, soil)
  }
}

proof fn triangle_holds(sand: Mix, silt: Mix, clay: Mix, soil: Mix) {
  require has_parts(sand, 1, 0, 0), has_parts(silt, 0, 1, 0), has_parts(clay, 0, 0, 1)
  claim (turn(sand, silt, soil) > 0 and turn(silt, clay, soil) > 0 and turn(clay, sand, soil) > 0)
    or is_between(sand, silt, soil)
    or is_between(silt, clay, soil)
    or is_between(clay, sand, soil)
    or is_between(sand, sand, soil)
    or is_between(silt, silt, soil)
    or is_between(clay, clay, soil)

  x = soil.sand.value()
  y = soil.silt.value()
  z = soil.clay.value()
  prove x >= 0 and y >= 0 and z >= 0 and x + y + z > 0
  if z == 0 and x > 0 and y > 0 { blend_is_between(soil, sand, x, silt, y) }
  if x == 0 and y > 0 and z > 0 { blend_is_between(soil, silt, y, clay, z) }
  if y == 0 and z > 0 and x > 0 { blend_is_between(soil, clay, z, sand, x) }
}
