// Cuts the texture triangle into pieces, exactly, so that every point of it can be accounted for.
part proofs/pieces

import big { Integer }
import ./mixes { Mix }
import ./regions { Bound, is_within, weighted_sum }

// A point, a line without its ends, or a convex area without its outline. Keeping outlines apart
// is what finds a gap that's only a line or a corner.
pub type Piece { corners: List<Mix> } where not corners.is_empty()

pub spec fn Piece.holds(self, soil: Mix) -> Bool { holds(@corners, soil) }

pub spec fn covers(pieces: [Piece], soil: Mix) -> Bool {
  any piece in pieces { piece.holds(soil) }
}

// The triangle's inside, its three sides and its three corners.
pub fn triangle() -> List<Piece> {
  claim every soil: Mix { covers(result, soil) }

  sand = Mix.of(1, 0, 0)
  silt = Mix.of(0, 1, 0)
  clay = Mix.of(0, 0, 1)
  outlines: List<List<Mix>> = [
    [sand, silt, clay],
    [sand, silt],
    [silt, clay],
    [clay, sand],
    [sand],
    [silt],
    [clay],
  ]
  prove every soil: Mix {
    any corners in outlines { holds(corners, soil) }
  } by {
    triangle_holds(outlines[0][0], outlines[0][1], outlines[0][2], soil)
  }

  outlines.map(corners => Piece { corners })
}

pub fn Piece.is_area(self) -> Bool { @corners.size > 2 }

// Any blend that has some of each corner is in the piece.
pub fn Piece.example(self) -> Mix {
  claim every bound: Bound { keeps_side(@corners, bound, result) }

  once = Integer.from_int(1)
  var mix = @corners[0]
  for at in 1..@corners.size {
    spec earlier = mix
    mix = blend(mix, once, @corners[at], once)
    prove every bound: Bound { keeps_side(@corners[..at + 1], bound, mix) } by {
      blend_keeps_side(@corners[..at], earlier, @corners[at], mix, bound)
    }
  }

  mix
}

pub data Cut { inside: List<Piece>, outside: List<Piece> }

// Whether each soil of the pieces is inside if it's within the bounds, and otherwise outside.
spec fn is_divided(pieces: [Piece], bounds: [Bound], inside: [Piece], outside: [Piece]) -> Bool {
  every soil: Mix {
    is_allowed = every bound in bounds { is_within(bound, soil) }
    not covers(pieces, soil)
      or if is_allowed { covers(inside, soil) } else { covers(outside, soil) }
  }
}

// Divides pieces into what's within all of the bounds, and what isn't.
pub fn cut(pieces: [Piece], bounds: [Bound]) -> Cut {
  claim is_divided(pieces, bounds, result.inside, result.outside)

  var inside = copy pieces, outside = List<Piece>()
  for bound in bounds {
    halves = cut_once(inside, bound)
    outside.append(halves.outside)
    inside = halves.inside
  }

  Cut { inside, outside }
}

fn cut_once(pieces: [Piece], bound: Bound) -> Cut {
  claim is_divided(pieces, [bound], result.inside, result.outside)

  var inside = List<Piece>(), outside = List<Piece>()
  parts = pieces.flat_map(piece => piece.split(bound))
  prove every soil: Mix {
    if covers(pieces, soil) { covers(parts, soil) }
  }

  prove every part in parts { not straddles(part.corners, bound) }
  for at, part in parts {
    invariant is_divided(parts[..at], [bound], inside, outside)

    if part.is_allowed_by(bound) { inside.push(part) } else { outside.push(part) }
  }

  Cut { inside, outside }
}

fn Piece.is_allowed_by(self, bound: Bound) -> Bool {
  proved require not straddles(@corners, bound)
  claim every soil: Mix {
    if holds(@corners, soil) { result == is_within(bound, soil) }
  }

  example = @example()
  prove every soil: Mix {
    if holds(@corners, soil) { is_within(bound, example) == is_within(bound, soil) }
  } by {
    held_keeps_side(@corners, bound, soil)
    prove side_of(bound, example) == side_of(bound, soil)
  }

  bound.allows(example)
}

// Returns parts that are each wholly on one side of the bound's edge, or on it.
fn Piece.split(self, bound: Bound) -> List<Piece> {
  claim every part in result { not straddles(part.corners, bound) }
  claim every soil: Mix {
    if holds(@corners, soil) { covers(result, soil) }
  }

  sides = @corners.map(corner => side(bound, corner))
  if not (sides.has(1) and sides.has(-1)) { return [self] }
  if @is_area() { split_area(@corners, bound) } else { split_line(@corners[0], @corners[1], bound) }
}

fn split_line(a: Mix, b: Mix, bound: Bound) -> List<Piece> {
  proved require are_opposite(a, b, bound)
  claim every part in result { not straddles(part.corners, bound) }
  claim every soil: Mix {
    if is_between(a, b, soil) { covers(result, soil) }
  }

  middle = crossing(a, b, bound)
  proof line_splits(a, middle, b, bound)
  first = Piece { corners: [a, middle] }
  second = Piece { corners: [middle, b] }
  point = Piece { corners: [middle] }
  if side(bound, a) > 0 { [first, second, point] } else { [second, first, point] }
}

fn split_area(corners: [Mix], bound: Bound) -> List<Piece> {
  proved require straddles(corners, bound)
  claim every part in result { not straddles(part.corners, bound) }
  claim every soil: Mix {
    if goes_around(corners, soil) { covers(result, soil) }
  }

  outline = with_crossings(corners, bound)
  inner = part_on(1, outline, bound)
  outer = part_on(-1, outline, bound)
  line = part_on(0, outline, bound)
  if line.is_area() { panic("a straight edge crosses a convex outline twice") }
  prove every soil: Mix {
    if goes_around(corners, soil) {
      holds(inner.corners, soil) or holds(outer.corners, soil) or holds(line.corners, soil)
    }
  } by {
    if side_of(bound, soil) == 0 {
      line_holds(outline, bound, soil)
    } else {
      half_holds(outline, bound, soil)
    }
  }

  [inner, outer, line]
}

// Walks around an area, adding a corner wherever that crosses the edge.
fn with_crossings(corners: [Mix], bound: Bound) -> List<Mix> {
  require not corners.is_empty()

  claim every corner in corners { result.has(corner) }
  claim every soil: Mix {
    if goes_around(corners, soil) { goes_around(result, soil) and stops_at_edge(result, bound) }
  }

  var outline = List<Mix>()
  for at, corner in corners {
    invariant if at == 0 {
      outline.size == 0
    } else {
      outline.size > 0 and outline[0] == corners[0]
    }

    invariant every soil: Mix {
      if goes_around(corners, soil) {
        leads_to(outline, if at < corners.size { corners[at] } else { corners[0] }, bound, soil)
      }
    }

    next = corners[(at + 1) % corners.size]
    prove next == following(corners, at)
    outline.push(corner)
    if side(bound, corner) * side(bound, next) < 0 { outline.push(crossing(corner, next, bound)) }
  }

  outline
}

// The corners that are on the edge or on the wanted side of it.
fn part_on(wanted: Int, outline: [Mix], bound: Bound) -> Piece {
  claim result.corners == corners_on(wanted, outline, bound)

  Piece { corners: outline.filter(corner => [0, wanted].has(side(bound, corner))) }
}

// 1 inside the bound, 0 on its edge, and -1 outside.
fn side(bound: Bound, mix: Mix) -> Int {
  claim result == side_of(bound, mix)

  bound.margin(mix).sign()
}

// Where the line from a to b meets the edge.
fn crossing(a: Mix, b: Mix, bound: Bound) -> Mix {
  proved require are_opposite(a, b, bound)
  claim is_crossing(a, result, b, bound)
  claim every soil: Mix {
    if turn(a, b, soil) > 0 { turn(a, result, soil) > 0 and turn(result, b, soil) > 0 }
  } by {
    crossing_keeps_turn(a, result, b, bound, soil)
  }

  middle = blend(a, bound.margin(b).abs(), b, bound.margin(a).abs())
  proof blend_is_on_edge(a, middle, b, bound)
  middle
}

fn blend(a: Mix, amount_of_a: Integer, b: Mix, amount_of_b: Integer) -> Mix {
  claim is_blend(result, a, amount_of_a.value(), b, amount_of_b.value())

  Mix {
    sand: a.sand.mul(amount_of_a).add(b.sand.mul(amount_of_b)),
    silt: a.silt.mul(amount_of_a).add(b.silt.mul(amount_of_b)),
    clay: a.clay.mul(amount_of_a).add(b.clay.mul(amount_of_b)),
  }.reduced()
}
