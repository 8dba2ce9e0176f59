// Cuts the texture triangle into pieces, exactly, so that every point of it can be accounted for.
import big { Integer }
import ./mixes { Mix }
import ./regions { Bound }

// A point, a line without its ends, or a convex area without its outline. Keeping outlines apart
// is what finds a gap that's only a line or a corner.
pub type Piece { corners: List<Mix> } where not corners.is_empty()

// The triangle's inside, its three sides and its three corners.
pub fn triangle() -> List<Piece> {
  sand = Mix.of(1, 0, 0)
  silt = Mix.of(0, 1, 0)
  clay = Mix.of(0, 0, 1)
  outlines: List<List<Mix>> = [
    [sand, silt, clay],
    [sand, silt],
    [silt, clay],
    [clay, sand],
    [sand],
    [silt],
    [clay],
  ]
  outlines.map(corners => Piece { corners })
}

pub fn Piece.is_area(self) -> Bool { @corners.size > 2 }

// Any blend that has some of each corner is in the piece.
pub fn Piece.example(self) -> Mix {
  once = Integer.from_int(1)
  var mix = @corners[0]
  for corner in @corners[1..] { mix = blend(mix, once, corner, once) }
  mix
}

pub data Cut { inside: List<Piece>, outside: List<Piece> }

// Divides pieces into what's within all of the bounds, and what isn't.
pub fn cut(pieces: [Piece], bounds: [Bound]) -> Cut {
  var inside = copy pieces, outside = List<Piece>()
  for bound in bounds {
    parts = inside.flat_map(piece => piece.split(bound))
    inside.clear()
    for part in take parts {
      if bound.allows(part.example()) { inside.push(part) } else { outside.push(part) }
    }
  }

  Cut { inside, outside }
}

// Returns parts that are each wholly on one side of the bound's edge, or on it.
fn Piece.split(self, bound: Bound) -> List<Piece> {
  margins = @corners.map(corner => bound.margin(corner))
  sides = margins.map(margin => margin.sign())
  if not (sides.has(1) and sides.has(-1)) { return [self] }

  // This walks around the outline, adding a corner wherever that crosses the edge.
  var outline = List<(Mix, Int)>()
  for at, corner in @corners {
    outline.push((corner, sides[at]))
    next = (at + 1) % @corners.size
    if sides[at] * sides[next] < 0 and (next > at or @is_area()) {
      outline.push((blend(corner, margins[next].abs(), @corners[next], margins[at].abs()), 0))
    }
  }

  [
    Piece { corners: outline.filter(point => point.1 >= 0).map(point => point.0) },
    Piece { corners: outline.filter(point => point.1 <= 0).map(point => point.0) },
    Piece { corners: outline.filter(point => point.1 == 0).map(point => point.0) },
  ]
}

fn blend(a: Mix, amount_of_a: Integer, b: Mix, amount_of_b: Integer) -> Mix {
  Mix {
    sand: a.sand.mul(amount_of_a).add(b.sand.mul(amount_of_b)),
    silt: a.silt.mul(amount_of_a).add(b.silt.mul(amount_of_b)),
    clay: a.clay.mul(amount_of_a).add(b.clay.mul(amount_of_b)),
  }.reduced()
}
