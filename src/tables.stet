// A class table that has been checked to give every possible soil one class.
import ./mixes { Mix }
import ./pieces { Piece }
import ./regions { Bound, Region, is_inside }
import ./rounding { Decimals, Shares }

// Each flaw comes with a soil that shows it, if there is one.
pub type Flaw = impossible(Region) | overlap(Region, Region, Shares) | gap(Shares)

pub Flaw is Shown {
  fn text(self) -> Text {
    match self {
      :impossible(region) => "no soil can meet the conditions of {label(region)}"
      :overlap(first, second, soil) => "{label(first)} and {label(second)} overlap at {soil}"
      :gap(soil) => "no class covers {soil}"
    }
  }
}

fn label(region: Region) -> Text { "{region.class} (line {region.line})" }

pub type Table { pub readonly regions: List<Region> }
  claim every soil: Mix { has_class(@regions, soil) }

spec fn has_class(regions: [Region], soil: Mix) -> Bool {
  any region in regions { is_inside(region, soil) }
}

// Classes may share edges and corners, which the tie rule settles, but not areas.
pub fn Table.of(regions: [Region]) -> Table {
  claim if succeeds { result.regions == regions }
  claim if fails :impossible(region) {
    every soil: Mix { not is_inside(region, soil) }
  }

  for at, region in regions {
    covered = pieces.cut(pieces.triangle(), region.bounds).inside
    if covered.is_empty() { fail Flaw.impossible(region) }
    areas = covered.filter(piece => piece.is_area())
    for later in regions[at + 1..] {
      if later.class == region.class { continue }
      if pieces.cut(areas, later.bounds).inside.first_where(piece => piece.is_area())
          is some(area) {
        fail Flaw.overlap(region, later, well_inside(area, region.bounds + later.bounds))
      }
    }
  }

  gaps = uncovered(regions)
  if (gaps.first_where(gap => gap.is_area()) else gaps.first()) is some(gap) {
    fail Flaw.gap(rounding.round(gap.example(), regions, 0))
  }

  Table { regions }
}

fn uncovered(regions: [Region]) -> List<Piece> {
  claim every soil: Mix { has_class(regions, soil) or pieces.covers(result, soil) }

  var rest = pieces.triangle()
  for at, region in regions {
    invariant every soil: Mix { has_class(regions[..at], soil) or pieces.covers(rest, soil) }

    rest = rest.flat_map(piece => outside_of(region, piece))
  }

  rest
}

fn outside_of(region: Region, piece: Piece) -> List<Piece> {
  claim every soil: Mix {
    if piece.holds(soil) { is_inside(region, soil) or pieces.covers(result, soil) }
  }

  cut = pieces.cut([piece], region.bounds)

  // Keeping a missed piece whole stops the number of pieces from running away.
  if cut.inside.is_empty() { [piece] } else { cut.outside }
}

// Rounds a point of the area without landing on an edge, where sharing would be allowed.
fn well_inside(area: Piece, bounds: [Bound]) -> Shares {
  soil = area.example()

  // Every soil is on the edge of a bound such as `sand + silt + clay <= 100`, so that one stays.
  strict = bounds.map(bound => Bound { ..bound, includes_edge: bound.margin(soil).is_zero() })
  rounding.round(soil, [Region { class: "both", line: 0, bounds: strict }], 0)
}

pub data Texture { class: Text, shares: Shares }

pub fn Table.classify(self, mix: Mix, decimals: Decimals) -> Texture {
  // The class is decided before rounding, and the rounded shares have it too.
  claim regions.class_at(@regions, mix) == result.class
  claim regions.class_at(@regions, result.shares.mix) == result.class
  claim result.shares.show(mix, decimals)

  // So they're the closest that keep the class, with no more decimals than that needs.
  claim result.shares == rounding.round(mix, @regions, decimals)

  // Nobody is told a class whose bounds the soil is outside.
  claim any region in @regions {
    region.class == result.class and regions.is_inside(region, mix)
  }

  found = regions.class_at(@regions, mix)

  // The table's claim rules out the panic below.
  prove found is not none
  class = found else panic("a checked table has no gap")
  Texture { class, shares: rounding.round(mix, @regions, decimals) }
}
