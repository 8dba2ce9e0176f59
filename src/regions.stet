// The regions of the texture triangle that a class table names, and the tie rule.
import big { Integer }
import ./mixes { Mix }

// A weight for each share. A mix is within the bound if its weighted sum is positive, or if that's
// zero and the edge is included. No constant is needed, since 1% is a hundredth of all three parts:
// clay >= 40 is -40 sand - 40 silt + 60 clay >= 0.
pub data Bound { sand: Integer, silt: Integer, clay: Integer, includes_edge: Bool }

// One row of a class table. A class that isn't convex has several.
pub data Region { class: Text, line: Int, bounds: List<Bound> }

pub spec fn weighted_sum(bound: Bound, mix: Mix) -> Int {
  bound.sand.value() * mix.sand.value()
    + bound.silt.value() * mix.silt.value()
    + bound.clay.value() * mix.clay.value()
}

pub spec fn is_within(bound: Bound, mix: Mix) -> Bool {
  weighted_sum(bound, mix) > 0 or (weighted_sum(bound, mix) == 0 and bound.includes_edge)
}

pub spec fn is_inside(region: Region, mix: Mix) -> Bool {
  every bound in region.bounds { is_within(bound, mix) }
}

// How far the mix is inside the bound. It's zero on the edge, and negative outside.
pub fn Bound.margin(self, mix: Mix) -> Integer {
  claim result.value() == weighted_sum(self, mix)

  @sand.mul(mix.sand).add(@silt.mul(mix.silt)).add(@clay.mul(mix.clay))
}

pub fn Bound.allows(self, mix: Mix) -> Bool {
  claim result == is_within(self, mix)

  side = @margin(mix).sign()
  side > 0 or (side == 0 and @includes_edge)
}

// The tie rule: of the regions that hold the mix, the first one wins.
pub fn find_region(regions: [Region], mix: Mix) -> Size? {
  claim (result is none) == every region in regions { not is_inside(region, mix) }
  claim if result is some(at) {
    at < regions.size
      and is_inside(regions[at], mix)
      and every earlier in 0..at { not is_inside(regions[earlier], mix) }
  }

  regions.find_where(region => region.bounds.all(bound => bound.allows(mix)))
}

// Samples with the same shares get the same region, whatever amounts those were worked out from.
pub proof fn only_the_shares_matter(regions: [Region], a: Mix, b: Mix) {
  spec total_a = a.sand.value() + a.silt.value() + a.clay.value()
  spec total_b = b.sand.value() + b.silt.value() + b.clay.value()

  require a.sand.value() * total_b == b.sand.value() * total_a
  require a.silt.value() * total_b == b.silt.value() * total_a
  require a.clay.value() * total_b == b.clay.value() * total_a

  claim find_region(regions, a) == find_region(regions, b)

  prove every bound: Bound { is_within(bound, a) == is_within(bound, b) } by {
    prove weighted_sum(bound, a) * total_b == weighted_sum(bound, b) * total_a
  }
}

pub fn class_at(regions: [Region], mix: Mix) -> Text? {
  claim (result is none) == (find_region(regions, mix) is none)
  claim if find_region(regions, mix) is some(first) { result == regions[first].class }

  at = try find_region(regions, mix)
  regions[at].class
}
