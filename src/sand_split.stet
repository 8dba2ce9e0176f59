// Divides a sample's sand at a chosen size, without disturbing its three shares.
part proofs/sand_split

import ./curves { Bracket, Curve, Diameter }
import ./interpolation { Cutoffs, finer_than, mix_of, scale_of }
import ./logarithms { Scale }
import ./mixes { Mix, SandSplit }
import ./quotients { Quotient, blend, is_at_most, is_between, is_quotient, over_one_denominator }

// Divides the sand that `mix_of` finds into what's above and below `size`.
pub fn split_sand(curve: Curve, cutoffs: Cutoffs, size: Diameter) -> SandSplit {
  require cutoffs.is_within_sand(size)
  proved require mix_of(curve, cutoffs) returns _

  claim succeeds
  claim if succeeds { result.is_sand_of(mix_of(curve, cutoffs)) }

  // What's left without the coarser sand contradicts nothing that was measured.
  claim if succeeds {
    total = result.total.value()
    interpolation.fits(total - result.coarser.value(), total, curve.points, size, cutoffs.sand)
  }

  // This is the scale that gave the mix, so the amounts at the cutoffs are the same to the last
  // bit. It may lack `size`, which `finer_within_sand` adds by `Scale.including`.
  scale = scale_of(curve, cutoffs)
  silt = finer_than(cutoffs.silt, curve.bracket(cutoffs.silt), scale)
  sand = finer_than(cutoffs.sand, curve.bracket(cutoffs.sand), scale)
  spec mix = mix_of(curve, cutoffs)
  proof sand_is_in_order(finer_than(cutoffs.clay, curve.bracket(cutoffs.clay), scale), silt, sand)
  middle = finer_within_sand(size, curve, cutoffs, scale)
  split = split_between(silt, middle, sand)

  spec total = split.total.value()
  proof same_quotient_is_same_sand(split, mix, silt, sand)
  proof interpolation.neighbors_are_enough(middle, curve, size, curve.bracket(size))
  proof interpolation.neighbors_are_enough(sand, curve, cutoffs.sand, curve.bracket(cutoffs.sand))
  proof interpolation.quotient_fits(
    total - split.coarser.value(),
    total,
    middle,
    sand,
    curve.points,
    size,
    cutoffs.sand,
  )
  split
}

// Takes the amounts that are finer than the silt cutoff, the chosen size and the sand cutoff.
fn split_between(silt: Quotient, middle: Quotient, sand: Quotient) -> SandSplit {
  proved require is_at_most(silt, middle) and is_at_most(middle, sand) and sand.top.value() > 0

  spec total = result.total.value()
  claim if middle.top.value() >= 0 { result.coarser.value() <= total }
  claim is_quotient(total - result.coarser.value(), total, middle, sand)
  claim is_quotient(total - result.coarser.value() - result.finer.value(), total, silt, sand)

  (up_to_silt, up_to_size, up_to_sand) = over_one_denominator(silt, middle, sand)
  SandSplit(up_to_sand.sub(up_to_size), up_to_size.sub(up_to_silt), up_to_sand)
}

// Reads the amount at `size` off the same straight line as `finer_than` would. But where a cutoff
// is on that line, it starts from the cutoff's own amount, so that no error can take it past that.
fn finer_within_sand(size: Diameter, curve: Curve, cutoffs: Cutoffs, scale: Scale) -> Quotient {
  proved require cutoffs.silt.units < size.units < cutoffs.sand.units
  proved require interpolation.spans(curve.points, curve.whole, cutoffs)

  claim succeeds
  claim if succeeds
      and finer_than(cutoffs.silt, curve.bracket(cutoffs.silt), scale) returns silt
      and finer_than(cutoffs.sand, curve.bracket(cutoffs.sand), scale) returns sand
      and is_at_most(silt, sand) {
    is_at_most(silt, result)
      and is_at_most(result, sand)
      and is_in_bracket(result, curve.bracket(size))
  }

  bracket = curve.bracket(size)
  (below, above) = (bracket.below.diameter, bracket.above.diameter)
  from = if below.units < cutoffs.silt.units { cutoffs.silt } else { below }
  to = if above.units > cutoffs.sand.units { cutoffs.sand } else { above }
  low = finer_than(from, curve.bracket(from), scale)
  proof ends_are_in_order(curve, cutoffs, size, from, to, scale)
  if from == to { return low }

  high = finer_than(to, curve.bracket(to), scale)

  // A scale made afresh would differ from `scale` in its last bits, and could break a tie.
  wider = scale.including(interpolation.sizes_around(size, bracket))
  middle =
    blend(low, high, wider.distance(from.units, size.units), wider.distance(size.units, to.units))
  proof quotients.order_carries(
    finer_than(cutoffs.silt, curve.bracket(cutoffs.silt), scale),
    low,
    middle,
  )

  // The same holds at the coarse end.
  proof quotients.order_carries(
    middle,
    high,
    finer_than(cutoffs.sand, curve.bracket(cutoffs.sand), scale),
  )
  proof stays_in_bracket(low, middle, high, bracket)
  middle
}

spec fn is_in_bracket(amount: Quotient, bracket: Bracket) -> Bool {
  is_between(amount, bracket.below.finer.units, bracket.above.finer.units)
}
