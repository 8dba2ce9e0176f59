// Rounds shares for display, so that they still total 100% and still have their class.
import big { Integer }
import ./mixes { Mix, Part, SandSplit }
import ./numbers
import ./regions { Region, class_at }

// An interpolated share is known to about this many places.
const max_decimals = 50

pub type Decimals = Int where 0 <= it <= max_decimals

// With decimals, each part counts units of the last place. Without, the shares are fractions.
pub data Shares { mix: Mix, decimals: Decimals? }

// Each share is less than one of `rounded`'s units from the true one.
spec fn is_rounding(rounded: Mix, mix: Mix, whole: Int) -> Bool {
  total = mix.sand.value() + mix.silt.value() + mix.clay.value()
  rounded.sand.value() + rounded.silt.value() + rounded.clay.value() == whole
    and is_next_to(rounded.sand.value(), mix.sand.value() * whole, total)
    and is_next_to(rounded.silt.value(), mix.silt.value() * whole, total)
    and is_next_to(rounded.clay.value(), mix.clay.value() * whole, total)
}

// Whether count is top / bottom, rounded up or down.
spec fn is_next_to(count: Int, top: Int, bottom: Int) -> Bool {
  -bottom < count * bottom - top < bottom
}

// 100%, in units of the last place.
spec fn hundred_percent(decimals: Int) -> Int { 100 * big.power(10, decimals) }

// Whether these are the mix's shares, either exactly or rounded so that they total 100%.
pub spec fn Shares.show(self, mix: Mix, fewest_decimals: Int) -> Bool {
  if @decimals is some(decimals) {
    decimals >= fewest_decimals and is_rounding(@mix, mix, hundred_percent(decimals))
  } else {
    @mix == mix
  }
}

// How far the three shares have moved in all, in units that only depend on `mix` and `whole`.
spec fn error_of(rounded: Mix, mix: Mix, whole: Int) -> Int {
  total = mix.sand.value() + mix.silt.value() + mix.clay.value()
  (rounded.sand.value() * total - mix.sand.value() * whole).abs()
    + (rounded.silt.value() * total - mix.silt.value() * whole).abs()
    + (rounded.clay.value() * total - mix.clay.value() * whole).abs()
}

// Uses more decimals than were asked for only if every rounding would change the class. That may
// go on for ever at a corner such as a third of each, which is then shown as it is.
pub fn round(mix: Mix, regions: [Region], fewest_decimals: Decimals) -> Shares {
  claim class_at(regions, result.mix) == class_at(regions, mix)
  claim result.show(mix, fewest_decimals)

  // With fewer decimals, every rounding would change the class.
  claim every fewer in fewest_decimals..(result.decimals else (max_decimals + 1)) {
    every other: Mix {
      if is_rounding(other, mix, hundred_percent(fewer)) {
        class_at(regions, other) != class_at(regions, mix)
      }
    }
  }

  // Of the roundings that keep the class, none is closer.
  claim if result.decimals is some(decimals) {
    whole = hundred_percent(decimals)
    every other: Mix {
      if is_rounding(other, mix, whole) and class_at(regions, other) == class_at(regions, mix) {
        error_of(result.mix, mix, whole) <= error_of(other, mix, whole)
      }
    }
  }

  class = class_at(regions, mix)
  for decimals in fewest_decimals..=max_decimals {
    whole = Integer.from_int(10).pow(decimals).mul_int(100)
    for rounded in roundings(mix, whole) {
      if class_at(regions, rounded) == class { return Shares { mix: rounded, decimals } }
    }
  }

  Shares { mix, decimals: none }
}

data Candidate { mix: Mix, error: Integer }

spec fn are_roundings(candidates: [Candidate], mix: Mix, whole: Int) -> Bool {
  every found in candidates {
    is_rounding(found.mix, mix, whole) and found.error.value() == error_of(found.mix, mix, whole)
  }
}

// Whether each choice of three counts that totals `whole` is among the candidates.
spec fn has_each_choice(
  candidates: [Candidate],
  sands: [Neighbor],
  silts: [Neighbor],
  clays: [Neighbor],
  whole: Int,
) -> Bool {
  every choice: Mix {
    if has_count(sands, choice.sand)
        and has_count(silts, choice.silt)
        and has_count(clays, choice.clay)
        and choice.sand.value() + choice.silt.value() + choice.clay.value() == whole {
      any found in candidates { found.mix == choice }
    }
  }
}

// The ways to round each share up or down so that they total `whole`, with the closest first. Of
// two that are as close, the one that rounds the finer particles up comes first.
fn roundings(mix: Mix, whole: Integer) -> List<Mix> {
  require whole.sign() > 0
  claim every rounded in result { is_rounding(rounded, mix, whole.value()) }
  claim every other: Mix {
    if is_rounding(other, mix, whole.value()) { result.has(other) }
  }

  claim every later, rounded in result {
    every earlier in 0..later {
      error_of(result[earlier], mix, whole.value()) <= error_of(rounded, mix, whole.value())
    }
  }

  total = mix.total()
  sands = neighbors(mix.sand.mul(whole), total)
  silts = neighbors(mix.silt.mul(whole), total)
  clays = neighbors(mix.clay.mul(whole), total)
  var candidates = List<Candidate>()
  for sand_at, sand in sands {
    invariant are_roundings(candidates, mix, whole.value())
    invariant has_each_choice(candidates, sands[..sand_at], silts, clays, whole.value())

    for silt_at, silt in silts {
      for clay_at, clay in clays {
        // The prover can do without this one, but only after a long search.
        invariant are_roundings(candidates, mix, whole.value())
        invariant has_each_choice(candidates, sands[..sand_at], silts, clays, whole.value())
        invariant has_each_choice(candidates, [sand], silts[..silt_at], clays, whole.value())
        invariant has_each_choice(candidates, [sand], [silt], clays[..clay_at], whole.value())

        if sand.count.add(silt.count).add(clay.count).compare(whole) != 0 { continue }
        rounded = Mix { sand: sand.count, silt: silt.count, clay: clay.count }
        candidates.push(Candidate {
          mix: rounded,
          error: sand.error.add(silt.error).add(clay.error),
        })
      }
    }
  }

  candidates.sort_with((a, b) => a.error.compare(b.error) < 0)
  candidates.map(candidate => candidate.mix)
}

data Neighbor { count: Part, error: Integer }

spec fn has_count(choices: [Neighbor], count: Part) -> Bool {
  any neighbor in choices { neighbor.count == count }
}

// The whole numbers on each side of top / bottom, or just that if it's whole.
fn neighbors(top: Integer, bottom: Integer) -> List<Neighbor> {
  require bottom.sign() > 0
  claim every neighbor in result {
    is_next_to(neighbor.count.value(), top.value(), bottom.value())
      and neighbor.error.value() == (neighbor.count.value() * bottom.value() - top.value()).abs()
  }

  claim every count: Part {
    if is_next_to(count.value(), top.value(), bottom.value()) { has_count(result, count) }
  }

  division = top.div_rem_floor(bottom) else panic("the divisor is positive")
  down = Neighbor { count: division.quotient, error: division.remainder }
  prove every count: Part {
    if is_next_to(count.value(), top.value(), bottom.value()) {
      count == down.count or (down.error.value() > 0 and count.value() == down.count.value() + 1)
    }
  } by {
    count.equals_by_value(down.count)
  }

  if down.error.is_zero() { return [down] }
  up = Neighbor { count: down.count.add_int(1), error: bottom.sub(down.error) }
  prove every count: Part {
    if count.value() == up.count.value() { count == up.count }
  } by {
    count.equals_by_value(up.count)
  }

  [down, up]
}

// Whether `shown` adds up to the rounded sand, with each share less than a unit from the true one.
spec fn is_split_rounding(shown: SandSplit, split: SandSplit, rounded: Mix) -> Bool {
  whole = rounded.sand.value() + rounded.silt.value() + rounded.clay.value()
  shown.total.value() == whole
    and shown.coarser.value() + shown.finer.value() == rounded.sand.value()
    and is_next_to(shown.coarser.value(), split.coarser.value() * whole, split.total.value())
    and is_next_to(shown.finer.value(), split.finer.value() * whole, split.total.value())
}

// Shares out the sand of a mix that's already rounded, so that its silt and clay stay as they are.
// Each share takes half of the sand's rounding error, and of two ways that are as close, the finer
// sand is rounded up.
fn round_split(split: SandSplit, rounded: Mix) -> SandSplit {
  spec total = rounded.sand.value() + rounded.silt.value() + rounded.clay.value()
  spec sand = (split.coarser.value() + split.finer.value()) * total

  proved require is_next_to(rounded.sand.value(), sand, split.total.value())

  claim is_split_rounding(result, split, rounded)

  whole = rounded.total()
  twice_finer = rounded.sand.mul(split.total).add(split.finer.sub(split.coarser).mul(whole))
  division = twice_finer.add(split.total).div_rem_floor(split.total.mul_int(2))
    else panic("the divisor is positive")
  finer = division.quotient
  proof halves_are_near(
    rounded.sand.value(),
    finer.value(),
    split.coarser.value() * total,
    split.finer.value() * total,
    split.total.value(),
  )
  SandSplit(rounded.sand.sub(finer), finer, whole)
}

// `sand` and `count` are rounded, and the true shares are coarser / bottom and finer / bottom.
proof fn halves_are_near(sand: Int, count: Int, coarser: Int, finer: Int, bottom: Int) {
  require is_next_to(sand, coarser + finer, bottom), coarser >= 0, finer >= 0
  require -bottom <= sand * bottom + finer - coarser - 2 * count * bottom < bottom

  claim is_next_to(count, finer, bottom) and is_next_to(sand - count, coarser, bottom)
  claim 0 <= count <= sand
}

// The percentages of sand, silt and clay.
pub fn Shares.texts(self) -> [Text; 3] {
  total = @mix.total()
  [@percent(@mix.sand, total), @percent(@mix.silt, total), @percent(@mix.clay, total)]
}

// Whether the sand, if it's rounded, is a rounding of these two shares' total.
pub spec fn Shares.can_show(self, split: SandSplit) -> Bool {
  whole = @mix.sand.value() + @mix.silt.value() + @mix.clay.value()
  sand = split.coarser.value() + split.finer.value()
  @decimals is none or is_next_to(@mix.sand.value(), sand * whole, split.total.value())
}

pub proof fn any_split_can_be_shown(shares: Shares, mix: Mix, decimals: Int, split: SandSplit) {
  require shares.show(mix, decimals), split.is_sand_of(mix)

  claim shares.can_show(split)

  if shares.decimals is some(places) {
    whole = hundred_percent(places)
    same_ratio_is_as_near(
      shares.mix.sand.value(),
      mix.sand.value() * whole,
      mix.sand.value() + mix.silt.value() + mix.clay.value(),
      (split.coarser.value() + split.finer.value()) * whole,
      split.total.value(),
    )
  }
}

proof fn same_ratio_is_as_near(count: Int, a: Int, b: Int, c: Int, d: Int) {
  require is_next_to(count, a, b), a * d == c * b, d > 0

  claim is_next_to(count, c, d)
}

// The percentages of coarser and finer sand, written as the others are.
pub fn Shares.split_texts(self, split: SandSplit) -> [Text; 2] {
  proved require @can_show(split)

  shown = if @decimals is none { split } else { round_split(split, @mix) }
  [@percent(shown.coarser, shown.total), @percent(shown.finer, shown.total)]
}

fn Shares.percent(self, part: Part, total: Integer) -> Text {
  if @decimals is some(decimals) { return numbers.with_point(part.decimal(), decimals) }

  common = part.mul_int(100).magnitude.gcd(total.magnitude).to_integer()
  top = mixes.divide(part.mul_int(100), common)
  if common == total { "{top}" } else { "{top}/{mixes.divide(total, common)}" }
}

pub Shares is Shown {
  fn text(self) -> Text {
    [sand, silt, clay] = @texts()
    "sand {sand}, silt {silt}, clay {clay}"
  }
}
