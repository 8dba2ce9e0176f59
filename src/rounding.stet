// Rounds shares for display, so that they still total 100% and still have their class.
import big { Integer }
import ./mixes { Mix, Part }
import ./numbers
import ./regions { Region, class_at }

// An interpolated share is known to about this many places.
const max_decimals = 50

pub type Decimals = Int where 0 <= it <= max_decimals

// With decimals, each part counts units of the last place. Without, the shares are fractions.
pub data Shares { mix: Mix, decimals: Decimals? }

// Each share is less than one of `rounded`'s units from the true one.
spec fn is_rounding(rounded: Mix, mix: Mix, whole: Int) -> Bool {
  total = mix.sand.value() + mix.silt.value() + mix.clay.value()
  rounded.sand.value() + rounded.silt.value() + rounded.clay.value() == whole
    and is_next_to(rounded.sand.value(), mix.sand.value() * whole, total)
    and is_next_to(rounded.silt.value(), mix.silt.value() * whole, total)
    and is_next_to(rounded.clay.value(), mix.clay.value() * whole, total)
}

// Whether count is top / bottom, rounded up or down.
spec fn is_next_to(count: Int, top: Int, bottom: Int) -> Bool {
  -bottom < count * bottom - top < bottom
}

// Uses more decimals than were asked for only if every rounding would change the class. That may
// go on for ever at a corner such as a third of each, which is then shown as it is.
pub fn round(mix: Mix, regions: [Region], fewest_decimals: Decimals) -> Shares {
  claim class_at(regions, result.mix) == class_at(regions, mix)
  claim if result.decimals is some(decimals) {
    decimals >= fewest_decimals and is_rounding(result.mix, mix, 100 * big.power(10, decimals))
  } else {
    result.mix == mix
  }

  class = class_at(regions, mix)
  for decimals in fewest_decimals..=max_decimals {
    whole = Integer.from_int(10).pow(decimals).mul_int(100)
    for rounded in roundings(mix, whole) {
      if class_at(regions, rounded) == class { return Shares { mix: rounded, decimals } }
    }
  }

  Shares { mix, decimals: none }
}

data Candidate { mix: Mix, error: Integer }

// The ways to round each share up or down so that they total `whole`, with the closest first. Of
// two that are as close, the one that rounds the finer particles up comes first.
fn roundings(mix: Mix, whole: Integer) -> List<Mix> {
  require whole.sign() > 0
  claim every rounded in result { is_rounding(rounded, mix, whole.value()) }

  total = mix.total()
  sands = neighbors(mix.sand.mul(whole), total)
  silts = neighbors(mix.silt.mul(whole), total)
  clays = neighbors(mix.clay.mul(whole), total)
  var candidates = List<Candidate>()
  for sand in sands {
    invariant every found in candidates { is_rounding(found.mix, mix, whole.value()) }

    for silt in silts {
      for clay in clays {
        if sand.count.add(silt.count).add(clay.count).compare(whole) != 0 { continue }
        rounded = Mix { sand: sand.count, silt: silt.count, clay: clay.count }
        candidates.push(Candidate {
          mix: rounded,
          error: sand.error.add(silt.error).add(clay.error),
        })
      }
    }
  }

  candidates.sort_with((a, b) => a.error.compare(b.error) < 0)
  candidates.map(candidate => candidate.mix)
}

data Neighbor { count: Part, error: Integer }

// The whole numbers on each side of top / bottom, or just that if it's whole.
fn neighbors(top: Integer, bottom: Integer) -> List<Neighbor> {
  require bottom.sign() > 0
  claim every neighbor in result {
    is_next_to(neighbor.count.value(), top.value(), bottom.value())
  }

  division = top.div_rem_floor(bottom) else panic("the divisor is positive")
  down = Neighbor { count: division.quotient, error: division.remainder }
  if down.error.is_zero() { return [down] }
  up = Neighbor { count: down.count.add_int(1), error: bottom.sub(down.error) }
  [down, up]
}

// The percentages of sand, silt and clay.
pub fn Shares.texts(self) -> [Text; 3] {
  [@percent(@mix.sand), @percent(@mix.silt), @percent(@mix.clay)]
}

fn Shares.percent(self, part: Part) -> Text {
  if @decimals is some(decimals) { return numbers.with_point(part.decimal(), decimals) }

  total = @mix.total()
  common = part.mul_int(100).magnitude.gcd(total.magnitude).to_integer()
  top = mixes.divide(part.mul_int(100), common)
  if common == total { "{top}" } else { "{top}/{mixes.divide(total, common)}" }
}

pub Shares is Shown {
  fn text(self) -> Text {
    [sand, silt, clay] = @texts()
    "sand {sand}, silt {silt}, clay {clay}"
  }
}
