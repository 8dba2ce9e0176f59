// A point in the texture triangle.
import big { Integer }

pub type Part = Integer where not it.negative

// Parts of sand, silt and clay. Only their proportions matter. A share is a part's fraction of the
// total, so the three shares make exactly 100%, and none of them has been rounded.
pub data Mix { sand: Part, silt: Part, clay: Part }
  where not (sand.is_zero() and silt.is_zero() and clay.is_zero())

pub fn Mix.of(sand: Size, silt: Size, clay: Size) -> Mix {
  claim result.sand.value() == sand and result.silt.value() == silt and result.clay.value() == clay

  Mix { sand: Integer.from_int(sand), silt: Integer.from_int(silt), clay: Integer.from_int(clay) }
}

pub fn Mix.total(self) -> Integer {
  claim result.value() == @sand.value() + @silt.value() + @clay.value()
  claim result.value() > 0

  @sand.add(@silt).add(@clay)
}

// The same proportions, with the smallest parts that give them.
pub fn Mix.reduced(self) -> Mix {
  spec total = @sand.value() + @silt.value() + @clay.value()
  spec new_total = result.sand.value() + result.silt.value() + result.clay.value()
  claim result.sand.value() * total == @sand.value() * new_total
    and result.silt.value() * total == @silt.value() * new_total
    and result.clay.value() * total == @clay.value() * new_total

  common = @sand.magnitude.gcd(@silt.magnitude).gcd(@clay.magnitude).to_integer()
  Mix { sand: divide(@sand, common), silt: divide(@silt, common), clay: divide(@clay, common) }
}

// The sand above and below some size, each out of the `total` of the soil without its gravel.
pub type SandSplit {
  pub readonly coarser: Integer,
  pub readonly finer: Integer,
  pub readonly total: Integer,
}
  claim @coarser.value() >= 0 and @finer.value() >= 0 and @total.value() > 0

pub fn SandSplit.new(take coarser: Integer, take finer: Integer, take total: Integer) -> SandSplit {
  proved require coarser.value() >= 0 and finer.value() >= 0 and total.value() > 0

  SandSplit { coarser, finer, total }
}

// Whether the two shares add up to exactly the mix's share of sand.
pub spec fn SandSplit.is_sand_of(self, mix: Mix) -> Bool {
  (@coarser.value() + @finer.value()) * (mix.sand.value() + mix.silt.value() + mix.clay.value())
    == mix.sand.value() * @total.value()
}

pub fn divide(part: Part, common: Integer) -> Part {
  claim result.value() * common.value() == part.value()

  division = part.div_rem_floor(common) else panic("a common divisor isn't zero")
  if not division.remainder.is_zero() { panic("a common divisor leaves no remainder") }
  division.quotient
}
