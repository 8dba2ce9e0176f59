fn clay_from(percent: Int, includes_edge: Bool) -> Bound {
  other = Integer.from_int(-percent)
  Bound { sand: other, silt: other, clay: Integer.from_int(100 - percent), includes_edge }
}

test "a mix on an edge is within the bound only if that's included" {
  includes_edge = each(true, false)
  bound = clay_from(40, includes_edge)
  expect bound.allows(Mix.of(2, 1, 2)) == includes_edge
  expect bound.allows(Mix.of(2_000_000_000, 999_999_999, 2_000_000_000))
  expect not bound.allows(Mix.of(2_000_000_000, 1_000_000_001, 2_000_000_000))
}

test "the first region that holds a mix wins" {
  regions = [40, 20].map(percent => {
    Region { class: "from {percent}", line: 1, bounds: [clay_from(percent, true)] }
  })

  expect find_region(regions, Mix.of(30, 30, 40)) == 0
  expect find_region(regions, Mix.of(31, 30, 39)) == 1
  expect find_region(regions, Mix.of(51, 30, 19)) is none
}
