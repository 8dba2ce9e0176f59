// Why writing out a sample's rows beyond 100% or 0% changes neither its verdict nor its shares.
part of interpolation

// Whether `full` is `points` with a row added for each cutoff beyond an end at 100% or 0%.
pub spec fn is_written_out(
  full: [Measurement],
  points: [Measurement],
  whole: WholeAmount,
  cutoffs: Cutoffs,
) -> Bool {
  every row: Measurement {
    size = row.diameter
    is_at_cutoff = size == cutoffs.clay or size == cutoffs.silt or size == cutoffs.sand
    full.has(row) == (points.has(row) or (is_at_cutoff and curves.is_implied(points, whole, row)))
  }
}

pub proof fn implied_rows_keep_the_verdict(
  full: [Measurement],
  short: [Measurement],
  whole: WholeAmount,
  cutoffs: Cutoffs,
) {
  require is_written_out(full, short, whole, cutoffs), curves.are_within(short, whole)

  claim curves.is_consistent(full) == curves.is_consistent(short)
  claim spans(full, whole, cutoffs) == spans(short, whole, cutoffs)
  claim is_all_gravel(full, cutoffs) == is_all_gravel(short, cutoffs)
}

pub proof fn implied_rows_keep_the_mix(full: Curve, short: Curve, cutoffs: Cutoffs) {
  require is_written_out(full.points, short.points, short.whole, cutoffs), full.whole == short.whole

  claim if mix_of(full, cutoffs) returns one and mix_of(short, cutoffs) returns other {
    one == other
  }

  implied_rows_keep_the_bracket(full, short, cutoffs, cutoffs.clay)
  implied_rows_keep_the_bracket(full, short, cutoffs, cutoffs.silt)
  implied_rows_keep_the_bracket(full, short, cutoffs, cutoffs.sand)
}

proof fn implied_rows_keep_the_bracket(
  full: Curve,
  short: Curve,
  cutoffs: Cutoffs,
  cutoff: Diameter,
) {
  require is_written_out(full.points, short.points, short.whole, cutoffs), full.whole == short.whole
  require cutoff == cutoffs.clay or cutoff == cutoffs.silt or cutoff == cutoffs.sand

  claim if full.bracket(cutoff) returns one and short.bracket(cutoff) returns other { one == other }
}
