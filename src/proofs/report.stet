// What can't change a sample's result. Each of these claims compares two samples.
part of report

// Neither a sample's name nor the order of its rows can change its class or its shares.
pub proof fn only_the_measurements_matter(
  a: Sample,
  b: Sample,
  scheme: Scheme,
  decimals: Decimals,
) {
  require is_permutation(a.measurements, b.measurements), a.whole == b.whole
  require curves.are_within(a.measurements, a.whole)

  claim if classify(a, scheme, decimals) returns one
      and classify(b, scheme, decimals) returns other {
    one.texture == other.texture
  }

  curves.order_is_ignored(a.measurements, b.measurements, a.whole)
}

// A sample that has reached 100% or 0% gets the result that it would with the rows beyond.
pub proof fn implied_rows_change_nothing(
  full: Sample,
  short: Sample,
  scheme: Scheme,
  decimals: Decimals,
) {
  require interpolation.is_written_out(
    full.measurements, short.measurements, short.whole, scheme.cutoffs,
  )
  require full.first_bad_row == short.first_bad_row, full.whole == short.whole
  require curves.are_within(short.measurements, short.whole)

  claim is_valid(full, scheme.cutoffs) == is_valid(short, scheme.cutoffs)
  claim if classify(full, scheme, decimals) returns one
      and classify(short, scheme, decimals) returns other {
    one.texture == other.texture
  }

  interpolation.implied_rows_keep_the_verdict(
    full.measurements, short.measurements, short.whole, scheme.cutoffs,
  )
  if Curve.of(full.measurements, full.whole) returns one
      and Curve.of(short.measurements, short.whole) returns other {
    interpolation.implied_rows_keep_the_mix(one, other, scheme.cutoffs)
  }
}

// Fractions that are kept out of their own total get the class that their exact percentages would.
pub proof fn only_the_percentages_matter(a: Sample, b: Sample, scheme: Scheme, decimals: Decimals) {
  require curves.have_same_percentages(a.measurements, a.whole, b.measurements, b.whole)
  require curves.are_within(a.measurements, a.whole), curves.are_within(b.measurements, b.whole)
  require a.first_bad_row == b.first_bad_row

  claim is_valid(a, scheme.cutoffs) == is_valid(b, scheme.cutoffs)
  claim if classify(a, scheme, decimals) returns one
      and classify(b, scheme, decimals) returns other {
    one.texture.class == other.texture.class
  }

  curves.scaling_keeps_consistency(a.measurements, a.whole, b.measurements, b.whole)
  interpolation.scaling_keeps_the_verdict(
    a.measurements, a.whole, b.measurements, b.whole, scheme.cutoffs,
  )
  if Curve.of(a.measurements, a.whole) returns one
      and Curve.of(b.measurements, b.whole) returns other {
    interpolation.scaling_keeps_the_shares(one, other, scheme.cutoffs)
    if interpolation.mix_of(one, scheme.cutoffs) returns first
        and interpolation.mix_of(other, scheme.cutoffs) returns second {
      scaled_mixes_share_a_region(scheme, first, a.whole, second, b.whole)
    }
  }
}

// On its own, this arithmetic needs no long search.
proof fn scaled_mixes_share_a_region(
  scheme: Scheme,
  a: Mix,
  a_whole: curves.WholeAmount,
  b: Mix,
  b_whole: curves.WholeAmount,
) {
  require interpolation.is_scaled(a, a_whole, b, b_whole)

  claim regions.find_region(scheme.classes.regions, a)
    == regions.find_region(scheme.classes.regions, b)

  regions.only_the_shares_matter(scheme.classes.regions, a, b)
}
