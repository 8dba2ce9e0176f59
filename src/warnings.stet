// Finds and words what may be wrong with a sheet that can still be read.

// Names that differ only in case stay apart, since Ab and AB are different soil horizons, but one
// may be a slip. `names` has no repeats.
pub fn about_names(names: [Text]) -> List<Text> {
  var earliest_by_lower = Map<Text, Text>(), warnings = List<Text>()
  for name in names {
    earliest = earliest_by_lower.get_or_insert(name.lower_ascii(), name)
    if earliest != name {
      warnings.push("samples {earliest} and {name} differ only in case")
    }
  }

  warnings
}
