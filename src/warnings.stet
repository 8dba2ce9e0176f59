// Finds and words what may be wrong with a sheet that can still be read.
import big { Integer }
import ./curves { Measurement }
import ./fractions
import ./numbers

// One warning lists every column that isn't read, from left to right.
pub fn about_columns(headings: [Text], read_columns: Set<Size>) -> List<Text> {
  var ignored = List<Text>()
  for position, heading in headings {
    if read_columns.has(position) { continue }
    ignored.push(if heading.is_empty() { "column {position + 1}" } else { "'{heading}'" })
  }

  if ignored.is_empty() { [] } else { ["ignored columns: {ignored.join(", ")}"] }
}

// Names that differ only in case stay apart, since Ab and AB are different soil horizons, but one
// may be a slip. `names` has no repeats.
pub fn about_names(names: [Text]) -> List<Text> {
  var earliest_by_lower = Map<Text, Text>(), warnings = List<Text>()
  for name in names {
    earliest = earliest_by_lower.get_or_insert(name.lower_ascii(), name)
    if earliest != name {
      warnings.push("samples {earliest} and {name} differ only in case")
    }
  }

  warnings
}

// Takes a row of percent finer whose cells are all sound.
pub fn about_total(line: Int, points: [Measurement]) -> List<Text> {
  if not may_be_fractions(points) { return [] }
  ["line {line} totals about 100%, so its cells may be fractions, not percent finer"]
}

// Whether a row of percent finer may really be fractions, each headed by its upper size. A curve
// that reaches 100% isn't doubted, since a clean sand's totals about 100 too.
fn may_be_fractions(points: [Measurement]) -> Bool {
  if points.any(point => point.finer == numbers.hundred) { return false }
  var total = Integer.from_int(0)
  for point in points { total = total.add(Integer.from_i128(point.finer.units)) }
  fractions.is_near_hundred(total)
}
