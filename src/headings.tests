import decimal

fn between(from: Str, to: Str) -> SizeRange {
  SizeRange { from: Number.read(from), to: Number.read(to) }
}

test "a heading is a size to be below, a range or a size to be above" {
  expect read(each("<2um", "Clay (<2 µm)", "<0.002 MM", "clay<.002mm", "( < 2e0\u{a0}\u{3bc}m )"))
    == between("0", "0.002")
  expect read(each("2-63um", "Silt\n(63 – 2 µM)", "silt-2-63um", "2E-3-6.3e-2mm", "+2.-+63.um"))
    == between("0.002", "0.063")
  expect read(each(">2mm", "Gravel (coarse) (> 2000 um)", "Kies größer >2.0 mm"))
    == SizeRange { from: Number.read("2"), to: none }
}

test "a range from 0 is a size to be below" {
  expect read(each("0-2um", "clay (2-0 um)", "0.0–0.002mm")) == read("<2um")
}

test "a point before a range is read if it can only be the size's or the label's" {
  expect read(each(".002-.05mm", "Silt .002-.05 mm", "Fr.0.002-0.05 mm"))
    == between("0.002", "0.05")
  expect read(each("Fr.<2um", "Fr .<2um", "Fr.0-2um")) == read("<2um")
  expect read(each("Fr.2-0.02 mm", "silt.002-.05 mm", "silt-.002-.05 mm")) fails :ambiguous
  expect read(each(".2-.2 mm", "Fr .0.02-2 mm")) fails :malformed
}

test "a heading that only resembles a size is refused" {
  expect read(
    each("<2", "<2 cm", "<=2um", "<2um %", "<2um)", "<>2um", "<2-5um", "<", "a > b")
  ) fails :malformed
  expect read(
    each("2", "0.063", ".063", ".", "2mm", "2-63", "2um-63um", "2-5-63um", "1st note")
  ) fails :malformed
  expect read(
    each("P1 <2um", "<2 000um", "<0,002mm", "2e–3–5mm", "silt 2—63um", "clay ≤2 µm")
  ) fails :malformed
  expect read(
    each("passing 0.075mm", "No. 10 (2. MM)", "D50 um", "passing 2 (mm)", "p_2_mm_pct")
  ) fails :malformed
}

test "which brackets count depends on where they are" {
  expect read(each("silt (2-63 um)", "silt (2-63 um")) == between("0.002", "0.063")
  expect read(each("silt [2-63 um]", "silt \{2-63 um}")) fails :malformed
  expect read("silt{each("(", "[", "\{")}.002-.05 mm") == between("0.002", "0.05")
  expect read(each("passing 2 (mm)", "passing 2 [mm]")) fails :malformed
  expect read("passing 2 \{mm}") is none
}

test "sizes are above 0, and a range's sizes differ" {
  expect read(each("<0um", ">0um", "0-0um", "<-2um", ">-2um", "2--5um", "2-2.0um")) fails :malformed
}

test "sizes have the limits of any number, and are never rounded" {
  expect read("1e-27-99999999um") == between("1e-30", "99999.999")
  expect read(each("<1e-28um", "silt .1e-27-5um")) fails :too_precise
  expect read(each("<1e-31mm", "<1e8um")) fails :malformed
}

test "other headings are ignored" {
  expect read(each("", "depth", "depth (mm)", "CaCO3", "D50 (µm)", "top 20 cm", "Ca 10 mmol", "é1"))
    is none
}

type Microns = Int where 0 <= it <= 100_000

test "a range is the same whatever its unit, order, dash, spaces, label and brackets" (
  from: Microns,
  width: Microns,
  spaces: [Bool; 6],
  is_reversed: Bool,
  is_in_brackets: Bool,
) {
  to = from + width + 1
  (unit, places) = each(("um", 0), ("µM", 0), ("Mm", 3))
  (first, second) = if is_reversed { (to, from) } else { (from, to) }
  (open, close) = if is_in_brackets { ("(", ")") } else { ("", "") }
  parts: List<Text> = [
    open,
    decimal.text(first, places),
    each("-", "–"),
    decimal.text(second, places),
    unit,
    close,
  ]
  var heading: Text = each("", "Fine sand")
  for at, part in parts {
    heading.add(if spaces[at] { " {part}" } else { part })
  }

  expect read(heading) == between("{from}e-3", "{to}e-3")
}

fn reading(heading: Str) -> SizeRange? {
  read(heading) catch _ { none }
}

// Each way to take the point is found from a heading that has no label, and so leaves no doubt.
test "after any label, a range with a point before it is read only if it has one meaning" (
  start: Text,
) {
  label = start.split_in(label_ends).list().join("") + each("", "r", "-", " ", "\u{a0}", "(", "[")
  last = label.char_list().last() else ' '
  is_size_point = last.is_space() or last is '(' | '[' | '{'
  for first in ["0", "2", "05", "2.", "0.02", "2e-3"] {
    for second in ["0", "2", ".2", "0.05"] {
      range = "{first}-{second} mm"
      var meanings = List<SizeRange>()
      if reading("0.{range}") is some(meaning) { meanings.push(meaning) }
      if not is_size_point and reading(range) is some(meaning) { meanings.push_unique(meaning) }
      expect reading("{label}.{range}") == if meanings.size == 1 { meanings[0] } else { none }
    }
  }
}

fn is_ignored(heading: Str) -> Bool {
  range = read(heading) catch _ { return false }
  range is none
}

test "no text around a sign or a size gets its heading ignored" (before: Text, after: Text) {
  expect not is_ignored(before + each("<", ">", "2 mm ", "63µm)") + after)
}
