// Short ways to write test data.
import scan
import ./conditions
import ./curves { Curve, Measurement }
import ./interpolation { Cutoffs }
import ./numbers { Number }
import ./regions { Region }
import ./schemes { Scheme }

const usda_bytes: [u8] = embed "../usda.txt"

pub fn usda_text() -> Text { usda_bytes.utf8() else panic("usda.txt is UTF-8") }
pub fn usda() -> Scheme { schemes.read(usda_text()) }

pub fn usda_cutoffs() -> Cutoffs {
  Cutoffs { clay: Number.read("0.002"), silt: Number.read("0.05"), sand: Number.read("2") }
}

// Reads a diameter and the percentage finer than it, as in "0.002:15".
pub fn measurement(text: Str) -> Measurement {
  (diameter, some(finer)) = text.cut(':') else panic("a measurement has a colon")
  Measurement { diameter: Number.read(diameter), finer: Number.read(finer) }
}

pub fn curve(text: Str, whole: Str = "100") -> Curve {
  Curve.of(text.words().map(word => measurement(word)), Number.read(whole))
}

// Reads rows such as "heavy: clay >= 40".
pub fn rows(lines: [Str]) -> List<Region> {
  var regions = List<Region>()
  for at, line in lines {
    (class, some(text)) = line.cut(':') else panic("a row has a colon")
    var scanner = scan.new(text)
    regions.push(Region { class, line: at + 1, bounds: conditions.read_bounds(edit scanner) })
  }

  regions
}
