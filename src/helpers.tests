// Short ways to write test data.
import ./curves { Curve, Measurement }
import ./numbers { Number }

// Reads a diameter and the percentage finer than it, as in "0.002:15".
pub fn measurement(text: Str) -> Measurement {
  (diameter, some(finer)) = text.cut(':') else panic("a measurement has a colon")
  Measurement { diameter: Number.read(diameter), finer: Number.read(finer) }
}

pub fn curve(text: Str) -> Curve { Curve.of(text.words().map(word => measurement(word))) }
