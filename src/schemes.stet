// Reads the file in which the user gives the size cutoffs and the class table.
import scan
import unicode
import ./conditions
import ./curves { Diameter }
import ./interpolation { Cutoffs }
import ./regions { Region }
import ./tables { Table }

pub data Scheme { cutoffs: Cutoffs, classes: Table }

pub data BadScheme { message: Text }

type Particle = clay | silt | sand
type Entry = cutoff(Particle, Diameter) | class(Region)

pub fn read(text: Str) -> Scheme {
  var sizes = Map<Particle, Diameter>(), regions = List<Region>()
  for at, line in text.trim_prefix("\u{feff}").lines() {
    (content, _) = line.cut('#')
    if content.is_blank() { continue }
    entry = read_entry(content, at + 1) catch e {
      fail BadScheme { message: "line {at + 1}, column {e.column}: {e.message}" }
    }

    match entry {
      :cutoff(particle, _) if sizes.has(particle) => fail BadScheme {
        message: "line {at + 1}: the {particle.name} cutoff is given twice",
      }
      :cutoff(particle, size) => sizes[particle] = size
      :class(region) => regions.push(region)
    }
  }

  cutoffs = ordered_cutoffs(sizes)
  classes = Table.of(regions) catch flaw { fail BadScheme { message: "{flaw}" } }
  Scheme { cutoffs, classes }
}

// Reads `cutoff PARTICLE: SIZE` or `class NAME: CONDITIONS`.
fn read_entry(text: Str, line: Int) -> Entry {
  var scanner = scan.new(text)
  heading = unicode.words(scanner.eat_until(':'))
  if not scanner.eat(":") { fail scanner.error("expected a colon") }
  match heading {
    ["cutoff", name] => {
      particle =
        Particle.from_name(name) else fail scanner.error_at(0, "a cutoff is for clay, silt or sand")
      size = Diameter.of(conditions.read_number(edit scanner))
        else fail scanner.error("a cutoff has to be above 0")
      scanner.expect_end()
      :cutoff(particle, size)
    }
    ["class", _, ..] => {
      bounds = conditions.read_bounds(edit scanner)
      :class(Region { class: heading[1..].join(" "), line, bounds })
    }
    else => fail scanner.error_at(0, "expected `cutoff NAME:` or `class NAME:`")
  }
}

fn ordered_cutoffs(sizes: Map<Particle, Diameter>) -> Cutoffs {
  clay = cutoff_of(sizes, :clay)
  silt = cutoff_of(sizes, :silt)
  sand = cutoff_of(sizes, :sand)
  if not (clay.units < silt.units < sand.units) {
    fail BadScheme { message: "the cutoffs have to increase from clay to silt to sand" }
  }

  Cutoffs { clay, silt, sand }
}

fn cutoff_of(sizes: Map<Particle, Diameter>, particle: Particle) -> Diameter {
  sizes.get(particle) else fail BadScheme { message: "the {particle.name} cutoff is missing" }
}
