// Reads a class's conditions, such as `7 <= clay < 20, silt + 2 * clay >= 30`.
import big { Integer }
import scan { Scanner }
import ./characters { digits, digits_and_point, letters }
import ./numbers { Number }
import ./regions { Bound }

type Share = sand | silt | clay

// A constant has no share.
data Term { factor: Integer, share: Share? }

// The symbols are tried in this order, so each comes before any that it begins with.
table Comparison | symbol: Str | is_less: Bool | includes_edge: Bool {
  at_most        | "<="        | true          | true
  below          | "<"         | true          | false
  at_least       | ">="        | false         | true
  above          | ">"         | false         | false
}

// Reads to the end of the scanner's text.
pub fn read_bounds(edit scanner: Scanner) -> List<Bound> {
  var bounds = read_chain(edit scanner)
  while scanner.eat_token(",") { bounds.append(read_chain(edit scanner)) }
  if scanner.skip_to_token() is not none { fail scanner.error("expected a comma") }
  bounds
}

// Reads `a < b`, or a longer chain such as `a <= b < c`.
fn read_chain(edit scanner: Scanner) -> List<Bound> {
  var bounds = List<Bound>(), left = read_sum(edit scanner)
  while eat_comparison(edit scanner) is some(comparison) {
    right = read_sum(edit scanner)
    bounds.push(
      if comparison.is_less {
        exceeds(right, left, comparison.includes_edge)
      } else {
        exceeds(left, right, comparison.includes_edge)
      }
    )
    left = right
  }

  if bounds.is_empty() { fail scanner.error("expected <, <=, > or >=") }
  bounds
}

fn eat_comparison(edit scanner: Scanner) -> Comparison? {
  for comparison in Comparison.all {
    if scanner.eat_token(comparison.symbol) { return comparison }
  }

  none
}

fn exceeds(larger: [Term], smaller: [Term], includes_edge: Bool) -> Bound {
  Bound {
    sand: weight(larger, :sand).sub(weight(smaller, :sand)),
    silt: weight(larger, :silt).sub(weight(smaller, :silt)),
    clay: weight(larger, :clay).sub(weight(smaller, :clay)),
    includes_edge,
  }
}

// What the sum comes to for a soil that's 100% of one share.
fn weight(sum: [Term], share: Share) -> Integer {
  var total = Integer.from_int(0)
  for term in sum {
    if term.share is none { total = total.add(term.factor) }
    if term.share == share { total = total.add(term.factor.mul_int(100)) }
  }

  total
}

fn read_sum(edit scanner: Scanner) -> List<Term> {
  var terms = List<Term>()
  loop {
    is_negative = scanner.eat_token("-")
    if not is_negative and not scanner.eat_token("+") and not terms.is_empty() { return terms }
    term = read_term(edit scanner)
    terms.push(if is_negative { Term { ..term, factor: term.factor.neg() } } else { term })
  }
}

// Reads `clay`, `40` or `1.5 * clay`.
fn read_term(edit scanner: Scanner) -> Term {
  if scanner.skip_to_token() is not some('0'..='9' | '.') {
    return Term { factor: Integer.from_i128(numbers.one.units), share: read_share(edit scanner) }
  }

  factor = Integer.from_i128(read_number(edit scanner).units)
  Term { factor, share: if scanner.eat_token("*") { read_share(edit scanner) } else { none } }
}

fn read_share(edit scanner: Scanner) -> Share {
  _ = scanner.skip_to_token()
  start = scanner.offset()
  Share.from_name(scanner.eat_while(letters).lower_ascii())
    else fail scanner.error_at(start, "expected sand, silt or clay")
}

// Reads a number that has no sign.
pub fn read_number(edit scanner: Scanner) -> Number {
  _ = scanner.skip_to_token()
  start = scanner.offset()
  if scanner.eat_while(digits_and_point).is_empty() { fail scanner.error("expected a number") }
  if scanner.eat("e") or scanner.eat("E") {
    _ = scanner.eat("-") or scanner.eat("+")
    scanner.skip_while(digits)
  }

  text = scanner.text_since(start)
  Number.read(text) catch e { fail scanner.error_at(start, "{text} {e.message}") }
}
