// A coordinate that's written in terms of the antenna's dimensions, as in `back + 0.5 * arm - 10`.
// Trimming changes only the dimensions, and every point follows from them by its formulas.

// A thousand kilometers. Up to here, rounding moves a point by far less than the thinnest wire.
pub const max_number = 1e9

// A number, or a multiple of the dimension at this index.
type Term { factor: F64, dimension: Size? }

pub type Formula { terms: List<Term> }

pub data BadTerm { text: Text }

pub fn parse_number(text: Str) -> F64? {
  number = try text.trim().to_float()
  if number.abs() <= max_number { number } else { none }
}

// Reads `12`, `arm`, `0.5 * arm` or `arm * 0.5`, any of which may end with a divisor such as `/ 2`.
fn parse_term(text: Str, sign: F64, names: [Text]) -> Term? {
  (product, divisor) = text.cut('/')
  var term = Term { factor: sign, dimension: none }
  for part in product.split('*') {
    if parse_number(part) is some(number) {
      term.factor *= number
    } else {
      if term.dimension is not none { return none }
      term.dimension = try names.find_where(name => name == part.trim())
    }
  }

  if divisor is some(digits) { term.factor /= try parse_number(digits) }
  if term.factor.abs() <= max_number { term } else { none }
}

// Whether this is a number as far as its `e`. A name may end so too, but it starts with a letter.
fn awaits_exponent(factor: Str) -> Bool {
  (factor.ends_with("e") or factor.ends_with("E")) and not factor.trim_start()[0].is_letter()
}

// The first term ends at the first sign that isn't an exponent's, as the one in `5e-3` is.
fn term_end(text: Str) -> Size {
  var factor_start = 0
  for at, byte in text.bytes {
    if byte is '*' | '/' { factor_start = at + 1 }
    if byte is '+' | '-' and not awaits_exponent(text[factor_start..at]) { return at }
  }

  text.size
}

// `names` has the name of each dimension, in the order that `value` will be given them.
pub fn parse(text: Str, names: [Text]) -> Formula {
  var terms = List<Term>(), rest = text.trim()
  loop {
    sign = if rest.starts_with("-") { -1.0 } else { 1.0 }
    if rest.starts_with("-") or rest.starts_with("+") { rest = rest[1..] }
    end = term_end(rest)
    term = rest[..end].trim()
    terms.push(parse_term(term, sign, names) else fail BadTerm { text: term })
    rest = rest[end..]
    if rest.is_empty() { return Formula { terms } }
  }
}

pub fn Formula.value(self, dimensions: [F64]) -> F64 {
  @terms.sum(term => term.factor * if term.dimension is some(at) { dimensions[at] } else { 1.0 })
}

pub fn Formula.mentions(self, dimension: Size) -> Bool {
  @terms.any(term => term.dimension == dimension)
}
