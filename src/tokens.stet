// Reads the names, numbers and units that every kind of line is made of.
import scan { Scanner }
import unicode
import ./spelling
import ./syntax { Number, Ratio, Term, Unit }

const digits = ascii_set("0123456789")

fn starts_name(char: Char) -> Bool { unicode.is_letter(char) or char is '_' | '°' | '%' }

pub fn name_is_next(input: Scanner) -> Bool { input.peek() is some(char) and starts_name(char) }

// Returns the name in its one spelling, or "" if no name is next.
pub fn eat_name(edit input: Scanner) -> Text {
  _ = input.skip_to_token()
  if not name_is_next(input) { return "" }

  start = input.offset()
  while input.peek() is some(char) and (starts_name(char) or char.is_digit()) {
    spelling.skip_letter(edit input)
  }

  spelling.normalized(input.text_since(start))
}

// Whether a digit comes straight after `prefix`.
fn digit_follows(input: Scanner, prefix: Str) -> Bool {
  input.rest.strip_prefix(prefix)?.get(0) is some(byte) and byte.is_digit()
}

pub fn number_is_next(input: Scanner) -> Bool {
  digit_follows(input, "") or digit_follows(input, ".")
}

// Reads a whole number that may have a sign.
pub fn read_exponent(edit input: Scanner) -> Int {
  start = input.offset()
  _ = input.eat("-") or input.eat("+")
  if input.eat_while(digits).is_empty() or input.rest.starts_with(".") {
    fail input.error_at(start, "expected a whole number for the exponent")
  }

  input.text_since(start).to_int() else fail input.error_at(start, "this exponent is too large")
}

// Reads a decimal that has no sign.
pub fn read_number(edit input: Scanner) -> Number {
  _ = input.skip_to_token()
  if not number_is_next(input) { fail input.error("expected a number") }

  start = input.offset()
  input.skip_while(digits)
  places = if input.eat(".") { input.eat_while(digits).size } else { 0 }

  // An e that no exponent follows begins a unit, as in 5eV.
  has_exponent = ["e", "e-", "e+", "E", "E-", "E+"].any(mark => digit_follows(input, mark))
  exponent = if has_exponent and (input.eat("e") or input.eat("E")) {
    read_exponent(edit input)
  } else {
    0
  }

  last_place =
    exponent.checked_sub(places) else fail input.error_at(start, "this exponent is too large")
  Number { text: input.text_since(start), last_place }
}

// This goes by the digits before any exponent, so that reading a worksheet needs no arithmetic.
pub fn is_zero(number: Number) -> Bool {
  number.text.lower_ascii().cut('e').0.bytes.all(byte => byte is '0' | '.' | '-')
}

pub fn denominator_is_next(input: Scanner) -> Bool {
  digit_follows(input, "/") or digit_follows(input, "/.")
}

pub fn read_signed_number(edit input: Scanner) -> Number {
  if input.eat_token("-") { read_number(edit input).negated() } else { read_number(edit input) }
}

// Reads a decimal or a fraction, which may be negative.
pub fn read_ratio(edit input: Scanner) -> Ratio {
  numerator = read_signed_number(edit input)
  if not denominator_is_next(input) { return Ratio { numerator } }

  input.expect_token("/")
  start = input.offset()
  denominator = read_number(edit input)
  if is_zero(denominator) { fail input.error_at(start, "a fraction can't be over zero") }
  Ratio { numerator, denominator }
}

// Whether a unit's name or a parenthesis comes straight after `prefix`.
fn term_follows(input: Scanner, prefix: Str) -> Bool {
  var ahead = input
  ahead.eat(prefix) and (name_is_next(ahead) or ahead.eat("("))
}

// Reads a unit if one is next. It may begin with 1/, as in 50 1/s, but a 1 alone is a number.
pub fn eat_unit(edit input: Scanner) -> Unit? {
  _ = input.skip_to_token()
  if term_follows(input, "") or term_follows(input, "1/") { read_unit(edit input) } else { none }
}

// A unit has no spaces in it, except after delta. That's how `2 m/s * time` shows where it ends.
pub fn read_unit(edit input: Scanner) -> Unit {
  // The first name is only passed over if it's delta.
  var ahead = copy input
  is_delta = eat_name(edit ahead) == "delta"
  if is_delta { input = ahead }

  _ = input.skip_to_token()
  start = input.offset()
  Groups { terms, first_size } = read_groups(edit input)
  text = (if is_delta { "delta " } else { "" }) + input.text_since(start)

  // The 1 of 1/d is a group with no terms, and the d is still the unit's first name.
  Unit { text, terms, is_delta, ambiguous_from: max(first_size, 1) }
}

// Groups that are joined by * or /. In (m/s)*d, the first has two of the three terms.
data Groups { terms: List<Term>, first_size: Size }

fn read_groups(edit input: Scanner) -> Groups {
  max_depth 1000  // This keeps the stack from overflowing.

  var terms = read_group(edit input, 1)
  first_size = terms.size
  while term_follows(input, "*") or term_follows(input, "/") {
    sign = if input.next() == '/' { -1 } else { 1 }
    terms.append(read_group(edit input, sign))
  }

  Groups { terms, first_size }
}

// Reads a name, a 1 or what's in parentheses, with any power. The sign is -1 after a /.
fn read_group(edit input: Scanner, sign: Int) -> List<Term> {
  start = input.offset()
  var group = List<Term>()
  if name_is_next(input) {
    group.push(Term { name: eat_name(edit input), power: 1 })
  } else if input.eat("(") {
    group = read_groups(edit input).terms
    if not input.eat(")") { fail input.error("expected `)` to end the unit") }
  } else if not input.eat("1") {
    fail input.error("expected a unit")
  }

  exponent = if input.eat("^") { read_exponent(edit input) } else { 1 }
  for edit term in group {
    term.power = term.power.checked_mul(exponent)?.checked_mul(sign)
      else fail input.error_at(start, "this exponent is too large")
  }

  group
}
