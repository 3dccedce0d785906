// Reads a worksheet, which has one definition, calculation or check on each line.
import scan { Scanner }
import unicode
import ./expressions
import ./syntax {
  Calculation, Check, Comparison, Definition, FixedPoint, Line, Meaning, Number, Places, Ratio,
  Scale, Unit, Worksheet, max_places,
}
import ./tokens

pub data File { name: Text, text: Text }

// Has a message for each line that couldn't be read. Such a line might have contradicted another,
// so no part of the worksheet is returned.
pub data Unreadable { messages: List<Text> }

// Reads the files as one worksheet.
pub fn parse(files: [File]) -> Worksheet {
  var worksheet = Worksheet {}, messages = List<Text>()
  for file in files {
    for index, raw in file.text.replace("\r\n", "\n").replace("\r", "\n").lines() {
      place = "{file.name}:{index + 1}"
      if unicode.trim(raw).chars.any(char => is_doubtful_break(char)) {
        messages.push("{place}: this line has a break in it that only some editors show")
        continue
      }

      code = raw.cut('#').0
      if code.is_blank() { continue }

      line = Line { place, text: code.words().list().join(" ") }
      var input = scan.new(code)
      read_line(edit input, line, edit worksheet) catch e {
        messages.push(match e {
          scan.ParseError(error) => "{line.place}:{error.column}: {error.message}"
          TooDeep(_) => "{line.place}: this line is nested too deeply"
        })
      }
    }
  }

  if not messages.is_empty() { fail Unreadable { messages } }
  worksheet
}

// What follows one of these could be a new line, or more of the same line or its comment.
fn is_doubtful_break(char: Char) -> Bool {
  char is '\u{b}' | '\u{c}' | '\u{85}' | '\u{2028}' | '\u{2029}'
}

fn read_line(edit input: Scanner, line: Line, edit worksheet: Worksheet) {
  word = tokens.eat_name(edit input)
  if not word.is_empty() and input.eat_token("=") {
    worksheet.calculations.push(read_calculation(edit input, word, line))
  } else if word is "unit" | "scale" | "base" {
    worksheet.definitions.push(read_definition(edit input, word, line))
  } else if word == "check" {
    worksheet.calculations.push(read_check(edit input, line))
  } else {
    fail input.error_at(
      0,
      "expected `NAME =`, or a line that begins with unit, scale or base, or a check",
    )
  }

  expect_end(edit input)
}

fn read_calculation(edit input: Scanner, name: Str, line: Line) -> Calculation {
  if name == "exact" { fail input.error_at(0, "a calculation can't be named exact") }

  expression = expressions.read_formula(edit input)
  requested = if input.eat_token("->") { some(tokens.read_unit(edit input)) } else { none }
  has_places = requested is not none and input.eat_token(",")
  places = if has_places { some(read_places(edit input)) } else { none }
  Calculation { role: :named(name), expression, requested, places, line }
}

// Reads "2 places".
fn read_places(edit input: Scanner) -> Places {
  _ = input.skip_to_token()
  bad_count = input.error("expected a whole number of places, from 0 to {max_places}")
  if not tokens.number_is_next(input) { fail bad_count }

  count = tokens.read_number(edit input).text.to_int() else fail bad_count
  places = Places.of(count) else fail bad_count

  _ = input.skip_to_token()
  start = input.offset()
  if tokens.eat_name(edit input) is not "places" | "place" {
    fail input.error_at(start, "expected `places` or `place`")
  }

  places
}

// Reads "gap >= 0.01 mm".
fn read_check(edit input: Scanner, line: Line) -> Calculation {
  name = tokens.eat_name(edit input)
  if name.is_empty() { fail input.error("expected the name of a calculation") }

  comparison = Comparison.all.first_where(each => input.eat_token(each.symbol))
    else fail input.error("expected `<=` or `>=`")
  limit = tokens.read_signed_number(edit input)
  if tokens.denominator_is_next(input) { fail input.error("a limit is a decimal, not a fraction") }

  unit = tokens.eat_unit(edit input) else Unit.plain_number()
  Calculation {
    role: :check(Check { name, comparison, limit }),
    expression: :name(name),
    requested: unit,
    line,
  }
}

fn read_definition(edit input: Scanner, keyword: Str, line: Line) -> Definition {
  name = tokens.eat_name(edit input)
  if name.is_empty() { fail input.error("expected the unit's name") }
  if name == "delta" { fail input.error_at(0, "a unit can't be named delta") }

  meaning: Meaning = match keyword {
    "unit" => read_multiple(edit input)
    "scale" => :scale(read_scale(edit input))
    else => :base
  }

  Definition { name, meaning, line }
}

fn expect_end(edit input: Scanner) {
  next = input.skip_to_token() else return
  fail input.error(match next {
    '*' | '/' => "a unit is written without spaces, as in kg*m/s^2"
    else => "expected the end of the line"
  })
}

// Reads "= 12 in". Either the factor or the unit may be left out.
fn read_multiple(edit input: Scanner) -> Meaning {
  input.expect_token("=")
  if tokens.eat_unit(edit input) is some(unit) {
    return :multiple(Ratio { numerator: Number.one() }, unit)
  }

  start = input.offset()
  if not tokens.number_is_next(input) {
    fail input.error("expected a factor above zero, or a unit")
  }

  factor = tokens.read_ratio(edit input)
  if tokens.is_zero(factor.numerator) { fail input.error_at(start, "a unit can't be zero") }

  :multiple(factor, tokens.eat_unit(edit input) else Unit.plain_number())
}

// Reads ": 32 = 0 degC, 212 = 100 degC".
fn read_scale(edit input: Scanner) -> Scale {
  input.expect_token(":")
  (first, known) = read_fixed_point(edit input)
  input.expect_token(",")
  (second, known_again) = read_fixed_point(edit input)
  if known_again != known { fail input.error("expected both points to be in {known}") }
  Scale { known, first, second }
}

fn read_fixed_point(edit input: Scanner) -> (FixedPoint, Text) {
  reading = tokens.read_ratio(edit input)
  input.expect_token("=")
  known_reading = tokens.read_ratio(edit input)
  known = tokens.eat_name(edit input)
  if known.is_empty() { fail input.error("expected the name of a temperature scale") }
  (FixedPoint { reading, known_reading }, known)
}
