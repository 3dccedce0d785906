// Reads the formula of a calculation.
import scan { Scanner }
import ./syntax { Amount, Expression, Literal, Operator, Ratio, Unit }
import ./tokens
import ./tolerances

// Reads a whole formula, or all that's in a pair of parentheses.
pub fn read_formula(edit input: Scanner) -> Expression {
  if not tolerances.figure_is_next(input) { return read_sum(edit input) }

  figure = tolerances.read_figure(edit input)
  tolerances.refuse_next(edit input)
  if input.skip_to_token() is some('+' | '-' | '*' | '/' | '^')
      and not input.rest.starts_with("->") {
    fail input.error("put parentheses around a figure and its tolerance to use it in a formula")
  }

  figure
}

fn read_sum(edit input: Scanner) -> Expression {
  first = read_product(edit input)
  var steps = List<(Operator, Expression)>()
  while input.skip_to_token() is some('+' | '-') and not input.rest.starts_with("->") {
    tolerances.refuse_loose_side(input)
    operator: Operator = if input.next() == '+' { :add } else { :subtract }
    steps.push((operator, read_product(edit input)))
  }

  if steps.is_empty() { first } else { :series(first, steps) }
}

fn read_product(edit input: Scanner) -> Expression {
  first = read_signed(edit input)
  var steps = List<(Operator, Expression)>()
  while input.skip_to_token() is some('*' | '/') {
    operator: Operator = if input.next() == '*' { :multiply } else { :divide }
    steps.push((operator, read_signed(edit input)))
  }

  tolerances.refuse_next(edit input)
  if steps.is_empty() { first } else { :series(first, steps) }
}

fn read_signed(edit input: Scanner) -> Expression {
  max_depth 1000  // This keeps the stack from overflowing.

  if input.eat_token("-") {
    // In -40 degC the sign belongs to the reading, since a temperature can't be negated.
    _ = input.skip_to_token()
    is_on_number = tokens.number_is_next(input)
    inner = read_signed(edit input)
    if is_on_number and inner is :literal(Literal { amount: :measured(number), unit }) {
      return :literal(Literal { amount: :measured(number.negated()), unit })
    }

    return :negated(inner)
  }

  base = read_operand(edit input)
  if not input.eat_token("^") { return base }

  _ = input.skip_to_token()
  :power(base, tokens.read_exponent(edit input))
}

fn read_operand(edit input: Scanner) -> Expression {
  if input.eat_token("(") {
    inner = read_formula(edit input)
    input.expect_token(")")
    return inner
  }

  if tokens.number_is_next(input) { return :literal(read_literal(edit input)) }

  name = tokens.eat_name(edit input)
  if name.is_empty() { fail input.error("expected a number, a name or `(`") }
  if name != "exact" { return :name(name) }

  ratio = tokens.read_ratio(edit input)
  unit = tokens.eat_unit(edit input)
  refuse_power(edit input)
  :literal(Literal { amount: :exact(ratio), unit: unit else Unit.plain_number() })
}

// A whole number with no unit is a count, and so exact. Any other number is a measurement.
fn read_literal(edit input: Scanner) -> Literal {
  start = input.offset()
  number = tokens.read_number(edit input)

  // 3/4 in would otherwise mean 3 over 4 inches.
  var ahead = copy input
  if ahead.eat("/") and tokens.number_is_next(ahead) {
    _ = tokens.read_number(edit ahead)
    if tokens.eat_unit(edit ahead) is not none {
      fail input.error_at(
        start,
        "write exact before a fraction of a unit, or put spaces around / to divide",
      )
    }
  }

  if tokens.eat_unit(edit input) is some(unit) {
    refuse_power(edit input)
    return Literal { amount: :measured(number), unit }
  }

  is_count = number.text.bytes.all(byte => byte.is_digit())
  amount: Amount = if is_count { :exact(Ratio { numerator: number }) } else { :measured(number) }
  Literal { amount, unit: Unit.plain_number() }
}

// In `2 m ^ 2` and `exact 2/3^2`, a reader couldn't be sure what is squared.
fn refuse_power(edit input: Scanner) {
  if input.skip_to_token() == '^' {
    fail input.error("put parentheses around what's raised to this power")
  }
}
