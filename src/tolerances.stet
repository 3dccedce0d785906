// Reads a figure with its tolerance, such as 25 mm +- 0.02 or 25 mm [+0.021, -0].
import scan { Scanner }
import ./syntax { Deviation, Expression, Figure, Ratio, Term, Unit }
import ./tokens

const marks: List<Text> = ["+-", "+/-", "±"]

fn is_next(edit input: Scanner) -> Bool {
  _ = input.skip_to_token()
  input.rest.starts_with("[") or marks.any(mark => input.rest.starts_with(mark))
}

// Where a tolerance can't be, +- mustn't be taken for adding a negative number.
pub fn refuse_next(edit input: Scanner) {
  if is_next(edit input) {
    fail input.error("a figure with its tolerance must be a whole formula, or alone in parentheses")
  }
}

// The sign that's next would add or subtract. But on a drawing, 25 +0.021 -0.013 isn't a sum.
pub fn refuse_loose_side(input: Scanner) {
  follows_space = input.text_since(0).bytes.last() is some(byte) and byte.is_space()
  var ahead = copy input
  _ = ahead.next()
  if follows_space and tokens.number_is_next(ahead) {
    fail input.error(
      "use brackets for a tolerance, as in 25 [+2, -1], or a space after the sign for a sum"
    )
  }
}

// This doesn't read the figure as a fraction, since 1/0 with no tolerance is a division.
pub fn figure_is_next(input: Scanner) -> Bool {
  var ahead = copy input
  _ = ahead.eat_token("-")
  _ = ahead.skip_to_token()
  if not tokens.number_is_next(ahead) { return false }

  _ = tokens.read_number(edit ahead)
  if tokens.denominator_is_next(ahead) and ahead.eat("/") { _ = tokens.read_number(edit ahead) }
  _ = tokens.eat_unit(edit ahead)
  is_next(edit ahead)
}

// One side of a tolerance, as it was written.
data Side { reach: Ratio, unit: Unit? }

fn Side.negated(self) -> Side { Side { ..self, reach: @reach.negated() } }

// Here % is a share of the figure, whether or not a unit has that name.
fn Side.is_percent(self) -> Bool {
  @unit is some(unit) and unit.terms == [Term { name: "%", power: 1 }]
}

fn Side.absolute_unit(self) -> Unit? {
  if @is_percent() { none } else { @unit }
}

// In 230 V [+10, -15 %], the 10 could be in V or in %.
fn Side.is_doubtful(self, other: Side, figure_unit: Unit) -> Bool {
  @unit is none
    and not tokens.is_zero(@reach.numerator)
    and other.unit is some(unit)
    and powers_in(unit) != powers_in(figure_unit)
}

// This leaves out delta, since a scale in a tolerance stands for its degree anyway.
fn powers_in(unit: Unit) -> Map<Text, i128> {
  var powers = Map<Text, i128>()
  for term in unit.terms { powers.get_or_insert(term.name, 0) += term.power }
  powers
}

fn Side.deviation(self, figure_unit: Unit) -> Deviation {
  if @is_percent() { :percent(@reach) } else { :absolute(@reach, @unit else figure_unit) }
}

pub fn read_figure(edit input: Scanner) -> Expression {
  ratio = tokens.read_ratio(edit input)
  own_unit = tokens.eat_unit(edit input)
  _ = input.skip_to_token()
  start = input.offset()
  (upper, lower) = read_sides(edit input)
  if own_unit is none
      and upper.unit is some(one)
      and lower.unit is some(other)
      and tokens.normalized(one.text) != tokens.normalized(other.text) {
    fail input.error_at(start, "write the figure's unit before tolerances in different units")
  }

  if own_unit is some(own) and (upper.is_doubtful(lower, own) or lower.is_doubtful(upper, own)) {
    fail input.error_at(start, "write a unit on both sides of this tolerance")
  }

  // 25 +- 0.02 mm means 25 mm +- 0.02.
  borrowed = if own_unit is none { upper.absolute_unit() else lower.absolute_unit() } else { none }
  unit = own_unit else borrowed else Unit.plain_number()
  figure = Figure { ratio, unit, is_unit_borrowed: borrowed is not none }
  :toleranced(figure, upper.deviation(unit), lower.deviation(unit))
}

// Reads "+- 0.02" or "[+0.021, -0]", and returns the upper side and the lower side.
fn read_sides(edit input: Scanner) -> (Side, Side) {
  if marks.any(mark => input.eat_token(mark)) {
    side = read_side(edit input)
    return (side, side.negated())
  }

  input.expect_token("[")
  input.expect_token("+")
  upper = read_side(edit input)
  input.expect_token(",")
  input.expect_token("-")
  lower = read_side(edit input)
  input.expect_token("]")
  (upper, lower.negated())
}

fn read_side(edit input: Scanner) -> Side {
  if input.skip_to_token() == '-' { fail input.error("a tolerance can't be negative") }

  reach = tokens.read_ratio(edit input)
  Side { reach, unit: tokens.eat_unit(edit input) }
}
