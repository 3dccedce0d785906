// Reads a figure with its tolerance, such as 25 mm +- 0.02 or 25 mm [+0.021, -0].
import scan { Scanner }
import ./spelling
import ./syntax { Deviation, Expression, Figure, Ratio, Term, Unit }
import ./tokens

const marks: List<Text> = ["+-", "+/-", "±"]

fn is_next(edit input: Scanner) -> Bool {
  _ = input.skip_to_token()
  input.rest.starts_with("[") or marks.any(mark => input.rest.starts_with(mark))
}

// Where a tolerance can't be, +- mustn't be taken for adding a negative number.
pub fn refuse_next(edit input: Scanner) {
  if is_next(edit input) {
    fail input.error("a figure with its tolerance must be a whole formula, or alone in parentheses")
  }
}

// The sign that's next would add or subtract. But on a drawing, 25 +0.021 -0.013 isn't a sum.
pub fn refuse_loose_side(input: Scanner) {
  follows_space = input.text_since(0).bytes.last() is some(byte) and byte.is_space()
  var ahead = copy input
  _ = ahead.next()
  if follows_space and tokens.number_is_next(ahead) {
    fail input.error(
      "use brackets for a tolerance, as in 25 [+2, -1], or a space after the sign for a sum"
    )
  }
}

// This doesn't read the figure as a fraction, since 1/0 with no tolerance is a division.
pub fn figure_is_next(input: Scanner) -> Bool {
  var ahead = copy input
  _ = ahead.eat_token("-")
  _ = ahead.skip_to_token()
  if not tokens.number_is_next(ahead) { return false }

  _ = tokens.read_number(edit ahead)
  if tokens.denominator_is_next(ahead) and ahead.eat("/") { _ = tokens.read_number(edit ahead) }
  _ = tokens.eat_unit(edit ahead)
  is_next(edit ahead)
}

pub fn read_figure(edit input: Scanner) -> Expression {
  ratio = tokens.read_ratio(edit input)
  own_unit = tokens.eat_unit(edit input)
  _ = input.skip_to_token()
  start = input.offset()
  tolerance = read_tolerance(edit input)
  if tolerance.doubt(own_unit) is some(doubt) { fail input.error_at(start, doubt.advice) }

  figure = if own_unit is some(unit) {
    Figure { ratio, unit }
  } else {
    tolerance.bare_figure(ratio)
  }

  upper = tolerance.upper.deviation(figure.unit)
  lower = tolerance.lower.deviation(figure.unit)
  :toleranced(figure, upper, lower)
}

// Reads "+- 0.02" or "[+0.021, -0]".
fn read_tolerance(edit input: Scanner) -> Tolerance {
  if marks.any(mark => input.eat_token(mark)) {
    side = read_side(edit input)
    return Tolerance { upper: side, lower: side.negated() }
  }

  input.expect_token("[")
  input.expect_token("+")
  upper = read_side(edit input)
  input.expect_token(",")
  input.expect_token("-")
  lower = read_side(edit input)
  input.expect_token("]")
  Tolerance { upper, lower: lower.negated() }
}

fn read_side(edit input: Scanner) -> Side {
  if input.skip_to_token() == '-' { fail input.error("a tolerance can't be negative") }

  reach = tokens.read_ratio(edit input)
  Side { reach, unit: tokens.eat_unit(edit input) }
}

// A tolerance as it was written, where either side may have no unit.
data Tolerance { upper: Side, lower: Side }
data Side { reach: Ratio, unit: Unit? }

// Why the units in a pair of brackets could be taken in two ways.
table Doubt           | advice: Str {
  two_units_to_borrow | "write the figure's unit before tolerances in different units"
  bare_side           | "write a unit on both sides of this tolerance"
}

fn Tolerance.doubt(self, figure_unit: Unit?) -> Doubt? {
  match (figure_unit, @upper.unit, @lower.unit) {
    // 25 [+2 mm, -1 in] could be 25 mm or 25 in.
    (none, some(one), some(other)) if not are_written_alike(one, other) => :two_units_to_borrow
    // In 230 V [+10, -15 %], the 10 could be in V or in %. A zero is the same in either.
    (some(own), none, some(other)) if not @upper.is_zero() and not have_same_powers(own, other) =>
      :bare_side
    (some(own), some(other), none) if not @lower.is_zero() and not have_same_powers(own, other) =>
      :bare_side
    else => none
  }
}

// The strict comparison, for a unit that the figure would borrow. How that's written matters, since
// delta decides whether the figure is a temperature, and its chain is headed by its text. So kg*m
// and m*kg differ here, and so do degC and delta degC.
fn are_written_alike(one: Unit, other: Unit) -> Bool {
  spelling.normalized(one.text) == spelling.normalized(other.text)
}

// The loose comparison, for two units that a bare side could be in. The side is as long in kg*m as
// in m*kg, and in degC as in delta degC, since a scale in a tolerance stands for its degree. No
// definition is known yet, so only names are compared, and one that cancels out still counts.
fn have_same_powers(one: Unit, other: Unit) -> Bool { powers_by_name(one) == powers_by_name(other) }

fn powers_by_name(unit: Unit) -> Map<Text, i128> {
  var powers = Map<Text, i128>()
  for term in unit.terms { powers.get_or_insert(term.name, 0) += term.power }
  powers
}

// A figure that's written with no unit borrows its tolerance's, so 25 +- 0.02 mm is 25 mm +- 0.02.
fn Tolerance.bare_figure(self, ratio: Ratio) -> Figure {
  borrowed = @upper.absolute_unit() else @lower.absolute_unit()
  Figure { ratio, unit: borrowed else Unit.plain_number(), is_unit_borrowed: borrowed is not none }
}

fn Side.negated(self) -> Side { Side { ..self, reach: @reach.negated() } }

fn Side.is_zero(self) -> Bool { tokens.is_zero(@reach.numerator) }

// Here % is a share of the figure, whether or not a unit has that name.
fn Side.is_percent(self) -> Bool {
  @unit is some(unit) and unit.terms == [Term { name: "%", power: 1 }]
}

fn Side.absolute_unit(self) -> Unit? {
  if @is_percent() { none } else { @unit }
}

fn Side.deviation(self, figure_unit: Unit) -> Deviation {
  if @is_percent() { :percent(@reach) } else { :absolute(@reach, @unit else figure_unit) }
}
