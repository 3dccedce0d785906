// Makes up calculations for drawn tests, and works them out by brute force.
import random
import ./rational { Rational, ten_to_the }
import ./world { Powers, TrueUnit, World, base_unit, combined }

const max_weight = 12  // This keeps a chain of powers from making enormous numbers.

// From the loosest binding to the tightest.
pub type Shape = toleranced | sum | product | single

pub data Formula {
  text: Text,
  shape: Shape = :single,
  bases: Powers,
  is_temperature: Bool = false,
  has_tolerance: Bool = false,
  units: List<TrueUnit>,  // All that go into it.
  weight: Int = 1,        // How many numbers go into it, counting a square's twice.
  amount: Amount?,        // It has none if it should be withheld.
}

// In base units.
pub data Amount {
  value: Rational,
  // What it comes to if each measurement is off by a drawn part of what it may be.
  truth: Rational,
  corners: List<Rational>,  // What it comes to for every mix of its parts' highest and lowest.
}

pub type Operand = measurement | exact | temperature | toleranced | quotient | earlier_line

pub type Step =
  | add(Operand)
  | subtract(Operand)
  | multiply(Operand)
  | divide(Operand)
  | divide_into(Operand)
  | negate
  | raise

fn literal(unit: TrueUnit, is_exact: Bool, edit rng: random.Rng) -> Formula {
  // Some readings are so coarse that their ranges are lopsided, or reach past zero.
  limit = [3, 30, 3000][rng.below(3)]
  (steps, place) = (rng.below(limit + 2) - limit / 3, rng.below(4) - 2)
  text = if place == -1 and steps >= 0 { "{steps / 10}.{steps % 10}" } else { "{steps}e{place}" }
  if is_exact { return exactly(text, unit) }

  amounts = [0, rng.below(11) - 5, -5, 5].map(
    tenths => unit.in_base_units(Rational(steps * 10 + tenths).times(ten_to_the(place - 1)))
  )
  amount = Amount { value: amounts[0], truth: amounts[1], corners: amounts[2..] }
  Formula { ..exactly(text, unit), text: "{text}{unit.suffix()}", amount }.if_physical()
}

// One side of a tolerance. Its size is in base units.
data Side { text: Text, size: Rational, units: List<TrueUnit> = [] }

// It's bare, in %, or in any unit of the figure's dimension, which may be a scale.
fn any_side(figure: Formula, value: Rational, drawn: World, edit rng: random.Rng) -> Side {
  number = ["0", "{rng.below(30)}", "0.0{rng.below(100)}", "{1 + rng.below(9)}/64"][rng.below(4)]
  (count, own) = (Rational.parse(number), figure.units[0])
  other = if own.bases == base_unit("K").bases and rng.below(2) == 0 {
    drawn.any_scale(edit rng)
  } else {
    drawn.any_product(edit rng).padded_to(own.bases)
  }

  match rng.below(3) {
    0 if not figure.is_temperature and not own.bases.is_empty() => Side {
      text: "{number} %",
      size: count.times(value.distance(Rational(0))).over(Rational(100)),
    }
    1 if not own.terms.is_empty() and not other.terms.is_empty() => Side {
      text: "{number}{other.suffix()}",
      size: count.times(other.size),
      units: [other],
    }
    else => Side { text: number, size: count.times(own.size) }
  }
}

// In brackets, a side that isn't zero needs a unit if the other has one that isn't the figure's.
fn Side.text_beside(self, other: Side, own: TrueUnit) -> Text {
  is_foreign = other.text.cut(' ').1 is some(unit) and unit != own.text()
  if is_foreign and not @text.has(' ') and @size.sign() != 0 { @text + own.suffix() } else { @text }
}

fn toleranced(unit: TrueUnit, drawn: World, edit rng: random.Rng) -> Formula {
  number = "{rng.below(400) - 100}{["", ".50", "/3"][rng.below(3)]}"
  (figure, value) = (exactly(number, unit), unit.in_base_units(Rational.parse(number)))
  is_even = rng.below(2) == 0
  upper = any_side(figure, value, drawn, edit rng)
  lower = if is_even { upper } else { any_side(figure, value, drawn, edit rng) }
  tolerance = if is_even {
    "+- {upper.text}"
  } else {
    "[+{upper.text_beside(lower, unit)}, -{lower.text_beside(upper, unit)}]"
  }

  (low, high) = (value.minus(lower.size), value.plus(upper.size))
  truth = low.plus(high.minus(low).times(Rational(rng.below(5), 4)))
  Formula {
    ..figure,
    text: "{number}{unit.suffix()} {tolerance}",
    shape: :toleranced,
    has_tolerance: true,
    units: [unit] + upper.units + lower.units,
    amount: Amount { value, truth, corners: [low, high] },
  }.if_physical()
}

fn exactly(number: Str, unit: TrueUnit) -> Formula {
  value = unit.in_base_units(Rational.parse(number))
  amount = Amount { value, truth: value, corners: [value] }
  Formula {
    text: "exact {number}{unit.suffix()}",
    bases: unit.bases,
    is_temperature: unit.zero is not none,
    units: [unit],
    amount,
  }
}

fn Formula.if_physical(self) -> Formula {
  is_too_cold = @is_temperature and @amount is some(amount) and amount.value.sign() < 0
  if is_too_cold { Formula { ..self, amount: none } } else { self }
}

fn operate(left: Rational, operator: Char, right: Rational) -> Rational {
  match operator {
    '+' => left.plus(right)
    '-' => left.minus(right)
    '*' => left.times(right)
    else => left.over(right)
  }
}

fn Amount.may_be_zero(self) -> Bool {
  @corners.any(corner => corner.sign() <= 0) and @corners.any(corner => corner.sign() >= 0)
}

fn joined_amount(left: Amount?, operator: Char, right: Amount?) -> Amount? {
  (a, b) = (try left, try right)
  if operator == '/' and b.may_be_zero() { return none }
  Amount {
    value: operate(a.value, operator, b.value),
    truth: operate(a.truth, operator, b.truth),
    corners: a.corners.flat_map(x => b.corners.map(y => operate(x, operator, y))),
  }
}

fn Amount.raised(self, exponent: Int) -> Amount? {
  if exponent < 0 and @may_be_zero() { return none }
  corners = if @may_be_zero() { @corners + [Rational(0)] } else { @corners }
  Amount {
    value: @value.to_the(exponent),
    truth: @truth.to_the(exponent),
    corners: corners.map(corner => corner.to_the(exponent)),
  }
}

fn Formula.joined(self, operator: Char, right: Formula) -> Formula {
  shape: Shape = if operator is '+' | '-' { :sum } else { :product }
  left_text = if Int(@shape) < Int(shape) { "({@text})" } else { @text }
  right_text = if Int(right.shape) <= Int(shape) { "({right.text})" } else { right.text }
  Formula {
    text: "{left_text} {operator} {right_text}",
    shape,
    bases: combined(@bases, right.bases, match operator {
      '*' => 1
      '/' => -1
      else => 0
    }),
    is_temperature: @is_temperature != right.is_temperature,
    has_tolerance: @has_tolerance or right.has_tolerance,
    units: @units + right.units,
    weight: @weight + right.weight,
    amount: joined_amount(@amount, operator, right.amount),
  }
}

fn Formula.as_difference(self) -> Formula {
  if @is_temperature { @joined('-', exactly("0", base_unit("K"))) } else { self }
}

// Makes it something that can be added to `other`.
fn Formula.made_like(self, other: Formula) -> Formula {
  if @bases == other.bases { return @as_difference() }
  @as_difference()
    .joined('*', exactly("1", TrueUnit {}.padded_to(combined(other.bases, @bases, -1))))
}

pub fn Amount.lowest_and_highest(self) -> List<Rational> {
  var sorted = copy @corners
  sorted.sort_with((a, b) => a.is_less(b))
  [sorted[0], sorted[sorted.size - 1]]
}

// Whether no corner is as far from the value as 5 in the last of this many places.
pub fn Amount.justifies(self, places: Int, unit: TrueUnit) -> Bool {
  (value, too_far) = (unit.reading_of(@value), Rational(5).times(ten_to_the(-places)))
  @corners.all(corner => unit.reading_of(corner).distance(value).is_less(too_far))
}

pub data ModelLine { name: Text, formula: Formula, requested: TrueUnit?, places: Int? = none }

pub fn ModelLine.text(self) -> Text {
  unit = @requested else return "{@name} = {@formula.text}"
  rounding = if @places is some(count) { ", {count} places" } else { "" }
  "{@name} = {@formula.text} -> {unit.text()}{rounding}"
}

// Makes an answer ask for places: often the most that it justifies, or one more or one fewer.
pub fn ModelLine.with_places(self, edit rng: random.Rng) -> ModelLine {
  unit = @requested else return self
  var places = rng.below(21)
  if @formula.amount is some(amount) and rng.below(4) > 0 {
    while places > 0 and not amount.justifies(places, unit) { places -= 1 }
    places = (places + rng.below(3) - 1).clamp(0, 20)
  }

  ModelLine { ..self, places }
}

pub data ModelSheet { drawn: World, lines: List<ModelLine> = [] }

type Steps = List<Step> where it.size <= 4
pub data Plan { first: Operand, steps: Steps, is_answer: Bool }

pub type Plans = List<Plan> where it.size <= 5

// Its units all agree, and its last line is an answer.
pub fn ModelSheet.new(plans: Plans, last: Plan, seed: u64) -> ModelSheet {
  var rng = random.new(seed)
  drawn =
    World([:base, :multiple, :scale, :multiple, :restatement(none), :scale, :multiple], edit rng)
  var sheet = ModelSheet { drawn }
  for plan in plans + [Plan { ..last, is_answer: true }] { sheet.add(plan, edit rng) }
  sheet
}

pub fn ModelSheet.text(self) -> Text { @lines.map(line => line.text()).join("\n") }

fn ModelSheet.add(edit self, plan: Plan, edit rng: random.Rng) {
  var formula = @operand(plan.first, edit rng)
  for step in plan.steps {
    next = @after(formula, step, edit rng)
    if next.weight <= max_weight { formula = next }
  }

  unit = if formula.is_temperature {
    @drawn.any_scale(edit rng)
  } else {
    @drawn.any_product(edit rng).padded_to(formula.bases)
  }

  requested = if plan.is_answer { some(unit) } else { none }
  @lines.push(ModelLine { name: "x{@lines.size}", formula: formula.if_physical(), requested })
}

fn ModelSheet.operand(self, operand: Operand, edit rng: random.Rng) -> Formula {
  // Its range is lopsided, so its two ends can't be mistaken for each other.
  if operand is :quotient {
    return @operand(:measurement, edit rng).joined('/', @operand(:measurement, edit rng))
  }

  if operand is :earlier_line and not @lines.is_empty() {
    line = @lines[rng.below(@lines.size)]
    amount = line.formula.amount.map(each => Amount { ..each, corners: each.lowest_and_highest() })
    return Formula { ..line.formula, text: line.name, shape: :single, amount }
  }

  unit = if operand is :temperature or operand is :toleranced and rng.below(4) == 0 {
    @drawn.any_scale(edit rng)
  } else {
    @drawn.any_product(edit rng)
  }

  if operand is :toleranced { return toleranced(unit, @drawn, edit rng) }
  literal(unit, operand is :exact, edit rng)
}

fn ModelSheet.after(self, formula: Formula, step: Step, edit rng: random.Rng) -> Formula {
  plain = formula.as_difference()
  match step {
    :add(operand) => {
      right = @operand(operand, edit rng)
      if right.is_temperature {
        formula.made_like(right).joined('+', right)
      } else {
        formula.joined('+', right.made_like(formula))
      }
    }
    :subtract(operand) => {
      right = @operand(operand, edit rng)
      formula.joined(
        '-',
        if formula.is_temperature and right.is_temperature {
          right
        } else {
          right.made_like(formula)
        },
      )
    }
    :multiply(operand) => plain.joined('*', @operand(operand, edit rng).as_difference())
    :divide(operand) => plain.joined('/', @operand(operand, edit rng).as_difference())
    :divide_into(operand) => @operand(operand, edit rng).as_difference().joined('/', plain)
    :negate => Formula { ..plain.joined('*', exactly("-1", TrueUnit {})), text: "-({plain.text})" }
    :raise => {
      exponent = rng.below(6) - 2
      Formula {
        ..plain,
        text: "({plain.text})^{exponent}",
        bases: combined(Map(), plain.bases, exponent),
        weight: plain.weight * max(1, exponent.abs()),
        amount: plain.amount?.raised(exponent),
      }
    }
  }
}
