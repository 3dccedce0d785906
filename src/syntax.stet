// A worksheet as it was written, before anything is worked out.
import ./arithmetic { Arithmetic, Fraction }

// A line of a worksheet, without its comment. Its place is a file and a number, as in "pump.txt:3".
pub data Line { place: Text, text: Text }

// A decimal as it was written, and the power of ten of its last digit: -2 for "1.50".
pub data Number { text: Text, last_place: Int }

pub fn Number.one() -> Number { Number { text: "1", last_place: 0 } }

pub fn Number.negated(self) -> Number {
  Number { ..self, text: if @text.strip_prefix("-") is some(size) { size } else { "-{@text}" } }
}

// An exact number, such as 0.0254 or 1/3.6. Its denominator isn't zero.
pub data Ratio { numerator: Number, denominator: Number = Number.one() }

pub fn Ratio.value(self) -> Fraction {
  Arithmetic.divide(
    Arithmetic.read_decimal(@numerator.text),
    Arithmetic.read_decimal(@denominator.text),
  )
}

pub fn Ratio.negated(self) -> Ratio { Ratio { ..self, numerator: @numerator.negated() } }

pub data Term { name: Text, power: Int }

// The first name after a number is always a unit.
pub type LaterPosition = Int where it >= 1

// A product of powers of named units, such as J/(kg*K). It may have the word delta before it.
pub data Unit {
  text: Text,
  terms: List<Term>,
  is_delta: Bool = false,
  // In a formula, the terms from this position on could also be read as calculations that multiply
  // or divide, as the d of 100 m/d could. Those before it are the first name, or are in parentheses
  // at the start.
  ambiguous_from: LaterPosition = 1,
}

pub fn Unit.plain_number() -> Unit { Unit { text: "1", terms: [] } }

// A reading on a new temperature scale, and the same temperature on a known one.
pub data FixedPoint { reading: Ratio, known_reading: Ratio }

pub data Scale { known: Text, first: FixedPoint, second: FixedPoint }

pub type Meaning =
  | base                   // base USD
  | multiple(Ratio, Unit)  // unit ft = 12 in
  | scale(Scale)           // scale degF: 32 = 0 degC, 212 = 100 degC

pub data Definition { name: Text, meaning: Meaning, line: Line }

// The named units that a definition is written in.
pub fn Definition.terms(self) -> List<Term> {
  match @meaning {
    :base => []
    :multiple(_, unit) => unit.terms
    :scale(scale) => [Term { name: scale.known, power: 1 }]
  }
}

pub type Amount = measured(Number) | exact(Ratio)

// A number and its unit, such as 12.5 L/min.
pub data Literal { amount: Amount, unit: Unit }

// The number that a tolerance is about, such as the 25 mm of 25 mm +- 0.02. It's always exact.
pub data Figure {
  ratio: Ratio,
  unit: Unit,
  is_unit_borrowed: Bool = false,  // It was written with none, and has its tolerance's.
}

// One side of a tolerance. Its number is negative if it's the lower side.
pub type Deviation = absolute(Ratio, Unit) | percent(Ratio)

spec fn Deviation.has_unit(self, unit: Unit) -> Bool { self is :absolute(_, own) and own == unit }

pub type Operator = add | subtract | multiply | divide

pub type Expression =
  | literal(Literal)
  | toleranced(figure: Figure, upper: Deviation, lower: Deviation)
  | name(Text)
  | negated(Expression)
  | power(Expression, Int)
  | series(Expression, List<(Operator, Expression)>)  // It's worked from left to right.

// Whether a number in the formula is written in this unit.
pub spec fn Expression.has_unit(self, unit: Unit) -> Bool {
  match self {
    :literal(literal) => literal.unit == unit
    :toleranced(figure, upper, lower) =>
      figure.unit == unit or upper.has_unit(unit) or lower.has_unit(unit)
    :name(_) => false
    :negated(inner) | :power(inner, _) => inner.has_unit(unit)
    :series(first, steps) => first.has_unit(unit) or any step in steps { step.1.has_unit(unit) }
  }
}

pub spec fn Expression.has_name(self, name: Str) -> Bool {
  match self {
    :literal(_) | :toleranced(_, _, _) => false
    :name(written) => written == name
    :negated(inner) | :power(inner, _) => inner.has_name(name)
    :series(first, steps) => first.has_name(name) or any step in steps { step.1.has_name(name) }
  }
}

pub table Comparison | symbol: Str {
  at_most            | "<="
  at_least           | ">="
}

pub const max_places = 20

// How many digits an answer is to have after its point.
pub type Places = Int where 0 <= it <= max_places

// A calculation that requests a unit is an answer, and the others are steps on the way to one.
pub data Calculation {
  role: Role,
  expression: Expression,
  requested: Unit?,
  places: Places? = none,  // Only the report uses this, so later lines get the unrounded value.
  line: Line,
} where role is :named(_) or requested is not none

// A check is worked out as an answer whose formula is the name that it checks, and whose requested
// unit is its limit's. It has no name of its own, so no other line can use it.
pub type Role = named(Text) | check(Check)

pub data Check { name: Text, comparison: Comparison, limit: Number }

pub data Worksheet { definitions: List<Definition> = [], calculations: List<Calculation> = [] }
