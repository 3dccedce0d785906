// An exact value, and the range that it could really be in, given the digits and the tolerances of
// the measurements that went into it.
import ./arithmetic { Arithmetic, Fraction }
import ./syntax { Number }

pub type Estimate {
  pub readonly value: Fraction,
  pub readonly low: Fraction,
  pub readonly high: Fraction,
}

pub Estimate is Equal

// The divisor is zero, or its measurements are too coarse to tell it from zero.
pub type BadDivisor = zero | may_be_zero

pub fn Estimate.exact(value: Fraction) -> Estimate { Estimate { value, low: value, high: value } }

// A measurement is taken to be right to half of its last digit.
pub fn Estimate.measured(number: Number) -> Estimate {
  value = Arithmetic.read_decimal(number.text)
  margin = Arithmetic.read_decimal("0.5e{number.last_place}")
  Estimate { value, low: Arithmetic.subtract(value, margin), high: Arithmetic.add(value, margin) }
}

// Zero, with a range on one side of it. Adding this to a figure gives it one side of a tolerance.
pub fn Estimate.reaching(end: Fraction) -> Estimate { spanning(Fraction.whole(0), [end]) }

pub fn Estimate.is_exact(self) -> Bool { @low == @high }

// The ends of the range are inside it.
pub fn Estimate.rules_out(self, number: Fraction) -> Bool {
  Arithmetic.is_less(number, @low) or Arithmetic.is_less(@high, number)
}

// The furthest that the truth could be from the value.
pub fn Estimate.margin(self) -> Fraction {
  downward = Arithmetic.subtract(@value, @low)
  upward = Arithmetic.subtract(@high, @value)
  if Arithmetic.is_less(downward, upward) { upward } else { downward }
}

// Returns `value`, with the narrowest range that also has all of `extremes` in it.
fn spanning(value: Fraction, extremes: [Fraction]) -> Estimate {
  var low = value, high = value
  for extreme in extremes {
    if Arithmetic.is_less(extreme, low) { low = extreme }
    if Arithmetic.is_less(high, extreme) { high = extreme }
  }

  Estimate { value, low, high }
}

pub fn Estimate.plus(self, other: Estimate) -> Estimate {
  Estimate {
    value: Arithmetic.add(@value, other.value),
    low: Arithmetic.add(@low, other.low),
    high: Arithmetic.add(@high, other.high),
  }
}

pub fn Estimate.minus(self, other: Estimate) -> Estimate {
  Estimate {
    value: Arithmetic.subtract(@value, other.value),
    low: Arithmetic.subtract(@low, other.high),
    high: Arithmetic.subtract(@high, other.low),
  }
}

pub fn Estimate.times(self, other: Estimate) -> Estimate {
  if not other.low.is_negative() { return @scaled_by(other) }
  if not @low.is_negative() { return other.scaled_by(self) }

  spanning(Arithmetic.multiply(@value, other.value), [
    Arithmetic.multiply(@low, other.low),
    Arithmetic.multiply(@low, other.high),
    Arithmetic.multiply(@high, other.low),
    Arithmetic.multiply(@high, other.high),
  ])
}

// The signs tell which products are the ends of the range, which saves comparing long numbers.
fn Estimate.scaled_by(self, factor: Estimate) -> Estimate {
  require not factor.low.is_negative()

  Estimate {
    value: Arithmetic.multiply(@value, factor.value),
    low: Arithmetic.multiply(@low, if @low.is_negative() { factor.high } else { factor.low }),
    high: Arithmetic.multiply(@high, if @high.is_negative() { factor.low } else { factor.high }),
  }
}

// Whether the value isn't zero, and its whole range is on one side of zero.
pub spec fn Estimate.can_divide(self) -> Bool {
  not @value.is_zero() and (@low.is_positive() or @high.is_negative())
}

pub fn Estimate.over(self, divisor: Estimate) -> Estimate {
  claim succeeds == divisor.can_divide()

  @times(divisor.to_the(-1))
}

pub fn Estimate.to_the(self, exponent: Int) -> Estimate {
  claim succeeds == (exponent >= 0 or @can_divide())

  may_be_zero = not @low.is_positive() and not @high.is_negative()
  if exponent < 0 and @value.is_zero() { fail BadDivisor.zero }
  if exponent < 0 and may_be_zero { fail BadDivisor.may_be_zero }

  // An even power turns round at zero, so the ends of the range aren't its only extremes.
  var extremes: List<Fraction> = [
    Arithmetic.power(@low, exponent),
    Arithmetic.power(@high, exponent),
  ]
  if may_be_zero and exponent > 0 { extremes.push(Fraction.whole(0)) }
  spanning(Arithmetic.power(@value, exponent), extremes)
}
