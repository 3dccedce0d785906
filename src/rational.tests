// Exact fractions for the tests' models, which share no arithmetic with the program or with Python.
import big { Integer }

// It's in lowest terms, and `bottom` is positive.
pub type Rational { top: Integer, bottom: Integer }

pub Rational is Shown {
  fn text(self) -> Text { "{@top}/{@bottom}" }
}

fn reduced(top: Integer, bottom: Integer) -> Rational {
  require not bottom.is_zero()

  common = Integer.from_sign_and_magnitude(bottom.negative, top.magnitude.gcd(bottom.magnitude))
  Rational { top: quotient(top, common), bottom: quotient(bottom, common) }
}

fn quotient(number: Integer, divisor: Integer) -> Integer {
  number.div_rounded(divisor, :half_even) else panic("a divisor isn't zero")
}

pub fn Rational.new(top: Int, bottom: Int = 1) -> Rational {
  reduced(Integer.from_int(top), Integer.from_int(bottom))
}

pub fn Rational.plus(self, other: Rational) -> Rational {
  reduced(@top.mul(other.bottom).add(other.top.mul(@bottom)), @bottom.mul(other.bottom))
}

pub fn Rational.times(self, other: Rational) -> Rational {
  reduced(@top.mul(other.top), @bottom.mul(other.bottom))
}

pub fn Rational.to_the(self, exponent: Int) -> Rational {
  (top, bottom) = (@top.pow(exponent.abs()), @bottom.pow(exponent.abs()))
  if exponent < 0 { reduced(bottom, top) } else { Rational { top, bottom } }
}

pub fn Rational.negated(self) -> Rational { Rational { ..self, top: @top.neg() } }
pub fn Rational.minus(self, other: Rational) -> Rational { @plus(other.negated()) }
pub fn Rational.over(self, other: Rational) -> Rational { @times(other.to_the(-1)) }
pub fn Rational.sign(self) -> Int { @top.sign() }

pub fn Rational.is_less(self, other: Rational) -> Bool {
  @top.mul(other.bottom).compare(other.top.mul(@bottom)) < 0
}

pub fn Rational.distance(self, other: Rational) -> Rational {
  if @is_less(other) { other.minus(self) } else { @minus(other) }
}

// The most steps of 10^place that don't exceed it.
pub fn Rational.steps_below(self, place: Int) -> Integer {
  steps = @over(ten_to_the(place))
  steps.top.div_rounded(steps.bottom, :floor) else panic("a divisor isn't zero")
}

pub fn ten_to_the(place: Int) -> Rational { Rational(10).to_the(place) }

// The power of ten of a decimal's last digit: 2 for "1.2e3".
pub fn last_place(decimal: Str) -> Int {
  (digits, exponent) = decimal.cut('e')
  ((exponent else "0").to_int() else panic("not an exponent")) - (digits.cut('.').1 else "").size
}

// Reads a decimal or a fraction, such as "-1.2e3" or "5/9".
pub fn Rational.parse(text: Str) -> Rational {
  if text.cut('/') is (top, some(bottom)) {
    return Rational.parse(top).over(Rational.parse(bottom))
  }

  top = Integer.parse_decimal(text.cut('e').0.replace(".", "")) else panic("not a number")
  Rational { top, bottom: Integer.from_int(1) }.times(ten_to_the(last_place(text)))
}

test "the models' fractions are exact" {
  expect Rational.parse("0.1").plus(Rational.parse("2e-1")) == Rational(3, 10)
  expect Rational.parse("-1.50e3").over(Rational.parse("-9/2")) == Rational(1000, 3)
  expect Rational(-2, 3).to_the(-3).distance(Rational(1)) == Rational(35, 8)
}
