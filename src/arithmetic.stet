// Exact arithmetic, which Python's fractions module does. arithmetic.py answers the port.

// A fraction as Python writes it, such as "3" or "-5/9". It's always in lowest terms, so two of
// them are equal just when their texts are.
pub data Fraction { text: Text }

pub fn Fraction.whole(number: Int) -> Fraction { Fraction { text: "{number}" } }
pub fn Fraction.is_zero(self) -> Bool { @text == "0" }
pub fn Fraction.is_negative(self) -> Bool { @text.starts_with("-") }
pub fn Fraction.is_positive(self) -> Bool { not @is_zero() and not @is_negative() }

pub port Arithmetic {
  // Reads a decimal, such as "-12.50" or "1.2e-3".
  read_decimal(decimal: Str) readonly -> Fraction

  add(left: Fraction, right: Fraction) readonly -> Fraction
  subtract(left: Fraction, right: Fraction) readonly -> Fraction
  multiply(left: Fraction, right: Fraction) readonly -> Fraction

  divide(dividend: Fraction, divisor: Fraction) readonly -> Fraction
    require not divisor.is_zero()

  power(base: Fraction, exponent: Int) readonly -> Fraction
    require exponent >= 0 or not base.is_zero()

  is_less(left: Fraction, right: Fraction) readonly -> Bool

  // The nearest whole number. A tie goes to the even one.
  round_to_nearest(number: Fraction) readonly -> Fraction
  round_up(number: Fraction) readonly -> Fraction

  // The power of ten of the number's first digit: -2 for 0.05.
  first_place(number: Fraction) readonly -> Int
    require not number.is_zero()

  // How many digits the number has after its point, or none if they never end.
  decimal_places(number: Fraction) readonly -> Size?
}
