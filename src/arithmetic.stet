// Exact arithmetic, which Python's fractions module does. arithmetic.py answers the port.

// A fraction in hexadecimal, such as "3" or "-5/c". It's always in lowest terms, so two of them are
// equal just when their texts are. Every operation reads and writes its numbers, which in decimal
// would take time that grows with the square of their length.
pub data Fraction { hex: Text }

pub fn Fraction.whole(number: Int) -> Fraction { Fraction { hex: number.hex(1) } }
pub fn Fraction.is_zero(self) -> Bool { @hex == "0" }
pub fn Fraction.is_negative(self) -> Bool { @hex.starts_with("-") }
pub fn Fraction.is_positive(self) -> Bool { not @is_zero() and not @is_negative() }

// In decimal, such as "3" or "-5/12".
pub fn Fraction.text(self) -> Text { Arithmetic.write(self) }

pub port Arithmetic {
  // Reads a decimal, such as "-12.50" or "1.2e-3".
  read_decimal(decimal: Str) readonly -> Fraction
  write(number: Fraction) readonly -> Text

  add(left: Fraction, right: Fraction) readonly -> Fraction
  subtract(left: Fraction, right: Fraction) readonly -> Fraction
  multiply(left: Fraction, right: Fraction) readonly -> Fraction

  divide(dividend: Fraction, divisor: Fraction) readonly -> Fraction
    require not divisor.is_zero()

  power(base: Fraction, exponent: Int) readonly -> Fraction
    require exponent >= 0 or not base.is_zero()

  is_less(left: Fraction, right: Fraction) readonly -> Bool

  // The nearest whole number. A tie goes to the even one.
  round_to_nearest(number: Fraction) readonly -> Fraction
  round_up(number: Fraction) readonly -> Fraction
  round_down(number: Fraction) readonly -> Fraction

  // The power of ten of the number's first digit: -2 for 0.05.
  first_place(number: Fraction) readonly -> Int
    require not number.is_zero()

  // How many digits the number has after its point, or none if they never end.
  decimal_places(number: Fraction) readonly -> Size?
}
