// These tests call the real Python, in its sandbox.

type Denominator = Int where 1 <= it <= 1000

// Writes a fraction in lowest terms, without Python.
fn reduced(numerator: Int, denominator: Int) -> Fraction {
  common = numerator.gcd(denominator) * denominator.sign()
  (top, bottom) = (numerator / common, denominator / common)
  Fraction { hex: if bottom == 1 { top.hex(1) } else { "{top.hex(1)}/{bottom.hex(1)}" } }
}

test "decimals are read exactly" {
  expect Arithmetic.read_decimal("0.1").text() == "1/10"
  expect Arithmetic.read_decimal("-12.50").text() == "-25/2"
  expect Arithmetic.read_decimal("1.2e-3").text() == "3/2500"
  expect Arithmetic.read_decimal("-0.0").is_zero()
}

test "Python agrees with school arithmetic" (a: i16, b: Denominator, c: i16, d: Denominator) {
  (left, right) = (reduced(a, b), reduced(c, d))
  expect Arithmetic.add(left, right) == reduced(a * d + c * b, b * d)
  expect Arithmetic.subtract(left, right) == reduced(a * d - c * b, b * d)
  expect Arithmetic.multiply(left, right) == reduced(Int(a) * c, b * d)
  expect Arithmetic.power(left, 3) == reduced(Int(a).pow(3), b.pow(3))
  expect Arithmetic.is_less(left, right) == (a * d < c * b)
  expect left.is_negative() == (a < 0) and left.is_positive() == (a > 0)
  if c != 0 {
    expect Arithmetic.divide(left, right) == reduced(a * d, b * c)
    expect Arithmetic.power(right, -2) == reduced(d * d, Int(c) * c)
  }
}

test "a number may have thousands of digits" {
  large = Arithmetic.power(Fraction.whole(10), 5000)
  expect Arithmetic.add(large, Fraction.whole(1)).text() == "1" + "0".repeat(4999) + "1"
}
