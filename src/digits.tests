import scan
import ./syntax { Comparison, Number }
import ./tokens

fn ratio(numerator: Int, denominator: Int) -> Fraction {
  Arithmetic.divide(Fraction.whole(numerator), Fraction.whole(denominator))
}

fn number(text: Str) -> Number {
  var input = scan.new(text)
  tokens.read_number(edit input)
}

fn scaled(reading: Str, numerator: Int, denominator: Int) -> Estimate {
  Estimate.measured(number(reading)).times(Estimate.exact(ratio(numerator, denominator)))
}

fn shown(reading: Str, numerator: Int, denominator: Int) -> Text {
  justified(scaled(reading, numerator, denominator))
}

test shown {
  "12.50", 1, 1       => "12.50"
  "1200", -1, 1       => "-1200"
  "1.2e3", 1, 1       => "1.2e3"
  "0.0", 1, 1         => "0.0"
  "0e2", 1, 1         => "0e2"
  "0.000001", 1, 1    => "0.000001"
  "1.50e-7", 1, 1     => "1.50e-7"
  "36", 3048, 10000   => "11.0"
  "1.00", 10000, 3048 => "3.28"
  "1.0", 254, 10      => "25"
  "1.0", 49, 10       => "4.9"
  "1.0", 5, 1         => "5.0"
  "1.0", 99, 10       => "9.9"
  "1.0", 10, 1        => "10"
  "25", 1, 2          => "12.5"
  "27", 1, 2          => "13.5"
  "5", 5, 2           => "12"
  "9", 3, 2           => "14"
  "199", 1, 20        => "9.95"
  "83", 12, 100       => "10.0"
}

fn in_full(numerator: Int, denominator: Int) -> Text {
  exactly_with_hint(ratio(numerator, denominator), " m")
}

test in_full {
  0, 1         => "0 m"
  5000, 1      => "5000 m"
  -127, 5000   => "-0.0254 m"
  1, 1024      => "0.0009765625 m"
  1, 400000000 => "2.5e-9 m"
  1250, 381    => "1250/381 m (about 3.280840)"
  -1, 30       => "-1/30 m (about -0.03333333)"
}

fn with_places(number: Str, places: Places) -> Text {
  to_places(Arithmetic.read_decimal(number), places)
}

test with_places {
  "25.4", 3    => "25.400"
  "0.125", 2   => "0.12"
  "0.135", 2   => "0.14"
  "-2.5", 0    => "-2"
  "-3.5", 0    => "-4"
  "1.3496", 1  => "1.3"
  "9.995", 2   => "10.00"
  "-0.006", 2  => "-0.01"
  "-0.005", 2  => "0.00"
  "-0.5", 0    => "0"
  "1.26e-7", 8 => "0.00000013"
  "0", 20      => "0.00000000000000000000"
  "2/3", 20    => "0.66666666666666666667"
  "1e25", 0    => "10000000000000000000000000"
}

test "a margin is rounded up" {
  expect margin(ratio(1, 20)) == "0.050"
  expect margin(ratio(1, 3)) == "0.34"
  expect margin(ratio(161, 1)) == "1.7e2"
}

fn cubed_ends(reading: Str, numerator: Int, denominator: Int) -> (Text, Text) {
  ends(
    Estimate.measured(number(reading))
      .to_the(3)
      .times(Estimate.exact(ratio(numerator, denominator)))
  )
}

// In the last two, rounding up gives the margin a third digit: 0.100.
test cubed_ends {
  "1", 1, 1      => ("0.1", "3.4")
  "1", -1, 1     => ("-3.4", "-0.1")
  "1", 8, 1      => ("1", "27")
  "1e1", 3, 1    => ("3e2", "1.02e4")
  "1e-3", 1, 1   => ("1e-10", "3.4e-9")
  "1", 1, 2      => ("0.0", "1.7")
  "1", -1, 2     => ("-1.7", "0.0")
  "1", 42, 1000  => ("0.005", "0.142")
  "1", -42, 1000 => ("-0.142", "-0.005")
}

// The range is 1/3 to 1, and its margin is 0.34.
fn ends_of_thirds(comparison: Comparison, bound: Str) -> (Text, Text) {
  ends_against(scaled("1", 2, 3), Limit(comparison, number(bound)))
}

test ends_of_thirds {
  :at_least, "0.33"     => ("0.33", "1.00")
  :at_least, "0.331"    => ("0.333", "1.000")
  :at_least, "0.33334"  => ("0.33", "1.00")
  :at_least, "1"        => ("0.33", "1.00")
  :at_least, "1.000001" => ("0.33", "1.00")
  :at_most, "0.32999"   => ("0.33", "1.00")
  :at_most, "0.33"      => ("0.333", "1.000")
  :at_most, "1"         => ("0.33", "1.00")
}

test "the ends get just as many places as the verdict needs" {
  threes = "3".repeat(each(2..40))
  expect ends_of_thirds(:at_least, "0.{threes}").0 == "0.{threes}"
  expect ends_of_thirds(:at_most, "0.{threes}").0 == "0.{threes}3"
}

type Positive = Int where 1 <= it <= 1_000_000

test "the last digit is out by less than 5.5, and one more could be moved by 5" (
  reading: u16,
  exponent: i8,
  numerator: Positive,
  denominator: Positive,
) {
  estimate = scaled("{reading}e{exponent}", numerator, denominator)
  text = justified(estimate)
  (value, place) = (Arithmetic.read_decimal(text), number(text).last_place)
  allowed = Arithmetic.read_decimal("5.5e{place}")
  expect Arithmetic.is_less(Arithmetic.subtract(value, estimate.low), allowed)
  expect Arithmetic.is_less(Arithmetic.subtract(estimate.high, value), allowed)
  expect not Arithmetic.is_less(
    Arithmetic.subtract(estimate.high, estimate.low),
    Arithmetic.read_decimal("1e{place}"),
  )
}

test "a number that's written in full is the same number" (numerator: i32, denominator: Positive) {
  exact = ratio(numerator, denominator)
  expect Arithmetic.read_decimal(exactly(exact)) == exact
}
