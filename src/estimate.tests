fn tenths(count: Int) -> Estimate {
  Estimate.measured(Number { text: "{count}e-1", last_place: -1 })
}

fn Estimate.texts(self) -> List<Text> { [@low.text(), @value.text(), @high.text()] }

fn Estimate.allows(self, truth: Fraction) -> Bool {
  not Arithmetic.is_less(truth, @low) and not Arithmetic.is_less(@high, truth)
}

test "a measurement is right to half of its last digit" {
  expect tenths(20).texts() == ["39/20", "2", "41/20"]
  expect Estimate.measured(Number { text: "1.2e3", last_place: 2 }).texts()
    == ["1150", "1200", "1250"]
}

test "a range is no wider than the worst case" {
  expect tenths(20).plus(tenths(10)).texts() == ["29/10", "3", "31/10"]
  expect tenths(20).minus(tenths(10)).texts() == ["9/10", "1", "11/10"]
  expect tenths(20).times(tenths(-10)).texts() == ["-861/400", "-2", "-741/400"]
  expect tenths(20).over(tenths(10)).texts() == ["13/7", "2", "41/19"]
  expect tenths(20).over(tenths(10)).margin().text() == "3/19"
  expect tenths(0).to_the(2).texts() == ["0", "0", "1/400"]
  expect tenths(0).to_the(0).texts() == ["1", "1", "1"]
}

test "nothing is divided by what might be zero" {
  expect tenths(1).over(tenths(0)) fails BadDivisor.zero
  expect tenths(1).over(tenths(11).minus(tenths(10))) fails BadDivisor.may_be_zero
}

// Every range from -3 to 3, with every value in it, as (low, value, high). Three numbers on each
// side of zero allow all of their signs and ties, and let either side of a range be the longer.
fn small_ranges() -> List<(Int, Int, Int)> {
  var ranges = List<(Int, Int, Int)>()
  for low in -3..=3 {
    for value in low..=3 {
      for high in value..=3 { ranges.push((low, value, high)) }
    }
  }

  ranges
}

fn whole_estimate(low: Int, value: Int, high: Int) -> Estimate {
  Estimate { value: Fraction.whole(value), low: Fraction.whole(low), high: Fraction.whole(high) }
}

test "both ends of a product are the worst case, however its parts lie about zero" {
  (a_low, a, a_high) = each(small_ranges())
  for (b_low, b, b_high) in small_ranges() {
    var low = a * b, high = a * b
    for x in a_low..=a_high {
      for y in b_low..=b_high {
        low = min(low, x * y)
        high = max(high, x * y)
      }
    }

    expect whole_estimate(a_low, a, a_high).times(whole_estimate(b_low, b, b_high))
      == whole_estimate(low, a * b, high)
  }
}

type Reading = Int where -12 <= it <= 12  // In tenths.
type Slip = Int where -5 <= it <= 5       // In hundredths.
type Exponent = Int where -3 <= it <= 4

test "the true result is always in the range" (
  a: Reading,
  a_slip: Slip,
  b: Reading,
  b_slip: Slip,
  exponent: Exponent,
) {
  true_a = Arithmetic.read_decimal("{a * 10 + a_slip}e-2")
  true_b = Arithmetic.read_decimal("{b * 10 + b_slip}e-2")
  expect tenths(a).plus(tenths(b)).allows(Arithmetic.add(true_a, true_b))
  expect tenths(a).minus(tenths(b)).allows(Arithmetic.subtract(true_a, true_b))
  expect tenths(a).times(tenths(b)).allows(Arithmetic.multiply(true_a, true_b))
  if b != 0 {
    expect tenths(a).over(tenths(b)).allows(Arithmetic.divide(true_a, true_b))
  }

  if a != 0 or exponent >= 0 {
    expect tenths(a).to_the(exponent).allows(Arithmetic.power(true_a, exponent))
  }
}
