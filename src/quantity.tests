import sim
import tasks
import ./arithmetic { Arithmetic }
import ./syntax { Number }

fn unit(size: Str, base: Str) -> Measure {
  Measure { size: Arithmetic.read_decimal(size), dimension: Dimension.of_base(base) }
}

fn exactly(count: Int, measure: Measure) -> Quantity {
  Quantity.of(Estimate.exact(Fraction.whole(count)), measure)
}

test "lengths in different units are added" {
  (foot, inch) = (unit("0.3048", "m"), unit("0.0254", "m"))
  expect exactly(2, foot).plus(exactly(3, inch)).in_unit(inch).value.text() == "27"
  expect exactly(2, foot).minus(exactly(3, inch)).negated().in_unit(foot).value.text() == "-7/4"
}

test "a length and a time are never added, subtracted or converted" {
  (length, time) = (exactly(1, unit("1", "m")), exactly(1, unit("1", "s")))
  expect length.plus(time) fails Mismatch.sum_of(_, _)
  expect length.minus(time) fails Mismatch.difference_of(_, _)
  expect length.in_unit(unit("1", "s")) fails Mismatch.conversion(_, _)
  expect Arithmetic.add never called and Arithmetic.subtract never called
}

test "products, quotients and powers combine dimensions" {
  (length, time) = (exactly(6, unit("1", "m")), exactly(2, unit("60", "s")))
  expect length.over(time.to_the(2)).dimension.text() == "m/s^2"
  expect length.over(time).times(time).in_unit(unit("1", "m")).value.text() == "6"
}

type Factor = Int where it > 0

test "converting to another unit and back gives the starting value" (
  digits: Int,
  place: i8,
  here: Factor,
  there: Factor,
) {
  (first, second) = (unit("{here}e-9", "m"), unit("{there}e-4", "m"))
  start = Estimate.measured(Number { text: "{digits}e{place}", last_place: place })
  converted = Quantity.of(start, first).in_unit(second)
  expect Quantity.of(converted, second).in_unit(first) == start
}

test "converting a temperature to another scale and back gives the starting value" (
  digits: Int,
  degree: Factor,
  zero: Int,
  other_degree: Factor,
  other_zero: Int,
) {
  first = Measure { ..unit("{degree}e-3", "K"), zero: Arithmetic.read_decimal("{zero}e-2") }
  second = Measure { ..unit("{other_degree}e-1", "K"), zero: Fraction.whole(other_zero) }
  start = Estimate.measured(Number { text: "{digits}e-1", last_place: -1 })
  converted = Quantity.of(start, first).in_unit(second)
  expect Quantity.of(converted, second).in_unit(first) == start
}

test "a conversion that doesn't come back to its starting value gives no answer" {
  (length, foot) = (exactly(1, unit("1", "m")), unit("0.3048", "m"))
  sim.allow_panics(1)
  Arithmetic.multiply.answer_next(Arithmetic.read_decimal("3.280839895"))
  expect tasks.isolated(() => length.in_unit(foot).value.text()) fails tasks.StopReport { .. }
}
