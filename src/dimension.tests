fn product(terms: [(Str, Int)]) -> Dimension {
  var dimension = Dimension.plain_number()
  for (base, power) in terms { dimension = dimension.times(Dimension.of_base(base), power) }
  dimension
}

test "a dimension is written as a unit" {
  expect product([]).text() == "1"
  expect product([("s", -1)]).text() == "1/s"
  expect product([("s", -2), ("m", 1), ("kg", 1)]).text() == "kg*m/s^2"
  expect product([("s", -2), ("m", -1), ("kg", 1)]).text() == "kg/(m*s^2)"
}

test "order and canceled bases make no difference" {
  expect product([("m", 1), ("s", -1)]) == product([("s", -1), ("kg", 2), ("m", 1), ("kg", -2)])
  expect product([("m", 1)]) != product([("m", 2)])
}

test "a power that doesn't fit is refused" {
  expect product([("m", Int.max_value()), ("m", 1)]) fails PowerTooLarge {}
  expect product([("m", 2)]).times(product([("s", 2)]), Int.max_value()) fails PowerTooLarge {}
}
