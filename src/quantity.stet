// Arithmetic on quantities, which keeps track of their dimensions, and of which are temperatures.
import ./arithmetic { Arithmetic, Fraction }
import ./dimension { Dimension, PowerTooLarge, fits }
import ./estimate { BadDivisor, Estimate }
import ./units { Measure }

// The estimate is in base units. It's private, so a number can only leave by `in_unit`.
pub type Quantity {
  estimate: Estimate,
  pub readonly dimension: Dimension,
  pub readonly is_temperature: Bool = false,  // A temperature difference isn't one.
}

pub type Mismatch =
  | sum_of(Dimension, Dimension)
  | difference_of(Dimension, Dimension)
  | conversion(Dimension, Dimension)  // The quantity's, and the unit's.
  | sum_of_temperatures
  | temperature_from_difference
  | scaled_temperature
  | temperature_as_difference
  | difference_as_temperature
  | ambiguous_percent

spec fn same_powers(left: Dimension, right: Dimension) -> Bool {
  every base: Text { left.power_of(base) == right.power_of(base) }
}

// How far the quantity would move if every scale's zero were moved by one degree. A result that
// wouldn't move just as its parts do would depend on which scale they were written in.
spec fn Quantity.shift(self) -> Int {
  if @is_temperature { 1 } else { 0 }
}

pub fn Quantity.of(reading: Estimate, unit: Measure) -> Quantity {
  claim result.dimension == unit.dimension
  claim result.is_temperature == (unit.zero is not none)

  var estimate = reading.times(Estimate.exact(unit.size))
  if unit.zero is some(zero) { estimate = estimate.plus(Estimate.exact(zero)) }
  Quantity { estimate, dimension: unit.dimension, is_temperature: unit.zero is not none }
}

pub fn Quantity.is_below_absolute_zero(self) -> Bool {
  @is_temperature and @estimate.value.is_negative()
}

// Returns the quantity's reading in a unit, unrounded.
pub fn Quantity.in_unit(self, unit: Measure) -> Estimate {
  claim succeeds == (@dimension == unit.dimension and @is_temperature == (unit.zero is not none))
  claim if succeeds { same_powers(@dimension, unit.dimension) }
  claim if same_powers(@dimension, unit.dimension) {
    succeeds == (@is_temperature == (unit.zero is not none))
  }

  if @dimension != unit.dimension { fail Mismatch.conversion(@dimension, unit.dimension) }
  if @is_temperature and unit.zero is none { fail Mismatch.temperature_as_difference }
  if not @is_temperature and unit.zero is not none { fail Mismatch.difference_as_temperature }

  from_zero = if unit.zero is some(zero) {
    @estimate.minus(Estimate.exact(zero))
  } else {
    @estimate
  }

  reading = from_zero.over(Estimate.exact(unit.size)) catch _ { panic("a unit's size is positive") }

  // Nothing can be proved about Python's arithmetic, so every conversion is checked.
  if Quantity.of(reading, unit) != self { panic("converting back didn't give the starting value") }
  reading
}

pub fn Quantity.plus(self, other: Quantity) -> Quantity {
  claim fails == (@dimension != other.dimension or @is_temperature and other.is_temperature)
  claim if succeeds { result.dimension == @dimension }
  claim if succeeds { result.shift() == @shift() + other.shift() }
  claim before Estimate.plus(_, _) { same_powers(@dimension, other.dimension) }

  if @dimension != other.dimension { fail Mismatch.sum_of(@dimension, other.dimension) }
  if @is_temperature and other.is_temperature { fail Mismatch.sum_of_temperatures }

  is_temperature = @is_temperature or other.is_temperature
  Quantity { estimate: @estimate.plus(other.estimate), dimension: @dimension, is_temperature }
}

pub fn Quantity.minus(self, other: Quantity) -> Quantity {
  claim fails == (@dimension != other.dimension or other.is_temperature and not @is_temperature)
  claim if succeeds { result.dimension == @dimension }
  claim if succeeds { result.shift() == @shift() - other.shift() }
  claim before Estimate.minus(_, _) { same_powers(@dimension, other.dimension) }

  if @dimension != other.dimension { fail Mismatch.difference_of(@dimension, other.dimension) }
  if other.is_temperature and not @is_temperature { fail Mismatch.temperature_from_difference }

  is_temperature = @is_temperature and not other.is_temperature
  Quantity { estimate: @estimate.minus(other.estimate), dimension: @dimension, is_temperature }
}

// Returns so many hundredths of its value's size. 2 % of a temperature would depend on its
// scale, and 2 % of 85 % could be two points.
pub fn Quantity.percent(self, count: Estimate) -> Quantity {
  claim fails == (@is_temperature or every base: Text { @dimension.power_of(base) == 0 })
  claim if succeeds { result.dimension == @dimension and not result.is_temperature }

  if @is_temperature or @dimension == Dimension.plain_number() { fail Mismatch.ambiguous_percent }

  hundred = Fraction.whole(if @estimate.value.is_negative() { -100 } else { 100 })
  hundredth = Estimate.exact(Arithmetic.divide(@estimate.value, hundred))
  Quantity { estimate: count.times(hundredth), dimension: @dimension }
}

pub fn Quantity.negated(self) -> Quantity {
  claim fails == @is_temperature
  claim if succeeds { result.dimension == @dimension and not result.is_temperature }

  if @is_temperature { fail Mismatch.scaled_temperature }
  Quantity { estimate: @estimate.times(Estimate.exact(Fraction.whole(-1))), dimension: @dimension }
}

pub fn Quantity.times(self, other: Quantity) -> Quantity {
  claim (fails Mismatch(_)) == (@is_temperature or other.is_temperature)
  claim fails Mismatch(_) or succeeds == @dimension.has_room_for(other.dimension, 1)
  claim if succeeds {
    not (@is_temperature or other.is_temperature or result.is_temperature)
  }

  claim if succeeds {
    every base: Text {
      result.dimension.power_of(base) == @dimension.power_of(base) + other.dimension.power_of(base)
    }
  }

  if @is_temperature or other.is_temperature { fail Mismatch.scaled_temperature }
  dimension = @dimension.times(other.dimension)
  Quantity { estimate: @estimate.times(other.estimate), dimension }
}

pub fn Quantity.over(self, divisor: Quantity) -> Quantity {
  claim (fails Mismatch(_)) == (@is_temperature or divisor.is_temperature)
  claim if fails PowerTooLarge(_) { not @dimension.has_room_for(divisor.dimension, -1) }
  claim if fails BadDivisor(_) { not divisor.estimate.can_divide() }
  claim if succeeds { divisor.estimate.can_divide() }
  claim if succeeds {
    not (@is_temperature or divisor.is_temperature or result.is_temperature)
  }

  claim if succeeds {
    every base: Text {
      result.dimension.power_of(base)
        == @dimension.power_of(base) - divisor.dimension.power_of(base)
    }
  }

  if @is_temperature or divisor.is_temperature { fail Mismatch.scaled_temperature }
  dimension = @dimension.times(divisor.dimension, -1)
  Quantity { estimate: @estimate.over(divisor.estimate), dimension }
}

pub fn Quantity.to_the(self, exponent: Int) -> Quantity {
  claim (fails Mismatch(_)) == @is_temperature
  claim if fails PowerTooLarge(_) {
    any base: Text { not fits(@dimension.power_of(base) * exponent) }
  }

  claim if fails BadDivisor(_) { exponent < 0 and not @estimate.can_divide() }
  claim if succeeds { exponent >= 0 or @estimate.can_divide() }
  claim if succeeds { not (@is_temperature or result.is_temperature) }
  claim if succeeds {
    every base: Text {
      result.dimension.power_of(base) == @dimension.power_of(base) * exponent
    }
  }

  if @is_temperature { fail Mismatch.scaled_temperature }
  dimension = Dimension.plain_number().times(@dimension, exponent)
  Quantity { estimate: @estimate.to_the(exponent), dimension }
}
