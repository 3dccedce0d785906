// Arithmetic on quantities, which keeps track of their dimensions.
import ./arithmetic { Fraction }
import ./dimension { Dimension }
import ./estimate { Estimate }
import ./units { Measure }

// The estimate is in base units. It's private, so a number can only leave by `in_unit`.
pub type Quantity { estimate: Estimate, pub readonly dimension: Dimension }

pub type Mismatch =
  | sum_of(Dimension, Dimension)
  | difference_of(Dimension, Dimension)
  | conversion(Dimension, Dimension)  // The quantity's, and the unit's.

spec fn same_powers(left: Dimension, right: Dimension) -> Bool {
  every base: Text { left.power_of(base) == right.power_of(base) }
}

pub fn Quantity.of(reading: Estimate, unit: Measure) -> Quantity {
  claim result.dimension == unit.dimension

  Quantity { estimate: reading.times(Estimate.exact(unit.size)), dimension: unit.dimension }
}

// Returns the quantity's reading in a unit, unrounded.
pub fn Quantity.in_unit(self, unit: Measure) -> Estimate {
  claim if succeeds { same_powers(@dimension, unit.dimension) }

  if @dimension != unit.dimension { fail Mismatch.conversion(@dimension, unit.dimension) }
  reading = @estimate.over(Estimate.exact(unit.size)) catch _ { panic("a unit's size is positive") }

  // Nothing can be proved about Python's arithmetic, so every conversion is checked.
  if Quantity.of(reading, unit) != self { panic("converting back didn't give the starting value") }
  reading
}

pub fn Quantity.plus(self, other: Quantity) -> Quantity {
  claim fails == (@dimension != other.dimension)
  claim if succeeds { result.dimension == @dimension }
  claim before Estimate.plus(_, _) { same_powers(@dimension, other.dimension) }

  if @dimension != other.dimension { fail Mismatch.sum_of(@dimension, other.dimension) }
  Quantity { estimate: @estimate.plus(other.estimate), dimension: @dimension }
}

pub fn Quantity.minus(self, other: Quantity) -> Quantity {
  claim fails == (@dimension != other.dimension)
  claim if succeeds { result.dimension == @dimension }
  claim before Estimate.minus(_, _) { same_powers(@dimension, other.dimension) }

  if @dimension != other.dimension { fail Mismatch.difference_of(@dimension, other.dimension) }
  Quantity { estimate: @estimate.minus(other.estimate), dimension: @dimension }
}

pub fn Quantity.negated(self) -> Quantity {
  claim result.dimension == @dimension

  Quantity { estimate: @estimate.times(Estimate.exact(Fraction.whole(-1))), dimension: @dimension }
}

pub fn Quantity.times(self, other: Quantity) -> Quantity {
  claim if succeeds {
    every base: Text {
      result.dimension.power_of(base) == @dimension.power_of(base) + other.dimension.power_of(base)
    }
  }

  dimension = @dimension.times(other.dimension)
  Quantity { estimate: @estimate.times(other.estimate), dimension }
}

pub fn Quantity.over(self, divisor: Quantity) -> Quantity {
  claim if succeeds {
    every base: Text {
      result.dimension.power_of(base)
        == @dimension.power_of(base) - divisor.dimension.power_of(base)
    }
  }

  dimension = @dimension.times(divisor.dimension, -1)
  Quantity { estimate: @estimate.over(divisor.estimate), dimension }
}

pub fn Quantity.to_the(self, exponent: Int) -> Quantity {
  claim if succeeds {
    every base: Text {
      result.dimension.power_of(base) == @dimension.power_of(base) * exponent
    }
  }

  dimension = Dimension.plain_number().times(@dimension, exponent)
  Quantity { estimate: @estimate.to_the(exponent), dimension }
}
