// A dimension is a product of powers of base units, such as m/s^2.

pub type Dimension { powers: Map<Text, Int> }
  // No power is kept as zero, so that `==` takes m/m for a plain number.
  claim every _, power in @powers { power != 0 }

pub Dimension is Equal

// A power doesn't fit in an Int.
pub data PowerTooLarge {}

pub fn Dimension.plain_number() -> Dimension {
  claim every base: Text { result.power_of(base) == 0 }

  Dimension { powers: Map() }
}

pub fn Dimension.of_base(name: Str) -> Dimension {
  claim every base: Text {
    result.power_of(base) == if base == name { 1 } else { 0 }
  }

  var powers = Map<Text, Int>()
  powers[name] = 1
  Dimension { powers }
}

pub fn Dimension.power_of(self, base: Str) -> Int { @powers.get(base) else 0 }

pub spec fn fits(power: Int) -> Bool { -(1 << 63) <= power < 1 << 63 }

// Whether every power of `self * other^exponent` fits in 64 bits.
pub spec fn Dimension.has_room_for(self, other: Dimension, exponent: Int) -> Bool {
  every base: Text {
    fits(other.power_of(base) * exponent)
      and fits(@power_of(base) + other.power_of(base) * exponent)
  }
}

// Multiplies by a power of `other`, so an exponent of -1 divides.
pub fn Dimension.times(self, other: Dimension, exponent: Int = 1) -> Dimension {
  claim succeeds == @has_room_for(other, exponent)
  claim if succeeds {
    every base: Text {
      result.power_of(base) == @power_of(base) + other.power_of(base) * exponent
    }
  }

  var powers = copy @powers
  for base, power in other.powers {
    added = power.checked_mul(exponent) else fail PowerTooLarge {}
    total = @power_of(base).checked_add(added) else fail PowerTooLarge {}
    if total == 0 { _ = powers.swap_remove(base) } else { powers[base] = total }
  }

  Dimension { powers }
}

// Writes the dimension as a worksheet would write a unit, such as "kg/(m*s^2)" or "1".
pub fn Dimension.text(self) -> Text {
  var top = List<Text>(), bottom = List<Text>()
  for base in @powers.keys().sorted() {
    power = @power_of(base)
    size = "{power}".trim_prefix("-")
    term = if size == "1" { "{base}" } else { "{base}^{size}" }
    if power > 0 { top.push(term) } else { bottom.push(term) }
  }

  numerator = if top.is_empty() { "1" } else { top.join("*") }
  match bottom {
    [] => numerator
    [term] => "{numerator}/{term}"
    else => "{numerator}/({bottom.join("*")})"
  }
}
