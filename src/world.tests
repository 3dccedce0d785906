// Makes up unit definitions for drawn tests. Each unit's true measure is chosen first, and its
// definitions are written from that, so the right answer is known without resolving any of them.
import random
import ./rational { Rational, ten_to_the }

// Powers by name, with none kept as zero.
pub type Powers = Map<Text, Int>

pub fn combined(left: Powers, right: Powers, exponent: Int) -> Powers {
  var powers = copy left
  for name, power in right { powers.get_or_insert(name, 0) += power * exponent }
  powers.retain((_, power) => power != 0)
  powers
}

// A unit as it's written, and what it truly comes to.
pub data TrueUnit {
  terms: List<(Text, Int)> = [],
  size: Rational = Rational(1),
  bases: Powers = Map(),
  zero: Rational? = none,
  is_delta: Bool = false,
}

pub fn base_unit(name: Str) -> TrueUnit {
  var unit = TrueUnit { terms: [(name, 1)] }
  unit.bases[name] = 1
  if name == "K" { unit.zero = Rational(0) }
  unit
}

pub fn TrueUnit.text(self) -> Text {
  var text = if @is_delta { "delta " } else { "" }
  if @terms.is_empty() or @terms[0].1 < 0 { text.add("1") }
  for at, (name, power) in @terms {
    text.add(if power < 0 { "/{name}" } else if at > 0 { "*{name}" } else { name })
    if power.abs() != 1 { text.add("^{power.abs()}") }
  }

  text
}

// What follows a number.
pub fn TrueUnit.suffix(self) -> Text {
  if @terms.is_empty() { "" } else { " {@text()}" }
}

pub fn TrueUnit.named_powers(self) -> Powers {
  var powers = Map<Text, Int>()
  for (name, power) in @terms { powers.get_or_insert(name, 0) += power }
  powers
}

// Adds one named unit to a product, which is never a temperature.
fn TrueUnit.times(self, named: TrueUnit, power: Int) -> TrueUnit {
  TrueUnit {
    terms: @terms + [(named.text(), power)],
    size: @size.times(named.size.to_the(power)),
    bases: combined(@bases, named.bases, power),
    is_delta: @terms.is_empty() and power == 1 and named.zero is not none,
  }
}

// Adds whichever base units give it this dimension.
pub fn TrueUnit.padded_to(self, bases: Powers) -> TrueUnit {
  var unit = self
  for name, power in combined(bases, @bases, -1) { unit = unit.times(base_unit(name), power) }
  unit
}

// A line which says that x of the named unit is `factor * x + offset` of another.
pub data Statement {
  text: Text,
  name: Text,
  of: TrueUnit = TrueUnit {},
  factor: Rational = Rational(1),
  offset: Rational = Rational(0),
  is_wrong: Bool = false,
}

pub data World { units: List<TrueUnit>, statements: List<Statement> = [] }

// How a further definition of a unit is wrong, if it is.
pub type Slip = size | dimension | zero

pub type Addition = base | multiple | scale | restatement(Slip?)
pub type Additions = List<Addition> where it.size <= 12

// `rng` chooses the units and numbers in each line, and the order of the lines.
pub fn World.new(additions: [Addition], edit rng: random.Rng) -> World {
  var world = World { units: [base_unit("m"), base_unit("s"), base_unit("K")] }
  for at, addition in additions {
    match addition {
      :base => {
        world.units.push(base_unit("b{at}"))
        world.statements.push(Statement { text: "base b{at}", name: "b{at}" })
      }
      :multiple => {
        of = world.any_product(edit rng)
        unit = TrueUnit { terms: [("u{at}", 1)], size: any_factor(edit rng), bases: of.bases }
        world.statements.push(as_multiple(unit, of))
        world.units.push(unit)
      }
      :scale => {
        (size, zero) = (any_factor(edit rng), Rational(rng.below(900) - 90, 3))
        unit = TrueUnit { ..base_unit("K"), terms: [("deg{at}", 1)], size, zero }
        world.statements.push(as_scale(unit, world.any_scale(edit rng), edit rng))
        world.units.push(unit)
      }
      :restatement(slip) => world.statements.push(world.restatement(slip, edit rng))
    }
  }

  rng.shuffle(edit world.statements)
  world
}

// Defines some unit again, by way of any others, even those that rest on it.
fn World.restatement(self, slip: Slip?, edit rng: random.Rng) -> Statement {
  var unit = if slip == :zero { @any_scale(edit rng) } else { @any_unit(edit rng) }
  hair = ten_to_the(if rng.below(2) == 0 { 0 } else { -25 })
  match slip {
    some(:size) => unit.size = unit.size.plus(hair)
    some(:zero) => unit.zero = if rng.below(4) == 0 { none } else { unit.zero?.plus(hair) }
    some(:dimension) => {
      unit.bases = combined(unit.bases, @units[rng.below(3)].bases, 1)
      unit.zero = none
    }
    none => {}
  }

  statement = if unit.zero is none {
    as_multiple(unit, @any_product(edit rng).padded_to(unit.bases))
  } else {
    as_scale(unit, @any_scale(edit rng), edit rng)
  }

  Statement { ..statement, is_wrong: slip is not none }
}

fn as_multiple(unit: TrueUnit, of: TrueUnit) -> Statement {
  (name, factor) = (unit.text(), unit.size.over(of.size))
  Statement { text: "unit {name} = {factor}{of.suffix()}", name, of, factor }
}

fn as_scale(unit: TrueUnit, of: TrueUnit, edit rng: random.Rng) -> Statement {
  (name, factor) = (unit.text(), unit.size.over(of.size))
  offset = of.reading_of(unit.in_base_units(Rational(0)))

  // One is even and one is odd, so they differ, and either may be the warmer.
  readings = [Rational(2 * rng.below(50) - 40), Rational(2 * rng.below(50) - 41)]
  points = readings.map(each => "{each} = {each.times(factor).plus(offset)} {of.text()}")
  Statement { text: "scale {name}: {points.join(", ")}", name, of, factor, offset }
}

pub fn TrueUnit.in_base_units(self, reading: Rational) -> Rational {
  reading.times(@size).plus(@zero else Rational(0))
}

pub fn TrueUnit.reading_of(self, amount: Rational) -> Rational {
  amount.minus(@zero else Rational(0)).over(@size)
}

// Some of these are printed as decimals, some as fractions and some with an exponent.
fn any_factor(edit rng: random.Rng) -> Rational {
  Rational(1 + rng.below(12), 1 + rng.below(6)).times(ten_to_the([0, 0, 0, 2, -8][rng.below(5)]))
}

// This leans toward the later units, which have the longer chains.
fn World.any_unit(self, edit rng: random.Rng) -> TrueUnit {
  @units[max(rng.below(@units.size), rng.below(@units.size))]
}

pub fn World.any_scale(self, edit rng: random.Rng) -> TrueUnit {
  scales = @units.filter(unit => unit.zero is not none)
  scales[rng.below(scales.size)]
}

pub fn World.any_product(self, edit rng: random.Rng) -> TrueUnit {
  var product = TrueUnit {}
  for _ in 0..rng.below(4) {
    product = product.times(@any_unit(edit rng), [1, 1, 1, -1, -1, 2, -2, 3, 0][rng.below(9)])
  }

  product
}

pub fn World.text(self) -> Text { @statements.map(statement => statement.text).join("\n") }

// The units that have a wrong definition, and all that have a definition which leads to one.
pub fn World.doubtful_names(self) -> Set<Text> {
  var names = Set<Text>()
  for _ in @statements {
    for each in @statements {
      if each.is_wrong or each.of.terms.any(((name, _)) => names.has(name)) { names.add(each.name) }
    }
  }

  names
}
