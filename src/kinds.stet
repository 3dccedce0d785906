// The rules for names, dimensions and temperatures, stated on a worksheet's syntax and with no
// numbers. Only claims use them: sheet.stet is proved to follow them.
import ./dimension { fits }
import ./syntax { Calculation, Deviation, Expression, Figure, Operator, Unit }
import ./units { Units }

// What sort of quantity something is, as far as one base unit goes. A formula makes sense if it has
// a kind for every base unit.
pub data Kind { power: Int, is_temperature: Bool = false }

// The kinds of the calculations so far, by name. One that makes no sense has none.
pub type Kinds = SpecMap<Text, Kind?>

pub spec fn of_unit(unit: Unit, units: Units, base: Str) -> Kind? {
  if not units.offers_all_of(unit) { return none }

  power = units.power_in(unit, base)
  if not fits(power) or not units.has_room_for(unit, base) { return none }
  Kind { power, is_temperature: units.is_scale(unit) }
}

spec fn of_product(left: Kind, right: Kind, exponent: Int) -> Kind? {
  if left.is_temperature or right.is_temperature { return none }

  added = right.power * exponent
  if fits(added) and fits(left.power + added) { Kind { power: left.power + added } } else { none }
}

pub spec fn of_operation(left: Kind, operator: Operator, right: Kind) -> Kind? {
  match (operator, left.is_temperature, right.is_temperature) {
    (:multiply, _, _) => of_product(left, right, 1)
    (:divide, _, _) => of_product(left, right, -1)
    _ if left.power != right.power => none
    (_, _, false) => left
    (:add, false, true) => right
    (:subtract, true, true) => Kind { power: left.power }
    else => none
  }
}

pub spec fn of_formula(formula: Expression, above: Kinds, units: Units, base: Str) -> Kind? {
  match formula {
    :literal(literal) => of_written_unit(literal.unit, above, units, base)
    :toleranced(figure, upper, lower) => if suits(upper, figure.unit, above, units, base)
        and suits(lower, figure.unit, above, units, base)
        and not may_be_plain_number(figure, units) {
      of_written_unit(figure.unit, above, units, base)
    } else {
      none
    }
    :name(name) => try above.get(name)
    :negated(inner) => of_product(Kind { power: 0 }, try of_formula(inner, above, units, base), 1)
    :power(inner, exponent) =>
      of_product(Kind { power: 0 }, try of_formula(inner, above, units, base), exponent)
    :series(first, steps) =>
      of_steps(try of_formula(first, above, units, base), steps, steps.size, above, units, base)
  }
}

// The kind after the first `count` steps of a series.
pub spec fn of_steps(
  first: Kind,
  steps: [(Operator, Expression)],
  count: Int,
  above: Kinds,
  units: Units,
  base: Str,
) -> Kind? {
  if count <= 0 or count > steps.size { return first }

  (operator, operand) = steps[count - 1]
  left = try of_steps(first, steps, count - 1, above, units, base)
  of_operation(left, operator, try of_formula(operand, above, units, base))
}

spec fn of_written_unit(unit: Unit, above: Kinds, units: Units, base: Str) -> Kind? {
  if is_ambiguous(unit, above) { none } else { of_unit(unit, units, base) }
}

// Whether a figure in this unit may have this side of a tolerance.
pub spec fn suits(
  deviation: Deviation,
  figure: Unit,
  above: Kinds,
  units: Units,
  base: Str,
) -> Bool {
  match deviation {
    :absolute(_, unit) => of_written_unit(unit, above, units, base) is some(own)
      and own.power == units.power_in(figure, base)
    :percent(_) => not units.is_scale(figure)
      and any other: Text { units.power_in(figure, other) != 0 }
  }
}

// Whether a figure that has its tolerance's unit would make as much sense without it.
spec fn may_be_plain_number(figure: Figure, units: Units) -> Bool {
  figure.is_unit_borrowed and every base: Text { units.power_in(figure.unit, base) == 0 }
}

spec fn is_ambiguous(unit: Unit, above: Kinds) -> Bool {
  any at, term in unit.terms { at >= unit.ambiguous_from and above.has(term.name) }
}

pub spec fn of_line(calculation: Calculation, above: Kinds, units: Units, base: Str) -> Kind? {
  if calculation.role is :named(name) and above.has(name) {
    none
  } else {
    of_formula(calculation.expression, above, units, base)
  }
}

// Whether a line has both the name and the dimension of a unit that can be used, so that a reader
// could take either for the other. No line may, even if its formula makes sense.
pub spec fn passes_for_unit(calculation: Calculation, above: [Calculation], units: Units) -> Bool {
  calculation.role is :named(name) and units.offers(name) and every base: Text {
    of_line(calculation, after(above, units, base), units, base) is some(found)
      and found.power == units.power_in_named(name, base)
  }
}

pub spec fn after(calculations: [Calculation], units: Units, base: Str) -> Kinds {
  last = calculations.last() else return SpecMap<Text, Kind?>()
  above = after(calculations[..calculations.size - 1], units, base)
  :named(name) = last.role else return above
  above.with_entry(name, of_line(last, above, units, base))
}

// Once a step of a series makes no sense, nor does the whole.
pub proof fn stays_senseless(
  first: Kind,
  steps: [(Operator, Expression)],
  count: Int,
  above: Kinds,
  units: Units,
  base: Str,
) {
  about of_steps(first, steps, count, above, units, base)

  decreases steps.size - count
  require 0 <= count <= steps.size

  claim if of_steps(first, steps, count, above, units, base) is none {
    of_steps(first, steps, steps.size, above, units, base) is none
  }

  if count < steps.size { stays_senseless(first, steps, count + 1, above, units, base) }
}
