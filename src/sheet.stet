// Works through the calculations from top to bottom.
part sheet_rules

import ./dimension { Dimension, PowerTooLarge }
import ./estimate { BadDivisor, Estimate }
import ./kinds { Kind }
import ./quantity { Mismatch, Quantity }
import ./syntax { Calculation, Deviation, Expression, Figure, Literal, Operator, Unit }
import ./units { Measure, Unavailable, Units }
import ./working { Trail, Working }

pub type BadName =
  | unknown(Text)
  | withheld(Text)
  | repeated(Text)
  | passes_for_unit  // The calculation has both the name and the dimension of a unit.
  | ambiguous(name: Text, unit: Text)  // A calculation's name is written as part of a unit.

pub type Refusal =
  | name(BadName)
  | unit(Unavailable)
  | mismatch(Mismatch)
  | divisor(BadDivisor)
  | power_too_large
  | below_absolute_zero
  | ambiguous_figure  // A figure would take a unit with no dimension from its tolerance.

type BelowAbsoluteZero {}
type AmbiguousFigure {}

// The reading is in the requested unit, and isn't rounded.
pub data Answer { reading: Estimate, unit: Unit, working: Working }

pub type Outcome = step | answer(Answer) | refused(Refusal)

pub data Row { calculation: Calculation, outcome: Outcome }

// The calculations so far, by name.
type Values = Map<Text, Value>
type Value = known(Quantity) | withheld

pub fn evaluate(calculations: [Calculation], units: Units) -> List<Row> {
  claim result.map(row => row.calculation) == calculations
  claim every at, row in result {
    is_fair(row, is_sound(calculations[at], calculations[..at], units), result[..at])
  }

  claim every at, row in result { is_backed(row.outcome, calculations, at, units) }

  // No line gets a number from a calculation that its reader could take for a unit.
  claim every at, row in result {
    if uses_false_unit(calculations[at].expression, calculations, at, units) {
      row.outcome is :refused(_)
    }
  }

  // Every answer has been through the check that it converts back.
  claim every row in result { is_converted(row.outcome) }

  var values = Map<Text, Value>(), trail = Trail.new(), rows = List<Row>()
  for at, calculation in calculations {
    invariant rows.map(row => row.calculation) == calculations[..at]
    invariant follow_rules(values, calculations[..at], units)
    invariant every name: Text {
      if values.get(name) is some(:withheld) { is_refused(name, rows) }
    }

    invariant every unit: Unit {
      if trail.holds(unit) { units.offers_all_of(unit) }
    }

    invariant are_traced(calculations, at, values, trail, units)
    invariant every done, row in rows {
      is_fair(row, is_sound(calculations[done], calculations[..done], units), rows[..done])
    }

    invariant every done, row in rows { is_backed(row.outcome, calculations, done, units) }
    invariant every done in 0..at {
      if kinds.passes_for_unit(calculations[done], calculations[..done], units) {
        calculations[done].role is :named(name) and values.get(name) is some(:withheld)
      }
    }

    invariant every done, row in rows {
      if uses_false_unit(calculations[done].expression, calculations, done, units) {
        row.outcome is :refused(_)
      }
    }

    invariant every row in rows { is_converted(row.outcome) }

    var value = Value.withheld
    outcome = {
      if calculation.role is :named(name) and values.has(name) { fail BadName.repeated(name) }
      quantity =
        physical(value_of(calculation.expression, values, units, proof_only(calculations[..at])))
      if calculation.role is :named(name) {
        if units.has_namesake(name, quantity.dimension) { fail BadName.passes_for_unit }

        // Later lines can use the quantity even if it can't be shown in the requested unit.
        value = :known(quantity)
      }

      position = trail.add(calculation)
      if calculation.requested is some(unit) {
        reading = quantity.in_unit(units.measure(unit))
        working = trail.record_answer(position, unit, units)
        Outcome.answer(Answer { reading, unit, working })
      } else {
        Outcome.step
      }
    } catch e {
      Outcome.refused(match e {
        BadName(bad) => :name(bad)
        Unavailable(unavailable) => :unit(unavailable)
        Mismatch(mismatch) => :mismatch(mismatch)
        BadDivisor(divisor) => :divisor(divisor)
        PowerTooLarge(_) => :power_too_large
        BelowAbsoluteZero(_) => :below_absolute_zero
        AmbiguousFigure(_) => :ambiguous_figure
      })
    }

    prove is_fair(
      Row { calculation, outcome },
      is_sound(calculation, calculations[..at], units),
      rows,
    )
    if calculation.role is :named(name) { values[name] = value }
    rows.push(Row { calculation, outcome })
  }

  rows
}

fn value_of(
  expression: Expression,
  values: Values,
  units: Units,
  above: ProofOnly<[Calculation]>,
) -> Quantity {
  proved require follow_rules(values, above, units)
  claim if succeeds {
    every base: Text {
      ruled_kind(expression, above, units, base) == kind(result, base)
    }
  }

  claim if succeeds { is_available(expression, values, units) }
  claim if fails BadName.withheld(name) { values.get(name) is some(:withheld) }
  claim if every base: Text { ruled_kind(expression, above, units, base) is not none } {
    succeeds or fails BadName.withheld(_) or fails BadDivisor(_) or fails BelowAbsoluteZero(_)
  }

  match expression {
    :literal(literal) => value_of_literal(literal, values, units)
    :toleranced(figure, upper, lower) =>
      value_of_toleranced(figure, upper, lower, values, units, above)
    :name(name) => match values.get(name) {
      some(:known(quantity)) => quantity
      some(:withheld) => fail BadName.withheld(name)
      none => fail BadName.unknown(name)
    }
    :negated(inner) => value_of(inner, values, units, above).negated()
    :power(base, exponent) => value_of(base, values, units, above).to_the(exponent)
    :series(first, steps) => {
      var total = value_of(first, values, units, above)
      spec start = total
      for done, (operator, operand) in steps {
        invariant every base: Text {
          kind_so_far(start, steps, done, above, units, base) == kind(total, base)
        }

        // If the whole formula makes sense, so does this step.
        prove every base: Text {
          if ruled_kind(expression, above, units, base) is not none {
            kind_so_far(start, steps, done + 1, above, units, base) is not none
          }
        }

        total = apply(total, operator, value_of(operand, values, units, above))
      }

      total
    }
  }
}

fn apply(left: Quantity, operator: Operator, right: Quantity) -> Quantity {
  claim if succeeds {
    every base: Text {
      kinds.of_operation(kind(left, base), operator, kind(right, base)) == kind(result, base)
    }
  }

  claim if every base: Text {
    kinds.of_operation(kind(left, base), operator, kind(right, base)) is not none
  } {
    succeeds or fails BadDivisor(_)
  }

  match operator {
    :add => left.plus(right)
    :subtract => left.minus(right)
    :multiply => left.times(right)
    :divide => left.over(right)
  }
}

// The measure of a unit that's written in a formula.
fn measure_in_formula(unit: Unit, values: Values, units: Units) -> Measure {
  // If d is both a calculation and a day, `100 m/d` could mean either.
  for at, term in unit.terms {
    if at >= unit.ambiguous_from and values.has(term.name) {
      fail BadName.ambiguous(term.name, unit.text)
    }
  }

  units.measure(unit)
}

fn value_of_literal(literal: Literal, values: Values, units: Units) -> Quantity {
  measure = measure_in_formula(literal.unit, values, units)
  reading = match literal.amount {
    :measured(number) => Estimate.measured(number)
    :exact(ratio) => Estimate.exact(ratio.value())
  }

  physical(Quantity.of(reading, measure))
}

fn value_of_toleranced(
  figure: Figure,
  upper: Deviation,
  lower: Deviation,
  values: Values,
  units: Units,
  above: ProofOnly<[Calculation]>,
) -> Quantity {
  proved require follow_rules(values, above, units)
  spec formula = Expression.toleranced(figure, upper, lower)
  claim if succeeds {
    every base: Text {
      ruled_kind(formula, above, units, base) == kind(result, base)
    }
  }

  claim if succeeds { is_available(formula, values, units) }
  claim never fails BadName.withheld(_)
  claim if every base: Text { ruled_kind(formula, above, units, base) is not none } {
    succeeds or fails BelowAbsoluteZero(_)
  }

  measure = measure_in_formula(figure.unit, values, units)
  nominal = physical(Quantity.of(Estimate.exact(figure.ratio.value()), measure))

  // In 1.5 +- 100 ppm, the figure could be 1.5 or 1.5 ppm.
  if figure.is_unit_borrowed and nominal.dimension == Dimension.plain_number() {
    fail AmbiguousFigure {}
  }

  raised = widened(nominal, upper, values, units, above, proof_only(figure.unit))
  widened(raised, lower, values, units, above, proof_only(figure.unit))
}

// Adds one side of a tolerance to a figure's range. A scale there stands for its degree.
fn widened(
  figure: Quantity,
  deviation: Deviation,
  values: Values,
  units: Units,
  above: ProofOnly<[Calculation]>,
  own_unit: ProofOnly<Unit>,
) -> Quantity {
  proved require follow_rules(values, above, units)
  proved require is_in(figure, own_unit, units)
  claim succeeds == every base: Text {
    kinds.suits(deviation, own_unit, kinds.after(above, units, base), units, base)
  }

  claim if succeeds { is_in(result, own_unit, units) }
  claim if succeeds and deviation is :absolute(_, unit) { units.offers_all_of(unit) }
  claim never fails BadName.withheld(_)

  leeway = match deviation {
    :absolute(reach, unit) => {
      degree = Measure { ..measure_in_formula(unit, values, units), zero: none }
      Quantity.of(Estimate.reaching(reach.value()), degree)
    }
    :percent(reach) => figure.percent(Estimate.reaching(reach.value()))
  }

  figure.plus(leeway)
}

fn physical(take quantity: Quantity) -> Quantity {
  if quantity.is_below_absolute_zero() { fail BelowAbsoluteZero {} }
  quantity
}
