// Works through the calculations from top to bottom.
import ./dimension { PowerTooLarge }
import ./estimate { BadDivisor, Estimate }
import ./quantity { Mismatch, Quantity }
import ./syntax { Calculation, Expression, Literal, Unit }
import ./units { Unavailable, Units }
import ./working { Trail, Working }

pub type BadName =
  | unknown(Text)
  | withheld(Text)
  | repeated(Text)
  | ambiguous(name: Text, unit: Text)  // A calculation's name is written as part of a unit.

pub type Refusal =
  | name(BadName)
  | unit(Unavailable)
  | mismatch(Mismatch)
  | divisor(BadDivisor)
  | power_too_large
  | below_absolute_zero

type BelowAbsoluteZero {}

// The reading is in the requested unit, and isn't rounded.
pub data Answer { reading: Estimate, unit: Unit, working: Working }

pub type Outcome = step | answer(Answer) | refused(Refusal)

pub data Row { calculation: Calculation, outcome: Outcome }

// The calculations so far, by name.
type Values = Map<Text, Value>
type Value = known(Quantity) | withheld

pub fn evaluate(calculations: [Calculation], units: Units) -> List<Row> {
  var values = Map<Text, Value>(), trail = Trail.new(), rows = List<Row>()
  for calculation in calculations {
    var value = Value.withheld
    outcome = {
      if values.has(calculation.name) { fail BadName.repeated(calculation.name) }
      quantity = physical(value_of(calculation.expression, values, units))

      // Later lines can use the quantity even if it can't be shown in the requested unit.
      value = :known(quantity)
      trail.add(calculation)
      if calculation.requested is some(unit) {
        reading = quantity.in_unit(units.measure(unit))
        Outcome.answer(Answer { reading, unit, working: trail.show(calculation.name, unit, units) })
      } else {
        Outcome.step
      }
    } catch e {
      Outcome.refused(match e {
        BadName(bad) => :name(bad)
        Unavailable(unavailable) => :unit(unavailable)
        Mismatch(mismatch) => :mismatch(mismatch)
        BadDivisor(divisor) => :divisor(divisor)
        PowerTooLarge(_) => :power_too_large
        BelowAbsoluteZero(_) => :below_absolute_zero
      })
    }

    values[calculation.name] = value
    rows.push(Row { calculation, outcome })
  }

  rows
}

fn value_of(expression: Expression, values: Values, units: Units) -> Quantity {
  match expression {
    :literal(literal) => value_of_literal(literal, values, units)
    :name(name) => match values.get(name) {
      some(:known(quantity)) => quantity
      some(:withheld) => fail BadName.withheld(name)
      none => fail BadName.unknown(name)
    }
    :negated(inner) => value_of(inner, values, units).negated()
    :power(base, exponent) => value_of(base, values, units).to_the(exponent)
    :series(first, steps) => {
      var total = value_of(first, values, units)
      for (operator, operand) in steps {
        next = value_of(operand, values, units)
        total = match operator {
          :add => total.plus(next)
          :subtract => total.minus(next)
          :multiply => total.times(next)
          :divide => total.over(next)
        }
      }

      total
    }
  }
}

fn value_of_literal(literal: Literal, values: Values, units: Units) -> Quantity {
  // If d is both a calculation and a day, `100 m/d` could mean either.
  unit = literal.unit
  for at, term in unit.terms {
    if at > 0 and at >= unit.leading_terms and values.has(term.name) {
      fail BadName.ambiguous(term.name, unit.text)
    }
  }

  measure = units.measure(unit)
  reading = match literal.amount {
    :measured(number) => Estimate.measured(number)
    :exact(ratio) => Estimate.exact(ratio.value())
  }

  physical(Quantity.of(reading, measure))
}

fn physical(take quantity: Quantity) -> Quantity {
  if quantity.is_below_absolute_zero() { fail BelowAbsoluteZero {} }
  quantity
}
