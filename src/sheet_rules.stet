// The words that the claims in sheet.stet are written in. None of this is built.
part of sheet

// Whether a line's name and formula make sense, and so does giving it in the unit that it asks for.
spec fn is_sound(calculation: Calculation, above: [Calculation], units: Units) -> Bool {
  not kinds.passes_for_unit(calculation, above, units) and every base: Text {
    kinds.of_line(calculation, kinds.after(above, units, base), units, base) is some(found)
      and if calculation.requested is some(unit) { kinds.of_unit(unit, units, base) == found }
  }
}

// Whether a line is accepted only if it's sound, and a sound one isn't refused without cause.
spec fn is_fair(row: Row, is_sound_line: Bool, above: [Row]) -> Bool {
  match row.outcome {
    :step => is_sound_line and row.calculation.requested is none
    :answer(answer) => is_sound_line and row.calculation.requested == answer.unit
    :refused(:name(:withheld(name))) => is_refused(name, above)
    // These depend on the numbers, or on the powers in a chain of factors.
    :refused(:divisor(_) | :below_absolute_zero | :power_too_large) => true
    :refused(_) => not is_sound_line
  }
}

spec fn is_refused(name: Str, rows: [Row]) -> Bool {
  any row in rows {
    row.calculation.role is :named(own) and own == name and row.outcome is :refused(_)
  }
}

spec fn names(formula: Expression, calculation: Calculation) -> Bool {
  calculation.role is :named(name) and formula.has_name(name)
}

// Whether a number in this unit goes into a line, by way of any number of lines above it.
spec fn rests_on_unit(calculations: [Calculation], at: Int, unit: Unit) -> Bool {
  decreases max(at, 0)

  calculation = calculations.get(at) else return false
  calculation.expression.has_unit(unit) or any earlier in 0..at {
    names(calculation.expression, calculations[earlier])
      and rests_on_unit(calculations, earlier, unit)
  }
}

// Whether no unit that goes into an answer is withheld, and the answer has a chain for each.
spec fn is_backed(outcome: Outcome, calculations: [Calculation], at: Int, units: Units) -> Bool {
  :answer(answer) = outcome else return true
  every unit: Unit {
    if unit == answer.unit or rests_on_unit(calculations, at, unit) {
      units.offers_all_of(unit) and answer.working.has_chain(unit.text)
    }
  }
}

// Whether a formula names one of the first `count` lines that could be taken for a unit.
spec fn uses_false_unit(
  formula: Expression,
  calculations: [Calculation],
  count: Int,
  units: Units,
) -> Bool {
  any at, calculation in calculations {
    at < count
      and names(formula, calculation)
      and kinds.passes_for_unit(calculation, calculations[..at], units)
  }
}

spec fn is_converted(outcome: Outcome) -> Bool {
  if outcome is :answer(answer) {
    any Quantity.in_unit(_, _) returned reading { reading == answer.reading }
  }
}

spec fn kind(quantity: Quantity, base: Str) -> Kind {
  Kind { power: quantity.dimension.power_of(base), is_temperature: quantity.is_temperature }
}

// Whether a quantity is of the kind that's written in this unit.
spec fn is_in(quantity: Quantity, unit: Unit, units: Units) -> Bool {
  quantity.is_temperature == units.is_scale(unit) and every base: Text {
    quantity.dimension.power_of(base) == units.power_in(unit, base)
  }
}

// Whether these are the values of the calculations above, each of the kind that the rules give it.
spec fn follow_rules(values: Values, above: [Calculation], units: Units) -> Bool {
  every base: Text {
    every name: Text {
      match values.get(name) {
        some(:known(quantity)) => kinds.after(above, units, base).get(name) is some(some(found))
          and found == kind(quantity, base)
        some(:withheld) => kinds.after(above, units, base).has(name)
        none => not kinds.after(above, units, base).has(name)
      }
    }
  }
}

spec fn ruled_kind(expression: Expression, above: [Calculation], units: Units, base: Str) -> Kind? {
  kinds.of_formula(expression, kinds.after(above, units, base), units, base)
}

spec fn kind_so_far(
  first: Quantity,
  steps: [(Operator, Expression)],
  count: Int,
  above: [Calculation],
  units: Units,
  base: Str,
) -> Kind? {
  kinds.of_steps(kind(first, base), steps, count, kinds.after(above, units, base), units, base)
}

// Whether every unit that went into a value, in the first `count` lines, is offered and on its
// trail.
spec fn are_traced(
  calculations: [Calculation],
  count: Int,
  values: Values,
  trail: Trail,
  units: Units,
) -> Bool {
  every at, calculation in calculations {
    if at < count and calculation.role is :named(name) {
      values.has(name) and every unit: Unit {
        if values.get(name) is some(:known(_)) and rests_on_unit(calculations, at, unit) {
          units.offers_all_of(unit) and trail.lists(name, unit.text)
        }
      }
    }
  }
}

// Whether a formula uses no unit or line that's unknown or withheld.
spec fn is_available(expression: Expression, values: Values, units: Units) -> Bool {
  (every unit: Unit {
    if expression.has_unit(unit) { units.offers_all_of(unit) }
  })
    and every name: Text {
      if expression.has_name(name) { values.get(name) is some(:known(_)) }
    }
}
