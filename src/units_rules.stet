// The words that the claims in units.stet are written in, and their lemmas. None of this is built.
part of units

spec fn is_defined_from(dependent: Str, name: Str, definitions: [Definition]) -> Bool {
  any definition in definitions {
    definition.name == dependent and any term in definition.terms() { term.name == name }
  }
}

// Whatever is defined in terms of a unit in the set is in the set too.
spec fn has_all_dependents(names: Set<Text>, definitions: [Definition]) -> Bool {
  every definition in definitions {
    every term in definition.terms() {
      if names.has(term.name) { names.has(definition.name) }
    }
  }
}

// Whether a definition was worked out from these measures of the units that it names, and came to
// exactly this measure of its own unit.
spec fn is_confirmed(definition: Definition, resolved: Map<Text, Resolved>) -> Bool {
  any measure_defined_by(worked, known) returned measure {
    worked == definition
      and is_kept(known, resolved)
      and resolved.get(definition.name) is some(own)
      and own.measure == measure
  }
}

// Whether a unit has the dimension that a definition says, and is a scale just if that says so.
spec fn has_its_kind(definition: Definition, resolved: Map<Text, Resolved>) -> Bool {
  resolved.get(definition.name) is some(own)
    and is_workable(definition, resolved)
    and is_kind_of(own.measure, definition, resolved)
}

spec fn is_kind_of(
  measure: Measure,
  definition: Definition,
  resolved: Map<Text, Resolved>,
) -> Bool {
  is_scale =
    definition.meaning is :scale(_) or definition.meaning is :base and definition.name == "K"
  (measure.zero is not none) == is_scale and every base: Text {
    measure.dimension.power_of(base) == match definition.meaning {
      :base => if base == definition.name { 1 } else { 0 }
      :multiple(_, unit) => power_in_terms(unit.terms, base, resolved)
      :scale(scale) => power_in_term(Term { name: scale.known, power: 1 }, base, resolved)
    }
  }
}

// Whether a fault is true of a definition.
spec fn is_founded(fault: Fault, definition: Definition, resolved: Map<Text, Resolved>) -> Bool {
  match fault {
    :disagrees(first, second) => resolved.get(definition.name) is some(own)
      and first.measure == own.measure
      and first.measure != second.measure
      and begins_with(first, own.definition)
      and begins_with(second, definition)
    :undefined(name) | :ungrounded(name) => not resolved.has(name)
      and any term in definition.terms() { term.name == name }
    :multiple_of_scale(_) =>
      definition.meaning is :multiple(_, unit) and is_lone_scale(unit, resolved)
    :not_a_scale(name) => definition.meaning is :scale(scale)
      and scale.known == name
      and resolved.has(name)
      and not names_scale(name, resolved)
    // Only tests show that these two are deserved.
    :not_rising => definition.meaning is :scale(_)
    :power_too_large => true
  }
}

spec fn begins_with(chain: Chain, definition: Definition) -> Bool {
  chain.unit == definition.name
    and chain.links.first() is some(link)
    and link.line == definition.line
}

// Whether every unit that had a measure still has the same one.
spec fn is_kept(earlier: Map<Text, Resolved>, later: Map<Text, Resolved>) -> Bool {
  every name: Text {
    if earlier.has(name) { identical(later.get(name), earlier.get(name)) }
  }
}

spec fn are_founded(
  faults: Map<Int, Fault>,
  definitions: [Definition],
  resolved: Map<Text, Resolved>,
) -> Bool {
  every at, definition in definitions {
    if faults.get(at) is some(fault) {
      is_workable(definition, resolved) and is_founded(fault, definition, resolved)
    }
  }
}

spec fn is_workable(definition: Definition, resolved: Map<Text, Resolved>) -> Bool {
  every term in definition.terms() { resolved.has(term.name) }
}

// The power of a base unit in one term, such as 6 for m in L^2.
spec fn power_in_term(term: Term, base: Str, resolved: Map<Text, Resolved>) -> Int {
  known = resolved.get(term.name) else return 0
  known.measure.dimension.power_of(base) * term.power
}

spec fn power_in_terms(terms: [Term], base: Str, resolved: Map<Text, Resolved>) -> Int {
  terms.sum(term => power_in_term(term, base, resolved))
}

// Whether the power of a base unit fits in 64 bits, all the way along a product.
spec fn terms_fit(terms: [Term], base: Str, resolved: Map<Text, Resolved>) -> Bool {
  every at, term in terms {
    fits(power_in_term(term, base, resolved))
      and fits(power_in_terms(terms[..at], base, resolved) + power_in_term(term, base, resolved))
  }
}

spec fn names_scale(name: Str, resolved: Map<Text, Resolved>) -> Bool {
  resolved.get(name) is some(known) and known.measure.zero is not none
}

// Whether a number in this unit is a temperature.
spec fn is_lone_scale(unit: Unit, resolved: Map<Text, Resolved>) -> Bool {
  not unit.is_delta
    and unit.terms is [term]
    and term.power == 1
    and names_scale(term.name, resolved)
}

// A search for dependents never leaves a set that has its starts and all of its own dependents.
proof fn stays_inside(found: [Text], starts: [Text], definitions: [Definition], other: Set<Text>) {
  require every at, name in found {
    starts.has(name) or any earlier in 0..at { is_defined_from(name, found[earlier], definitions) }
  }

  require has_all_dependents(other, definitions), every name in starts { other.has(name) }
  claim every name in found { other.has(name) }

  if found.size > 0 {
    stays_inside(found[..found.size - 1], starts, definitions, other)
  }
}

proof fn powers_are_kept(
  terms: [Term],
  base: Str,
  earlier: Map<Text, Resolved>,
  later: Map<Text, Resolved>,
) {
  about is_kept(earlier, later), power_in_terms(terms, base, later)

  require is_kept(earlier, later), every term in terms { earlier.has(term.name) }

  claim power_in_terms(terms, base, later) == power_in_terms(terms, base, earlier)
}
