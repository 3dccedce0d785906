// Works out every unit in base units, and withholds those that can't be relied on.
part units_rules

import graph
import ./agenda { Agenda }
import ./arithmetic { Arithmetic, Fraction }
import ./dimension { Dimension, PowerTooLarge, fits }
import ./syntax { Definition, Line, Scale, Term, Unit }

const si_bases: List<Text> = ["m", "kg", "s", "A", "K", "mol", "cd"]

// What one of a unit comes to in base units. Two definitions agree if their measures are equal.
pub data Measure {
  size: Fraction,
  dimension: Dimension,
  zero: Fraction? = none,  // Only for a temperature scale: the kelvins at which it reads 0.
} where size.is_positive()

// A definition's factor, and the power to which a chain raises it.
pub data Link { factor: Fraction, power: Int, line: Line }

// How a unit comes to base units. The product of the links is the measure's size.
pub data Chain { unit: Text, measure: Measure, links: List<Link> }

// Why a definition can't be used.
pub type Fault =
  | disagrees(Chain, Chain)  // The unit's first chain, and this definition's.
  | undefined(Text)          // It names a unit that nothing defines.
  | ungrounded(Text)         // It names a unit whose definitions never come to base units.
  | multiple_of_scale(Text)  // It doesn't say whether it's a temperature or a difference.
  | not_a_scale(Text)        // A scale's fixed points are in a unit that isn't one.
  | not_rising               // A scale's readings don't go up with the temperature.
  | power_too_large

pub data Problem { definition: Definition, fault: Fault }

// Why a calculation can't use a unit.
pub type Unavailable = unknown(Text) | withheld(Text)

// A unit's measure comes from the first of its definitions that can be worked out. Its rank
// is above those of the units which that definition names.
data Resolved { measure: Measure, definition: Definition, rank: Size }

pub type Units {
  resolved: Map<Text, Resolved>,
  pub readonly problems: List<Problem>,
  pub readonly withheld: Set<Text>,
}
  claim every problem in @problems { @withheld.has(problem.definition.name) }

// The definitions may be in any order, and may refer to each other in circles.
pub fn Units.new(written: [Definition]) -> Units {
  claim has_all_dependents(result.withheld, written)

  // No disagreement goes unnoticed: a unit is withheld unless each of its definitions confirms it.
  claim every definition in with_built_ins(written) {
    result.withheld.has(definition.name) or is_confirmed(definition, result.resolved)
  }

  claim every definition in with_built_ins(written) {
    result.withheld.has(definition.name) or has_its_kind(definition, result.resolved)
  }

  claim every problem in result.problems {
    is_founded(problem.fault, problem.definition, result.resolved)
  }

  // Nothing is withheld but the units at fault and those that rest on them.
  claim every names: Set<Text> {
    if has_all_dependents(names, written)
        and every problem in result.problems { names.has(problem.definition.name) } {
      every name in result.withheld { names.has(name) }
    }
  }

  definitions = with_built_ins(written)
  (resolved, problems) = resolve(definitions)
  withheld = with_dependents(problems.map(problem => problem.definition.name), definitions)
  Units { resolved, problems, withheld }
}

// Returns these units and all that have a definition which rests on one of them.
fn with_dependents(names: [Text], definitions: [Definition]) -> Set<Text> {
  claim every name in names { result.has(name) }
  claim has_all_dependents(result, definitions)
  claim every other: Set<Text> {
    if has_all_dependents(other, definitions) and every name in names { other.has(name) } {
      every name in result { other.has(name) }
    }
  } by {
    stays_inside(result.keys(), names, definitions, other)
  }

  dependents = dependents_of(definitions)
  graph.reachable(names, name => dependents.get(name) else [])
}

// For each unit, the units that are defined directly in terms of it.
fn dependents_of(definitions: [Definition]) -> Map<Text, List<Text>> {
  claim every definition in definitions {
    every term in definition.terms() { (result.get(term.name) else []).has(definition.name) }
  }

  claim every name, users in result {
    every user in users { is_defined_from(user, name, definitions) }
  }

  var dependents = Map<Text, List<Text>>()
  for definition in definitions {
    for term in definition.terms() {
      dependents.get_or_insert(term.name, []).push(definition.name)
    }
  }

  dependents
}

fn with_built_ins(written: [Definition]) -> List<Definition> {
  claim every definition in written { result.has(definition) }
  claim every name in si_bases {
    any each in result { each.name == name and each.meaning is :base }
  }

  si_bases.map(name => built_in(name)) + written
}

fn built_in(name: Str) -> Definition {
  Definition { name, meaning: :base, line: Line { place: "built in", text: "base {name}" } }
}

fn resolve(definitions: [Definition]) -> (Map<Text, Resolved>, List<Problem>) {
  claim every definition in definitions {
    is_confirmed(definition, result.0)
      or any problem in result.1 { problem.definition == definition }
  }

  claim every definition in definitions {
    has_its_kind(definition, result.0)
      or any problem in result.1 { problem.definition == definition }
  }

  claim every problem in result.1 { is_founded(problem.fault, problem.definition, result.0) }

  (resolved, faults) = settle_all(definitions)
  (resolved, problems_of(definitions, resolved, faults))
}

// Settles each definition as soon as the units that it names are known. The faults are by position.
fn settle_all(definitions: [Definition]) -> (Map<Text, Resolved>, Map<Int, Fault>) {
  claim every at, definition in definitions {
    if is_workable(definition, result.0) { result.1.has(at) or is_confirmed(definition, result.0) }
  }

  claim every at, definition in definitions {
    if is_workable(definition, result.0) { result.1.has(at) or has_its_kind(definition, result.0) }
  }

  claim are_founded(result.1, definitions, result.0)

  var resolved = Map<Text, Resolved>(), faults = Map<Int, Fault>()
  var pending = Agenda.new(definitions.map(definition => definition.terms()))
  while pending.next() is some(at) {
    invariant pending.needs == definitions.map(definition => definition.terms())
    invariant every name: Text { pending.known.has(name) == resolved.has(name) }
    invariant every each, definition in definitions {
      pending.owes(each) or faults.has(each) or is_confirmed(definition, resolved)
    }

    invariant every each, definition in definitions {
      pending.owes(each) or faults.has(each) or has_its_kind(definition, resolved)
    }

    invariant are_founded(faults, definitions, resolved)

    match settle(definitions[at], edit resolved) {
      some(fault) => faults[at] = fault
      none => pending.mark_known(definitions[at].name)
    }
  }

  (resolved, faults)
}

// Gives a definition's unit its measure, or else checks the measure that it already has.
fn settle(definition: Definition, edit resolved: Map<Text, Resolved>) -> Fault? {
  proved require is_workable(definition, resolved)
  claim if result is none { is_confirmed(definition, resolved) }
  claim if result is none { has_its_kind(definition, resolved) }
  claim if result is some(fault) { is_founded(fault, definition, resolved) }
  claim is_kept(old resolved, resolved)
  claim every name: Text {
    resolved.has(name) == ((old resolved).has(name) or result is none and name == definition.name)
  }

  if flaw_in(definition, resolved) is some(fault) { return fault }

  {
    measure = measure_defined_by(definition, resolved)
    if resolved.get(definition.name) is some(first) {
      if first.measure == measure { return none }
      return :disagrees(
        chain_by(first.definition, first.measure, resolved),
        chain_by(definition, measure, resolved),
      )
    }

    resolved[definition.name] = Resolved { measure, definition, rank: resolved.size }
  } catch PowerTooLarge(_) {
    return :power_too_large
  }

  none
}

// Lists the faults in the order of their definitions, along with those that were never settled.
fn problems_of(
  definitions: [Definition],
  resolved: Map<Text, Resolved>,
  faults: Map<Int, Fault>,
) -> List<Problem> {
  claim every at, definition in definitions {
    if faults.has(at) or not is_workable(definition, resolved) {
      any problem in result { problem.definition == definition }
    }
  }

  claim if are_founded(faults, definitions, resolved) {
    every problem in result { is_founded(problem.fault, problem.definition, resolved) }
  }

  defined = Set.of(definitions.map(definition => definition.name))
  var problems = List<Problem>()
  for at, definition in definitions {
    invariant every each in 0..at {
      if faults.has(each) or not is_workable(definitions[each], resolved) {
        any problem in problems { problem.definition == definitions[each] }
      }
    }

    if definition.terms().first_where(term => not resolved.has(term.name)) is some(term) {
      fault: Fault = if defined.has(term.name) {
        :ungrounded(term.name)
      } else {
        :undefined(term.name)
      }

      problems.push(Problem { definition, fault })
    } else if faults.get(at) is some(fault) {
      problems.push(Problem { definition, fault })
    }
  }

  problems
}

fn flaw_in(definition: Definition, resolved: Map<Text, Resolved>) -> Fault? {
  match definition.meaning {
    :base => none
    :multiple(_, unit) => zero_of(unit, resolved).map(_ => Fault.multiple_of_scale(unit.text))
    :scale(scale) => {
      if resolved[scale.known].measure.zero is none { return :not_a_scale(scale.known) }
      (rise, known_rise) = rises(scale)
      if Arithmetic.multiply(rise, known_rise).is_positive() { none } else { :not_rising }
    }
  }
}

// A scale's name means a temperature only when it stands alone. After delta, or in a unit such as
// J/(kg*K), it means one of its degrees.
fn zero_of(unit: Unit, resolved: Map<Text, Resolved>) -> Fraction? {
  [term] = unit.terms else return none
  if unit.is_delta or term.power != 1 { none } else { resolved[term.name].measure.zero }
}

// How far apart the fixed points are on the new scale, and on the known one.
fn rises(scale: Scale) -> (Fraction, Fraction) {
  rise = Arithmetic.subtract(scale.second.reading.value(), scale.first.reading.value())
  (rise, Arithmetic.subtract(scale.second.known_reading.value(), scale.first.known_reading.value()))
}

fn factor_of(definition: Definition) -> Fraction {
  match definition.meaning {
    :base => Fraction.whole(1)
    :multiple(factor, _) => factor.value()
    :scale(scale) => {
      (rise, known_rise) = rises(scale)
      Arithmetic.divide(known_rise, rise)
    }
  }
}

fn measure_defined_by(definition: Definition, resolved: Map<Text, Resolved>) -> Measure {
  factor = factor_of(definition)
  match definition.meaning {
    :base => Measure {
      size: factor,
      dimension: Dimension.of_base(definition.name),
      zero: if definition.name == "K" { Fraction.whole(0) } else { none },
    }
    :multiple(_, unit) => product(factor, unit.terms, resolved)
    :scale(scale) => {
      known = resolved[scale.known].measure
      known_zero = known.zero else panic("flaw_in checked that it's a scale")
      kelvins = Arithmetic.add(
        known_zero,
        Arithmetic.multiply(scale.first.known_reading.value(), known.size),
      )
      degree = Arithmetic.multiply(factor, known.size)
      zero = Arithmetic.subtract(kelvins, Arithmetic.multiply(scale.first.reading.value(), degree))
      Measure { size: degree, dimension: known.dimension, zero }
    }
  }
}

fn product(factor: Fraction, terms: [Term], resolved: Map<Text, Resolved>) -> Measure {
  claim succeeds == every base: Text { terms_fit(terms, base, resolved) }
  claim if succeeds { result.zero is none }
  claim if succeeds {
    every base: Text {
      result.dimension.power_of(base) == power_in_terms(terms, base, resolved)
    }
  }

  var size = factor, dimension = Dimension.plain_number()
  for at, term in terms {
    invariant every base: Text {
      dimension.power_of(base) == power_in_terms(terms[..at], base, resolved)
    }

    invariant every base: Text { terms_fit(terms[..at], base, resolved) }

    part = resolved[term.name].measure
    dimension = dimension.times(part.dimension, term.power)
    size = Arithmetic.multiply(size, Arithmetic.power(part.size, term.power))
  }

  Measure { size, dimension }
}

// The chain that begins with this definition.
fn chain_by(definition: Definition, measure: Measure, resolved: Map<Text, Resolved>) -> Chain {
  first = Link { factor: factor_of(definition), power: 1, line: definition.line }
  links = [first] + links_of(definition.terms(), resolved)
  Chain { unit: definition.name, measure, links }
}

// Replaces each unit by its definition until only base units are left. Going down by rank, a unit's
// power is complete by the time it's reached, so it gets one link however many routes lead to it.
fn links_of(terms: [Term], resolved: Map<Text, Resolved>) -> List<Link> {
  names = graph.reachable(
    terms.map(term => term.name),
    name => resolved[name].definition.terms().map(term => term.name),
  )

  var powers = Map<Text, Int>(), links = List<Link>()
  add_powers(edit powers, terms, 1)
  for name in names.keys().sorted_by(each => -resolved[each].rank) {
    (definition, power) = (resolved[name].definition, powers[name])
    add_powers(edit powers, definition.terms(), power)
    if power != 0 and definition.meaning is not :base {
      links.push(Link { factor: factor_of(definition), power, line: definition.line })
    }
  }

  links
}

fn add_powers(edit powers: Map<Text, Int>, terms: [Term], exponent: Int) {
  for term in terms {
    edit power = powers.get_or_insert(term.name, 0)
    power = term.power.checked_mul(exponent)?.checked_add(power) else fail PowerTooLarge {}
  }
}

// Whether a calculation may use the unit that has this name.
pub spec fn Units.offers(self, name: Str) -> Bool {
  @resolved.has(name) and not @withheld.has(name)
}

pub spec fn Units.offers_all_of(self, unit: Unit) -> Bool {
  every term in unit.terms { @offers(term.name) }
}

pub spec fn Units.power_in(self, unit: Unit, base: Str) -> Int {
  power_in_terms(unit.terms, base, @resolved)
}

pub spec fn Units.power_in_named(self, name: Str, base: Str) -> Int {
  power_in_term(Term { name, power: 1 }, base, @resolved)
}

pub spec fn Units.has_room_for(self, unit: Unit, base: Str) -> Bool {
  terms_fit(unit.terms, base, @resolved)
}

pub spec fn Units.is_scale(self, unit: Unit) -> Bool { is_lone_scale(unit, @resolved) }

// Whether a calculation may use a unit that has this name and dimension.
pub fn Units.has_namesake(self, name: Str, dimension: Dimension) -> Bool {
  claim result
    == (@offers(name)
      and every base: Text { dimension.power_of(base) == @power_in_named(name, base) })

  not @withheld.has(name)
    and @resolved.get(name) is some(unit)
    and unit.measure.dimension == dimension
}

// This is the only way for a calculation to get a unit's measure.
pub fn Units.measure(self, unit: Unit) -> Measure {
  claim (fails Unavailable(_)) == not @offers_all_of(unit)
  claim fails Unavailable(_) or succeeds == every base: Text { @has_room_for(unit, base) }
  claim if succeeds { (result.zero is not none) == @is_scale(unit) }
  claim if succeeds {
    every base: Text { result.dimension.power_of(base) == @power_in(unit, base) }
  }

  for term in unit.terms {
    if @withheld.has(term.name) { fail Unavailable.withheld(term.name) }
    if not @resolved.has(term.name) { fail Unavailable.unknown(term.name) }
  }

  Measure { ..product(Fraction.whole(1), unit.terms, @resolved), zero: zero_of(unit, @resolved) }
}

pub fn Units.chain(self, unit: Unit) -> Chain {
  claim (fails Unavailable(_)) == not @offers_all_of(unit)
  claim if succeeds { result.unit == unit.text }

  measure = @measure(unit)
  Chain { unit: unit.text, measure, links: links_of(unit.terms, @resolved) }
}
