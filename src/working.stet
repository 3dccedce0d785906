// Keeps track of what each calculation rests on, so that an answer can show its working.
part working_rules

import ./syntax { Calculation, Expression, Line, Unit }
import ./units { Chain, Unavailable, Units }

pub data Working { lines: List<Line>, chains: List<Frozen<Chain>>, has_tolerance: Bool }

// A unit, or the position of a calculation on the trail.
type Source = unit(Frozen<Unit>) | line(Size)

type Entry {
  line: Line,
  // What its formula names, from left to right. It doesn't copy the units of the lines that it
  // names, or each row of a running total would hold those of all the rows above it.
  sources: List<Source>,
  has_tolerance: Bool,              // It has one, or rests on a line that does.
  texts: ProofOnly<SpecSet<Text>>,  // Those of every unit that it rests on.
}

// The calculations that have a value.
pub type Trail {
  entries: List<Entry> = [],
  positions: Map<Text, Size> = Map(),        // By the calculation's name.
  chains: Map<Text, Frozen<Chain>> = Map(),  // Those that have been shown, by their unit's text.
}
  claim are_linked(@entries)
  claim every _, position in @positions { position < @entries.size }
  claim every text, chain in @chains { chain.unit == text }

pub fn Trail.new() -> Trail { Trail {} }

// Returns the calculation's position. Every calculation that it names must have been added.
pub fn Trail.add(edit self, calculation: Calculation) -> Size {
  spec formula = calculation.expression
  claim every unit: Unit {
    if formula.has_unit(unit) { @lists_at(result, unit.text) }
  }

  claim every other: Text {
    every text: Text {
      if (old self).lists(other, text) and formula.has_name(other) { @lists_at(result, text) }
    }
  }

  claim every name: Text {
    every text: Text {
      @lists(name, text)
        == if calculation.role is :named(own) and own == name {
          @lists_at(result, text)
        } else {
          (old self).lists(name, text)
        }
    }
  }

  claim every unit: Unit {
    if @holds(unit) { (old self).holds(unit) or formula.has_unit(unit) }
  }

  var sources = List<Source>()
  has_tolerance = @gather(calculation.expression, edit sources)
  spec texts = texts_from(sources, @entries)

  position = @entries.size
  @entries.push(Entry { line: calculation.line, sources, has_tolerance, texts: proof_only(texts) })
  if calculation.role is :named(name) { @positions[name] = position }
  position
}

// Adds what a formula names to `sources`, and returns whether it rests on a tolerance.
fn Trail.gather(self, expression: Expression, edit sources: List<Source>) -> Bool {
  claim @is_gathered(expression, sources)
  claim only_gained(old sources, sources, expression)

  match expression {
    :literal(literal) => {
      sources.push(:unit(Frozen.of(literal.unit)))
      false
    }
    :toleranced(figure, upper, lower) => {
      sources.push(:unit(Frozen.of(figure.unit)))
      if upper is :absolute(_, unit) { sources.push(:unit(Frozen.of(unit))) }
      if lower is :absolute(_, unit) { sources.push(:unit(Frozen.of(unit))) }
      true
    }
    :name(name) => {
      sources.push(:line(@positions[name]))
      @entries[@positions[name]].has_tolerance
    }
    :negated(inner) | :power(inner, _) => @gather(inner, edit sources)
    :series(first, steps) => {
      var has_tolerance = @gather(first, edit sources)
      for done, (_, operand) in steps {
        invariant every at in 0..done { @is_gathered(steps[at].1, sources) }

        if @gather(operand, edit sources) { has_tolerance = true }
      }

      has_tolerance
    }
  }
}

// What a search has found. The units are by their text, in the order of their first use.
data Found { positions: Set<Size> = Set(), units: Map<Text, Frozen<Unit>> = Map() }

// Finds a calculation and all of its sources, depth first.
fn Trail.search(self, start: Size) -> Found {
  claim every text: Text {
    if @lists_at(start, text) { result.units.has(text) }
  }

  claim every text, unit in result.units { unit.text == text and @holds(unit.value) }

  var found = Found {}, pending: List<Source> = [:line(start)]
  while pending.pop() is some(source) {
    invariant found.positions.has(start) or pending.has(:line(start))
    invariant is_closed(found, pending, @entries)
    invariant every text, unit in found.units { unit.text == text and @holds(unit.value) }
    invariant every each in pending {
      if each is :unit(unit) { @holds(unit.value) }
    }

    match source {
      :unit(unit) => found.units[unit.text] = unit
      :line(position) => if not found.positions.has(position) {
        found.positions.add(position)
        pending.append(@entries[position].sources.reversed())
      }
    }
  }

  proof finds_all(found, start, @entries)
  found
}

// Returns the chain of every unit that went into an answer. Its lines go back only as far as
// earlier answers, or a running total would repeat the whole sheet at every row.
pub fn Trail.show(edit self, position: Size, requested: Unit, catalog: Units) -> Working {
  claim if succeeds {
    every text: Text {
      if text == requested.text or (old self).lists_at(position, text) { result.has_chain(text) }
    }
  }

  claim if fails Unavailable(_) {
    any unit: Unit {
      (unit == requested or (old self).holds(unit)) and not catalog.offers_all_of(unit)
    }
  }

  claim every name: Text {
    every text: Text { @lists(name, text) == (old self).lists(name, text) }
  }

  claim every unit: Unit {
    if @holds(unit) { (old self).holds(unit) }
  }

  found = @search(position)
  var chains = List<Frozen<Chain>>()
  for _, unit in found.units {
    invariant every text, _ in found.units {
      _rest.has(text) or any chain in chains { chain.unit == text }
    }

    chains.push(@chain(unit.value, catalog))
  }

  if not found.units.has(requested.text) { chains.push(@chain(requested, catalog)) }

  // A later search stops here, and gets the units without the lines.
  @entries[position].sources = found.units.map((_, unit) => Source.unit(unit))

  lines = found.positions.keys().sorted().map(each => @entries[each].line)
  Working { lines, chains, has_tolerance: @entries[position].has_tolerance }
}

// A chain is only worked out once, since every answer below a unit's first use may show it.
fn Trail.chain(edit self, unit: Unit, catalog: Units) -> Frozen<Chain> {
  claim if succeeds { result.unit == unit.text }

  if not @chains.has(unit.text) { @chains[unit.text] = Frozen.of(catalog.chain(unit)) }
  @chains[unit.text]
}
