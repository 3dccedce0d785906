// Keeps track of what each calculation rests on, so that an answer can show its working.
//
// The trail is a graph, where each entry points to the units and entries that its formula names. An
// answer's working is found by searching back from its entry. That entry is then cut off from the
// ones behind it, and points straight at all of its units. So a later search gets those units, but
// not those lines. Otherwise a running total would repeat the whole sheet at every row.
part working_rules

import ./syntax { Calculation, Expression, Line, Unit }
import ./units { Chain, Unavailable, Units }

pub data Working { lines: List<Line>, chains: List<Frozen<Chain>>, has_tolerance: Bool }

type Source = unit(Frozen<Unit>) | entry(position: Size)

type Entry {
  line: Line,
  // Where a search goes next. At first that's what the formula names, from left to right, and after
  // `cut_off` it's every unit that the line rests on. Only an answer is cut off, or each step of a
  // running total would hold the units of all the steps above it.
  sources: List<Source>,
  has_tolerance: Bool,              // It has one, or rests on a line that does.
  texts: ProofOnly<SpecSet<Text>>,  // Those of every unit that it rests on.
}

// The calculations that have a value.
pub type Trail {
  entries: List<Entry> = [],
  positions: Map<Text, Size> = Map(),  // Those of the entries, by the calculation's name.
  // Each chain that an answer has needed, by its unit's text, so that its factors are only worked
  // out once. Writing them as decimals takes more arithmetic, so report.stet's WrittenChains keeps
  // their text too.
  chains: Map<Text, Frozen<Chain>> = Map(),
}
  claim are_linked(@entries)
  claim every _, position in @positions { position < @entries.size }
  claim every text, chain in @chains { chain.unit == text }

pub fn Trail.new() -> Trail { Trail {} }

// Returns the calculation's position. Every calculation that it names must have been added.
pub fn Trail.add(edit self, calculation: Calculation) -> Size {
  spec formula = calculation.expression
  claim every unit: Unit {
    if formula.has_unit(unit) { @lists_at(result, unit.text) }
  }

  claim every other: Text {
    every text: Text {
      if (old self).lists(other, text) and formula.has_name(other) { @lists_at(result, text) }
    }
  }

  claim every name: Text {
    every text: Text {
      @lists(name, text)
        == if calculation.role is :named(own) and own == name {
          @lists_at(result, text)
        } else {
          (old self).lists(name, text)
        }
    }
  }

  claim every unit: Unit {
    if @holds(unit) { (old self).holds(unit) or formula.has_unit(unit) }
  }

  var sources = List<Source>()
  has_tolerance = @gather(calculation.expression, edit sources)
  spec texts = texts_from(sources, @entries)

  position = @entries.size
  @entries.push(Entry { line: calculation.line, sources, has_tolerance, texts: proof_only(texts) })
  if calculation.role is :named(name) { @positions[name] = position }
  position
}

// Adds what a formula names to `sources`, and returns whether it rests on a tolerance.
fn Trail.gather(self, expression: Expression, edit sources: List<Source>) -> Bool {
  claim @is_gathered(expression, sources)
  claim only_gained(old sources, sources, expression)

  match expression {
    :literal(literal) => {
      sources.push(:unit(Frozen.of(literal.unit)))
      false
    }
    :toleranced(figure, upper, lower) => {
      sources.push(:unit(Frozen.of(figure.unit)))
      if upper is :absolute(_, unit) { sources.push(:unit(Frozen.of(unit))) }
      if lower is :absolute(_, unit) { sources.push(:unit(Frozen.of(unit))) }
      true
    }
    :name(name) => {
      sources.push(:entry(@positions[name]))
      @entries[@positions[name]].has_tolerance
    }
    :negated(inner) | :power(inner, _) => @gather(inner, edit sources)
    :series(first, steps) => {
      var has_tolerance = @gather(first, edit sources)
      for done, (_, operand) in steps {
        invariant every at in 0..done { @is_gathered(steps[at].1, sources) }

        if @gather(operand, edit sources) { has_tolerance = true }
      }

      has_tolerance
    }
  }
}

// What a search has found. The units are by their text, in the order of their first use.
data Found { positions: Set<Size> = Set(), units: Map<Text, Frozen<Unit>> = Map() }

// Finds a calculation and all of its sources, depth first.
fn Trail.search(self, start: Size) -> Found {
  claim every text: Text {
    if @lists_at(start, text) { result.units.has(text) }
  }

  claim every text, unit in result.units { unit.text == text and @holds(unit.value) }

  var found = Found {}, pending: List<Source> = [:entry(start)]
  while pending.pop() is some(source) {
    invariant found.positions.has(start) or pending.has(:entry(start))
    invariant is_closed(found, pending, @entries)
    invariant every text, unit in found.units { unit.text == text and @holds(unit.value) }
    invariant every each in pending {
      if each is :unit(unit) { @holds(unit.value) }
    }

    match source {
      :unit(unit) => found.units[unit.text] = unit
      :entry(position) => if not found.positions.has(position) {
        found.positions.add(position)
        pending.append(@entries[position].sources.reversed())
      }
    }
  }

  proof finds_all(found, start, @entries)
  found
}

// Returns the working of an answer or a check, and makes later workings stop at its line.
pub fn Trail.record_answer(edit self, position: Size, requested: Unit, catalog: Units) -> Working {
  claim if succeeds {
    every text: Text {
      if text == requested.text or (old self).lists_at(position, text) { result.has_chain(text) }
    }
  }

  claim if fails Unavailable(_) {
    any unit: Unit {
      (unit == requested or (old self).holds(unit)) and not catalog.offers_all_of(unit)
    }
  }

  claim every name: Text {
    every text: Text { @lists(name, text) == (old self).lists(name, text) }
  }

  claim every unit: Unit {
    if @holds(unit) { (old self).holds(unit) }
  }

  found = @search(position)
  var chains = List<Frozen<Chain>>()
  for _, unit in found.units {
    invariant every text, _ in found.units {
      _rest.has(text) or any chain in chains { chain.unit == text }
    }

    chains.push(@chain(unit.value, catalog))
  }

  if not found.units.has(requested.text) { chains.push(@chain(requested, catalog)) }

  lines = found.positions.keys().sorted().map(each => @entries[each].line)
  @entries[position].cut_off(found)
  Working { lines, chains, has_tolerance: @entries[position].has_tolerance }
}

// Replaces its sources by the units that a search from it found, so that a later search ends here.
fn Entry.cut_off(edit self, found: Found) {
  @sources = found.units.map((_, unit) => Source.unit(unit))
}

fn Trail.chain(edit self, unit: Unit, catalog: Units) -> Frozen<Chain> {
  claim if succeeds { result.unit == unit.text }

  if not @chains.has(unit.text) { @chains[unit.text] = Frozen.of(catalog.chain(unit)) }
  @chains[unit.text]
}
