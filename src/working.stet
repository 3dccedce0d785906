// Keeps track of what each calculation rests on, so that an answer can show its working.
import graph
import ./syntax { Calculation, Expression, Line, Unit }
import ./units { Chain, Unavailable, Units }

pub data Working { lines: List<Line>, chains: List<Chain>, has_tolerance: Bool }

pub spec fn Working.has_chain(self, unit: Str) -> Bool {
  any chain in @chains { chain.unit == unit }
}

type Entry {
  line: Line,
  position: Size,
  inputs: List<Text> = [],         // The calculations that it names.
  units: Map<Text, Unit> = Map(),  // Its own, and those of all that it rests on, by their text.
  has_tolerance: Bool = false,     // It has one, or rests on a line that does.
  is_shown: Bool = false,
}
  claim every text, unit in @units { unit.text == text }

spec fn Entry.holds(self, unit: Unit) -> Bool { @units.get(unit.text) == unit }

// The calculations that have a value, by name.
pub type Trail { entries: Map<Text, Entry> }

// Whether a calculation's working would have a chain for the unit that's written this way.
pub spec fn Trail.lists(self, name: Str, text: Str) -> Bool {
  @entries.get(name) is some(entry) and entry.units.has(text)
}

// Whether any calculation's working would have a chain for this unit.
pub spec fn Trail.holds(self, unit: Unit) -> Bool {
  any name: Text { @entries.get(name) is some(entry) and entry.holds(unit) }
}

pub fn Trail.new() -> Trail { Trail { entries: Map() } }

// Every calculation that this one names must have been added.
pub fn Trail.add(edit self, name: Str, calculation: Calculation) {
  spec formula = calculation.expression
  claim every unit: Unit {
    if formula.has_unit(unit) { @lists(name, unit.text) }
  }

  claim every other: Text {
    every text: Text {
      if (old self).lists(other, text) and formula.has_name(other) { @lists(name, text) }
    }
  }

  claim every other: Text {
    every text: Text {
      if (old self).lists(other, text) and other != name { @lists(other, text) }
    }
  }

  claim every unit: Unit {
    if @holds(unit) { (old self).holds(unit) or formula.has_unit(unit) }
  }

  @entries[name] = @entry_for(calculation)
}

fn Trail.entry_for(self, calculation: Calculation) -> Entry {
  var entry = Entry { line: calculation.line, position: @entries.size }
  @gather(calculation.expression, edit entry)
  entry
}

// Whether the entry has the formula's own units, and those of each calculation that it names.
spec fn Trail.is_gathered(self, formula: Expression, entry: Entry) -> Bool {
  (every unit: Unit {
    if formula.has_unit(unit) { entry.units.has(unit.text) }
  })
    and every name: Text {
      every text: Text {
        if formula.has_name(name) and @lists(name, text) { entry.units.has(text) }
      }
    }
}

// Whether an entry lost no unit, and any that it gained came from the formula or the trail.
spec fn Trail.only_gained(self, before: Entry, after: Entry, formula: Expression) -> Bool {
  (every text: Text {
    if before.units.has(text) { after.units.has(text) }
  })
    and every unit: Unit {
      if after.holds(unit) { before.holds(unit) or formula.has_unit(unit) or @holds(unit) }
    }
}

fn Trail.gather(self, expression: Expression, edit entry: Entry) {
  claim @is_gathered(expression, entry)
  claim @only_gained(old entry, entry, expression)

  match expression {
    :literal(literal) => entry.units[literal.unit.text] = literal.unit
    :toleranced(figure, above, below) => {
      entry.units[figure.unit.text] = figure.unit
      if above is :absolute(_, unit) { entry.units[unit.text] = unit }
      if below is :absolute(_, unit) { entry.units[unit.text] = unit }
      entry.has_tolerance = true
    }
    :name(name) => {
      entry.inputs.push(name)
      for text, unit in @entries[name].units { entry.units[text] = unit }
      if @entries[name].has_tolerance { entry.has_tolerance = true }
    }
    :negated(inner) | :power(inner, _) => @gather(inner, edit entry)
    :series(first, steps) => {
      @gather(first, edit entry)
      for done, (_, operand) in steps {
        invariant @is_gathered(first, entry)
        invariant every at in 0..done { @is_gathered(steps[at].1, entry) }

        @gather(operand, edit entry)
      }
    }
  }
}

// Returns the chain of every unit that went into an answer. Its lines go back only as far as
// earlier answers, or a running total would repeat the whole sheet at every row.
pub fn Trail.show(edit self, calculation: Calculation, requested: Unit, catalog: Units) -> Working {
  spec formula = calculation.expression
  claim if succeeds {
    every unit: Unit {
      if unit == requested or formula.has_unit(unit) { result.has_chain(unit.text) }
    }
  }

  claim if succeeds {
    every name: Text {
      every text: Text {
        if formula.has_name(name) and @lists(name, text) { result.has_chain(text) }
      }
    }
  }

  claim if fails Unavailable(_) {
    any unit: Unit {
      (unit == requested or formula.has_unit(unit) or @holds(unit))
        and not catalog.offers_all_of(unit)
    }
  }

  claim every each: Text {
    every text: Text { @lists(each, text) == (old self).lists(each, text) }
  }

  claim every unit: Unit { @holds(unit) == (old self).holds(unit) }

  var entry = @entry_for(calculation)
  entry.units[requested.text] = requested
  chains = entry.units.map((_, unit) => catalog.chain(unit))

  names = graph.reachable(entry.inputs, each => if @entries[each].is_shown {
    []
  } else {
    @entries[each].inputs
  })

  above = names.keys().sorted_by(each => @entries[each].position).map(each => @entries[each].line)
  if calculation.role is :named(name) { @entries[name].is_shown = true }
  Working { lines: above + [entry.line], chains, has_tolerance: entry.has_tolerance }
}
