// Keeps track of what each calculation rests on, so that an answer can show its working.
import graph
import ./syntax { Calculation, Expression, Line, Unit }
import ./units { Chain, Units }

pub data Working { lines: List<Line>, chains: List<Chain> }

data Entry {
  line: Line,
  position: Size,
  inputs: List<Text> = [],         // The calculations that it names.
  units: Map<Text, Unit> = Map(),  // Its own, and those of all that it rests on, by their text.
  is_shown: Bool = false,
}

// The calculations that have a value, by name.
pub type Trail { entries: Map<Text, Entry> }

pub fn Trail.new() -> Trail { Trail { entries: Map() } }

// Every calculation that this one names must have been added.
pub fn Trail.add(edit self, calculation: Calculation) {
  var entry = Entry { line: calculation.line, position: @entries.size }
  @gather(calculation.expression, edit entry)
  @entries[calculation.name] = entry
}

fn Trail.gather(self, expression: Expression, edit entry: Entry) {
  match expression {
    :literal(literal) => entry.units[literal.unit.text] = literal.unit
    :name(name) => {
      entry.inputs.push(name)
      for text, unit in @entries[name].units { entry.units[text] = unit }
    }
    :negated(inner) | :power(inner, _) => @gather(inner, edit entry)
    :series(first, steps) => {
      @gather(first, edit entry)
      for (_, operand) in steps { @gather(operand, edit entry) }
    }
  }
}

// Returns the chain of every unit that went into an answer. Its lines go back only as far as
// earlier answers, or a running total would repeat the whole sheet at every row.
pub fn Trail.show(edit self, name: Str, requested: Unit, catalog: Units) -> Working {
  var used = copy @entries[name].units
  used[requested.text] = requested
  chains = used.map((_, unit) => catalog.chain(unit))

  start: List<Text> = [name]
  names =
    graph.reachable(start, each => if @entries[each].is_shown { [] } else { @entries[each].inputs })
  lines = names.keys().sorted_by(each => @entries[each].position).map(each => @entries[each].line)
  @entries[name].is_shown = true
  Working { lines, chains }
}
