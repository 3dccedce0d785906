// The words that the claims in working.stet are written in, and their lemma. None of this is built.
part of working

pub spec fn Working.has_chain(self, unit: Str) -> Bool {
  any chain in @chains { chain.unit == unit }
}

// Whether a calculation's working would have a chain for the unit that's written this way.
pub spec fn Trail.lists_at(self, position: Int, text: Str) -> Bool {
  @entries.get(position) is some(entry) and entry.texts.has(text)
}

pub spec fn Trail.lists(self, name: Str, text: Str) -> Bool {
  @positions.get(name) is some(position) and @lists_at(position, text)
}

// Whether any calculation's working would have a chain for this unit.
pub spec fn Trail.holds(self, unit: Unit) -> Bool {
  any entry in @entries {
    any source in entry.sources { source.is_unit(unit) }
  }
}

spec fn Source.is_unit(self, unit: Unit) -> Bool { self is :unit(own) and own.value == unit }

// Whether it's the unit that's written this way, or one of the first `count` lines that rests on
// it.
spec fn Source.leads_to(self, text: Str, entries: [Entry], count: Int) -> Bool {
  match self {
    :unit(unit) => unit.text == text
    :entry(position) =>
      position < count and entries.get(position) is some(entry) and entry.texts.has(text)
  }
}

// Whether each unit that a line rests on can be found from its sources.
spec fn are_linked(entries: [Entry]) -> Bool {
  every at, entry in entries {
    every text: Text {
      if entry.texts.has(text) {
        any source in entry.sources { source.leads_to(text, entries, at) }
      }
    }
  }
}

spec fn texts_from(sources: [Source], entries: [Entry]) -> SpecSet<Text> {
  claim every text: Text {
    result.has(text) == any source in sources { source.leads_to(text, entries, entries.size) }
  }

  last = sources.last() else return SpecSet<Text>()
  others = texts_from(sources[..sources.size - 1], entries)
  match last {
    :unit(unit) => others.with_key(unit.text)
    :entry(position) => if entries.get(position) is some(entry) {
      others.union(entry.texts)
    } else {
      others
    }
  }
}

// Whether the sources have the formula's own units, and each calculation that it names.
spec fn Trail.is_gathered(self, formula: Expression, sources: [Source]) -> Bool {
  (every unit: Unit {
    if formula.has_unit(unit) {
      any source in sources { source.is_unit(unit) }
    }
  })
    and every name: Text {
      if formula.has_name(name) {
        @positions.get(name) is some(position) and sources.has(:entry(position))
      }
    }
}

// Whether no source was lost, and any unit that was gained came from the formula.
spec fn only_gained(before: [Source], after: [Source], formula: Expression) -> Bool {
  (every source in before { after.has(source) }) and every source in after {
    if source is :unit(unit) { before.has(source) or formula.has_unit(unit.value) }
  }
}

spec fn Found.has(self, source: Source) -> Bool {
  match source {
    :unit(unit) => @units.has(unit.text)
    :entry(position) => @positions.has(position)
  }
}

// Whether each source of a line that's been found has been found too, or is waiting its turn.
spec fn is_closed(found: Found, pending: [Source], entries: [Entry]) -> Bool {
  every at, entry in entries {
    if found.positions.has(at) {
      every source in entry.sources { found.has(source) or pending.has(source) }
    }
  }
}

// A search that has nothing left to do has every unit that its first `last + 1` lines rest on.
proof fn finds_all(found: Found, last: Int, entries: [Entry]) {
  decreases max(last + 1, 0)
  require are_linked(entries), is_closed(found, [], entries)
  claim every at, entry in entries {
    every text: Text {
      if at <= last and found.positions.has(at) and entry.texts.has(text) { found.units.has(text) }
    }
  }

  if last >= 0 { finds_all(found, last - 1, entries) }
}
