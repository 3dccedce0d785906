// Writes out a worksheet's answers, and the reason for each thing that's withheld.
import ./digits
import ./dimension { Dimension }
import ./sheet { Answer, Refusal, Row }
import ./syntax { Line, Worksheet }
import ./units { Measure, Problem, Units }

pub data Report { text: Text, withheld_units: Size, withheld_calculations: Size }

pub fn Report.of(worksheet: Worksheet) -> Report {
  catalog = Units.new(worksheet.definitions)
  rows = sheet.evaluate(worksheet.calculations, catalog)

  var blocks = catalog.problems.map(problem => problem_block(problem))
  faulty = Set.of(catalog.problems.map(problem => problem.definition.name))
  dependents = catalog.withheld.difference(faulty).keys().sorted()
  if not dependents.is_empty() {
    blocks.push("Also withheld, for resting on the units above: {dependents.join(", ")}\n")
  }

  blocks.append(rows.filter_map(row => row_block(row)))
  Report {
    text: blocks.join("\n"),
    withheld_units: catalog.withheld.size,
    withheld_calculations: rows.count(row => row.outcome is :refused(_)),
  }
}

fn problem_block(problem: Problem) -> Text {
  (name, line) = (problem.definition.name, cited(problem.definition.line))
  reason = match problem.fault {
    :disagrees(first, second) => "two of its definitions disagree\n  1 {name} = {in_base_units(first)}\n  1 {name} = {in_base_units(second)}"
    :undefined(other) => "no unit is named {other}"
    :ungrounded(other) => "the definitions of {other} never come to base units"
    :power_too_large => "a power is too large"
  }

  "Unit {name} is withheld: {reason}\n{line}"
}

fn row_block(row: Row) -> Text? {
  (name, line) = (row.calculation.name, cited(row.calculation.line))
  match row.outcome {
    :step => none
    :answer(answer) => "{name} = {headline(answer)}\n{line}"
    :refused(refusal) => "{name} is withheld: {explained(refusal)}\n{line}"
  }
}

fn headline(answer: Answer) -> Text {
  (reading, unit) = (answer.reading, suffix(answer.unit.text))
  unrounded = digits.exactly_with_hint(reading.value, unit)
  if reading.is_exact() { return "{unrounded} exactly" }

  margin = digits.margin(reading.margin())
  "{digits.justified(reading)}{unit}\n  before rounding: {unrounded}, give or take {margin}{unit}"
}

// What follows a number. A plain number has no unit to show.
fn suffix(unit: Str) -> Text {
  if unit == "1" { "" } else { " {unit}" }
}

fn in_base_units(measure: Measure) -> Text {
  digits.exactly_with_hint(measure.size, suffix(measure.dimension.text()))
}

fn cited(line: Line) -> Text { "  {line.place}: {line.text}\n" }

fn named(dimension: Dimension) -> Text {
  if dimension == Dimension.plain_number() { "a plain number" } else { dimension.text() }
}

fn explained(refusal: Refusal) -> Text {
  match refusal {
    :name(:unknown(name)) => "no calculation above it is named {name}"
    :name(:withheld(name)) => "it uses {name}, which is withheld"
    :name(:repeated(name)) => "a calculation above it is also named {name}"
    :name(:ambiguous(name, unit)) =>
      "{name} is a calculation, so put spaces around it, or write ({unit}) if that's a unit"
    :unit(:unknown(name)) => "no unit is named {name}"
    :unit(:withheld(name)) => "it uses the unit {name}, which is withheld"
    :mismatch(:sum_of(left, right)) => "can't add {named(right)} to {named(left)}"
    :mismatch(:difference_of(left, right)) => "can't subtract {named(right)} from {named(left)}"
    :mismatch(:conversion(from, to)) => "can't convert {named(from)} to {named(to)}"
    :divisor(:zero) => "it divides by zero"
    :divisor(:may_be_zero) => "it divides by something that its measurements can't tell from zero"
    :power_too_large => "a power is too large"
  }
}
