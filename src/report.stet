// Writes out a worksheet's answers and checks, and the reason for each thing that's withheld.
import ./arithmetic { Arithmetic }
import ./digits
import ./dimension { Dimension }
import ./limit { Limit, Verdict }
import ./sheet { Answer, Refusal, Row }
import ./syntax { Calculation, Check, Line, Places, Worksheet }
import ./units { Chain, Link, Measure, Problem, Units }
import ./working { Working }

pub data Report {
  text: Text,
  withheld_units: Size,
  withheld_calculations: Size,
  unmet_checks: Size,
}

// The lines of each chain that an answer has shown, by its unit's text. Writing one takes
// arithmetic, and every later answer may show it again. Trail.chains, in working.stet, keeps the
// factors themselves. Those can't wait for the report, since a power that's too large in a chain
// withholds the answer.
type WrittenChains = Map<Text, Text>

pub fn Report.of(worksheet: Worksheet) -> Report {
  catalog = Units.new(worksheet.definitions)
  rows = sheet.evaluate(worksheet.calculations, catalog)

  var blocks = catalog.problems.map(problem => problem_block(problem))
  faulty = Set.of(catalog.problems.map(problem => problem.definition.name))
  dependents = catalog.withheld.difference(faulty).keys().sorted()
  if not dependents.is_empty() {
    blocks.push("Also withheld, for resting on the units above: {dependents.join(", ")}\n")
  }

  var written = Map<Text, Text>()
  blocks.append(rows.filter_map(row => row_block(row, edit written)))
  Report {
    text: blocks.join("\n"),
    withheld_units: catalog.withheld.size,
    withheld_calculations: rows.count(row => row.outcome is :refused(_)),
    unmet_checks: rows.count(row => is_unmet(row)),
  }
}

// Whether it's a check that fails or is undecided.
fn is_unmet(row: Row) -> Bool {
  row.calculation.role is :check(check)
    and row.outcome is :answer(answer)
    and limit_of(check).verdict(answer.reading.low, answer.reading.high) != :met
}

fn limit_of(check: Check) -> Limit { Limit(check.comparison, check.limit) }

fn problem_block(problem: Problem) -> Text {
  line = "  {cited(problem.definition.line)}\n"
  reason = match problem.fault {
    :disagrees(first, second) => "two chains disagree\n{chain_lines(first)}{chain_lines(second)}"
    :undefined(other) => "no unit is named {other}\n{line}"
    :ungrounded(other) => "the definitions of {other} never come to base units\n{line}"
    :multiple_of_scale(other) =>
      "{other} is a temperature scale, and one of its degrees is delta {other}\n{line}"
    :not_a_scale(other) => "{other} isn't a temperature scale\n{line}"
    :not_rising => "the warmer of its two points must have the higher reading\n{line}"
    :power_too_large => "a power is too large\n{line}"
  }

  "Unit {problem.definition.name} is withheld: {reason}"
}

fn row_block(row: Row, edit written: WrittenChains) -> Text? {
  (title, line) = (title_of(row.calculation), row.calculation.line)
  match (row.outcome, row.calculation.role) {
    (:step, _) => none
    (:answer(answer), :named(_)) => {
      value = value_lines(answer, row.calculation.places)
      "{title} = {value}\n{working_lines(answer.working, edit written)}"
    }
    (:answer(answer), :check(check)) => {
      verdict = verdict_lines(answer, limit_of(check))
      "{title}: {verdict}\n{working_lines(answer.working, edit written)}"
    }
    (:refused(refusal), _) => "{title} is withheld: {explained(refusal)}\n  {cited(line)}\n"
  }
}

fn title_of(calculation: Calculation) -> Text {
  match calculation.role {
    :named(name) => name
    :check(check) => {
      unit = calculation.requested else panic("a check requests its limit's unit")
      "check {check.name} {check.comparison.symbol} {check.limit.text}{suffix(unit.text)}"
    }
  }
}

// A chain with no links is in base units already, and has nothing to show.
fn working_lines(working: Working, edit written: WrittenChains) -> Text {
  var lines = working.lines.map(line => "  {cited(line)}\n").join("")
  for chain in working.chains {
    if chain.links.is_empty() { continue }
    lines.add(written.get_or_insert_by(chain.unit, () => chain_lines(chain.value)))
  }

  lines
}

// All that an answer says between its name and its working.
fn value_lines(answer: Answer, asked: Places?) -> Text {
  // It's the unrounded value that's rounded, and never to places that weren't found to be
  // justified.
  claim before digits.to_places(number, count) {
    number == answer.reading.value
      and asked == count
      and digits.justifies(answer.reading, count) returned true
  }

  reading = answer.reading
  to_places = if asked is some(places) and digits.justifies(reading, places) {
    some(digits.to_places(reading.value, places))
  } else {
    none
  }

  if reading.is_exact() { return exact_value_lines(answer, to_places) }

  var lines = measured_value_lines(answer, to_places else digits.justified(reading))
  if asked is some(places) and to_places is none {
    reason = "its measurements don't justify that many digits"
    lines.add("\n  not given to {places.with_noun("place", "places")}: {reason}")
  }

  lines
}

// An exact value is only rounded if places were asked for.
fn exact_value_lines(answer: Answer, to_places: Text?) -> Text {
  rounded = to_places else return in_full(answer)
  unit = suffix(answer.unit.text)
  if Arithmetic.read_decimal(rounded) == answer.reading.value { return "{rounded}{unit} exactly" }
  "{rounded}{unit}\n  before rounding: {in_full(answer)}"
}

// A value that has a range is always rounded, and comes with its give or take.
fn measured_value_lines(answer: Answer, rounded: Str) -> Text {
  (reading, unit) = (answer.reading, suffix(answer.unit.text))
  unrounded = digits.exactly_with_hint(reading.value, unit)
  margin = digits.margin(reading.margin())
  lines = "{rounded}{unit}\n  before rounding: {unrounded}, give or take {margin}{unit}"

  // The margin is the longer side of the range, so rounding can still cross the shorter side.
  is_outside = reading.rules_out(Arithmetic.read_decimal(rounded))
  if not is_outside and not answer.working.has_tolerance { return lines }

  warning = if is_outside { "rounded outside its range: " } else { "" }
  "{lines}\n  {warning}{truth_between(digits.ends(reading), answer)}"
}

// All that a check says between its title and its working.
fn verdict_lines(answer: Answer, limit: Limit) -> Text {
  reading = answer.reading
  evidence = if reading.is_exact() {
    "the value is {in_full(answer)}"
  } else {
    truth_between(digits.ends_against(reading, limit), answer)
  }

  "{limit.verdict(reading.low, reading.high).word}\n  {evidence}"
}

fn truth_between(ends: (Text, Text), answer: Answer) -> Text {
  "the truth is between {ends.0} and {ends.1}{suffix(answer.unit.text)}"
}

// Writes an exact value, such as "1/3 m exactly (about 0.3333333)".
fn in_full(answer: Answer) -> Text {
  digits.exactly_with_hint(answer.reading.value, "{suffix(answer.unit.text)} exactly")
}

// What follows a number. A plain number has no unit to show.
fn suffix(unit: Str) -> Text {
  if unit == "1" { "" } else { " {unit}" }
}

fn equation(unit: Str, measure: Measure) -> Text {
  is_degree = measure.dimension == Dimension.of_base("K")
  size = digits.exactly_with_hint(
    measure.size,
    if is_degree { " delta K" } else { suffix(measure.dimension.text()) },
  )
  zero = measure.zero else return "1 {unit} = {size}"
  "1 delta {unit} = {size}, and 0 {unit} = {digits.exactly_with_hint(zero, " K")}"
}

fn chain_lines(chain: Chain) -> Text {
  factors = chain.links.map(link => factor_text(link))
  width = factors.map(factor => factor.size).max() else 0

  var lines = "  {equation(chain.unit, chain.measure)}\n"
  for at, link in chain.links {
    lines.add("    {factors[at].pad_end(width)}  {cited(link.line)}\n")
  }

  lines
}

// Such as "* 0.0254^3" or "/ (5/9)".
fn factor_text(link: Link) -> Text {
  operator = if link.power > 0 { "*" } else { "/" }
  factor = digits.exactly(link.factor)
  base = if factor.has('/') or factor.has('e') { "({factor})" } else { factor }
  exponent = "{link.power}".trim_prefix("-")
  if exponent == "1" { "{operator} {base}" } else { "{operator} {base}^{exponent}" }
}

fn cited(line: Line) -> Text { "{line.place}: {line.text}" }

fn named(dimension: Dimension) -> Text {
  if dimension == Dimension.plain_number() { "a plain number" } else { dimension.text() }
}

fn enclosed(unit: Str) -> Text {
  if unit.strip_prefix("delta ") is some(degrees) { "delta ({degrees})" } else { "({unit})" }
}

fn explained(refusal: Refusal) -> Text {
  match refusal {
    :name(:unknown(name)) => "no calculation above it is named {name}"
    :name(:withheld(name)) => "it uses {name}, which is withheld"
    :name(:repeated(name)) => "a calculation above it is also named {name}"
    :name(:passes_for_unit) =>
      "a unit has this name and dimension; rename it, or write unit before it if it's a definition"
    :name(:ambiguous(name, unit)) =>
      "{name} is a calculation, so put spaces around it, or write {enclosed(unit)} if that's a unit"
    :unit(:unknown(name)) => "no unit is named {name}"
    :unit(:withheld(name)) => "it uses the unit {name}, which is withheld"
    :mismatch(:sum_of(left, right)) => "can't add {named(right)} to {named(left)}"
    :mismatch(:difference_of(left, right)) => "can't subtract {named(right)} from {named(left)}"
    :mismatch(:conversion(from, to)) => "can't convert {named(from)} to {named(to)}"
    :mismatch(:sum_of_temperatures) =>
      "can't add two temperatures; a difference is written as in 5 delta K"
    :mismatch(:temperature_from_difference) =>
      "can't subtract a temperature from a temperature difference"
    :mismatch(:scaled_temperature) => "a temperature can't be multiplied, divided or negated; use a difference, such as (T - exact 0 K)"
    :mismatch(:temperature_as_difference) =>
      "it's a temperature, and the requested unit is for differences"
    :mismatch(:difference_as_temperature) =>
      "it's a temperature difference, so put delta before the requested unit"
    :mismatch(:ambiguous_percent) =>
      "a tolerance in % could mean two things here; give it in the figure's unit, as in 85 % +- 2"
    :ambiguous_figure => "this tolerance could mean two things; give the figure a unit, or the tolerance as a plain number"
    :below_absolute_zero => "it has a temperature below absolute zero"
    :divisor(:zero) => "it divides by zero"
    :divisor(:may_be_zero) => "it divides by something that its measurements can't tell from zero"
    :power_too_large => "a power is too large"
  }
}
