// Puts checks among the lines of drawn worksheets, and holds what's printed against the model in
// model_sheet.tests.
import random
import ./model_sheet { Amount, ModelLine, ModelSheet, Plan, Plans }
import ./rational { Rational, last_place, ten_to_the }
import ./worksheets { halves, report_blocks }
import ./world { TrueUnit, World }

data ModelCheck { line: ModelLine, is_upper: Bool, limit: Text, unit: TrueUnit }

fn ModelCheck.text(self) -> Text {
  "check {@line.name} {if @is_upper { "<=" } else { ">=" }} {@limit}{@unit.suffix()}"
}

fn rounded_down(number: Rational, place: Int) -> Rational {
  Rational.parse("{number.steps_below(place)}e{place}")
}

fn rounded_up(number: Rational, place: Int) -> Rational {
  rounded_down(number.negated(), place).negated()
}

// The limit is on an end of the range, or as little as 1e-30 to either side of one.
fn any_check(line: ModelLine, drawn: World, edit rng: random.Rng) -> ModelCheck {
  unit = if line.formula.is_temperature {
    drawn.any_scale(edit rng)
  } else {
    drawn.any_product(edit rng).padded_to(line.formula.bases)
  }

  end = line.formula.amount?.lowest_and_highest().get(rng.below(2)) else Rational(0)
  place = 2 - rng.below(33)
  near = unit.reading_of(end).plus(ten_to_the(place).times(Rational(rng.below(3) - 1)))
  ModelCheck { line, is_upper: rng.below(2) == 0, limit: "{near.steps_below(place)}e{place}", unit }
}

// One for each line, to go below it. It checks that line or an earlier one.
fn checks_for(sheet: ModelSheet, seed: u64) -> List<ModelCheck> {
  var rng = random.new(~seed), checks = List<ModelCheck>()
  for at in 0..sheet.lines.size {
    checked = max(rng.below(at + 1), rng.below(at + 1))
    checks.push(any_check(sheet.lines[checked], sheet.drawn, edit rng))
  }

  checks
}

fn blocks_with(sheet: ModelSheet, extra_lines: [Text]) -> List<Text> {
  var text = ""
  for at, line in sheet.lines { text.add("{line.text()}\n{extra_lines[at]}\n") }
  report_blocks(sheet.drawn, text).map(block => "{block.trim_end()}")
}

fn ModelCheck.verdict_on(self, readings: [Rational]) -> Str {
  limit = Rational.parse(@limit)
  breaking =
    readings.count(each => if @is_upper { limit.is_less(each) } else { each.is_less(limit) })
  if breaking == 0 { "passes" } else if breaking == readings.size { "fails" } else { "undecided" }
}

test "each printed check has the model's verdict, and figures that give it too" (
  plans: Plans,
  last: Plan,
  seed: u64,
) {
  sheet = ModelSheet(plans, last, seed)
  checks = checks_for(sheet, seed)
  blocks = blocks_with(sheet, checks.map(check => check.text()))
    .filter(block => block.starts_with("check "))
  expect blocks.size == checks.size
  for at, check in checks {
    if check.line.formula.amount is some(amount) {
      expect_verdict(blocks[at].lines(), check, amount)
    } else {
      expect blocks[at].starts_with("{check.text()} is withheld: ")
    }
  }
}

fn expect_verdict(lines: [Str], check: ModelCheck, amount: Amount) {
  (unit, verdict) = (check.unit, halves(lines[0], "{check.text()}: ").1)
  expect verdict == check.verdict_on(amount.corners.map(corner => unit.reading_of(corner)))

  // Nobody is misled, whatever the measured things really were.
  expect verdict == "undecided" or verdict == check.verdict_on([unit.reading_of(amount.truth)])

  value = unit.reading_of(amount.value)
  ends = amount.lowest_and_highest().map(end => unit.reading_of(end))
  if ends[0] == ends[1] {
    number = halves(halves(lines[1], "  the value is ").1, "{unit.suffix()} exactly").0
    expect Rational.parse(number) == value
    return
  }

  (lower, rest) = halves(halves(lines[1], "  the truth is between ").1, " and ")
  upper = rest.cut(' ').0
  figures = [Rational.parse(lower), Rational.parse(upper)]
  expect rest == "{upper}{unit.suffix()}"
  expect check.verdict_on(figures) == verdict

  // Start at the second digit of the give or take, and add one place at a time.
  var place = last_place(lower)
  while ends.any(end => not end.distance(value).is_less(ten_to_the(place + 2))) { place += 1 }
  expect ends.any(end => not end.distance(value).is_less(ten_to_the(place + 1)))
  while check.verdict_on([rounded_down(ends[0], place), rounded_up(ends[1], place)]) != verdict {
    place -= 1
  }

  expect figures == [rounded_down(ends[0], place), rounded_up(ends[1], place)]
  expect last_place(lower) == place and last_place(upper) == place
}

// From its first cited line on.
fn working_in(block: Str) -> Text { halves(block, "\n  sheet:").1 }

test "a check has the working of an answer, and changes no other line's output" (
  plans: Plans,
  last: Plan,
  seed: u64,
) {
  sheet = ModelSheet(plans, last, seed)
  checks = checks_for(sheet, seed)
  blocks = blocks_with(sheet, checks.map(check => check.text()))
  expect blocks.filter(block => not block.starts_with("check "))
    == blocks_with(sheet, checks.map(_ => ""))

  var answers = List<Text>()
  for at, check in checks {
    answers.push("probe{at} = {check.line.name} -> {check.unit.text()}")
  }

  as_answers = blocks_with(sheet, answers).filter(block => block.starts_with("probe"))
  for at, block in blocks.filter(each => each.starts_with("check ")) {
    expect working_in(block) == working_in(as_answers[at]).replace(answers[at], checks[at].text())
    expect block.cut_text(" is withheld: ").1?.cut('\n').0
      == as_answers[at].cut_text(" is withheld: ").1?.cut('\n').0
  }
}

test "asking for places changes no other line's output, except where that line is cited" (
  plans: Plans,
  last: Plan,
  seed: u64,
) {
  var sheet = ModelSheet(plans, last, seed), rng = random.new(seed)
  checks = checks_for(sheet, seed).map(check => check.text())
  at = sheet.lines.find_where(line => line.requested is not none)
    else panic("the last is an answer")
  plain = sheet.lines[at]
  before = blocks_with(sheet, checks)

  sheet.lines[at] = plain.with_places(edit rng)
  after =
    blocks_with(sheet, checks).map(block => block.replace(sheet.lines[at].text(), plain.text()))
  own = "{plain.name} = "
  expect after.filter(block => not block.starts_with(own))
    == before.filter(block => not block.starts_with(own))
}
