// Holds the printed answers to drawn worksheets against the model in model_sheet.tests.
import random
import ./model_sheet { Amount, ModelSheet, Plan, Plans }
import ./printed_chains { chains_in }
import ./rational { Rational, last_place, ten_to_the }
import ./worksheets { halves, report_blocks }
import ./world { TrueUnit, World }

const range_note = "the truth is between "
const places_note = "\n  not given to "

test "each printed answer has the model's value, give or take, digits and chains" (
  plans: Plans,
  last: Plan,
  seed: u64,
) {
  expect_model_answers(ModelSheet(plans, last, seed))
}

test "an answer is the nearest figure with the places asked for, if its measurements justify them" (
  plans: Plans,
  last: Plan,
  seed: u64,
) {
  var sheet = ModelSheet(plans, last, seed), rng = random.new(~seed)
  for edit line in sheet.lines { line = line.with_places(edit rng) }
  expect_model_answers(sheet)
}

fn expect_model_answers(sheet: ModelSheet) {
  blocks = report_blocks(sheet.drawn, sheet.text())
  shown = sheet.lines.filter(line => line.requested is not none or line.formula.amount is none)
  expect blocks.size == shown.size
  for at, line in shown {
    if line.formula.amount is some(amount) and line.requested is some(unit) {
      expect blocks[at].starts_with("{line.name} = ")
      expect_numbers(
        halves(blocks[at], " = ").1,
        amount,
        unit,
        line.formula.has_tolerance,
        line.places,
      )
      expect_chains(blocks[at], line.formula.units + [unit], sheet.drawn)
    } else {
      expect blocks[at].starts_with("{line.name} is withheld: ")
    }
  }
}

// Few drawn answers are outside their ranges. These ranges are lopsided either way, so the answers
// fall below them, above them, inside them and on their ends.
test "a coarse answer comes with its range just if it's outside it" {
  (reading, exponent) = each((0, 2), (1, 2), (1, 3), (1, -2), (-1, 3), (2, 5))
  (offset, place) = each((0, 0), (0, -9), (0, 4), (100, -2), (-7, -1))
  for count in -12..=12 {
    powers = [0, -1, 1].map(slip => Rational(2 * reading + slip, 2).to_the(exponent))
    amounts = powers.map(
      power => Rational(offset).plus(Rational(count).times(ten_to_the(place)).times(power))
    )
    sheet = "x = exact {offset} m + exact {count}e{place} m * ({reading}e0)^{exponent} -> m"
    block = report_blocks(World { units: [] }, sheet)[0]
    amount = Amount { value: amounts[0], truth: amounts[1], corners: amounts }
    expect_numbers(halves(block, " = ").1, amount, world.base_unit("m"))
  }
}

// Few drawn answers are ties. These are on them and just beside them, either side of zero.
test "a tie goes to the even digit at any count of places, and nothing else is taken for one" {
  (places, tolerance) = (each(0, 1, 2, 7, 20), each("0", "1e-25"))
  for half_steps in -4..=4 {
    for nudge in -1..=1 {
      number = "{half_steps * 5000 + nudge}e-{places + 4}"
      (value, reach) = (Rational.parse(number), Rational.parse(tolerance))
      sheet = "x = {number} m +- {tolerance} -> m, {places} places"
      block = report_blocks(World { units: [] }, sheet)[0]
      amount = Amount { value, truth: value, corners: [value.minus(reach), value.plus(reach)] }
      expect_numbers(halves(block, " = ").1, amount, world.base_unit("m"), true, places)
    }
  }
}

// Returns the number in a text such as "215/9 degC (about 23.88889)".
fn number_before(suffix: Str, text: Str) -> Text {
  number = text.cut(' ').0
  expect text.cut_text(" (about ").0 == "{number}{suffix}"
  number
}

fn expect_nearest(figure: Str, value: Rational, places: Int) {
  (rounded, step) = (Rational.parse(figure), ten_to_the(-places))
  expect not figure.has('e') and last_place(figure) == -places and figure.has('.') == (places > 0)
  expect figure.starts_with("-") == (rounded.sign() < 0)

  is_even = "02468".contains(figure.last_bytes(1))
  for neighbor in [rounded.minus(step), rounded.plus(step)] {
    expect not neighbor.distance(value).is_less(rounded.distance(value))
    expect is_even or neighbor.distance(value) != rounded.distance(value)
  }
}

fn expect_exact(lines: [Str], value: Rational, unit: TrueUnit, places: Int?) {
  figure = lines[0].cut(' ').0
  if places is some(count) { expect_nearest(figure, value, count) }

  is_rounded = places is not none and Rational.parse(figure) != value
  in_full = if is_rounded { halves(lines[1], "  before rounding: ").1 } else { "{lines[0]}" }
  expect Rational.parse(number_before("{unit.suffix()} exactly", in_full)) == value
  if is_rounded {
    expect lines[0] == "{figure}{unit.suffix()}" and lines[2].starts_with("  sheet:")
  }
}

fn expect_numbers(
  text: Str,
  amount: Amount,
  unit: TrueUnit,
  has_tolerance: Bool = false,
  asked: Int? = none,
) {
  places = if asked is some(count) and amount.justifies(count, unit) { asked } else { none }
  expect text.contains(places_note) == (places != asked)

  lines = text.lines()
  value = unit.reading_of(amount.value)
  ends = amount.lowest_and_highest().map(end => unit.reading_of(end))
  slips = ends.map(end => end.distance(value))
  margin = if slips[0].is_less(slips[1]) { slips[1] } else { slips[0] }
  if margin.sign() == 0 {
    expect_exact(lines, value, unit, places)
    expect not text.contains(range_note)
    return
  }

  (unrounded, give_or_take) = halves(halves(lines[1], "before rounding: ").1, ", give or take ")
  expect Rational.parse(number_before(unit.suffix(), unrounded)) == value

  // The give or take is the worst case, rounded up to two digits.
  stated = number_before(unit.suffix(), give_or_take)
  (most, step) = (Rational.parse(stated), ten_to_the(last_place(stated)))
  expect most.minus(step).is_less(margin) and not most.is_less(margin)
  expect not margin.is_less(step.times(Rational(10)))

  // The last digit couldn't move by 5, and it's the nearest to the value.
  answer = number_before(unit.suffix(), lines[0])
  (rounded, digit) = (Rational.parse(answer), ten_to_the(last_place(answer)))
  half_digit = digit.over(Rational(2))
  expect margin.is_less(digit.times(Rational(5)))
  expect not half_digit.is_less(rounded.distance(value))
  if places is some(count) {
    expect_nearest(answer, value, count)
  } else {
    expect not margin.is_less(half_digit)  // One more digit could move by 5.
  }

  // Nobody is misled, whatever the measured things really were.
  truth = unit.reading_of(amount.truth)
  expect not most.is_less(truth.distance(value))
  expect truth.distance(rounded).is_less(digit.times(Rational(11, 2)))

  is_inside = not rounded.is_less(ends[0]) and not ends[1].is_less(rounded)
  if is_inside and not has_tolerance {
    expect not text.contains(range_note)
    return
  }

  // An answer that can't be true, or that rests on a tolerance, is followed by the range, rounded
  // outward to the same place as the give or take.
  expect lines[2].starts_with(
    if is_inside { "  {range_note}" } else { "  rounded outside its range: {range_note}" }
  )
  expect text.count(range_note) == 1
  (lower, rest) = halves(halves(lines[2], range_note).1, " and ")
  upper = number_before(unit.suffix(), rest)
  expect last_place(lower) == last_place(stated) and last_place(upper) == last_place(stated)

  (low, high) = (Rational.parse(lower), Rational.parse(upper))
  expect not ends[0].is_less(low) and ends[0].is_less(low.plus(step))
  expect not high.is_less(ends[1]) and high.minus(step).is_less(ends[1])
  expect not truth.is_less(low) and not high.is_less(truth)
}

fn expect_chains(block: Str, used: [TrueUnit], drawn: World) {
  chains = chains_in(block, drawn)
  for chain in chains {
    expect used.any(unit => unit.text() == chain.unit)
    chain.expect_convincing()
  }

  for unit in used {
    found = chains.filter(chain => chain.unit == unit.text())
    is_in_base_units = world.combined(Map(), unit.named_powers(), 1) == unit.bases
    expect found.map(chain => (chain.size, chain.bases, chain.zero))
      == if is_in_base_units { [] } else { [(unit.size, unit.bases, unit.zero)] }
  }
}
