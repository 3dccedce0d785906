// The digits of an answer that asks for no places. printed_answers.tests holds them against the
// model.
import scan
import server/scenarios
import ./arithmetic { Arithmetic, Fraction }
import ./main { expect_answers }
import ./sheet { Answer }
import ./syntax { Number }
import ./tokens
import ./worksheets { first_line, report_of, rows_of, scales }

test first_line {
  "x = 12.5 gal/min * 2.0 h -> L" => "x = 5.7e3 L"
  "x = 100.0 m + 1.234 in -> m"   => "x = 100.0 m"
  "x = 10.02 m - 10.00 m -> m"    => "x = 0.02 m"
  "x = 3.0 m / 1.50 m -> 1"       => "x = 2.00"
  "x = exact 1 gal -> L"          => "x = 3.785411784 L exactly"
  "x = exact 1 m -> in"           => "x = 5000/127 in exactly (about 39.37008)"
}

test "an hour is 60 minutes, and not 100" with scenarios {
  sheet = """
    unit min = 60 s
    unit h = 60 min
    a = 1 h -> min
    b = 24 h -> min
    c = -1 min -> s
    """
  expect_answers(sheet, """
    a = 6e1 min
      before rounding: 60 min, give or take 30 min
      sheet:3: a = 1 h -> min
      1 h = 3600 s
        * 60  sheet:2: unit h = 60 min
        * 60  sheet:1: unit min = 60 s
      1 min = 60 s
        * 60  sheet:1: unit min = 60 s

    b = 1.44e3 min
      before rounding: 1440 min, give or take 30 min
      sheet:4: b = 24 h -> min
      1 h = 3600 s
        * 60  sheet:2: unit h = 60 min
        * 60  sheet:1: unit min = 60 s
      1 min = 60 s
        * 60  sheet:1: unit min = 60 s

    c = -6e1 s
      before rounding: -60 s, give or take 30 s
      sheet:5: c = -1 min -> s
      1 min = 60 s
        * 60  sheet:1: unit min = 60 s

    """)
}

test "a bag of 50 kg isn't rounded to nothing" with scenarios {
  sheet = """
    unit bag = 50 kg
    x = 1 bag -> kg
    y = 3 bag -> kg
    """
  expect_answers(sheet, """
    x = 5e1 kg
      before rounding: 50 kg, give or take 25 kg
      sheet:2: x = 1 bag -> kg
      1 bag = 50 kg
        * 50  sheet:1: unit bag = 50 kg

    y = 1.5e2 kg
      before rounding: 150 kg, give or take 25 kg
      sheet:3: y = 3 bag -> kg
      1 bag = 50 kg
        * 50  sheet:1: unit bag = 50 kg

    """)
}

test "a temperature keeps tenths if its give or take is under 0.5" with scenarios {
  sheet = """
    scale degC: 0 = 273.15 K, 100 = 373.15 K
    scale degF: 32 = 0 degC, 212 = 100 degC
    a = 75 degF -> degC
    b = 75 degF - 60 degF -> delta degC
    c = 20.0 degC -> degF
    """
  expect_answers(sheet, """
    a = 23.9 degC
      before rounding: 215/9 degC (about 23.88889), give or take 0.28 degC
      sheet:3: a = 75 degF -> degC
      1 delta degF = 5/9 delta K (about 0.5555556), and 0 degF = 45967/180 K (about 255.3722)
        * (5/9)  sheet:2: scale degF: 32 = 0 degC, 212 = 100 degC
        * 1      sheet:1: scale degC: 0 = 273.15 K, 100 = 373.15 K
      1 delta degC = 1 delta K, and 0 degC = 273.15 K
        * 1  sheet:1: scale degC: 0 = 273.15 K, 100 = 373.15 K

    b = 8 delta degC
      before rounding: 25/3 delta degC (about 8.333333), give or take 0.56 delta degC
      sheet:4: b = 75 degF - 60 degF -> delta degC
      1 delta degF = 5/9 delta K (about 0.5555556), and 0 degF = 45967/180 K (about 255.3722)
        * (5/9)  sheet:2: scale degF: 32 = 0 degC, 212 = 100 degC
        * 1      sheet:1: scale degC: 0 = 273.15 K, 100 = 373.15 K
      1 delta degC = 1 delta K
        * 1  sheet:1: scale degC: 0 = 273.15 K, 100 = 373.15 K

    c = 68.0 degF
      before rounding: 68 degF, give or take 0.090 degF
      sheet:5: c = 20.0 degC -> degF
      1 delta degC = 1 delta K, and 0 degC = 273.15 K
        * 1  sheet:1: scale degC: 0 = 273.15 K, 100 = 373.15 K
      1 delta degF = 5/9 delta K (about 0.5555556), and 0 degF = 45967/180 K (about 255.3722)
        * (5/9)  sheet:2: scale degF: 32 = 0 degC, 212 = 100 degC
        * 1      sheet:1: scale degC: 0 = 273.15 K, 100 = 373.15 K

    """)
}

test "the digits go by the give or take before it's rounded for display" with scenarios {
  sheet = """
    unit under = 9.92 m
    unit at = 10 m
    x = 1.0 under -> m
    y = 1.0 at -> m
    """
  expect_answers(sheet, """
    x = 9.9 m
      before rounding: 9.92 m, give or take 0.50 m
      sheet:3: x = 1.0 under -> m
      1 under = 9.92 m
        * 9.92  sheet:1: unit under = 9.92 m

    y = 10 m
      before rounding: 10 m, give or take 0.50 m
      sheet:4: y = 1.0 at -> m
      1 at = 10 m
        * 10  sheet:2: unit at = 10 m

    """)
}

test "a calculated answer follows the same rule, and a tie goes to the even digit" with scenarios {
  sheet = """
    p = 2.0 kg * 3.0 m/s -> kg*m/s
    half = 25 m / 2 -> m
    down = 12 m + 0.5 m -> m
    up = 13 m + 0.5 m -> m
    """
  expect_answers(sheet, """
    p = 6.0 kg*m/s
      before rounding: 6 kg*m/s, give or take 0.26 kg*m/s
      sheet:1: p = 2.0 kg * 3.0 m/s -> kg*m/s

    half = 12.5 m
      before rounding: 12.5 m, give or take 0.25 m
      sheet:2: half = 25 m / 2 -> m

    down = 12 m
      before rounding: 12.5 m, give or take 0.55 m
      sheet:3: down = 12 m + 0.5 m -> m

    up = 14 m
      before rounding: 13.5 m, give or take 0.55 m
      sheet:4: up = 13 m + 0.5 m -> m

    """)
}

test "a measurement in its own unit keeps its digits, and an exact answer isn't rounded"
    with scenarios {
  sheet = """
    unit min = 60 s
    unit h = 60 min
    a = 1200 min -> min
    b = 1.2e3 min -> min
    c = 12.50 s -> s
    d = exact 1 h -> min
    """
  expect_answers(sheet, """
    a = 1200 min
      before rounding: 1200 min, give or take 0.50 min
      sheet:3: a = 1200 min -> min
      1 min = 60 s
        * 60  sheet:1: unit min = 60 s

    b = 1.2e3 min
      before rounding: 1200 min, give or take 50 min
      sheet:4: b = 1.2e3 min -> min
      1 min = 60 s
        * 60  sheet:1: unit min = 60 s

    c = 12.50 s
      before rounding: 12.5 s, give or take 0.0050 s
      sheet:5: c = 12.50 s -> s

    d = 60 min exactly
      sheet:6: d = exact 1 h -> min
      1 h = 3600 s
        * 60  sheet:2: unit h = 60 min
        * 60  sheet:1: unit min = 60 s
      1 min = 60 s
        * 60  sheet:1: unit min = 60 s

    """)
}

test "a cubic foot that's rounded to zero comes with its range" with scenarios {
  sheet = """
    unit ft = 0.3048 m
    x = (1 ft)^3 -> m^3
    left = exact 100 m^3 - x -> m^3
    fine = (1.0 ft)^3 -> m^3
    """
  expect_answers(sheet, """
    x = 0.0 m^3
      before rounding: 0.028316846592 m^3, give or take 0.068 m^3
      rounded outside its range: the truth is between 0.003 and 0.096 m^3
      sheet:2: x = (1 ft)^3 -> m^3
      1 ft = 0.3048 m
        * 0.3048  sheet:1: unit ft = 0.3048 m

    left = 100.0 m^3
      before rounding: 99.971683153408 m^3, give or take 0.068 m^3
      rounded outside its range: the truth is between 99.904 and 99.997 m^3
      sheet:2: x = (1 ft)^3 -> m^3
      sheet:3: left = exact 100 m^3 - x -> m^3
      1 ft = 0.3048 m
        * 0.3048  sheet:1: unit ft = 0.3048 m

    fine = 0.028 m^3
      before rounding: 0.028316846592 m^3, give or take 0.0045 m^3
      sheet:4: fine = (1.0 ft)^3 -> m^3
      1 ft = 0.3048 m
        * 0.3048  sheet:1: unit ft = 0.3048 m

    """)
}

test "a range is written as answers are, and an answer on its end needs none" with scenarios {
  sheet = """
    scale degC: 0 = 273.15 K, 100 = 373.15 K
    x = 3 * (1e1)^3 -> 1
    cold = 0.0 K -> degC
    """
  expect_answers(sheet, """
    x = 0e4
      before rounding: 3000, give or take 7.2e3
      rounded outside its range: the truth is between 3e2 and 1.02e4
      sheet:2: x = 3 * (1e1)^3 -> 1

    cold = -273.2 degC
      before rounding: -273.15 degC, give or take 0.050 degC
      sheet:3: cold = 0.0 K -> degC
      1 delta degC = 1 delta K, and 0 degC = 273.15 K
        * 1  sheet:1: scale degC: 0 = 273.15 K, 100 = 373.15 K

    """)
}

test "a product's range is whole when a negative value may be positive" with scenarios {
  sheet = """
    gap = 1.0 m - 1.01 m
    moment = gap * 2 kg
    x = (moment + exact 1 kg*m)^2 -> kg^2*m^2
    """
  expect_answers(sheet, """
    x = 1.0 kg^2*m^2
      before rounding: 0.9604 kg^2*m^2, give or take 0.28 kg^2*m^2
      sheet:1: gap = 1.0 m - 1.01 m
      sheet:2: moment = gap * 2 kg
      sheet:3: x = (moment + exact 1 kg*m)^2 -> kg^2*m^2

    """)
}

// The number that's printed as the answer to a worksheet's only calculation.
fn printed_number(sheet: Str) -> Number {
  word = report_of(sheet).text.words().get(2) else panic("there's no answer")
  var input = scan.new(word)
  tokens.read_ratio(edit input).numerator
}

fn distance(left: Fraction, right: Fraction) -> Fraction {
  Fraction { hex: Arithmetic.subtract(left, right).hex.trim_prefix("-") }
}

// Holds the printed answer against the unrounded value and its range, however its digits were
// chosen.
fn expect_defensible(text: Str) {
  :answer(Answer { reading, .. }) = rows_of(text)[0].outcome else panic("there's no answer")
  slips = [distance(reading.value, reading.low), distance(reading.value, reading.high)]

  printed = printed_number(text)
  moved = distance(Arithmetic.read_decimal(printed.text), reading.value)
  expect slips.any(slip => not Arithmetic.is_less(slip, moved))

  five_in_last_digit = Arithmetic.read_decimal("5e{printed.last_place}")
  expect slips.all(slip => Arithmetic.is_less(slip, five_in_last_digit))
}

type Positive = Int where 1 <= it <= 1000
type Place = Int where -9 <= it <= 9

// A unit of length and a temperature scale, both of any size.
data Sizes { numerator: Positive, denominator: Positive }

fn Sizes.definitions(self) -> Text {
  "unit u = {@numerator}/{@denominator} m\nscale X: 0 = 273.15 K, {@denominator} = {@numerator + 273}.15 K\n"
}

test "rounding stays within the give or take, and no digit could be moved by 5" (
  sizes: Sizes,
  first: (i16, Place),
  second: (Positive, Place),
) {
  (a, b) = ("{first.0}e{first.1}", "{second.0}e{second.1}")

  // The last three have ranges that reach further on one side than on the other.
  formula = each(
    "{a} u -> m",
    "{b} X -> K",
    "{a} u - {b} m -> u",
    "{a} u * {b} s -> m*s",
    "{a} m / {b} u -> 1",
    "({a} u)^3 -> m^3",
  )
  expect_defensible("{sizes.definitions()}x = {formula}")
}

test "each whole degF from 1 to 100 has a defensible degC" {
  expect_defensible("{scales}x = {each(1..=100)} degF -> degC")
}

test "a measurement in its own unit comes back with just the digits that were written" (
  sizes: Sizes,
  steps: i16,
  place: Place,
) {
  (count, unit) = each((Int(steps), "u"), (Int(steps), "delta X"), (Int(steps).abs(), "X"))
  written = "{count}e{place}"
  printed = printed_number("{sizes.definitions()}x = {written} {unit} -> {unit}")
  expect Arithmetic.read_decimal(printed.text) == Arithmetic.read_decimal(written)
  expect printed.last_place == place
}
