import ./model_sheet { ModelSheet, Plan, Plans }
import ./rational { Rational }
import ./worksheets { rows_of }

const common = """
  unit ft = 0.3048 m
  unit d = 86400 s
  unit bad = 1 m
  unit bad = 2 m
  """

fn outcomes(text: Str) -> List<Outcome> { rows_of(text, common).map(row => row.outcome) }

fn last_outcome(text: Str) -> Outcome { outcomes(text).last() else panic("no calculation") }

fn last_value(text: Str) -> Text {
  :answer(found) = last_outcome(text) else return "no answer"
  found.reading.value.text()
}

test last_value {
  "x = 10 - 2 - 3 -> 1"                              => "5"
  "x = 12 / 2 / 3 + 2 * -3^2 -> 1"                   => "-16"
  "x = 0.1 + 0.2 -> 1"                               => "3/10"
  "x = 1 m -> ft"                                    => "1250/381"
  "v = 2.0 ft/s\nt = 1.5 d\nx = v * t -> ft"         => "259200"
  "side = 3 ft\nx = side^2 + exact 1/2 ft^2 -> ft^2" => "19/2"
  "d = 2 s\nx = 100 (m/d) -> m/d"                    => "100"
  "d = 2 kg\nx = 100 (m/d) -> m/d"                   => "100"
  "d = 2 kg\nx = 100 m / d -> m/kg"                  => "50"
  "d = 2 s\nx = 100 m / d -> m/s"                    => "no answer"
  "x = 3 ft -> bad\ny = x -> ft"                     => "3"
}

test "a calculation that can't be defended is refused" {
  expect last_outcome("x = 1 m + 1 s") is :refused(:mismatch(:sum_of(_, _)))
  expect last_outcome("x = 0 * (1 m - 0)") is :refused(:mismatch(:difference_of(_, _)))
  expect last_outcome("x = 1 m -> s") is :refused(:mismatch(:conversion(_, _)))
  expect last_outcome("x = 1 bad -> m") == :refused(:unit(:withheld("bad")))
  expect last_outcome("x = 1 m -> bad") == :refused(:unit(:withheld("bad")))
  expect last_outcome("x = 1 yd") == :refused(:unit(:unknown("yd")))
  expect last_outcome("x = x + 1") == :refused(:name(:unknown("x")))
  expect last_outcome("x = 1 / 0") == :refused(:divisor(:zero))
  expect last_outcome("x = (exact 1 m^9000000000)^9000000000") == :refused(:power_too_large)
  expect last_outcome("d = 2 s\nx = 100 m/d") == :refused(:name(:ambiguous("d", "m/d")))
}

test "dividing by a written zero withholds that line alone" {
  expect outcomes("x = 12.5/0.0\ny = 3 m") == [:refused(:divisor(:zero)), :step]
}

test "a calculation's name is only read as a unit where it couldn't be the calculation" {
  unit = each("(m/s)*d", "(m)/d", "(m/s)^2*(d)", "delta (K/s)*d")
  expect last_outcome("{each("d = 2 kg", "d = 2 s")}\nx = 5 {unit}")
    == :refused(:name(:ambiguous("d", unit)))
}

test "parentheses keep a calculation's name in the unit" {
  unit = each("d", "1/d", "(m/d)^2", "(m/d)*s", "((m/s)*d)", "delta (K/d)")
  expect last_outcome("{each("d = 2 kg", "d = 2 s")}\nx = 5 {unit}") == :step
}

test "a refusal withholds the lines that use it, and no others" {
  expect outcomes("a = 1 bad\nb = 2 * a\nc = 3 m")[1..] == [:refused(:name(:withheld("a"))), :step]
}

test "neither value of a repeated name is used below it" {
  expect outcomes("a = 1\na = 2\nb = a")
    == [:step, :refused(:name(:repeated("a"))), :refused(:name(:withheld("a")))]
}

// Formulas whose dimensions can be told by counting.
type Formula =
  | metres
  | seconds
  | sum(Formula, Formula)
  | product(Formula, Formula)
  | quotient(Formula, Formula)

fn Formula.written(self) -> Text {
  match self {
    :metres => "exact 3 ft"
    :seconds => "exact 2 d"
    :sum(left, right) => "({left.written()} + {right.written()})"
    :product(left, right) => "({left.written()} * {right.written()})"
    :quotient(left, right) => "({left.written()} / {right.written()})"
  }
}

// The powers of length and time, or none if any sum mixes dimensions.
fn Formula.powers(self) -> (Int, Int)? {
  match self {
    :metres => (1, 0)
    :seconds => (0, 1)
    :sum(left, right) => if left.powers() == right.powers() { left.powers() } else { none }
    :product(left, right) => {
      (a, b) = (try left.powers(), try right.powers())
      (a.0 + b.0, a.1 + b.1)
    }
    :quotient(left, right) => {
      (a, b) = (try left.powers(), try right.powers())
      (a.0 - b.0, a.1 - b.1)
    }
  }
}

test "a formula is answered just when all of its sums are of like quantities" (formula: Formula) {
  if formula.powers() is some((length, time)) {
    expect last_outcome("x = {formula.written()} -> m^{length}*s^{time}") is :answer(_)
  } else {
    expect last_outcome("x = {formula.written()}") is :refused(:mismatch(:sum_of(_, _)))
  }
}

test "temperatures and differences combine as points and distances do" {
  expect last_value("x = 300 K - 280 K -> delta K") == "20"
  expect last_value("x = 300 K - 280 delta K -> K") == "20"
  expect last_value("x = 5 delta K + 300 K -> K") == "305"
  expect last_value("x = 300 K + (310 K - 300 K) / 2 -> K") == "305"
  expect last_value("x = 2 K/s * 10 s -> delta K") == "20"
  expect last_value("x = 2 m/K * (300 K - exact 0 K) -> m") == "600"
}

test "a temperature is never taken for a difference, or the reverse" {
  expect last_outcome("x = 300 K + 5 K") == :refused(:mismatch(:sum_of_temperatures))
  expect last_outcome("x = 5 delta K - 3 K") == :refused(:mismatch(:temperature_from_difference))
  expect last_outcome("x = 300 K -> delta K") == :refused(:mismatch(:temperature_as_difference))
  expect last_outcome("x = 9 K - 5 K -> K") == :refused(:mismatch(:difference_as_temperature))

  formula = each("2 * T", "T * 2", "T / 2", "2 / T", "T^2", "-T")
  expect last_outcome("T = 300 K\nx = {formula}") == :refused(:mismatch(:scaled_temperature))
}

test "nothing is colder than absolute zero" {
  expect last_outcome("x = 5 K - -1 K") == :refused(:below_absolute_zero)
  expect last_outcome("x = 5 K - 6 delta K") == :refused(:below_absolute_zero)
  expect last_value("x = 5 K - 5 delta K -> K") == "0"
}

// The printed give or take shows only the further end.
test "both ends of each answer's range are the worst case" (plans: Plans, last: Plan, seed: u64) {
  model = ModelSheet(plans, last, seed)
  rows = rows_of(model.text(), model.drawn.text())
  for at, line in model.lines {
    match (rows[at].outcome, line.formula.amount, line.requested) {
      (:answer(Answer { reading, .. }), some(amount), some(unit)) => {
        ends =
          [reading.low, reading.high].map(end => unit.in_base_units(Rational.parse(end.text())))
        expect ends == amount.lowest_and_highest()
      }
      (outcome, some(_), _) => expect outcome is :step
      (outcome, none, _) =>
        expect outcome is :refused(:divisor(_) | :below_absolute_zero | :name(:withheld(_)))
    }
  }
}

fn last_range(text: Str) -> Text {
  :answer(Answer { reading, .. }) = last_outcome(text) else return "no answer"
  "{reading.low.text()} {reading.value.text()} {reading.high.text()}"
}

test last_range {
  "x = 1.000 m +- 0.005 m -> m"      => "199/200 1 201/200"
  "x = 1 m +- 0.005 -> m"            => "199/200 1 201/200"
  "x = 3 m +- 1 ft -> m"             => "3369/1250 3 4131/1250"
  "x = -3 +- 1/3 ft -> ft"           => "-10/3 -3 -8/3"
  "x = 25 m +- 0 -> m"               => "25 25 25"
  "x = 2 * (5 +- 1) - (3 +- 2) -> 1" => "3 7 11"
  "x = 1 K +- 2 -> K"                => "-1 1 3"
}

test "a scale in a tolerance stands for its degree" {
  (unit, tolerance) = (each("F", "delta F"), each("9", "9 F", "9 delta F", "5 K", "5 delta K"))
  expect last_range("scale F: -459.67 = 0 K, 32 = 273.15 K\nx = 68 {unit} +- {tolerance} -> {unit}")
    == "59 68 77"
}

test "a figure and its tolerance are refused as a sum would be" {
  expect last_outcome("x = 5 m +- {each("0", "1")} kg") == last_outcome("x = 5 m + 1 kg")
  expect last_outcome("x = 5 m +- 0 bad") == :refused(:unit(:withheld("bad")))
  expect last_outcome("x = 5 m +- 1 yd") == :refused(:unit(:unknown("yd")))
  expect last_outcome("d = 2 kg\nx = 5 m/s +- 1 m/d") == :refused(:name(:ambiguous("d", "m/d")))
  expect last_outcome("x = -1 K +- 2") == :refused(:below_absolute_zero)
  expect last_outcome("x = 1 / (2 s +- 2)") == :refused(:divisor(:may_be_zero))
}

test "each side in brackets has its own size and unit" {
  expect last_range("x = -3 m [+2, -0] -> m") == "-3 -3 -1"
  expect last_range("x = 3 ft [+0.6096 m, -1 ft] -> ft") == "2 3 5"
  expect last_outcome("x = 5 m [+{each("1 kg, -1 m", "1 m, -1 kg")}]")
    == last_outcome("x = 5 m + 1 kg")
}

test "% in a tolerance is a hundredth of the figure's size, however % is defined" {
  percent = each("", "unit % = 1/100", "unit % = 3 kg", "unit % = 1 bad")
  expect last_range("{percent}\nx = 250 ft +- 2 % -> ft") == "245 250 255"
  expect last_range("{percent}\nx = -12 ft [+25 %, -1 ft] -> ft") == "-13 -12 -9"
  expect last_range("{percent}\nx = 10 delta K +- 1/2% -> delta K") == "199/20 10 201/20"
  expect last_range("{percent}\nx = 0 m +- 2 % -> m") == "0 0 0"
}

test "% is a unit in a bare tolerance, and as part of a larger unit" {
  expect last_range("unit % = 1/100\nx = 85 % +- 2 -> %") == "83 85 87"
  expect last_range("unit % = 1/100\nx = 85 +- 2 %/s -> %/s") == "83 85 87"
}

test "% is refused on a temperature or anything dimensionless" {
  figure = each("85", "85 %", "85 ft/m", "300 K", "0")
  tolerance = each("+- 2 %", "+- 0 %", "+- 2 (%)", "[+2 %, -0]", "[+0, -1 %]")
  expect last_outcome("unit % = 1/100\nx = {figure} {tolerance}")
    == :refused(:mismatch(:ambiguous_percent))
  expect last_outcome("x = 85 {tolerance}") == :refused(:mismatch(:ambiguous_percent))
}

test "% beside a bare side is refused too, if the figure has no other unit" {
  expect last_outcome(
    "unit % = 1/100\nx = {each("85", "85 %", "0")} [+{each("2 %, -1", "2, -1 %")}]"
  ) == :refused(:mismatch(:ambiguous_percent))
}

test "a figure that would take a unit with no dimension keeps any reason that the unit gives" {
  expect last_outcome("x = 1.5 +- 1 ft/m -> s") == :refused(:ambiguous_figure)
  expect last_outcome("x = 2 * (1.5 +- 1 (1))") == :refused(:ambiguous_figure)
  expect last_outcome("x = 1.5 +- 1 ppm") == :refused(:unit(:unknown("ppm")))
  expect last_outcome("x = 1.5 +- 1 bad/m") == :refused(:unit(:withheld("bad")))
  expect last_outcome("d = 2\nx = 1.5 +- 1 s/d") == :refused(:name(:ambiguous("d", "s/d")))
}

// A reader may take a bare side to be in the figure's unit, or in the other side's.
test "brackets with one bare side are read just if both ways to take them give the same range" {
  (own, unit) = each(
    ("m", each("m", "(m)", "ft", "%", "m*ft/m")),
    ("m/d", each("m/d", "1/d*m", "m*d^-1", "m/s", "ft/d", "%")),
    ("m^2", each("m*m", "m*ft")),
    ("F", each("F", "delta F", "K", "delta K")),
    ("delta F", each("F", "K", "%")),
    ("\u{b5}m", each("\u{3bc}m", "m")),
  )
  (bare, other) = (each("10", "0.01", "1/64", "0", "0.00", "0e3", "0/4"), each("15", "0"))
  brackets = each("[+{bare}SIDE, -{other} {unit}]", "[+{other} {unit}, -{bare}SIDE]")
  sheet = """
    scale F: -459.67 = 0 K, 32 = 273.15 K
    unit \u{b5}m = 1e-6 m
    x = 230 {own} {brackets} -> {own}
    """
  ranges = [own, unit].map(each => last_range(sheet.replace("SIDE", " {each}")))
  expect not ranges.has("no answer")

  found = last_range(sheet.replace("SIDE", "")) catch e { e.messages.join("\n") }
  if ranges[0] == ranges[1] {
    expect found == ranges[0]
  } else {
    expect found.ends_with(": write a unit on both sides of this tolerance")
  }
}
