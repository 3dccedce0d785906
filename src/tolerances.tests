// Figures with tolerances. expressions.tests has each way to write one, and sheet.tests has their
// exact ranges.
import random
import server/scenarios
import ./main { expect_answers, expect_unmet, expect_unreadable, expect_withheld }
import ./worksheets { report_blocks, report_text }
import ./world { Additions, World }

test "a tolerance replaces the half digit, and the answer shows its ends" with scenarios {
  sheet = """
    unit mm = 0.001 m
    unit in = 25.4 mm
    a = 1.000 in +- 0.005 in -> mm
    b = 25 ± 0.02 mm -> mm
    c = 3/4 in +/- 1/64 -> mm
    d = 1 in +- 0.1 mm -> m
    e = 25 mm +- 0 -> mm
    """
  expect_answers(sheet, """
    a = 25.4 mm
      before rounding: 25.4 mm, give or take 0.13 mm
      the truth is between 25.27 and 25.53 mm
      sheet:3: a = 1.000 in +- 0.005 in -> mm
      1 in = 0.0254 m
        * 25.4   sheet:2: unit in = 25.4 mm
        * 0.001  sheet:1: unit mm = 0.001 m
      1 mm = 0.001 m
        * 0.001  sheet:1: unit mm = 0.001 m

    b = 25.00 mm
      before rounding: 25 mm, give or take 0.020 mm
      the truth is between 24.980 and 25.020 mm
      sheet:4: b = 25 ± 0.02 mm -> mm
      1 mm = 0.001 m
        * 0.001  sheet:1: unit mm = 0.001 m

    c = 19.0 mm
      before rounding: 19.05 mm, give or take 0.40 mm
      the truth is between 18.65 and 19.45 mm
      sheet:5: c = 3/4 in +/- 1/64 -> mm
      1 in = 0.0254 m
        * 25.4   sheet:2: unit in = 25.4 mm
        * 0.001  sheet:1: unit mm = 0.001 m
      1 mm = 0.001 m
        * 0.001  sheet:1: unit mm = 0.001 m

    d = 0.0254 m
      before rounding: 0.0254 m, give or take 0.00010 m
      the truth is between 0.02530 and 0.02550 m
      sheet:6: d = 1 in +- 0.1 mm -> m
      1 in = 0.0254 m
        * 25.4   sheet:2: unit in = 25.4 mm
        * 0.001  sheet:1: unit mm = 0.001 m
      1 mm = 0.001 m
        * 0.001  sheet:1: unit mm = 0.001 m

    e = 25 mm exactly
      sheet:7: e = 25 mm +- 0 -> mm
      1 mm = 0.001 m
        * 0.001  sheet:1: unit mm = 0.001 m

    """)
}

test "a tolerance may be a share of its figure, and is carried through a formula" with scenarios {
  sheet = """
    flow = 250 kg/s +- 2 % -> kg/s
    mass = flow * 2.0 s -> kg
    offset = -12 m [+10 %, -5 %] -> m
    run = 2 * (5 m +- 0.1) + -2.00 m -> m
    plain = 5.0 m + -2.0 m -> m
    """
  expect_answers(sheet, """
    flow = 2.5e2 kg/s
      before rounding: 250 kg/s, give or take 5.0 kg/s
      the truth is between 245.0 and 255.0 kg/s
      sheet:1: flow = 250 kg/s +- 2 % -> kg/s

    mass = 5.0e2 kg
      before rounding: 500 kg, give or take 23 kg
      the truth is between 477 and 523 kg
      sheet:1: flow = 250 kg/s +- 2 % -> kg/s
      sheet:2: mass = flow * 2.0 s -> kg

    offset = -12 m
      before rounding: -12 m, give or take 1.2 m
      the truth is between -12.6 and -10.8 m
      sheet:3: offset = -12 m [+10 %, -5 %] -> m

    run = 8.0 m
      before rounding: 8 m, give or take 0.21 m
      the truth is between 7.79 and 8.21 m
      sheet:4: run = 2 * (5 m +- 0.1) + -2.00 m -> m

    plain = 3.0 m
      before rounding: 3 m, give or take 0.10 m
      sheet:5: plain = 5.0 m + -2.0 m -> m

    """)
}

// What the last answer says of its ends.
fn last_ends(text: Str) -> List<Text> {
  block = report_text(text).split_text("\n\n").last() else panic("a split is never empty")
  block.lines().filter(line => line.contains("the truth")).map(line => "{line.trim()}")
}

test last_ends {
  "a = 5 m +- 1 -> m\nb = -a\nc = 1.0 m - b -> m" => ["the truth is between 4.9 and 7.1 m"]
  "a = 5 m +- 1 -> m\nb = 1.0 m -> m"             => []
  "a = 5 m +- 0\nb = a + 1.0 m -> m"              => ["the truth is between 5.950 and 6.050 m"]
  "a = 5 m +- 1\nb = 0 * a -> m"                  => []
  "a = (1 m +- 0.5)^3 * exact 0.04 -> m^3"        => ["rounded outside its range: the truth is between 0.005 and 0.135 m^3"]
}

test "a tolerance's chain follows its figure's" {
  expect report_text("x = 2 h +- 1 min -> s").lines().filter(line => line.starts_with("  1 "))
    == ["  1 h = 3600 s", "  1 min = 60 s"]
}

test "a tolerance that could be misread, or doesn't fit its figure, is withheld" with scenarios {
  sheet = """
    unit % = 1/100
    a = 85 % +- 2 % -> %
    b = 85 +- 2 %
    c = 300 K +- 1 % -> K
    d = 85 % +- 2 -> %
    e = 5 m +- 1 kg
    f = 5 m +- 1 ft
    g = 1 / (2 s +- 2)
    """
  expect_withheld(
    sheet,
    "0 units and 6 calculations",
    """
      a is withheld: a tolerance in % could mean two things here; give it in the figure's unit, as in 85 % +- 2
        sheet:2: a = 85 % +- 2 % -> %

      b is withheld: a tolerance in % could mean two things here; give it in the figure's unit, as in 85 % +- 2
        sheet:3: b = 85 +- 2 %

      c is withheld: a tolerance in % could mean two things here; give it in the figure's unit, as in 85 % +- 2
        sheet:4: c = 300 K +- 1 % -> K

      d = 85 %
        before rounding: 85 %, give or take 2.0 %
        the truth is between 83.0 and 87.0 %
        sheet:5: d = 85 % +- 2 -> %
        1 % = 0.01
          * 0.01  sheet:1: unit % = 1/100

      e is withheld: can't add kg to m
        sheet:6: e = 5 m +- 1 kg

      f is withheld: no unit is named ft
        sheet:7: f = 5 m +- 1 ft

      g is withheld: it divides by something that its measurements can't tell from zero
        sheet:8: g = 1 / (2 s +- 2)

      """,
  )
}

test "a tolerance in the middle of a formula can't be read" with scenarios {
  expect_unreadable(
    "ok = 5 m +- 1 m -> m\nx = 2 * 5 m +- 1 m -> m\n",
    "sheet:2:13: a figure with its tolerance must be a whole formula, or alone in parentheses",
  )
}

test "a tolerance that's copied without its brackets isn't added up" with scenarios {
  advice = "use brackets for a tolerance, as in 25 [+2, -1], or a space after the sign for a sum"
  expect_unreadable(
    "unit mm = 0.001 m\nbore = 25.000 mm +0.021 mm -0.000 mm\ncheck bore >= 25.01 mm\n",
    "sheet:2:18: {advice}",
  )
  expect_unreadable("bore = 25 +0.021/-0.013 -> 1\n", "sheet:1:11: {advice}")
  expect_unreadable("a = 25 - 1 -> 1\nb = 2 * (a -.013) -> 1\n", "sheet:2:12: {advice}")
}

test "a sum that isn't spaced like a tolerance is still a sum" with scenarios {
  sheet = """
    a = 5 - 1 -> 1
    b = 5-2 -> 1
    c = a -b -> 1
    d = a + -1 * -2 ->1
    """
  expect_answers(sheet, """
    a = 4 exactly
      sheet:1: a = 5 - 1 -> 1

    b = 3 exactly
      sheet:2: b = 5-2 -> 1

    c = 1 exactly
      sheet:1: a = 5 - 1 -> 1
      sheet:2: b = 5-2 -> 1
      sheet:3: c = a -b -> 1

    d = 6 exactly
      sheet:1: a = 5 - 1 -> 1
      sheet:4: d = a + -1 * -2 ->1

    """)
}

test "a unit at the end of the brackets isn't taken for one side's alone" with scenarios {
  expect_unreadable(
    "unit V = kg*m^2/(s^3*A)\nsupply = 230 V [+10, -15 %]\ncheck supply <= 250 V\n",
    "sheet:2:16: write a unit on both sides of this tolerance",
  )
}

test "a side needs no unit if it's zero, or the other side has the figure's" with scenarios {
  sheet = """
    unit mm = 0.001 m
    a = 230 m [+10 %, -15 %]
    check a <= 250 m
    b = 25 m [+21 mm, -0] -> m
    c = 25 m [+0.2, -0.1 m] -> m
    d = 25 [+0.2, -0.1 m] -> m
    """
  expect_unmet(
    sheet,
    "1 check",
    """
      check a <= 250 m: undecided
        the truth is between 195 and 253 m
        sheet:2: a = 230 m [+10 %, -15 %]
        sheet:3: check a <= 250 m

      b = 25.00 m
        before rounding: 25 m, give or take 0.021 m
        the truth is between 25.000 and 25.021 m
        sheet:4: b = 25 m [+21 mm, -0] -> m
        1 mm = 0.001 m
          * 0.001  sheet:1: unit mm = 0.001 m

      c = 25.0 m
        before rounding: 25 m, give or take 0.20 m
        the truth is between 24.90 and 25.20 m
        sheet:5: c = 25 m [+0.2, -0.1 m] -> m

      d = 25.0 m
        before rounding: 25 m, give or take 0.20 m
        the truth is between 24.90 and 25.20 m
        sheet:6: d = 25 [+0.2, -0.1 m] -> m

      """,
  )
}

test "beside a bare side, the figure's unit may be in another order, or have delta" with scenarios {
  sheet = """
    scale degC: 0 = 273.15 K, 100 = 373.15 K
    a = 5 kg*m [+2, -1 m*kg] -> kg*m
    b = 20 degC [+2, -1 delta degC] -> degC
    """
  expect_answers(sheet, """
    a = 5 kg*m
      before rounding: 5 kg*m, give or take 2.0 kg*m
      the truth is between 4.0 and 7.0 kg*m
      sheet:2: a = 5 kg*m [+2, -1 m*kg] -> kg*m

    b = 20 degC
      before rounding: 20 degC, give or take 2.0 degC
      the truth is between 19.0 and 22.0 degC
      sheet:3: b = 20 degC [+2, -1 delta degC] -> degC
      1 delta degC = 1 delta K, and 0 degC = 273.15 K
        * 1  sheet:1: scale degC: 0 = 273.15 K, 100 = 373.15 K
      1 delta degC = 1 delta K
        * 1  sheet:1: scale degC: 0 = 273.15 K, 100 = 373.15 K

    """)
}

test "a figure with no unit takes its sides' only if they're written alike" with scenarios {
  expect_unreadable(
    "a = 5 [+2 kg*m, -1 kg*m] -> kg*m\nb = 5 [+2 kg*m, -1 m*kg] -> kg*m\n",
    "sheet:2:7: write the figure's unit before tolerances in different units",
  )
}

test "a plain number doesn't take ppm from its tolerance" with scenarios {
  sheet = """
    unit ppm = 1e-6
    gain = 1.5 +- 100 ppm
    check gain <= 1
    strain = 0.2 [+3 m/m, -0] -> 1
    plain = 1.5 +- 0.0001 -> 1
    trace = 1.5 ppm +- 0.1 ppm -> ppm
    """
  expect_withheld(
    sheet,
    "0 units and 3 calculations",
    """
      gain is withheld: this tolerance could mean two things; give the figure a unit, or the tolerance as a plain number
        sheet:2: gain = 1.5 +- 100 ppm

      check gain <= 1 is withheld: it uses gain, which is withheld
        sheet:3: check gain <= 1

      strain is withheld: this tolerance could mean two things; give the figure a unit, or the tolerance as a plain number
        sheet:4: strain = 0.2 [+3 m/m, -0] -> 1

      plain = 1.5000
        before rounding: 1.5, give or take 0.00010
        the truth is between 1.49990 and 1.50010
        sheet:5: plain = 1.5 +- 0.0001 -> 1

      trace = 1.5 ppm
        before rounding: 1.5 ppm, give or take 0.10 ppm
        the truth is between 1.40 and 1.60 ppm
        sheet:6: trace = 1.5 ppm +- 0.1 ppm -> ppm
        1 ppm = 0.000001
          * 0.000001  sheet:1: unit ppm = 1e-6

      """,
  )
}

const two_things = "x is withheld: this tolerance could mean two things; give the figure a unit, or the tolerance as a plain number"

// What's said about a formula, above its working.
fn figures_for(formula: Str, drawn: World) -> Text {
  block = report_blocks(drawn, "x = {formula}").last() else panic("nothing was printed")
  block.cut_text("\n  sheet:").0
}

test "a figure takes its tolerance's unit just if it couldn't be meant as a plain number" (
  additions: Additions,
  seed: u64,
) {
  var rng = random.new(seed)
  drawn = World(additions, edit rng)
  product = drawn.any_product(edit rng)
  unit = [product, product.padded_to(Map()), drawn.any_scale(edit rng)][rng.below(3)]
  is_usable = unit.terms.all(((name, _)) => not drawn.doubtful_names().has(name))

  for form in ["+- 2UNIT", "+- 0UNIT", "[+2UNIT, -1UNIT]", "[+2UNIT, -0]", "[+2, -1UNIT]"] {
    rest = "{form.replace("UNIT", unit.suffix())} -> {unit.text()}"
    with_unit = figures_for("9e15{unit.suffix()} {rest}", drawn)
    expect with_unit.starts_with("x = ") == is_usable

    could_be_plain = is_usable and unit.bases.is_empty() and not unit.terms.is_empty()
    expect figures_for("9e15 {rest}", drawn) == if could_be_plain { two_things } else { with_unit }
  }
}
