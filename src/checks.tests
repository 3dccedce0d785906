// Checks against a limit. printed_checks.tests holds them against the model.
import server/scenarios
import ./main { expect_answers, expect_unmet, expect_withheld }
import ./worksheets { report_text }

test "a check prints its verdict, its ends and its working among the answers" with scenarios {
  sheet = """
    unit mm = 0.001 m
    unit in = 25.4 mm
    bore = 25 mm [+0.021, -0]
    shaft = 0.9835 in [+0, -0.0005]
    gap = bore - shaft
    check gap >= 0.01 mm
    check gap <= 0.0528 mm
    size = bore -> in
    """
  expect_answers(sheet, """
    check gap >= 0.01 mm: passes
      the truth is between 0.019 and 0.053 mm
      sheet:3: bore = 25 mm [+0.021, -0]
      sheet:4: shaft = 0.9835 in [+0, -0.0005]
      sheet:5: gap = bore - shaft
      sheet:6: check gap >= 0.01 mm
      1 mm = 0.001 m
        * 0.001  sheet:1: unit mm = 0.001 m
      1 in = 0.0254 m
        * 25.4   sheet:2: unit in = 25.4 mm
        * 0.001  sheet:1: unit mm = 0.001 m

    check gap <= 0.0528 mm: passes
      the truth is between 0.0191 and 0.0528 mm
      sheet:3: bore = 25 mm [+0.021, -0]
      sheet:4: shaft = 0.9835 in [+0, -0.0005]
      sheet:5: gap = bore - shaft
      sheet:7: check gap <= 0.0528 mm
      1 mm = 0.001 m
        * 0.001  sheet:1: unit mm = 0.001 m
      1 in = 0.0254 m
        * 25.4   sheet:2: unit in = 25.4 mm
        * 0.001  sheet:1: unit mm = 0.001 m

    size = 0.984 in
      before rounding: 125/127 in (about 0.9842520), give or take 0.00083 in
      rounded outside its range: the truth is between 0.98425 and 0.98508 in
      sheet:3: bore = 25 mm [+0.021, -0]
      sheet:8: size = bore -> in
      1 mm = 0.001 m
        * 0.001  sheet:1: unit mm = 0.001 m
      1 in = 0.0254 m
        * 25.4   sheet:2: unit in = 25.4 mm
        * 0.001  sheet:1: unit mm = 0.001 m

    """)
}

test "a check goes by the exact range, and its figures get the places that show it" with scenarios {
  sheet = """
    x = 10 m +- 0.123 -> m
    check x >= 9.877 m
    check x <= 9.877 m
    check x >= 10.1231 m
    load = 2.0 kg
    check load <= 2 kg
    third = 1/3
    check third <= 0.3333
    n = 3
    check n >= 3
    """
  expect_unmet(
    sheet,
    "4 checks",
    """
      x = 10.0 m
        before rounding: 10 m, give or take 0.13 m
        the truth is between 9.87 and 10.13 m
        sheet:1: x = 10 m +- 0.123 -> m

      check x >= 9.877 m: passes
        the truth is between 9.877 and 10.123 m
        sheet:1: x = 10 m +- 0.123 -> m
        sheet:2: check x >= 9.877 m

      check x <= 9.877 m: undecided
        the truth is between 9.87 and 10.13 m
        sheet:1: x = 10 m +- 0.123 -> m
        sheet:3: check x <= 9.877 m

      check x >= 10.1231 m: fails
        the truth is between 9.877 and 10.123 m
        sheet:1: x = 10 m +- 0.123 -> m
        sheet:4: check x >= 10.1231 m

      check load <= 2 kg: undecided
        the truth is between 1.950 and 2.050 kg
        sheet:5: load = 2.0 kg
        sheet:6: check load <= 2 kg

      check third <= 0.3333: fails
        the value is 1/3 exactly (about 0.3333333)
        sheet:7: third = 1/3
        sheet:8: check third <= 0.3333

      check n >= 3: passes
        the value is 3 exactly
        sheet:9: n = 3
        sheet:10: check n >= 3

      """,
  )
}

test "a temperature has a tolerance in degrees, and a limit of its own kind" with scenarios {
  sheet = """
    scale degC: 0 = 273.15 K, 100 = 373.15 K
    cold = -40 degC +- 2 K -> K
    room = 20 +- 0.5 degC
    check cold >= -42 degC
    rise = room - cold
    check rise <= 65 delta K
    check rise <= 65 degC
    """
  expect_withheld(
    sheet,
    "0 units and 1 calculation",
    """
      cold = 233 K
        before rounding: 233.15 K, give or take 2.0 K
        the truth is between 231.1 and 235.2 K
        sheet:2: cold = -40 degC +- 2 K -> K
        1 delta degC = 1 delta K, and 0 degC = 273.15 K
          * 1  sheet:1: scale degC: 0 = 273.15 K, 100 = 373.15 K

      check cold >= -42 degC: passes
        the truth is between -42.0 and -38.0 degC
        sheet:2: cold = -40 degC +- 2 K -> K
        sheet:4: check cold >= -42 degC
        1 delta degC = 1 delta K, and 0 degC = 273.15 K
          * 1  sheet:1: scale degC: 0 = 273.15 K, 100 = 373.15 K

      check rise <= 65 delta K: passes
        the truth is between 57.5 and 62.5 delta K
        sheet:2: cold = -40 degC +- 2 K -> K
        sheet:3: room = 20 +- 0.5 degC
        sheet:5: rise = room - cold
        sheet:6: check rise <= 65 delta K
        1 delta degC = 1 delta K, and 0 degC = 273.15 K
          * 1  sheet:1: scale degC: 0 = 273.15 K, 100 = 373.15 K

      check rise <= 65 degC is withheld: it's a temperature difference, so put delta before the requested unit
        sheet:7: check rise <= 65 degC

      """,
  )
}

test "a check is withheld as an answer would be, and a calculation may be named check"
    with scenarios {
  sheet = """
    check = 3 m
    check check <= 1 m
    check check <= 5 kg
    check later >= 0 m
    later = check + 1 s
    check later >= 0 m
    """
  expect_withheld(
    sheet,
    "0 units and 4 calculations",
    """
      check check <= 1 m: fails
        the truth is between 2.50 and 3.50 m
        sheet:1: check = 3 m
        sheet:2: check check <= 1 m

      check check <= 5 kg is withheld: can't convert m to kg
        sheet:3: check check <= 5 kg

      check later >= 0 m is withheld: no calculation above it is named later
        sheet:4: check later >= 0 m

      later is withheld: can't add s to m
        sheet:5: later = check + 1 s

      check later >= 0 m is withheld: it uses later, which is withheld
        sheet:6: check later >= 0 m

      """,
  )
}

fn check_titles(text: Str) -> List<Text> {
  report_text(text).lines().filter(line => line.starts_with("check ")).map(line => "{line}")
}

test check_titles {
  "x = 5 m\ncheck\tx>=-1.50e1in # note"     => ["check x >= -1.50e1 in: passes"]
  "x = 5 m\ncheck x <= 6 m\ncheck x <= 6 m" => ["check x <= 6 m: passes", "check x <= 6 m: passes"]
  "x = 5 m -> s\ncheck x <= 4 m"            => ["check x <= 4 m: fails"]
  "x = 5 m\ncheck x >= 0"                   => ["check x >= 0 is withheld: can't convert m to a plain number"]
  "x = 5 m\ncheck x <= 6 ft"                => ["check x <= 6 ft is withheld: no unit is named ft"]
  "x = 5 m\nx = 5 m\ncheck x <= 6 m"        => ["check x <= 6 m is withheld: it uses x, which is withheld"]
  "h = 2 m\nx = 5 m/s\ncheck x >= 1 m/h"    => ["check x >= 1 m/h: passes"]
  "x = 300 K\ncheck x >= -1 K"              => ["check x >= -1 K: passes"]
  "x = 5 m +- 1\ny = x - x\ncheck y <= 0 m" => ["check y <= 0 m: undecided"]
}

expect check_titles("unit in = 0.025 m\nx = 5 m\ncheck x >= 1 in")
  == ["check x >= 1 in is withheld: it uses the unit in, which is withheld"]
