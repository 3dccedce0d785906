// Answers to a set number of places. printed_answers.tests holds them against the model.
import server/scenarios
import ./main { expect_answers, expect_unmet, expect_unreadable, expect_withheld }
import ./worksheets { first_line, report_text }

test "a price is given to the cent, and the total uses the unrounded price" with scenarios {
  sheet = """
    base USD
    unit lb = 0.45359237 kg
    price = exact 3.75 USD/lb -> USD/kg, 2 places
    total = price * exact 1200 kg -> USD, 2 places
    """
  expect_answers(sheet, """
    price = 8.27 USD/kg
      before rounding: 375000000/45359237 USD/kg exactly (about 8.267335)
      sheet:3: price = exact 3.75 USD/lb -> USD/kg, 2 places
      1 USD/lb = 100000000/45359237 USD/kg (about 2.204623)
        / 0.45359237  sheet:2: unit lb = 0.45359237 kg

    total = 9920.80 USD
      before rounding: 450000000000/45359237 USD exactly (about 9920.802)
      sheet:3: price = exact 3.75 USD/lb -> USD/kg, 2 places
      sheet:4: total = price * exact 1200 kg -> USD, 2 places
      1 USD/lb = 100000000/45359237 USD/kg (about 2.204623)
        / 0.45359237  sheet:2: unit lb = 0.45359237 kg

    """)
}

test "an exact answer is still exact only if its places leave it equal" with scenarios {
  sheet = """
    a = exact 25.4 m -> m, 3 places
    b = 1/8 -> 1, 2 places
    c = exact -7/2 m -> m, 0 places
    d = exact -0.004 m -> m, 2 places
    e = exact 1.26e-7 m -> m, 8 places
    f = 2/3 -> 1, 20 places
    """
  expect_answers(sheet, """
    a = 25.400 m exactly
      sheet:1: a = exact 25.4 m -> m, 3 places

    b = 0.12
      before rounding: 0.125 exactly
      sheet:2: b = 1/8 -> 1, 2 places

    c = -4 m
      before rounding: -3.5 m exactly
      sheet:3: c = exact -7/2 m -> m, 0 places

    d = 0.00 m
      before rounding: -0.004 m exactly
      sheet:4: d = exact -0.004 m -> m, 2 places

    e = 0.00000013 m
      before rounding: 1.26e-7 m exactly
      sheet:5: e = exact 1.26e-7 m -> m, 8 places

    f = 0.66666666666666666667
      before rounding: 2/3 exactly (about 0.6666667)
      sheet:6: f = 2/3 -> 1, 20 places

    """)
}

test "the range is shown if the figure with my places is outside it" with scenarios {
  sheet = """
    unit lb = 0.45359237 kg
    unit mm = 0.001 m
    unit in = 25.4 mm
    mass = 1250 lb -> kg, 0 places
    pipe = 2.375 in -> mm, 1 place
    finer = pipe -> mm, 2 places
    """
  expect_answers(sheet, """
    mass = 567 kg
      before rounding: 566.9904625 kg, give or take 0.23 kg
      sheet:4: mass = 1250 lb -> kg, 0 places
      1 lb = 0.45359237 kg
        * 0.45359237  sheet:1: unit lb = 0.45359237 kg

    pipe = 60.3 mm
      before rounding: 60.325 mm, give or take 0.013 mm
      rounded outside its range: the truth is between 60.312 and 60.338 mm
      sheet:5: pipe = 2.375 in -> mm, 1 place
      1 in = 0.0254 m
        * 25.4   sheet:3: unit in = 25.4 mm
        * 0.001  sheet:2: unit mm = 0.001 m
      1 mm = 0.001 m
        * 0.001  sheet:2: unit mm = 0.001 m

    finer = 60.32 mm
      before rounding: 60.325 mm, give or take 0.013 mm
      sheet:5: pipe = 2.375 in -> mm, 1 place
      sheet:6: finer = pipe -> mm, 2 places
      1 in = 0.0254 m
        * 25.4   sheet:3: unit in = 25.4 mm
        * 0.001  sheet:2: unit mm = 0.001 m
      1 mm = 0.001 m
        * 0.001  sheet:2: unit mm = 0.001 m

    """)
}

test "an answer is rounded once, and a check goes by its unrounded range" with scenarios {
  sheet = """
    scale degC: 0 = 273.15 K, 100 = 373.15 K
    run = 25 m +- 0.02 -> m, 1 place
    once = 1.3496 m +- 0.002 -> m, 1 place
    check once <= 1.3 m
    bath = 37.78 degC -> K, 0 places
    """
  expect_unmet(
    sheet,
    "1 check",
    """
      run = 25.0 m
        before rounding: 25 m, give or take 0.020 m
        the truth is between 24.980 and 25.020 m
        sheet:2: run = 25 m +- 0.02 -> m, 1 place

      once = 1.3 m
        before rounding: 1.3496 m, give or take 0.0020 m
        rounded outside its range: the truth is between 1.3476 and 1.3516 m
        sheet:3: once = 1.3496 m +- 0.002 -> m, 1 place

      check once <= 1.3 m: fails
        the truth is between 1.3476 and 1.3516 m
        sheet:3: once = 1.3496 m +- 0.002 -> m, 1 place
        sheet:4: check once <= 1.3 m

      bath = 311 K
        before rounding: 310.93 K, give or take 0.0050 K
        rounded outside its range: the truth is between 310.9250 and 310.9350 K
        sheet:5: bath = 37.78 degC -> K, 0 places
        1 delta degC = 1 delta K, and 0 degC = 273.15 K
          * 1  sheet:1: scale degC: 0 = 273.15 K, 100 = 373.15 K

      """,
  )
}

// What's printed above the working.
fn figures_for(formula: Str) -> Text { report_text("x = {formula}").cut_text("\n  sheet:1: ").0 }

// The answer's first line, and whether it says that it isn't given to those places.
fn asked_for(formula: Str) -> (Text, Bool) {
  (first_line("x = {formula}"), figures_for(formula).contains("\n  not given to "))
}

test asked_for {
  "5.0 m -> m, 0 places"           => ("x = 5 m", false)
  "5.0 m -> m, 1 place"            => ("x = 5.0 m", false)
  "5.0 m -> m, 2 places"           => ("x = 5.0 m", true)
  "5 m +- 0.04999 -> m, 2 places"  => ("x = 5.00 m", false)
  "5 m +- 0.05 -> m, 2 places"     => ("x = 5.0 m", true)
  "5 m [+0, -0.05] -> m, 2 places" => ("x = 5.0 m", true)
  "5 m [+0.05, -0] -> m, 2 places" => ("x = 5.0 m", true)
  "5 m +- 0 -> m, 2 places"        => ("x = 5.00 m exactly", false)
  "1.2e3 m -> m, 0 places"         => ("x = 1.2e3 m", true)
  "1.50e-7 m -> m, 9 places"       => ("x = 0.000000150 m", false)
  "-0.004 m -> m, 2 places"        => ("x = 0.00 m", false)
}

test "an answer that can't have the places asked for has its usual lines, and then says so" {
  expect figures_for("5 m +- 1 -> m, 1 place") == """
    x = 5 m
      before rounding: 5 m, give or take 1.0 m
      the truth is between 4.0 and 6.0 m
      not given to 1 place: its measurements don't justify that many digits
    """
}

expect figures_for("5.5 m +- 0 -> m, 0 places") == "x = 6 m\n  before rounding: 5.5 m exactly"

test "a withheld line keeps its reason when it asks for places" {
  sheet = each("x = 5 m -> s", "x = 5 m -> ft", "x = y -> m", "gal = 4 L -> L", "x = -1 K -> K")
  expect first_line(sheet).contains(" is withheld: ")
  expect first_line("{sheet}, 9 places") == first_line(sheet)
}

test "places is free as a name, and a fraction's hint doesn't give the verdict" with scenarios {
  sheet = """
    x = 5.00 m -> kg, 1 place
    places = 2 * x -> m, 1 places
    third = 1/3
    check third <= 0.3333333
    """
  expect_withheld(
    sheet,
    "0 units and 1 calculation",
    """
      x is withheld: can't convert m to kg
        sheet:1: x = 5.00 m -> kg, 1 place

      places = 10.0 m
        before rounding: 10 m, give or take 0.010 m
        sheet:1: x = 5.00 m -> kg, 1 place
        sheet:2: places = 2 * x -> m, 1 places

      check third <= 0.3333333: fails
        the value is 1/3 exactly (about 0.3333333)
        sheet:3: third = 1/3
        sheet:4: check third <= 0.3333333

      """,
  )
}

test "too many places can't be read, and nor can places with no requested unit" with scenarios {
  (sheet, message) = each(
    (
      "a = 1/3 -> 1\nb = 1/3 -> 1, 21 places\n",
      "15: expected a whole number of places, from 0 to 20",
    ),
    ("a = 5.00 m -> m\nb = 5.00 m, 1 place\n", "11: expected the end of the line"),
  )
  expect_unreadable(sheet, "sheet:2:{message}")
}
