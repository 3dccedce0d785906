// Tests the command's files and exit codes, by running the real main on a simulated machine. Each
// subject's tests, such as checks.tests, run it with the helpers here.
import server/scenarios { CommandResult, run_command, write_file }

pub fn with_tool(scene: fn()) {
  scenarios.run(main, autostart: false, files: [("units", "unit ft = 0.3048 m\n")], scene)
}

pub fn expect_answers(sheet: Str, answers: Str) {
  with_tool(() => {
    write_file("sheet", sheet)
    expect run_command("sheet") == CommandResult { stdout: answers }
  })
}

pub fn expect_withheld(sheet: Str, counts: Str, stdout: Str) {
  with_tool(() => {
    write_file("sheet", sheet)
    expect run_command("sheet")
      == CommandResult { exit_code: 1, stdout, stderr: "worksheet: withheld {counts}\n" }
  })
}

pub fn expect_unmet(sheet: Str, count: Str, stdout: Str) {
  with_tool(() => {
    write_file("sheet", sheet)
    expect run_command("sheet")
      == CommandResult { exit_code: 4, stdout, stderr: "worksheet: {count} didn't pass\n" }
  })
}

pub fn expect_unreadable(sheet: Str, message: Str) {
  with_tool(() => {
    write_file("sheet", sheet)
    expect run_command("sheet") == CommandResult { exit_code: 2, stderr: "{message}\n" }
  })
}

test "several files make one worksheet" with scenarios {
  with_tool(() => {
    result = run_command("- units", input: "x = 36 ft -> m")
    expect result.stdout.starts_with("x = 11.0 m\n")
      and result.stderr == ""
      and result.exit_code == 0
    expect run_command("units") == CommandResult {}
  })
}

test "the other answers are given when something is withheld" with scenarios {
  with_tool(() => {
    result = run_command("units -", input: "unit ft = 0.3 m\nx = 1 ft -> m\ny = 2 s -> s")
    expect result.exit_code == 1 and result.stdout.contains("\ny = 2 s\n")
    expect result.stderr == "worksheet: withheld 1 unit and 1 calculation\n"
    expect run_command("units -", input: "unit ft = 0.3 m").exit_code == 1
  })
}

test "no answer is given if any of the input can't be read" with scenarios {
  with_tool(() => {
    expect run_command("-", input: "x = 1 m -> m\nunit m 2")
      == CommandResult { exit_code: 2, stderr: "-:2:8: expected `=`\n" }
    expect run_command("units x")
      == CommandResult { exit_code: 2, stderr: "worksheet: \"x\": no such file or folder\n" }

    write_file("latin", [0xb0])
    expect run_command("latin")
      == CommandResult { exit_code: 2, stderr: "worksheet: latin isn't UTF-8 text\n" }
    expect run_command("").exit_code == 2
  })
}

test "a supplier's file whose lines end in CR can still contradict mine" with scenarios {
  with_tool(() => {
    write_file("supplier", "# Our foot\runit ft = 0.3 m\r")
    result = run_command("units supplier -", input: "x = 100.0 ft -> m")
    expect result.stderr == "worksheet: withheld 1 unit and 1 calculation\n"
    expect result.stdout.contains("supplier:2: unit ft = 0.3 m\n") and result.exit_code == 1
  })
}

test "an hour is 60 minutes, and not 100" with scenarios {
  sheet = """
    unit min = 60 s
    unit h = 60 min
    a = 1 h -> min
    b = 24 h -> min
    c = -1 min -> s
    """
  expect_answers(sheet, """
    a = 6e1 min
      before rounding: 60 min, give or take 30 min
      sheet:3: a = 1 h -> min
      1 h = 3600 s
        * 60  sheet:2: unit h = 60 min
        * 60  sheet:1: unit min = 60 s
      1 min = 60 s
        * 60  sheet:1: unit min = 60 s

    b = 1.44e3 min
      before rounding: 1440 min, give or take 30 min
      sheet:4: b = 24 h -> min
      1 h = 3600 s
        * 60  sheet:2: unit h = 60 min
        * 60  sheet:1: unit min = 60 s
      1 min = 60 s
        * 60  sheet:1: unit min = 60 s

    c = -6e1 s
      before rounding: -60 s, give or take 30 s
      sheet:5: c = -1 min -> s
      1 min = 60 s
        * 60  sheet:1: unit min = 60 s

    """)
}

test "a bag of 50 kg isn't rounded to nothing" with scenarios {
  sheet = """
    unit bag = 50 kg
    x = 1 bag -> kg
    y = 3 bag -> kg
    """
  expect_answers(sheet, """
    x = 5e1 kg
      before rounding: 50 kg, give or take 25 kg
      sheet:2: x = 1 bag -> kg
      1 bag = 50 kg
        * 50  sheet:1: unit bag = 50 kg

    y = 1.5e2 kg
      before rounding: 150 kg, give or take 25 kg
      sheet:3: y = 3 bag -> kg
      1 bag = 50 kg
        * 50  sheet:1: unit bag = 50 kg

    """)
}

test "a temperature keeps tenths if its give or take is under 0.5" with scenarios {
  sheet = """
    scale degC: 0 = 273.15 K, 100 = 373.15 K
    scale degF: 32 = 0 degC, 212 = 100 degC
    a = 75 degF -> degC
    b = 75 degF - 60 degF -> delta degC
    c = 20.0 degC -> degF
    """
  expect_answers(sheet, """
    a = 23.9 degC
      before rounding: 215/9 degC (about 23.88889), give or take 0.28 degC
      sheet:3: a = 75 degF -> degC
      1 delta degF = 5/9 delta K (about 0.5555556), and 0 degF = 45967/180 K (about 255.3722)
        * (5/9)  sheet:2: scale degF: 32 = 0 degC, 212 = 100 degC
        * 1      sheet:1: scale degC: 0 = 273.15 K, 100 = 373.15 K
      1 delta degC = 1 delta K, and 0 degC = 273.15 K
        * 1  sheet:1: scale degC: 0 = 273.15 K, 100 = 373.15 K

    b = 8 delta degC
      before rounding: 25/3 delta degC (about 8.333333), give or take 0.56 delta degC
      sheet:4: b = 75 degF - 60 degF -> delta degC
      1 delta degF = 5/9 delta K (about 0.5555556), and 0 degF = 45967/180 K (about 255.3722)
        * (5/9)  sheet:2: scale degF: 32 = 0 degC, 212 = 100 degC
        * 1      sheet:1: scale degC: 0 = 273.15 K, 100 = 373.15 K
      1 delta degC = 1 delta K
        * 1  sheet:1: scale degC: 0 = 273.15 K, 100 = 373.15 K

    c = 68.0 degF
      before rounding: 68 degF, give or take 0.090 degF
      sheet:5: c = 20.0 degC -> degF
      1 delta degC = 1 delta K, and 0 degC = 273.15 K
        * 1  sheet:1: scale degC: 0 = 273.15 K, 100 = 373.15 K
      1 delta degF = 5/9 delta K (about 0.5555556), and 0 degF = 45967/180 K (about 255.3722)
        * (5/9)  sheet:2: scale degF: 32 = 0 degC, 212 = 100 degC
        * 1      sheet:1: scale degC: 0 = 273.15 K, 100 = 373.15 K

    """)
}

test "the digits go by the give or take before it's rounded for display" with scenarios {
  sheet = """
    unit under = 9.92 m
    unit at = 10 m
    x = 1.0 under -> m
    y = 1.0 at -> m
    """
  expect_answers(sheet, """
    x = 9.9 m
      before rounding: 9.92 m, give or take 0.50 m
      sheet:3: x = 1.0 under -> m
      1 under = 9.92 m
        * 9.92  sheet:1: unit under = 9.92 m

    y = 10 m
      before rounding: 10 m, give or take 0.50 m
      sheet:4: y = 1.0 at -> m
      1 at = 10 m
        * 10  sheet:2: unit at = 10 m

    """)
}

test "a calculated answer follows the same rule, and a tie goes to the even digit" with scenarios {
  sheet = """
    p = 2.0 kg * 3.0 m/s -> kg*m/s
    half = 25 m / 2 -> m
    down = 12 m + 0.5 m -> m
    up = 13 m + 0.5 m -> m
    """
  expect_answers(sheet, """
    p = 6.0 kg*m/s
      before rounding: 6 kg*m/s, give or take 0.26 kg*m/s
      sheet:1: p = 2.0 kg * 3.0 m/s -> kg*m/s

    half = 12.5 m
      before rounding: 12.5 m, give or take 0.25 m
      sheet:2: half = 25 m / 2 -> m

    down = 12 m
      before rounding: 12.5 m, give or take 0.55 m
      sheet:3: down = 12 m + 0.5 m -> m

    up = 14 m
      before rounding: 13.5 m, give or take 0.55 m
      sheet:4: up = 13 m + 0.5 m -> m

    """)
}

test "a measurement in its own unit keeps its digits, and an exact answer isn't rounded"
    with scenarios {
  sheet = """
    unit min = 60 s
    unit h = 60 min
    a = 1200 min -> min
    b = 1.2e3 min -> min
    c = 12.50 s -> s
    d = exact 1 h -> min
    """
  expect_answers(sheet, """
    a = 1200 min
      before rounding: 1200 min, give or take 0.50 min
      sheet:3: a = 1200 min -> min
      1 min = 60 s
        * 60  sheet:1: unit min = 60 s

    b = 1.2e3 min
      before rounding: 1200 min, give or take 50 min
      sheet:4: b = 1.2e3 min -> min
      1 min = 60 s
        * 60  sheet:1: unit min = 60 s

    c = 12.50 s
      before rounding: 12.5 s, give or take 0.0050 s
      sheet:5: c = 12.50 s -> s

    d = 60 min exactly
      sheet:6: d = exact 1 h -> min
      1 h = 3600 s
        * 60  sheet:2: unit h = 60 min
        * 60  sheet:1: unit min = 60 s
      1 min = 60 s
        * 60  sheet:1: unit min = 60 s

    """)
}

test "a supplier's gallon with unit forgotten is withheld, and mine keeps its size" with scenarios {
  with_tool(() => {
    write_file("units", "unit L = 0.001 m^3\nunit gal = 3.785411784 L\n")
    write_file("supplier", "gal = 4.54609 L\n")
    write_file("sheet", "x = 100.0 gal -> L\n")
    stdout = """
      gal is withheld: a unit has this name and dimension; rename it, or write unit before it if it's a definition
        supplier:1: gal = 4.54609 L

      x = 378.5 L
        before rounding: 378.5411784 L, give or take 0.19 L
        sheet:1: x = 100.0 gal -> L
        1 gal = 0.003785411784 m^3
          * 3.785411784  units:2: unit gal = 3.785411784 L
          * 0.001        units:1: unit L = 0.001 m^3
        1 L = 0.001 m^3
          * 0.001  units:1: unit L = 0.001 m^3

      """
    stderr = "worksheet: withheld 0 units and 1 calculation\n"
    expect run_command("units supplier sheet") == CommandResult { exit_code: 1, stdout, stderr }
  })
}

test "no calculation passes for a unit of any kind, even one defined below it" with scenarios {
  sheet = """
    h = 2.0 s
    twice = 2 * h -> s
    kg = 3.0 kg -> kg
    m = 2.0 m -> s
    USD = exact 5 USD
    degC = 5 delta K
    unit h = 3600 s
    base USD
    scale degC: 0 = 273.15 K, 100 = 373.15 K
    """
  expect_withheld(
    sheet,
    "0 units and 6 calculations",
    """
      h is withheld: a unit has this name and dimension; rename it, or write unit before it if it's a definition
        sheet:1: h = 2.0 s

      twice is withheld: it uses h, which is withheld
        sheet:2: twice = 2 * h -> s

      kg is withheld: a unit has this name and dimension; rename it, or write unit before it if it's a definition
        sheet:3: kg = 3.0 kg -> kg

      m is withheld: a unit has this name and dimension; rename it, or write unit before it if it's a definition
        sheet:4: m = 2.0 m -> s

      USD is withheld: a unit has this name and dimension; rename it, or write unit before it if it's a definition
        sheet:5: USD = exact 5 USD

      degC is withheld: a unit has this name and dimension; rename it, or write unit before it if it's a definition
        sheet:6: degC = 5 delta K

      """,
  )
}

test "a unit's name is free for a calculation of another dimension" with scenarios {
  sheet = """
    unit h = 3600 s
    unit g = 0.001 kg
    m = 3.00 kg
    h = 2.00 m
    g = 9.81 m/s^2
    energy = m * g * h -> kg*m^2/s^2
    """
  expect_answers(sheet, """
    energy = 58.9 kg*m^2/s^2
      before rounding: 58.86 kg*m^2/s^2, give or take 0.28 kg*m^2/s^2
      sheet:3: m = 3.00 kg
      sheet:4: h = 2.00 m
      sheet:5: g = 9.81 m/s^2
      sheet:6: energy = m * g * h -> kg*m^2/s^2

    """)
}

test "a withheld unit's name is free, and a bad formula or name keeps its reason" with scenarios {
  sheet = """
    unit ft = 0.3048 m
    unit ft = 0.3 m
    ft = 2.0 m -> m
    kg = 1 kg + 1 s
    s = 2.0 m
    s = 2.0 s
    """
  expect_withheld(
    sheet,
    "1 unit and 2 calculations",
    """
      Unit ft is withheld: two chains disagree
        1 ft = 0.3048 m
          * 0.3048  sheet:1: unit ft = 0.3048 m
        1 ft = 0.3 m
          * 0.3  sheet:2: unit ft = 0.3 m

      ft = 2.0 m
        before rounding: 2 m, give or take 0.050 m
        sheet:3: ft = 2.0 m -> m

      kg is withheld: can't add s to kg
        sheet:4: kg = 1 kg + 1 s

      s is withheld: a calculation above it is also named s
        sheet:6: s = 2.0 s

      """,
  )
}

test "a cubic foot that's rounded to zero comes with its range" with scenarios {
  sheet = """
    unit ft = 0.3048 m
    x = (1 ft)^3 -> m^3
    left = exact 100 m^3 - x -> m^3
    fine = (1.0 ft)^3 -> m^3
    """
  expect_answers(sheet, """
    x = 0.0 m^3
      before rounding: 0.028316846592 m^3, give or take 0.068 m^3
      rounded outside its range: the truth is between 0.003 and 0.096 m^3
      sheet:2: x = (1 ft)^3 -> m^3
      1 ft = 0.3048 m
        * 0.3048  sheet:1: unit ft = 0.3048 m

    left = 100.0 m^3
      before rounding: 99.971683153408 m^3, give or take 0.068 m^3
      rounded outside its range: the truth is between 99.904 and 99.997 m^3
      sheet:2: x = (1 ft)^3 -> m^3
      sheet:3: left = exact 100 m^3 - x -> m^3
      1 ft = 0.3048 m
        * 0.3048  sheet:1: unit ft = 0.3048 m

    fine = 0.028 m^3
      before rounding: 0.028316846592 m^3, give or take 0.0045 m^3
      sheet:4: fine = (1.0 ft)^3 -> m^3
      1 ft = 0.3048 m
        * 0.3048  sheet:1: unit ft = 0.3048 m

    """)
}

test "a range is written as answers are, and an answer on its end needs none" with scenarios {
  sheet = """
    scale degC: 0 = 273.15 K, 100 = 373.15 K
    x = 3 * (1e1)^3 -> 1
    cold = 0.0 K -> degC
    """
  expect_answers(sheet, """
    x = 0e4
      before rounding: 3000, give or take 7.2e3
      rounded outside its range: the truth is between 3e2 and 1.02e4
      sheet:2: x = 3 * (1e1)^3 -> 1

    cold = -273.2 degC
      before rounding: -273.15 degC, give or take 0.050 degC
      sheet:3: cold = 0.0 K -> degC
      1 delta degC = 1 delta K, and 0 degC = 273.15 K
        * 1  sheet:1: scale degC: 0 = 273.15 K, 100 = 373.15 K

    """)
}

test "a product's range is whole when a negative value may be positive" with scenarios {
  sheet = """
    gap = 1.0 m - 1.01 m
    moment = gap * 2 kg
    x = (moment + exact 1 kg*m)^2 -> kg^2*m^2
    """
  expect_answers(sheet, """
    x = 1.0 kg^2*m^2
      before rounding: 0.9604 kg^2*m^2, give or take 0.28 kg^2*m^2
      sheet:1: gap = 1.0 m - 1.01 m
      sheet:2: moment = gap * 2 kg
      sheet:3: x = (moment + exact 1 kg*m)^2 -> kg^2*m^2

    """)
}

test "one check that fails or is undecided exits with 4, unless anything is withheld"
    with scenarios {
  sheet = "x = 5 m +- 1\ncheck x <= {each("3", "5")} m\ncheck x <= 6 m\n"
  with_tool(() => {
    expect run_command("-", input: sheet).exit_code == 4
    expect run_command("-", input: sheet + "unit m = 2 m").exit_code == 1
    expect run_command("-", input: sheet + "unit ft = 1 yd").exit_code == 1
    expect run_command("-", input: sheet + "y = z").exit_code == 1
  })
}

test "an accent may be typed as a code of its own, and is quoted as it was typed" with scenarios {
  sheet = """
    unit \u{c5} = 1e-10 m
    x = 5 A\u{30a} -> m
    dure\u{301}e = exact 3 s
    y = 2 * dur\u{e9}e -> s
    """
  expect_answers(sheet, """
    x = 5e-10 m
      before rounding: 5e-10 m, give or take 5.0e-11 m
      sheet:2: x = 5 A\u{30a} -> m
      1 A\u{30a} = 1e-10 m
        * (1e-10)  sheet:1: unit \u{c5} = 1e-10 m

    y = 6 s exactly
      sheet:3: dure\u{301}e = exact 3 s
      sheet:4: y = 2 * dur\u{e9}e -> s

    """)
}

test "the micro sign and mu are one unit in a tolerance's brackets" with scenarios {
  with_tool(() => {
    write_file("sheet", "unit \u{b5}m = 1e-6 m\nx = 25 [+2 \u{b5}m, -1 \u{3bc}m] -> m\n")
    result = run_command("sheet")
    expect result.stderr == "" and result.stdout.starts_with("x = 0.000025 m\n")
  })
}

test "a running total shows the rate of every row so far" with scenarios {
  sheet = """
    base USD
    t0 = exact 0 USD
    unit EUR1 = 1.0001 USD
    t1 = t0 + exact 25 EUR1 -> USD
    unit EUR2 = 1.0002 USD
    t2 = t1 + exact 25 EUR2 -> USD
    """
  expect_answers(sheet, """
    t1 = 25.0025 USD exactly
      sheet:2: t0 = exact 0 USD
      sheet:4: t1 = t0 + exact 25 EUR1 -> USD
      1 EUR1 = 1.0001 USD
        * 1.0001  sheet:3: unit EUR1 = 1.0001 USD

    t2 = 50.0075 USD exactly
      sheet:4: t1 = t0 + exact 25 EUR1 -> USD
      sheet:6: t2 = t1 + exact 25 EUR2 -> USD
      1 EUR1 = 1.0001 USD
        * 1.0001  sheet:3: unit EUR1 = 1.0001 USD
      1 EUR2 = 1.0002 USD
        * 1.0002  sheet:5: unit EUR2 = 1.0002 USD

    """)
}
